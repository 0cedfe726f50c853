import ../rules/contract { Contract }

test "changes are read with their authors, under their headings" {
  contract = Contract(read("""
    <title>1. Draft</title><style>p \{ color: red }</style><h1>Lease</h1><h2>Rent</h2>
    <p>It is <del data-author="Ann">&euro;<b>9</b></del><ins data-author="Ann">&euro;12</ins> a
    day.<p>It is <INS cite="mailto:Bo%20Li">not </INS>due.<script>alert(1)</script>
    """))
  expect contract.changes.map(it => it.description)
    == ["Ann changed “€9” to “€12”.", "Bo Li inserted “not”."]
  expect contract.clauses.map(it => it.name()) == ["Preamble", "Rent"]
  expect contract.sentences.map(it => redline.text_of(it.pieces, :after))
    == ["Lease", "Rent", "It is €12 a day.", "It is not due."]
}

expect recognizes("a <INS>b</INS>")
expect not recognizes(`Write {++</ins>++} here.`)

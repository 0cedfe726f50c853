import ./helpers { Format, contract_in, places_in, readings, word_line }

const deleted_break = "<w:rPr><w:del/></w:rPr>"

test "a sentence runs on across a tracked break, which is still a change" {
  docx = Format.docx
  contract = docx.contract(
    word_line(deleted_break, "2.1 Sale. Seller shall not")
      + docx.line(` sell the {~~bolts~>nuts~~}.`)
  )
  expect contract.changes.map(it => (it.sentence, it.is_minor())) == [(1, false), (1, false)]
  expect readings(contract)[1] == "Seller shall not sell the nuts."
}

test "a sentence runs on across a <br>, unless a clause starts there" {
  contract = Format.html.contract("""
    <p>2.1 Sale. Seller shall not<br>sell the <del>bolts</del><ins>nuts</ins>.<br>2.2 Pay. Buyer pays <del>$5</del><ins>$6</ins>.</p>
    <ins>
      <p>2.3 Term. It is long.</p>
    </ins>
    <section>It ends</section><section>Buyer <del>packs</del><ins>ships</ins>.</section>
    """)
  expect places_in(contract)[..2] == ["2.1 Sale", "2.2 Pay"]
  expect contract.changes.size == 4
  expect readings(contract)[0] == "Seller shall not sell the nuts."
  expect readings(contract).last() == some("Buyer ships.")
}

test "a sentence runs on across a long line that wraps between capitalized words" {
  lines = [
    `2.3 Secrets. Buyer shall not at any time disclose the Confidential`,
    `Information to its {~~lenders~>advisers~~}.`,
  ]
  expect readings(contract_in(lines.join("\n")))
    == ["Buyer shall not at any time disclose the Confidential Information to its advisers."]
}

import ./helpers { Stroke, contract_in, pieces_from }

// Each change, as its place and its kinds.
fn summary(marked: Str) -> List<Text> {
  contract = contract_in(marked)
  contract.changes.map(change => {
    kinds = change.findings.map(it => it.kind.name).join(" ")
    "{contract.place_of(contract.sentences[change.sentence])}: {kinds}"
  })
}

test "a definition runs on through its paragraph and its list, and no further" {
  expect summary("""
    1. Definitions
    "Goods" means bolts. It takes in \{++steel ++}nuts.
    "Site" means:
    (a) the \{~~mill~>yard~~}.
    Headings are for \{~~ease~>show~~}.
    """)
    == ["1 Definitions: definition", "1(a) Definitions: definition", "1 Definitions: other"]
}

test "a change to what a name in parentheses stands for changes its definition" {
  expect summary(`It starts on {~~June~>July~~} 1 (the "Start Date") at the {~~mill~>yard~~}.`)
    == ["Paragraph 1: date definition", "Paragraph 1: other"]
}

test "an item is under the duty that opens its list" {
  expect summary("2.1 Limits. Buyer shall not:\n(a) \{~~sell~>lend~~} it.")
    == ["2.1(a) Limits: obligation"]
}

test "every tracked change is listed once, in order" (lines: List<List<Stroke>>) {
  var paragraphs = List<redline.Paragraph>(), expected = List<Edit>()
  for strokes in lines {
    for pieces in pieces_from(strokes).chunks(8) {
      var paragraph = redline.Paragraph {}
      for piece in pieces { paragraph.add(piece) }
      for piece in paragraph.pieces {
        if piece is :edited(tracked) { expected.push(tracked) }
      }

      paragraphs.push(paragraph)
    }
  }

  expect Contract(Redline { paragraphs }).changes.map(it => it.tracked) == expected
}

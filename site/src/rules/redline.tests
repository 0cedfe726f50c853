fn joined(pieces: [Piece]) -> List<Piece> {
  var paragraph = Paragraph {}
  for piece in pieces { paragraph.add(piece) }
  paragraph.pieces
}

test "one author's deletion and insertion are one replacement" {
  pieces = joined([:edited(Edit { removed: "30" }), :kept(""), :edited(Edit { added: "60" })])
  expect pieces == [:edited(Edit { removed: "30", added: "60" })]
}

test "two authors' changes stay apart" {
  ann = Edit { author: "Ann", removed: "30" }
  expect joined([:edited(ann), :edited(Edit { author: "Bo", added: "60" })]).size == 2
}

test "words that were inserted and then deleted are on neither side" {
  pieces = joined([
    :edited(Edit { author: "Ann", removed: "30" }),
    :edited(Edit { author: "Bo", removed: "45", proposed_by: "Ann" }),
    :edited(Edit { author: "Bo", added: "60" }),
    :kept(" days"),
  ])
  expect text_of(pieces, :before) == "30 days"
  expect text_of(pieces, :after) == "60 days"
}

test "joining pieces changes neither side's text" (pieces: List<Piece>, side: Side) {
  expect text_of(joined(pieces), side) == text_of(pieces, side)
}

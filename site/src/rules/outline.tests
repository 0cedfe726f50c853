import ../readers/marked_text
import ./helpers { Format, places_in, styled_line }

fn clauses_in(marked: Str) -> List<Clause> { clauses_of(marked_text.read(marked).paragraphs) }
fn names_in(marked: Str) -> List<Text> { clauses_in(marked).map(it => it.name()) }

test "clauses are found by their numbers, and nest under articles and exhibits" {
  clauses = clauses_in("""
    SUPPLY AGREEMENT
    This is made by Acme.

    1. Definitions
    1.1 "Goods" means bolts.
    ARTICLE II – Price and Payment
    Section 2.1 Late Payment. Buyer shall:
    (a) pay interest; and
    (iv) write to
    30 Main Street
    Section 1.1 applies here too.
    2.2 Fees are due.
    Exhibit A: Prices
    1. Bolts
    """)
  expect clauses.map(it => "{it.name()} in {it.article}") == [
    "Preamble in 0",
    "1 Definitions in 1",
    "1.1 Goods in 1",
    "II Price and Payment in 3",
    "2.1 Late Payment in 3",
    "2.2 in 3",
    "Exhibit A Prices in 6",
    "Exhibit A, 1 Bolts in 6",
  ]
  expect clauses[4].blocks.map(it => it.item) == ["", "(a)", "(iv)", "", ""]
}

test "a renumbered clause has its new number, and a deleted one keeps its old" {
  expect names_in("\{--4.2 Audit. We may look.--}\n4.\{~~3~>2~~} Tax. You pay it.")
    == ["4.2 Audit", "4.2 Tax"]
}

expect clauses_in("We agree.\n1.1 Pay.\n2.1 Ship.").map(it => it.article) == [0, 1, 2]

expect clauses_in("9. Notices\n9.1 Write to\nACME, OHIO\n9.2 Ring.").map(it => it.article)
  == [0, 0, 2, 0]

expect names_in("We agree.\nPAYMENT\nYou pay.") == ["Preamble", "PAYMENT"]
expect names_in("We agree.\n\nYou pay.") == ["Paragraph 1", "Paragraph 2"]
expect names_in("") == []

fn contents_control(inside: Str) -> Text {
  gallery = "<w:docPartObj><w:docPartGallery w:val='Table of Contents'/></w:docPartObj>"
  "<w:sdt><w:sdtPr>{gallery}</w:sdtPr><w:sdtContent>{inside}</w:sdtContent></w:sdt>"
}

test "Word's table of contents starts no clause, and its changes count where it stands" {
  contents = styled_line("TOCHeading", "TABLE OF CONTENTS")
    + styled_line("TOC1", `1. Price {~~2~>3~~}`)
    + styled_line("TOC1", "Exhibit A Prices 9")
  body = Format.docx.lines([
    `It is made on May {~~1~>2~~}, 2027.`,
    `1. Price`,
    `1.1 Deposit. Buyer shall pay {~~$5~>$6~~}.`,
    `EXHIBIT A`,
    `1.1 Bolts. Each costs {~~$1~>$2~~}.`,
  ])
  title = Format.docx.line("SUPPLY AGREEMENT")
  expect places_in(Format.docx.contract(title + contents_control(contents) + body))
    == ["Preamble", "Preamble", "1.1 Deposit", "EXHIBIT A, 1.1 Bolts"]
}

import ../rules/contract { Contract }
import ../rules/helpers { Format, places_in }
import ../rules/reach
import ../rules/tally
import ./word_xml { document, marked_paragraph, parts_with, redline_with, run }

fn ins(author: Str, inside: Str) -> Text { "<w:ins w:author='{author}'>{inside}</w:ins>" }

fn del(author: Str, text: Str) -> Text {
  "<w:del w:author='{author}'><w:r><w:delText>{text}</w:delText></w:r></w:del>"
}

fn changes_in(parts: Map<Text, Text>) -> List<Text> {
  Contract(read(parts)).changes.map(it => it.description)
}

test "a second round of changes doesn't run the numbers together" {
  days = del("Ann", "30") + ins("Ann", del("Bo", "45")) + ins("Bo", run("6")) + ins("Bo", run("0"))
  parts = parts_with("<w:p>{run("R&amp;D has ")}{days}{run(" days.")}</w:p>")
  pieces = read(parts).paragraphs[0].pieces
  expect text_of(pieces, :before) == "R&D has 30 days."
  expect text_of(pieces, :after) == "R&D has 60 days."
  expect changes_in(parts)
    == ["Ann deleted “30”.", "Bo deleted “45”, which Ann had inserted.", "Bo inserted “60”."]
}

test "moves, table rows and paragraph breaks are changes" {
  moved = "<w:p>{run("Pay")}<w:moveFrom w:author='Ann'>{run(" promptly")}</w:moveFrom></w:p>"
  row = "<w:tr><w:trPr><w:ins w:author='Bo'/></w:trPr><w:tc><w:p>{run("$5")}</w:p></w:tc></w:tr>"
  joined = marked_paragraph("<w:del w:author='Cy'/>", runs: run("It ends."))
  expect changes_in(parts_with("{moved}<w:tbl>{row}</w:tbl>{joined}"))
    == ["Ann deleted “promptly”.", "Bo inserted all of this.", "Cy deleted a paragraph break."]
}

test "a change in a text box is counted once" {
  box = "<w:p>{ins("Ann", run("Draft"))}</w:p>"
  both = "<mc:Choice>{box}</mc:Choice><mc:Fallback>{box}</mc:Fallback>"
  paragraphs =
    read(parts_with("<w:p>{run("Sign ")}<w:r>{both}</w:r>{run("here")}</w:p>")).paragraphs
  expect paragraphs.map(it => text_of(it.pieces, :after)) == ["Draft", "Sign here"]
}

test "a change in a footnote is found" {
  var parts = parts_with("<w:p>{run("1. Price")}</w:p>")
  parts["word/footnotes.xml"] =
    "<w:footnotes><w:p>{del("Ann", "Tax is extra.")}</w:p></w:footnotes>"
  contract = Contract(read(parts))
  expect contract.changes.map(it => contract.clauses[it.clause].name()) == ["Footnotes"]
}

fn with_part(lines: [Text], name: Str, inside: [Text]) -> Contract {
  part = "<w:part>{Format.docx.lines(inside)}</w:part>"
  Contract(redline_with(Format.docx.lines(lines), others: [(name, part)]))
}

// Word saves an empty part for footnotes in any file that has a page header.
test "a contract with no numbers keeps its paragraphs apart when the file has other parts" {
  letter: List<Text> = ["Dear Bo,", `“Fees” means {~~rent~>tax~~}.`, "You shall pay the Fees."]
  contract = with_part(letter, "footnotes", [""])
  expect places_in(contract) == ["Paragraph 2"]
  expect reach.reach_of("Fees", 1, contract).untouched.map(it => contract.place_of(it))
    == ["Paragraph 3"]
}

test "a page's number doesn't start a clause" {
  expect places_in(with_part(["1. Fees", "2. Term"], "footer1", ["2", `Draft {~~A~>B~~}`]))
    == ["Page footer"]
}

table Line | text: Str {
  sentence | `It is {++not ++}due.`
  article  | `2. Term{++s++}`
  section  | `Section 4.2 Note: it is {--not --}due.`
  unmarked | `30 MAIN STREE{++T++}`
  next     | `31 LIMIT{++S++}`
  exhibit  | `EXHIBIT {++A++}`
  capitals | `DRAF{++T++}`
  numeral  | `I. PAYMEN{++T++}`
  second   | `II. TER{++M++}`
}

type Lines = List<Line> where it.size <= 4

test "another part changes no place in the body, and its own changes go by its name" (
  in_body: Lines,
  in_part: Lines,
) {
  (name, heading) = each(
    ("footnotes", "Footnotes"),
    ("endnotes", "Endnotes"),
    ("header1", "Page header"),
    ("footer2", "Page footer"),
  )
  (lines, inside) = (in_body.map(it => Text(it.text)), in_part.map(it => Text(it.text)))
  expect places_in(with_part(lines, name, inside))
    == places_in(helpers.typed(lines, Format.docx)) + inside.map(_ => Text(heading))
}

test "comments and changes of formatting are counted" {
  bold = "<w:r><w:rPr><w:b/><w:rPrChange w:author='Ann'><w:rPr/></w:rPrChange></w:rPr></w:r>"
  redline = read(parts_with("<w:p>{bold}{bold}<w:r><w:commentReference w:id='0'/></w:r></w:p>"))
  expect (redline.format_changes, redline.comments) == (2, 1)
}

test "a picture or a footnote is a change that matters, and is read with its sentence" {
  (drawing, note) = ("<w:r><w:drawing/></w:r>", "<w:r><w:footnoteReference w:id='2'/></w:r>")
  contract = Contract(
    read(
      parts_with(
        "<w:p>{ins("Ann", drawing)}</w:p><w:p>{run("It is due.")}<w:del w:author='Bo'>{note}</w:del>"
          + "{run(" See the plan")}{drawing}{ins("Ann", "<w:del w:author='Cy'>{drawing}</w:del>")}"
          + "{run(". It ends.")}</w:p><w:p>{ins("Di", "<w:r><w:contentPart/></w:r>")}</w:p>"
      )
    )
  )
  expect contract.changes.map(it => (it.sentence, it.description)) == [
    (0, "Ann inserted a picture."),
    (0, "Bo deleted a footnote."),
    (1, "Cy deleted a picture, which Ann had inserted."),
    (2, "Di inserted something that has no words."),
  ]
  expect contract.changes.all(it => not it.is_minor())
}

test "a mark with no words, or outside any paragraph, is still a change" {
  (row, cell) = ("<w:trPr><w:del w:author='Ann'/></w:trPr>", "<w:tc><w:p/></w:tc>")
  new_cell = "<w:tc><w:tcPr><w:cellIns w:author='Bo'/></w:tcPr><w:p/></w:tc>"
  table = "<w:tbl><w:tr>{row}{cell}{cell}</w:tr><w:tr>{cell}{new_cell}</w:tr></w:tbl>"
  fraction = "<m:f><m:fPr><m:ctrlPr>{ins("Cy", "<w:rPr/>")}</m:ctrlPr></m:fPr></m:f>"
  expect changes_in(parts_with("{table}<w:p>{fraction}</w:p>{ins("Di", run("$5"))}")) == [
    "Ann deleted an empty row of a table.",
    "Bo inserted an empty cell of a table.",
    "Cy inserted part of an equation.",
    "Di inserted “$5”.",
  ]
}

test "an inserted text box is listed by its words, and not as a picture too" {
  box = "<w:r><w:drawing><w:txbxContent><w:p>{run("Draft")}</w:p></w:txbxContent></w:drawing></w:r>"
  expect changes_in(parts_with("<w:p>{ins("Ann", box)}</w:p>")) == ["Ann inserted all of this."]
}

test "a changed field code, number or grid is mentioned" {
  code = "<w:r><w:fldChar w:fldCharType='begin'/><w:instrText>REF a</w:instrText></w:r>"
  number = "<w:pPr><w:numPr>{ins("Bo", "")}</w:numPr></w:pPr>"
  grid = "<w:tbl><w:tblGrid><w:tblGridChange/></w:tblGrid></w:tbl>"
  redline = read(parts_with("<w:p>{number}{code}{ins("Ann", code)}</w:p>{grid}"))
  expect not redline.has_changes()
  expect tally.left_out(redline)
    == "It also has 2 changes of formatting and 1 change to a hidden field code, "
      + "which this page doesn’t read."
}

// Word for the web saves the body as document2.xml.
test "the body is read whatever number is in its name" (number: u8?) {
  name = "word/document{number.map(it => "{it}") else ""}.xml"
  var parts = Map<Text, Text>()
  parts[name] = document("<w:p>{ins("Ann", run("Draft"))}</w:p>")
  expect needs_part(name) and changes_in(parts) == ["Ann inserted all of this."]
}

expect read(Map()) fails Malformed {}
expect read(parts_with("<w:p><w:r></w:p>")) fails Malformed {}
expect read(parts_with("<a>".repeat(5000) + "</a>".repeat(5000))) fails Malformed {}

fn fees_with(row: Str) -> Contract {
  word = Format.docx
  cells = "<w:tc>{word.line("Hosting")}</w:tc><w:tc>{word.line("$5")}</w:tc>"
  word.contract(
    word.line("1.1 Fees. The fees are:") + "<w:tbl><w:tr>{cells}</w:tr><w:tr>{row}</w:tr></w:tbl>"
  )
}

fn with_kinds(contract: Contract) -> List<Text> {
  contract.changes.map(
    change => "{change.description} {change.findings.map(it => it.kind.name).join(" ")}"
  )
}

test "an empty row is one change that matters, though its cells' paragraph marks are tracked" {
  mark = "<w:ins w:author='Ann'/>"
  cell = "<w:tc>{marked_paragraph(mark)}</w:tc>"
  expect with_kinds(fees_with("<w:trPr>{mark}</w:trPr>{cell}{cell}"))
    == ["Ann inserted an empty row of a table. other"]
}

// For each cell, whether each of its paragraphs' marks is tracked.
type Cell = List<Bool> where 1 <= it.size <= 3
type Cells = List<Cell> where 1 <= it.size <= 4

test "an empty row or cell has the same changes whichever of its paragraph marks are tracked" (
  cells: Cells,
  is_row: Bool,
) {
  (inserted, deleted) = ("<w:ins w:author='Ann'/>", "<w:del w:author='Bo'/>")
  marks = each(inserted, deleted, "{inserted}{deleted}")
  of_cell = marks.replace("w:ins", "w:cellIns").replace("w:del", "w:cellDel")
  both = [marks, ""].map(own => {
    row = cells.map(cell => {
      paragraphs = cell.map(is_tracked => marked_paragraph(if is_tracked { own } else { "" }))
      "<w:tc><w:tcPr>{if is_row { "" } else { of_cell }}</w:tcPr>{paragraphs.join("")}</w:tc>"
    })

    fees_with("<w:trPr>{if is_row { marks } else { "" }}</w:trPr>{row.join("")}")
  })

  (tracked, plain) = (both[0], both[1])
  expect tracked.changes == plain.changes
  expect tracked.changes.size == if is_row { 1 } else { cells.size }
  expect tracked.changes.all(it => it.has(:other))
}

test "another author's paragraph break in an empty row is listed beside the row" {
  (ann, bo) = ("<w:ins w:author='Ann'/>", "<w:ins w:author='Bo'/>")
  row = "<w:trPr>{ann}</w:trPr><w:tc>{marked_paragraph(bo)}{marked_paragraph(ann)}</w:tc>"
  expect fees_with(row).changes.map(it => it.description).sorted()
    == ["Ann inserted an empty row of a table.", "Bo inserted a paragraph break."]
}

test "an inserted shape isn't hidden by the tracked mark of its empty text box" {
  box = "<w:txbxContent>{marked_paragraph("<w:ins w:author='Ann'/>")}</w:txbxContent>"
  shape = ins("Ann", "<w:r><w:drawing>{box}</w:drawing></w:r>")
  expect changes_in(parts_with("<w:p>{run("Sign.")}{shape}</w:p>")).has("Ann inserted a picture.")
}

const page_break = "<w:r><w:br w:type='page'/></w:r>"

test "a page break is called that, and is cosmetic" {
  body = "<w:p>{run("1.1 Pay. Buyer shall pay.")}{ins("Ann", page_break)}</w:p>"
  expect with_kinds(Format.docx.contract(body)) == ["Ann inserted a page break. cosmetic"]
}

test "wherever a page break is, it's named, and has the kinds and the flags that a space would" {
  (left, right) =
    each(("It ends.", ""), ("", ""), ("It is", " due."), ("Pay 10", "00."), ("re", "sign"))
  (outer, inner) = each(("ins", "ins"), ("del", "del"), ("ins", "del"), ("moveTo", "moveTo"))
  is_with_paragraph = each(false, true)
  both = [page_break, run(" ")].map(inside => {
    change = "<w:{outer}><w:{inner}>{inside}</w:{inner}></w:{outer}>"
    body = if is_with_paragraph {
      marked_paragraph("<w:{outer}/><w:{inner}/>", runs: "{run(left)}{change}")
        + "<w:p>{run(right)}</w:p>"
    } else {
      "<w:p>{run(left)}{change}{run(right)}</w:p>"
    }

    Format.docx.contract(Format.docx.line("1.1 Pay. Bo pays.") + body)
  })

  (paged, spaced) = (both[0], both[1])
  expect with_kinds(paged) == with_kinds(spaced)
    .map(it => it.replace("a space", "a page break").replace("blank space", "a page break"))
  expect paged.changes.size == 1 and paged.changes[0].description.contains("a page break")
  expect paged.checksum() == spaced.checksum()
}

fn said_of(change: Str, around: (Str, Str) = ("It is", "due.")) -> List<Text> {
  changes_in(parts_with("<w:p>{run(around.0)}{change}{run(around.1)}</w:p>"))
}

test "a page break is told from a space that it replaces, and from a line's break" {
  exchange = del("Ann", " ") + ins("Ann", page_break)
  expect said_of(exchange) == ["Ann changed a space to a page break."]
  expect said_of(exchange, around: ("Pay in 5", "days."))
    == ["Ann changed “5 days” to “5 days”, by changing a space to a page break."]
  expect said_of(ins("Ann", "<w:r><w:br/></w:r>"), around: ("It ends.", ""))
    == ["Ann inserted a space."]
  expect changes_in(parts_with(ins("Ann", page_break))) == ["Ann inserted a page break."]
}

import ../rules/contract { Contract }

fn run(text: Str) -> Text { "<w:r><w:t xml:space='preserve'>{text}</w:t></w:r>" }
fn ins(author: Str, inside: Str) -> Text { "<w:ins w:author='{author}'>{inside}</w:ins>" }

fn del(author: Str, text: Str) -> Text {
  "<w:del w:author='{author}'><w:r><w:delText>{text}</w:delText></w:r></w:del>"
}

fn document(inside: Str) -> Map<Text, Text> {
  var parts = Map<Text, Text>()
  parts[body] = "<?xml version='1.0'?>\n<w:document><w:body>{inside}</w:body></w:document>"
  parts
}

fn changes_in(parts: Map<Text, Text>) -> List<Text> {
  Contract(read(parts)).changes.map(it => it.description)
}

test "a second round of changes doesn't run the numbers together" {
  days = del("Ann", "30") + ins("Ann", del("Bo", "45")) + ins("Bo", run("6")) + ins("Bo", run("0"))
  parts = document("<w:p>{run("R&amp;D has ")}{days}{run(" days.")}</w:p>")
  pieces = read(parts).paragraphs[0].pieces
  expect text_of(pieces, :before) == "R&D has 30 days."
  expect text_of(pieces, :after) == "R&D has 60 days."
  expect changes_in(parts)
    == ["Ann deleted “30”.", "Bo deleted “45”, which Ann had inserted.", "Bo inserted “60”."]
}

test "moves, table rows and paragraph breaks are changes" {
  moved = "<w:p>{run("Pay")}<w:moveFrom w:author='Ann'>{run(" promptly")}</w:moveFrom></w:p>"
  row = "<w:tr><w:trPr><w:ins w:author='Bo'/></w:trPr><w:tc><w:p>{run("$5")}</w:p></w:tc></w:tr>"
  joined = "<w:p><w:pPr><w:rPr><w:del w:author='Cy'/></w:rPr></w:pPr>{run("It ends.")}</w:p>"
  expect changes_in(document("{moved}<w:tbl>{row}</w:tbl>{joined}"))
    == ["Ann deleted “promptly”.", "Bo inserted all of this.", "Cy deleted a paragraph break."]
}

test "a change in a text box is counted once" {
  box = "<w:p>{ins("Ann", run("Draft"))}</w:p>"
  both = "<mc:Choice>{box}</mc:Choice><mc:Fallback>{box}</mc:Fallback>"
  paragraphs = read(document("<w:p>{run("Sign ")}<w:r>{both}</w:r>{run("here")}</w:p>")).paragraphs
  expect paragraphs.map(it => text_of(it.pieces, :after)) == ["Draft", "Sign here"]
}

test "a change in a footnote is found" {
  var parts = document("<w:p>{run("1. Price")}</w:p>")
  parts["word/footnotes.xml"] =
    "<w:footnotes><w:p>{del("Ann", "Tax is extra.")}</w:p></w:footnotes>"
  contract = Contract(read(parts))
  expect contract.changes.map(it => contract.clauses[it.clause].name()) == ["Footnotes"]
}

test "comments and changes of formatting are counted" {
  bold = "<w:r><w:rPr><w:b/><w:rPrChange w:author='Ann'><w:rPr/></w:rPrChange></w:rPr></w:r>"
  redline = read(document("<w:p>{bold}{bold}<w:r><w:commentReference w:id='0'/></w:r></w:p>"))
  expect (redline.format_changes, redline.comments) == (2, 1)
}

expect read(Map()) fails Malformed {}
expect read(document("<w:p><w:r></w:p>")) fails Malformed {}
expect read(document("<a>".repeat(5000) + "</a>".repeat(5000))) fails Malformed {}

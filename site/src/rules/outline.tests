import ../readers/marked_text
import ./helpers { Format, Tagged, contract_in, offered, places_in, styled_line, typed }

fn clauses_in(marked: Str) -> List<Clause> { clauses_of(marked_text.read(marked).paragraphs) }
fn names_in(marked: Str) -> List<Text> { clauses_in(marked).map(it => it.name()) }

test "clauses are found by their numbers, and nest under articles and exhibits" {
  clauses = clauses_in("""
    SUPPLY AGREEMENT
    This is made by Acme.

    1. Definitions
    1.1 "Goods" means bolts.
    ARTICLE II – Price and Payment
    Section 2.1 Late Payment. Buyer shall:
    (a) pay interest; and
    (iv) write to
    30 Main Street
    Section 1.1 applies here too.
    2.2 Fees are due.
    Exhibit A: Prices
    1. Bolts
    """)
  expect clauses.map(it => (it.name(), it.within)) == [
    ("Preamble", []),
    ("1 Definitions", []),
    ("1.1 Goods", [1]),
    ("II Price and Payment", []),
    ("2.1 Late Payment", [3]),
    ("2.2", [3]),
    ("Exhibit A Prices", []),
    ("Exhibit A, 1 Bolts", [6]),
  ]
  expect clauses[4].blocks.map(it => it.start(:after).item) == ["", "(a)", "(iv)", "", ""]
}

test "a renumbered clause has its new number, and a deleted one keeps its old" {
  expect names_in("\{--4.2 Audit. We may look.--}\n4.\{~~3~>2~~} Tax. You pay it.")
    == ["4.2 Audit", "4.2 Tax"]
}

expect clauses_in("We agree.\n1.1 Pay.\n2.1 Ship.").map(it => it.within) == [[], [], []]

expect clauses_in("9. Notices\n9.1 Write to\nACME, OHIO\n9.2 Ring.").map(it => it.within)
  == [[], [0], [0]]

test "a subclause is still under its clause after a deleted one, or a list with capitals" {
  expect clauses_in("3.1 Acts.\n\{--3.2 Tax.--}\n3.1.1 Steel.")[2].within == [0]
  expect clauses_in("3.1 Acts.\n2. Sell.\n3. Lend.\n3.1.1 Steel.")[3].within.has(0)
}

test "an exhibit takes in its numbered clauses past a heading" {
  html = Format.html
  body = html.line("Exhibit A") + html.heading("Prices") + html.lines(["1. Zinc", "1.1 Bars"])
  expect html.contract(body).clauses.map(it => it.within) == [[], [], [0, 1], [0, 1, 2]]
}

expect names_in("We agree.\nPAYMENT\nYou pay.") == ["Preamble", "PAYMENT"]
expect names_in("We agree.\n\nYou pay.") == ["Paragraph 1", "Paragraph 2"]
expect names_in("") == []

fn contents_control(inside: Str) -> Text {
  gallery = "<w:docPartObj><w:docPartGallery w:val='Table of Contents'/></w:docPartObj>"
  "<w:sdt><w:sdtPr>{gallery}</w:sdtPr><w:sdtContent>{inside}</w:sdtContent></w:sdt>"
}

test "Word's table of contents starts no clause, and its changes count where it stands" {
  contents = styled_line("TOCHeading", "TABLE OF CONTENTS")
    + styled_line("TOC1", `1. Price {~~2~>3~~}`)
    + styled_line("TOC1", "Exhibit A Prices 9")
  body = Format.docx.lines([
    `It is made on May {~~1~>2~~}, 2027.`,
    `1. Price`,
    `1.1 Deposit. Buyer shall pay {~~$5~>$6~~}.`,
    `EXHIBIT A`,
    `1.1 Bolts. Each costs {~~$1~>$2~~}.`,
  ])
  title = Format.docx.line("SUPPLY AGREEMENT")
  expect places_in(Format.docx.contract(title + contents_control(contents) + body))
    == ["Preamble", "Preamble", "1.1 Deposit", "EXHIBIT A, 1.1 Bolts"]
}

// Each of these has one change.
table Line | text: Str {
  capitals | `THE GOODS ARE SOLD {--AS IS--}.`
  prose    | `It is {--not --}due.`
  article  | `2. Service{++s++}`
  section  | `2.7 Levels. They are {--not --}due.`
  item     | `(a) pay {--now--};`
  exhibit  | `Exhibit A Prices{++ 9++}`
  figure   | `{~~99.5~>97.5~~}`
  quantity | `2.5 {~~hours~>days~~}`
}

// Word marks its contents in up to three ways, and a file may have any one of them alone.
type Marking = control | styles | field | simple_field

fn field_mark(kind: Str) -> Text { "<w:r><w:fldChar w:fldCharType='{kind}'/></w:r>" }

fn field_start(first_half: Str, second_half: Str) -> Text {
  code = [first_half, second_half].map(it => "<w:r><w:instrText>{it}</w:instrText></w:r>").join("")
  field_mark("begin") + code + field_mark("separate")
}

fn contents_of(entries: [Line], marking: Marking) -> Text {
  word = Format.docx
  heading = word.heading("Table of Contents") + word.line("PAGE")
  page = field_start(" PAGEREF", " _Toc1") + word.inline(" 3") + field_mark("end")
  match marking {
    :control => contents_control(word.line("IN THIS DEED") + word.lines(entries.map(it => it.text)))
    :styles => heading + entries.map(it => styled_line("TOC2", it.text)).join("")
    :field => heading
      + "<w:p>{field_start(" TO", "C ")}"
      + entries.map(it => "{word.inline(it.text)}{page}</w:p><w:p>").join("")
      + "{field_mark("end")}</w:p>"
    :simple_field => heading
      + entries
        .map(it => "<w:p><w:fldSimple w:instr='TOC'>{word.inline(it.text)}</w:fldSimple></w:p>")
        .join("")
  }
}

test "a table of contents, wherever it stands, leaves every other change in its place" (
  above: List<Line>,
  first_entry: Line,
  later_entries: List<Line>,
  below: List<Line>,
  marking: Marking,
) {
  entries = [first_entry] + later_entries
  top = Format.docx.lines(above.map(it => it.text))
  bottom = Format.docx.lines(below.map(it => it.text))
  without = Format.docx.contract(top + bottom)
  contract = Format.docx.contract(top + contents_of(entries, marking) + bottom)
  here = if above.is_empty() {
    "Preamble"
  } else {
    without.clauses[without.changes[above.size - 1].clause].name()
  }

  others = places_in(without)
  expect places_in(contract) == others[..above.size] + entries.map(_ => here) + others[above.size..]
}

test "an entry in the contents isn't a use of a defined term" {
  contract = Format.docx.contract(
    styled_line("TOC1", "2. Fees 3")
      + Format.docx.lines([`1.1 "Fees" means rent.`, "2.1 Bo pays the Fees."])
  )
  expect contract.sentences.map(it => it.uses.size) == [0, 1, 1]
}

test "a clause keeps its number when it holds another field, or the end of the contents" {
  contents = "<w:p>{field_start("TOC", "")}{Format.docx.inline("1. Price 2")}</w:p>"
  reference = field_start("REF", " _Toc1") + Format.docx.inline(`{~~2~>3~~}`) + field_mark("end")
  clause = "<w:p>{field_mark("end")}{Format.docx.inline("1.1 Price. See ")}{reference}</w:p>"
  expect places_in(Format.docx.contract(contents + clause)) == ["1.1 Price"]
}

test "a table belongs to the clause that it stands in" {
  format = each(Format.docx, Format.html)
  contract = format.contract(
    format.lines(["2. Service", "2.7 Levels. Seller shall meet these levels."])
      + format.grid_of_lines([
        ["SLA", "Target"],
        ["On time", `{~~99.5~>97.5~~}`],
        ["Reply", "2.5 hours"],
      ])
      + format.line(`Credits are the {++sole ++}remedy.`)
  )
  expect places_in(contract) == ["2.7 Levels", "2.7 Levels"]
  expect contract.clauses.map(it => it.name()) == ["2 Service", "2.7 Levels"]
}

test "a contract that's laid out in a table keeps its clauses" {
  format = each(Format.docx, Format.html)
  cells: List<Text> = [`1.1 Rent. It is {~~$5~>$6~~}.`, `1.2 Term. It is {~~two~>three~~} years.`]
  expect places_in(format.contract(format.grid_of_lines([cells]))) == ["1.1 Rent", "1.2 Term"]
}

test "a line in capitals stays in its clause" {
  contract = contract_in(
    [
      `3. Warranty`,
      `3.3 Disclaimer.`,
      `THE GOODS ARE SOLD AS IS.`,
      `Buyer {~~may~>shall~~} inspect them.`,
      `4. TERM`,
      `It lasts {~~two~>three~~} years.`,
    ].join("\n")
  )
  expect places_in(contract) == ["3.3 Disclaimer", "4 TERM"]
  expect offered(contract) == ["3 Warranty (1)", "3.3 Disclaimer (1)", "4 TERM (1)"]
}

table Host | text: Str              | place: Str {
  section  | "3.3 Disclaimer."      | "3.3 Disclaimer"
  article  | "ARTICLE III WARRANTY" | "III WARRANTY"
  exhibit  | "Exhibit B: Levels"    | "Exhibit B Levels"
}

// Some of these begin as a clause or an exhibit would.
table Shout | text: Str {
  sentence  | `THE GOODS ARE {--NOT --}SOLD AS IS.`
  caption   | `{++FINAL ++}NOTICE`
  address   | `30 {~~MAIN~>MILL~~} STREET`
  period    | `90 DAYS IS THE {++ONLY ++}WARRANTY.`
  in_step   | `4 WEEKS IS THE {++ONLY ++}WARRANTY.`
  reference | `SECTION 2 DOES {--NOT --}APPLY.`
  exhibit   | `EXHIBIT A IS {--NOT --}BINDING.`
  schedule  | `SCHEDULE DELAYS ARE {--NOT --}COVERED.`
}

// Anything may be in a cell, under any style, and in a table of its own.
type Cell = plain(Line) | styled(Line) | nested(Line)
type Content = shout(Shout) | cells(List<Cell>)

fn written(content: Content, format: Format) -> Text {
  match content {
    :shout(shout) => format.line(shout.text)
    :cells(cells) => format.grid(
      cells
        .map(cell => match cell {
          :plain(line) => format.line(line.text)
          :styled(line) => format.heading(line.text)
          :nested(line) => format.grid_of_lines([[line.text]])
        })
        .chunks(2)
        .map(row => row.map(it => it))
    )
  }
}

test "no table or line in capitals takes a change out of a numbered clause or an exhibit" (
  format: Tagged,
  host: Host,
  contents: List<Content>,
  is_laid_out: Bool,
) {
  inside =
    contents.map(it => written(it, format)).join("") + format.line(`It {~~may~>shall~~} end.`)
  clause = format.line(host.text) + inside
  next = format.line(`Exhibit C: Sites{++ and Docks++}`)
  contract =
    format.contract(if is_laid_out { format.grid([[clause], [next]]) } else { clause + next })
  expect contract.clauses.map(it => it.name()) == [host.place, "Exhibit C Sites and Docks"]
  expect contract.changes.count(it => it.clause == 0) == contract.changes.size - 1
}

fn names_of(format: Format, body: Str) -> List<Text> {
  format.contract(body).clauses.map(it => it.name())
}

test "a number, an exhibit's name or a heading style still starts a clause" {
  format = each(Format.docx, Format.html)
  body = format.lines(["9. Notices", "9.1 Write."])
    + format.heading("ACME, OHIO")
    + format.lines([
      "9.2 Ring.", "10 TERM", "12 LAW", "13 TAX", "ARTICLE 14 FEES.", "SCHEDULE OF FEES",
    ])
    + format.line("1 BOLTS")
  expect names_of(format, body) == [
    "9 Notices", "9.1 Write", "ACME, OHIO", "9.2 Ring", "10 TERM", "12 LAW", "13 TAX", "14 FEES",
    "SCHEDULE OF FEES", "SCHEDULE OF, 1 BOLTS",
  ]
  expect format.contract(body).clauses[..4].map(it => it.within) == [[], [0], [], [0]]
}

test "an address or a table of figures doesn't cost a contract its headings in capitals" {
  format = each(Format.docx, Format.html)
  body = format.lines(["We agree.", "100 MAIN STREET", "PAYMENT"])
    + format.grid_of_lines([["Reply", "2.5 hours"]])
    + format.line("TERM")
  expect names_of(format, body).last() == some("TERM")
}

test "a layout may go on in a second table, but a table of figures belongs to the last clause" {
  format = each(Format.docx, Format.html)
  body = format.grid_of_lines([["1.1 Rent."]])
    + format.grid_of_lines([["2.1 Term."], ["2.2", "It ends."]])
    + format.grid_of_lines([["97.5", "3.1 Uptime"]])
    + format.line("SOLD AS IS")
  expect names_of(format, body) == ["1.1 Rent", "2.1 Term", "2.2"]
}

test "a table under an exhibit's subheading is still in the exhibit" {
  format = each(Format.docx, Format.html)
  body = format.line("Exhibit A")
    + format.heading("Prices")
    + format.grid_of_lines([["1. Bolts", "9.5"]])
  expect names_of(format, body) == ["Exhibit A", "Prices"]
}

test "a Roman numeral before a caption in capitals is an article's number" (format: Format) {
  lines: List<Text> = [
    `SERVICES AGREEMENT`,
    `I. SERVICES`,
    `1.1 Scope. Seller shall {~~pack~>ship~~}.`,
    `II. PAYMENT`,
    `Buyer pays {~~$5~>$6~~}.`,
    `2.1 Late. It is {~~5%~>6%~~}.`,
  ]
  contract = typed(lines, format)
  expect places_in(contract) == ["1.1 Scope", "II PAYMENT", "2.1 Late"]
  expect offered(contract) == ["I SERVICES (1)", "1.1 Scope (1)", "II PAYMENT (2)", "2.1 Late (1)"]
}

test "articles in words and attachments start clauses, and take the title below" (format: Format) {
  lines: List<Text> = [
    `ARTICLE I`,
    `SUPPLY`,
    `1.1 Goods. They are {~~bolts~>nuts~~}.`,
    `ARTICLE TWO`,
    `PAYMENT`,
    `Buyer pays {~~$5~>$6~~}.`,
    `ATTACHMENT 1`,
    `PRICES`,
    `Bolts cost {~~$1~>$2~~}.`,
    `ADDENDUM A`,
    `1.1 Term. It is {~~two~>three~~} years.`,
  ]
  expect offered(typed(lines, format)) == [
    "I SUPPLY (1)",
    "1.1 Goods (1)",
    "TWO PAYMENT (1)",
    "ATTACHMENT 1 PRICES (1)",
    "ADDENDUM A (1)",
    "ADDENDUM A, 1.1 Term (1)",
  ]
}

type Counting = numeral | article_numeral | article_word | article_digits
type Annex = exhibit | schedule | attachment | addendum
type Titling = beside | below

// Plain text joins a long line that breaks off to the next.
table Ending | text: Str {
  sentence   | `It is {--not --}due.`
  unfinished | `It is {--not --}signed for the Buyer by its proper agent`
  initial    | "It is \{--not --}signed.\nX. LEE"
}

type Parts = List<(Titling, Ending)> where 2 <= it.size <= 8

const roman_names = "I II III IV V VI VII VIII IX X XI XII XIII XIV XV XVI XVII XVIII XIX XX"
const word_names = """
  ONE TWO THREE FOUR FIVE SIX SEVEN EIGHT NINE TEN ELEVEN TWELVE THIRTEEN FOURTEEN FIFTEEN SIXTEEN
  SEVENTEEN EIGHTEEN NINETEEN TWENTY
  """

test "every change is in the article or the attachment that it's under" (
  format: Format,
  counting: Counting,
  starts_late: Bool,
  articles: Parts,
  annex: Annex,
  annexes: Parts,
) {
  var heads = List<(Text, Text)>()
  for at in 0..articles.size {
    ordinal = if starts_late { at + 12 } else { at }
    (numeral, name) = (roman_names.words().list()[ordinal], word_names.words().list()[ordinal])
    heads.push(match counting {
      :numeral => ("{numeral}.", "{numeral}")
      :article_numeral => ("ARTICLE {numeral}", "{numeral}")
      :article_word => ("Article {name}", "{name}")
      :article_digits => ("ARTICLE {ordinal + 1}", "{ordinal + 1}")
    })
  }

  for at in 0..annexes.size {
    name = "{annex.name.upper_ascii()} {at + 1}"
    heads.push((name, name))
  }

  var lines: List<Text> = ["SUPPLY AGREEMENT"]
  for at, (titling, ending) in articles + annexes {
    gap = if titling == :beside { " " } else { "\n" }
    lines += "{heads[at].0}{gap}OTHER TERMS\n{ending.text}".lines().map(it => Text(it))
  }

  expect places_in(typed(lines, format)) == heads.map(it => "{it.1} OTHER TERMS")
}

test "a numeral of one letter is an article's only when it's in step" {
  expect names_in("9.1 Signed.\nV. SMITH\nI. NEWTON") == ["9.1 Signed"]
  expect names_in("IV. TAX\nV. TERM\nX. LEE") == ["IV TAX", "V TERM"]
  expect names_in("1.1 Goods.\nX. LAW\n10.1 Ohio.") == ["1.1 Goods", "X LAW", "10.1 Ohio"]
  expect names_in("XLIX. TAX\nL. LAW\nArticle LI") == ["XLIX TAX", "L LAW", "LI"]
  expect names_in("I. SALE\nH. TAX\nI. TERM\nII. LAW") == ["I SALE", "II LAW"]
  expect names_in("We agree.\nH. TAX\nI. TERM\nJ. LAW")
    == ["Preamble", "H. TAX", "I. TERM", "J. LAW"]
}

test "a sentence or a lower-case caption makes no article or attachment" {
  line = each(
    "II. Payment",
    "II. THE GOODS ARE SOLD AS IS.",
    "II.",
    "Article Two applies.",
    "ARTICLE TWO DOES NOT APPLY.",
    "Section Two",
    "ATTACHMENT 1 IS NOT BINDING.",
    "Addendum A lists them.",
    "The prices that Buyer is to pay are set out in\nAttachment 1.",
  )
  expect names_in("1.1 Scope.\n{line}\nIt is so.") == ["1.1 Scope"]
}

expect names_in("1.1 Scope.\nII. PAYMENT. Buyer pays.") == ["1.1 Scope", "II PAYMENT"]
expect names_in("ADDENDUM TO LEASE\n1.1 Rent.") == ["Preamble", "1.1 Rent"]

test "the line below is a title only if it's short, in capitals and nothing else" {
  line = each("Payment", "SOLD AS IS.", "(A) BOLTS", "ONE TWO THREE FOUR FIVE SIX SEVEN EIGHT NINE")
  expect names_in("ARTICLE II\n{line}\nFEES") == ["II"]
  expect names_in("ARTICLE II\n2.1 FEES") == ["II", "2.1 FEES"]
  expect names_in("ARTICLE II TAX\nFEES\n2.1\nRENT") == ["II TAX", "2.1"]
  expect names_in("ARTICLE II\n\{--TAX--}\n\{++FEES++}\nRENT") == ["II FEES"]
}

test "a table's first cell or a styled heading isn't an exhibit's title" {
  format = each(Format.docx, Format.html)
  expect names_of(format, format.line("EXHIBIT A") + format.grid_of_lines([["ITEM"]]))
    == ["EXHIBIT A"]
  expect names_of(format, format.line("EXHIBIT A") + format.heading("FEES"))
    == ["EXHIBIT A", "FEES"]
}

test "a title isn't a use of a defined term" {
  contract = contract_in("1.1 \"Fees\" means rent.\nARTICLE II\nFEES\nBo pays the Fees.")
  expect contract.sentences.map(it => it.uses.size) == [1, 0, 0, 1]
}

test "a list ends at an attachment that was joined to its last item" {
  lines: List<Text> = [
    "1.1 Bo shall not:",
    "(a) sell the goods to anybody outside the state",
    "ATTACHMENT 1",
    `(b) {~~Go~>Pay~~}.`,
  ]
  contract = contract_in(lines.join("\n"))
  expect places_in(contract) == ["ATTACHMENT 1(b)"]
  expect contract.sentences[contract.changes[0].sentence].whole(:after) == "(b) Pay."
}

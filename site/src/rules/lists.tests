import ./drawn_lists {
  Interruption, Steps, cited_readings, draw, drawn_items, interruption_in, label_styles, numbered,
  numbering,
}
import ./helpers { Format, Tagged, contract_in, offered, places_in, readings, typed, word_line }
import ./redline { Side }

test "an inner item is read with the words that open each list, and cited by its path" {
  contract = contract_in(
    [
      `3.1 Limits. Seller shall not:`,
      `(a) subcontract, except to:`,
      `(i) an affiliate; or`,
      `(ii) a {~~listed~>chosen~~} carrier;`,
      `(b) change the {~~design~>color~~}.`,
    ].join("\n")
  )
  expect places_in(contract) == ["3.1(a)(ii) Limits", "3.1(b) Limits"]
  expect readings(contract) == [
    "Seller shall not: (a) subcontract, except to: (ii) a chosen carrier;",
    "Seller shall not: (b) change the color.",
  ]
}

test "so is an inner item that Word numbers" {
  body = numbered(0, `Limits. Seller shall not:`)
    + numbered(1, `subcontract, except to:`)
    + numbered(2, `an affiliate; or`)
    + numbered(2, `a {~~listed~>chosen~~} carrier;`)
    + numbered(1, `change the {~~design~>color~~}.`)
  contract = Format.docx.contract(body, numbering: numbering)
  expect places_in(contract) == ["3.1(a)(ii) Limits", "3.1(b) Limits"]
  expect readings(contract) == [
    "Limits. Seller shall not: subcontract, except to: a chosen carrier;",
    "Limits. Seller shall not: change the color.",
  ]
}

type Writing = typed(Tagged) | unnumbered | automatic | tags

test "every item is read with all the lists that it's in, and no others" (
  steps: Steps,
  writing: Writing,
) {
  format = match writing {
    :typed(it) => it
    :tags => Format.html
    else => Format.docx
  }

  items = drawn_items(steps, label_styles, is_typed: writing is not :automatic | :tags)
  var body = format.line(
    if writing == :unnumbered { "Seller shall not:" } else { "3.1 Limits. Seller shall not:" }
  )
  for at, item in items {
    interruption = if at > 0 and writing != :tags { steps[at - 1].1 } else { :nothing }

    // Where no clause has a number, capitals are a heading, which starts a clause.
    if writing != :unnumbered or interruption != :capitals {
      body.add(interruption_in(format, interruption))
    }

    body.add(match writing {
      :automatic => numbered(item.depth + 1, item.marked)
      :tags => (if item.is_first_in_its_list { "<ul>" } else { "" })
        + "<li>{format.inline(item.marked)}"
        + "</li></ul>".repeat(max(item.depth - (items.get(at + 1)?.depth else 0), 0))
      else => format.line(item.marked)
    })
  }

  contract = format.contract(body, numbering: numbering)
  wholes = items.map(it => "Seller shall not: {it.whole}")
  paths = items.map(it => if writing == :tags { Text("") } else { it.path })
  expect readings(contract) == wholes
  expect readings(contract, side: :before) == wholes.map(it => it.replace(" lot ", " no "))
  expect contract.changes.map(it => contract.sentences[it.sentence].item.path) == paths
}

test "(i) after (h) is the next letter, unless (h) introduces it" {
  expect cited_readings(["3.1 Bo shall not:", "(h) sell;", `(i) {~~lend~>rent~~};`])
    == ["3.1(i) | 3.1 Bo shall not: (i) rent;"]
  expect cited_readings([
    "3.1 Bo shall not:",
    "(h) sell, except:",
    `(i) {~~a~>b~~};`,
    "(ii) c;",
    `(i) {~~d~>e~~}.`,
  ])
    == [
      "3.1(h)(i) | 3.1 Bo shall not: (h) sell, except: (i) b;",
      "3.1(i) | 3.1 Bo shall not: (i) e.",
    ]
}

test "Word's own levels settle an (i) after (h)" {
  body = numbered(0, "Bo shall not:") + numbered(1, "sell:").repeat(8)
  item = `{~~a~>b~~}.`
  expect places_in(Format.docx.contract(body + numbered(1, item), numbering: numbering))
    == ["3.1(i)"]
  expect places_in(Format.docx.contract(body + numbered(2, item), numbering: numbering))
    == ["3.1(h)(i)"]
}

test "each side is read with the opening words that it has" {
  lines: List<Text> = [
    "3.1 Limits. Bo shall not:",
    `{--(a) sell, except to:--}`,
    `{++(a) lend, except to:++}`,
    `(i) {~~Ann~>Cy~~}.`,
  ]
  expect cited_readings(lines, side: :before)[2]
    == "3.1(a)(i) Limits | Bo shall not: (a) sell, except to: (i) Ann."
  expect cited_readings(lines)[2] == "3.1(a)(i) Limits | Bo shall not: (a) lend, except to: (i) Cy."
}

test "a deleted item keeps its old path" {
  lines: List<Text> = ["3.1 Bo shall not:", "(a) sell;", `{--(b) lend to:--}`, `{--(i) Ann.--}`]
  expect cited_readings(lines, side: :before)[1]
    == "3.1(b)(i) | 3.1 Bo shall not: (b) lend to: (i) Ann."
}

test "a new list doesn't take the last one's opening words" {
  label = each("(a)", "(c)", "(i)")
  lines: List<Text> = [
    "3.1 Bo shall not:",
    "(a) sell;",
    "(b) lend.",
    "Ann shall:",
    "{label} \{~~go~>pay~~}.",
  ]
  expect cited_readings(lines) == ["3.1{label} | Ann shall: {label} pay."]
}

test "a list ends with its clause, and a caption or a finished sentence opens none" {
  between = each("3.2 Payment terms", "3.2 Payment terms. They are these.")
  lines: List<Text> = ["3.1 Bo shall not:", "(a) sell.", between, `(b) {~~Go~>Pay~~}.`]
  expect cited_readings(lines)[0].ends_with(" | (b) Pay.")
}

test "opening words need no colon" {
  opener = each("Bo shall not", "Bo shall not—", "Bo shall not do the following.")
  expect cited_readings(["3.1 Limits. {opener}", "(a) sell except to", `(i) {~~Ann~>Cy~~}.`])
    == ["3.1(a)(i) Limits | {opener} (a) sell except to (i) Cy."]
}

test "other styles of label nest too, and a bullet isn't cited" {
  lines: List<Text> = [
    "3.1 Bo shall not:",
    "a. sell to:",
    "i. Ann;",
    "ii. Cy, for:",
    "(a) use in:",
    "• Ohio;",
    `• {~~Iowa~>Utah~~}.`,
    `b. {~~go~>lend~~}.`,
  ]
  expect cited_readings(lines) == [
    "3.1a.ii.(a) | 3.1 Bo shall not: a. sell to: ii. Cy, for: (a) use in: • Utah.",
    "3.1b. | 3.1 Bo shall not: b. lend.",
  ]
}

test "a list in a table is read with the words above the table" {
  format = each(Format.docx, Format.html)
  rows: List<List<Text>> = [
    ["Item", "Rule"],
    ["(a)", "sell, except to:"],
    ["(i)", `{~~Ann~>Cy~~}.`],
  ]
  grid = format.grid_of_lines(rows)
  contract = format.contract(format.line("3.1 Bo shall not:") + grid)
  expect places_in(contract) == ["3.1(a)(i)"]
  expect readings(contract) == ["3.1 Bo shall not: (a) sell, except to: Cy."]
}

test "a list goes on past other cells, and each row may start its own" {
  format = each(Format.docx, Format.html)
  rows: List<List<Text>> = [
    ["(a) sell, except to:", "Note"],
    ["(i) Ann;", "Note"],
    [`(ii) {~~Cy~>Di~~};`, "Note"],
    [`(a) {~~go~>lend~~}.`, "Note"],
  ]
  grid = format.grid_of_lines(rows)
  expect readings(format.contract(format.line("3.1 Limits. Bo shall not:") + grid))
    == ["Bo shall not: (a) sell, except to: (ii) Di;", "Bo shall not: (a) lend."]
}

test "a list after a finished sentence isn't put under an earlier item" {
  label = each("(a)", "(i)", "•")
  lines: List<Text> = [
    "3.1 Bo shall not:",
    "(a) sell.",
    "Ann has rights.",
    "{label} \{~~Go~>Pay~~}.",
  ]
  expect cited_readings(lines)[0].ends_with(" | {label} Pay.")
}

test "an (a) on its clause's own line begins a list" (format: Format) {
  lines: List<Text> = [
    `Section 5.01 Conduct. (a) Seller shall not:`,
    `(i) sell {~~bolts~>nuts~~}; or`,
    `(ii) borrow money.`,
    `(b) Buyer may {~~inspect~>audit~~} the books.`,
    `(c) Seller shall:`,
    `(i) keep {~~books~>records~~}.`,
  ]
  contract = typed(lines, format)
  expect places_in(contract) == ["5.01(a)(i) Conduct", "5.01(b) Conduct", "5.01(c)(i) Conduct"]
  expect readings(contract) == [
    "(a) Seller shall not: (i) sell nuts; or",
    "(b) Buyer may audit the books.",
    "(c) Seller shall: (i) keep records.",
  ]
}

test "a paragraph that goes on to (b) is running text" {
  expect cited_readings([
    `5.02 Access. (a) Seller gives {~~full~>some~~} access.`,
    `(b) Buyer pays.`,
    `5.03 Cost. (a) Seller packs. (b) Buyer {~~ships~>collects~~}.`,
  ]) == ["5.02(a) Access | (a) Seller gives some access.", "5.03 Cost | (b) Buyer collects."]
}

// Word supplies the number of a head that has none.
table Head  | text: Str                       | title: Str {
  number    | "3.1"                           | ""
  caption   | "3.1 Limits."                   | "Limits"
  keyword   | "Section 3.1. Limits and Bans." | "Limits and Bans"
  unstopped | "3.1 Limits"                    | "Limits"
  lower     | "3.1 Limits on sales."          | ""
  long      | "3.1 Right to Sell, Lend or Give the Goods in Any Other Way." | ""
  automatic | "Limits."                       | "Limits"
  bare      | ""                              | ""
}

const digit_labels = "1 2 3 4 5 6 7 8 9 10 11 12 13 14 15 16 17"

fn levels_from(is_in_digits: Bool) -> List<Text> {
  if is_in_digits { [digit_labels, label_styles[1], label_styles[2]] } else { label_styles }
}

test "a list is cited and read the same when it begins on its clause's line" (
  steps: Steps,
  head: Head,
  is_in_digits: Bool,
) {
  // With no period before it, a "(1)" may be part of the caption, as in "One (1) Year".
  items = drawn_items(steps, levels_from(is_in_digits and head != :unstopped))
  first = "{head.text} {items[0].marked}"
  body = (if head is :automatic | :bare { numbered(0, first) } else { Format.docx.line(first) })
    + Format.docx.lines(items[1..].map(it => it.marked))
  contract = Format.docx.contract(body, numbering: numbering)
  expect places_in(contract) == items.map(it => Text("3.1{it.path} {head.title}".trim()))
  expect readings(contract)[0].ends_with(items[0].whole)
  expect readings(contract)[1..] == items[1..].map(it => it.whole)
}

test "an item that takes up the labels of running text isn't put under the item above it" (
  steps: Steps,
  is_in_digits: Bool,
) {
  levels = levels_from(is_in_digits)
  names = levels[0].words().list()
  inner = drawn_items(steps, levels[1..]).map(it => it.marked)
  lines = ["3.1 Cost. ({names[0]}) Ann packs. ({names[1]}) Bo shall not:"]
    + inner
    + ["({names[2]}) Cy \{~~goes~>pays~~}."]
  expect cited_readings(lines).last() == some("3.1({names[2]}) Cost | ({names[2]}) Cy pays.")
}

test "a change in the caption isn't cited under the item, and a deleted item keeps its path" {
  expect cited_readings([
    `5.1 {~~Acts~>Conduct~~}. (a) Bo {~~packs~>ships~~}. It is {++not ++}free.`,
  ])
    == [
      "5.1 Conduct | 5.1 Conduct.",
      "5.1(a) Conduct | (a) Bo ships.",
      "5.1(a) Conduct | It is not free.",
    ]
  expect cited_readings([`5.1 Conduct. {--(a) Bo packs.--}`], side: :before)
    == ["5.1(a) Conduct | (a) Bo packs."]
}

test "a label that's only mentioned doesn't make running text" {
  (first, mention, second) = each(
    ("(a)", "under clause (b) too", "(b)"),
    ("(a)", "save for (b) below", "(b)"),
    ("(a)", "under Section 2(b) too", "(b)"),
    ("(1)", "for two (2) days", "(2)"),
  )
  lines: List<Text> = ["5.1 Acts.\u{a0}{first}\tBo shall not, {mention}:", `(i) {~~go~>sell~~}.`]
  expect cited_readings(lines + ["{second} Cy \{~~goes~>pays~~}."]) == [
    "5.1{first}(i) Acts | {first} Bo shall not, {mention}: (i) sell.",
    "5.1{second} Acts | {second} Cy pays.",
  ]
}

test "a label that's within a caption or after a sentence isn't an item" {
  head = each("5.1 One (1) Year.", "5.1 Bo shall (a) go.", "5.1 Acts. Bo goes. (a) Cy goes.")
  contract = contract_in("{head} It is \{++not ++}so.")
  expect contract.sentences.all(it => it.item.path.is_empty())
}

test "a caption with a colon opens the list on its line" {
  expect cited_readings(["5.1 Excluded Goods: (a) bolts;", `(b) {~~pins~>nuts~~}.`])
    == ["5.1(b) Excluded Goods | 5.1 Excluded Goods: (b) nuts."]
}

test "3.1.1 in lower case after opening words begins a list" (format: Format) {
  lines: List<Text> = [
    `3.1 Limits. Seller shall not:`,
    `3.1.1 sell the goods; or`,
    `3.1.2 {~~lend~>give~~} them.`,
    `3.2 Terms. These apply:`,
    `3.2.1 Price. It is {~~$5~>$6~~}.`,
  ]
  contract = typed(lines, format)
  expect places_in(contract) == ["3.1.2 Limits", "3.2.1 Price"]
  expect readings(contract) == ["Seller shall not: 3.1.2 give them.", "It is $6."]
  expect contract.changes[0].has(:obligation)
  expect offered(contract) == ["3.1 Limits (1)", "3.2 Terms (1)", "3.2.1 Price (1)"]
}

test "so does 3.1" (format: Format) {
  lines: List<Text> = [
    `3. Limits. Seller shall not:`,
    `3.1 sell the goods; or`,
    `3.2 {~~lend~>give~~} them.`,
  ]
  contract = typed(lines, format)
  expect places_in(contract) == ["3.2 Limits"]
  expect readings(contract) == ["Seller shall not: 3.2 give them."]
}

test "so does 1., and the headings after it are still headings" (format: Format) {
  lines: List<Text> = [
    `OFFER`,
    `SERVICES`,
    `Seller shall not:`,
    `1. pack the goods; or`,
    `2. {~~ship~>sell~~} them.`,
    `PAYMENT`,
    `Buyer pays {~~$5~>$6~~}.`,
  ]
  contract = typed(lines, format)
  expect readings(contract) == ["Seller shall not: 2. sell them.", "Buyer pays $6."]
  expect offered(contract) == ["SERVICES (1)", "PAYMENT (1)"]
}

test "numbered paragraphs with captions are still clauses after opening words" {
  expect cited_readings([
    `The parties agree as follows:`,
    `1. Price. It is {~~$5~>$6~~}.`,
    `2. Term. It is {~~two~>three~~} years.`,
  ]) == ["1 Price | It is $6.", "2 Term | It is three years."]
}

// The outer list is in digits, and the middle one may be too.
type Digits = whole | dotted | twice_dotted

const digit_numbering = """
  <w:numbering><w:abstractNum w:abstractNumId="0">
  <w:lvl w:ilvl="1"><w:lvlText w:val="OUTER"/></w:lvl>
  <w:lvl w:ilvl="2">MIDDLE</w:lvl>
  <w:lvl w:ilvl="3"><w:numFmt w:val="upperLetter"/><w:lvlText w:val="(%4)"/></w:lvl>
  </w:abstractNum><w:num w:numId="1"><w:abstractNumId w:val="0"/></w:num></w:numbering>
  """

fn Digits.numbering(self) -> Text {
  middle = if self == :twice_dotted {
    `<w:lvlText w:val="3.1.%2.%3"/>`
  } else {
    `<w:numFmt w:val="lowerRoman"/><w:lvlText w:val="(%3)"/>`
  }

  outer = if self == :whole { "%2." } else { "3.1.%2" }
  digit_numbering.replace("OUTER", outer).replace("MIDDLE", middle)
}

// Returns an item's label and its citation, given how many items are before it at each level.
fn Digits.names(self, counts: [Int]) -> (Text, Text) {
  var label = "", citation = "3.1"
  for level, count in counts {
    if level == 0 and self == :whole {
      label = "{count + 1}."
      citation.add("({count + 1})")
    } else if level == 0 or (level == 1 and self == :twice_dotted) {
      citation.add(".{count + 1}")
      label = citation
    } else {
      label = "({label_styles[level].words().list()[count]})"
      citation.add(label)
    }
  }

  (label, citation)
}

test "items in digits start no clause, and are read with every list that they're in" (
  steps: Steps,
  digits: Digits,
  format: Tagged,
  is_automatic: Bool,
  has_capitals: Bool,
) {
  has_labels = not (is_automatic and format == :docx)
  items = draw(steps, counts => {
    (label, citation) = digits.names(counts)
    is_later = counts[counts.size - 1] > 0
    verb = if has_capitals and digits != :whole and is_later { "Sell" } else { "sell" }
    (if has_labels { "{label} {verb}" } else { Text(verb) }, citation)
  })

  var body = format.line("3.1 Limits. Seller shall not:")
  for at, item in items {
    if not item.is_first_in_its_list { body.add(interruption_in(format, steps[at - 1].1)) }
    body.add(
      if has_labels { format.line(item.marked) } else { numbered(item.depth + 1, item.marked) }
    )
  }

  contract = format.contract(body + format.line("3.2 Terms."), numbering: digits.numbering())
  expect contract.clauses.map(it => it.name()) == ["3.1 Limits", "3.2 Terms"]
  expect places_in(contract) == items.map(it => "{it.path} Limits")
  expect readings(contract) == items.map(it => "Seller shall not: {it.whole}")
  expect contract.changes.all(it => it.has(:obligation))
}

test "a list in two parts is cited and read just as one in three is" (
  steps: Steps,
  format: Format,
  has_capitals: Bool,
) {
  items = draw(steps, counts => {
    number = "3.99.{counts.map(it => "{it + 1}").join(".")}"
    verb = if has_capitals and counts[counts.size - 1] > 0 { "Sell" } else { "sell" }
    ("{number} {verb}", number)
  })

  lines = ["3.99 Limits. Seller shall not:"]
    + items.map(it => it.marked)
    + [`4.1 Terms. It is {--not --}due.`]
  (three, two) = (
    typed(lines, format),
    typed(lines.map(it => it.replace("3.99.", "3.").replace("3.99 L", "3. L")), format),
  )
  expect places_in(two) == places_in(three).map(it => it.replace("3.99.", "3."))
  expect readings(two) == readings(three).map(it => it.replace("3.99.", "3."))
}

test "a figure such as 2.1 begins no list that would take in the clauses after it" {
  format = each(Format.docx, Format.html)
  cells = format.grid([[format.line("{each("2.1", "99.1")} \{~~hours~>days~~}")]])
  in_table = format.contract(format.line("2.7 Levels. They are:") + cells + format.line("2.8 Tax."))
  expect places_in(in_table) == ["2.7 Levels"]
  expect in_table.clauses.size == 2
  expect clause_numbers(["2.7 Levels. They are:", "2.1 hours", "2.8 Tax."]).last() == some("2.8")
}

fn clause_numbers(lines: [Text]) -> List<Text> {
  contract_in(lines.join("\n")).clauses.map(it => it.number)
}

test "any other numbered paragraph is still a clause" {
  expect clause_numbers(["3.1 Bo shall not:", "1. sell;", "2. Term.", "3. lend."])
    == ["3.1", "2", "3"]
  expect clause_numbers(["7. Bo shall not:", "1. sell;", "8. lend."]) == ["7", "8"]
  expect clause_numbers(["3.1 Bo shall not:", "3.1.2 sell."]) == ["3.1", "3.1.2"]
  expect clause_numbers(["3.1 Bo shall not:", "3.1.1 Sell;", "3.1.2 lend."]).size == 3
  expect clause_numbers(["3.1 Bo shall not:", "That is so.", "3.1.1 sell."]) == ["3.1", "3.1.1"]
  expect clause_numbers(["3.1 Payment terms", "3.1.1 pay."]) == ["3.1", "3.1.1"]
  expect clause_numbers(["3. Bo shall not:", "3.1 Sell."]) == ["3", "3.1"]
  expect clause_numbers(["3.1 Bo shall not:", "3.1.1 sell.", "3.1.1.1 Tax.", "3.2 Law."])
    == ["3.1", "3.1.1.1", "3.2"]
}

test "a deeper number between two items doesn't end their list" {
  lines: List<Text> = [
    "3.1 Limits. Bo shall not:",
    "3.1.1 sell, except to:",
    `3.1.1.1 {~~Ann~>Cy~~};`,
    `3.1.2 {~~Give~>Lend~~}.`,
  ]
  expect cited_readings(lines) == [
    "3.1.1.1 Limits | Bo shall not: 3.1.1 sell, except to: 3.1.1.1 Cy;",
    "3.1.2 Limits | Bo shall not: 3.1.2 Lend.",
  ]
}

test "a list in digits outlasts the loss of its first item" {
  (first, second, place) = each(
    ("1.", `{~~2~>1~~}.`, "3.1(1)"),
    ("1.", "2.", "3.1(2)"),
    ("3.1.1", `3.1.{~~2~>1~~}`, "3.1.1"),
  )
  lines: List<Text> = [
    "3.1 Limits. Bo shall not",
    "\{--{first} sell;--}",
    "{second} \{~~go~>lend~~}.",
  ]
  expect cited_readings(lines).last() is some(it)
    and it.starts_with("{place} Limits | Bo shall not ")
    and it.ends_with(" lend.")
    and not it.contains("sell")
}

test "an item's own number keeps its exhibit's name" {
  expect cited_readings(["Exhibit A", "3.1 Limits. Bo shall not:", `3.1.1. {~~go~>sell~~}.`])
    == ["Exhibit A, 3.1.1 Limits | Bo shall not: 3.1.1. sell."]
}

test "in a table, Word's 2. stays beside its 1., even with a capital" {
  cell = numbered(1, "sell;") + numbered(1, `{~~Go~>Lend~~}.`)
  body = Format.docx.line("3.1 Limits. Bo shall not:") + Format.docx.grid([[cell]])
  contract = Format.docx.contract(body, numbering: Digits.whole.numbering())
  expect readings(contract) == ["Bo shall not: Lend."]
}

test "an item that takes up from running text is read with the words before its labels" {
  inner: List<Text> = ["(i) Ann;", `(b) {~~go~>lend~~}.`]
  expect cited_readings(["3.1 Limits. Bo shall not: (a) sell, except to:"] + inner)
    == ["3.1(b) Limits | Bo shall not: (b) lend."]
  expect cited_readings(["3.1 Limits. Bo shall not:", "3.1.1 in Ohio (a) sell, except to:"] + inner)
    == ["3.1.1(b) Limits | Bo shall not: 3.1.1 in Ohio (b) lend."]
}

test "a styled heading keeps its caption as its name when an item is run in" {
  format = each(Format.docx, Format.html)
  body = format.line("We agree.")
    + format.heading("Conduct of business. (a) Bo packs.")
    + format.line(`(b) Cy {~~goes~>pays~~}.`)
  expect places_in(format.contract(body)) == ["(b) Conduct of business."]
}

test "an (i) straight after an (a) is an item" {
  expect cited_readings([
    `4.1 Conduct.`,
    `(a) (i) Seller shall {~~pack~>load~~}; and`,
    `(ii) Buyer shall {~~pay~>ship~~}.`,
  ])
    == [
      "4.1(a)(i) Conduct | (a) (i) Seller shall load; and",
      "4.1(a)(ii) Conduct | (ii) Buyer shall ship.",
    ]
}

test "an item is cited the same, and read with no other's words, on the line of the label above" (
  steps: Steps,
  format: Format,
  is_run_in: Bool,
) {
  items = drawn_items(steps, label_styles)
  var text = if is_run_in { "3.1 Limits. " } else { "3.1 Limits. Bo shall not:\n" }
  for item in items {
    has_inner = item.marked.ends_with(":")
    text.add(if has_inner { "{item.marked.cut(' ').0} " } else { "{item.marked}\n" })
  }

  contract = typed(text.lines().map(it => Text(it)), format)
  expect places_in(contract)
    == items.filter(it => not it.marked.ends_with(":")).map(it => "3.1{it.path} Limits")
  for reading in readings(contract) {
    expect reading.count("sell") == 1 and reading.starts_with("Bo shall not: (") != is_run_in
  }
}

test "a second label may be an (i) after (h), or be running text, or come after Word's own" {
  expect cited_readings(["3.1 Acts.", "(h) (i) Bo packs;", `(ii) Cy {~~goes~>pays~~}.`])
    == ["3.1(h)(ii) Acts | (ii) Cy pays."]
  expect cited_readings(["3.1 Acts.", `(a) (i) Bo packs, and (ii) Cy {~~goes~>pays~~}.`])
    == ["3.1(a) Acts | (a) (i) Bo packs, and (ii) Cy pays."]
  body = numbered(0, "Bo shall not:")
    + numbered(1, "(i) pack;")
    + Format.docx.line(`(ii) {++ever ++}go.`)
  contract = Format.docx.contract(body, numbering: numbering)
  expect (places_in(contract)[0][..], readings(contract)[0][..])
    == ("3.1(a)(ii)", "Bo shall not: (ii) ever go.")
}

test "4.2(a) is item (a) of clause 4.2, and 4.2(b) is its next" (format: Format) {
  lines: List<Text> = [
    `4.1 Conduct. Seller shall not:`,
    `(a) sell.`,
    `4.2(a) Buyer reads Addendum {~~1~>2~~}.`,
    `4.2(b) Buyer {~~pays~>ships~~}.`,
  ]
  contract = typed(lines, format)
  expect places_in(contract) == ["4.2(a)", "4.2(b)"]
  expect offered(contract) == ["4.2 (2)"]
  expect readings(contract) == ["4.2(a) Buyer reads Addendum 2.", "4.2(b) Buyer ships."]
}

type Opening = nothing | clause | list_in_digits

test "a list is cited and read the same when its labels are written out in full" (
  steps: Steps,
  opening: Opening,
  format: Format,
) {
  items = drawn_items(steps, label_styles)
  (top, caption, lead_in) = match opening {
    :nothing => ("4.1 Acts. Bo packs.", "", "")
    :clause => ("4.2 Limits. Bo shall not:", " Limits", "Bo shall not: ")
    :list_in_digits => ("4. Limits. Bo shall not:\n4.1 go;", " Limits", "Bo shall not: ")
  }

  lines = items.map(it => "4.2{it.path} {it.marked.cut(' ').1 else ""}")
  contract = typed(top.lines().map(it => Text(it)) + lines, format)
  expect places_in(contract) == items.map(it => "4.2{it.path}{caption}")
  expect offered(contract).size == 1
  for at, reading in readings(contract) {
    expect reading.starts_with("{lead_in}4.2(")
    expect reading.words().list().filter(it => not it.has('('))
      == "{lead_in}{items[at].whole}".words().list().filter(it => not it.has('('))
  }
}

test "a label in full and a short one go on the same list" {
  expect cited_readings([
    "4.2(h) Bo shall not:",
    `(i) {~~go~>sell~~}.`,
    `4.2(i) (A) Cy {~~goes~>pays~~};`,
    `(B) Di {~~goes~>pays~~}.`,
    `(j) Ed {~~goes~>pays~~}.`,
  ])
    == [
      "4.2(h)(i) | 4.2(h) Bo shall not: (i) sell.",
      "4.2(i)(A) | 4.2(i) (A) Cy pays;",
      "4.2(i)(B) | (B) Di pays.",
      "4.2(j) | (j) Ed pays.",
    ]
}

test "a wrapped line that only carries on a sentence with 4.2(a) starts nothing" {
  (ending, rest) = each(
    ("in Section", "4.2(a) of the Lease"),
    ("in Section", "4.2(a). Bo signs it"),
    ("set out in", "4.2(a) Bo’s Lease"),
    ("said to breach", "4.1(a) above"),
    ("in 4.1(c) and", "4.2(a) as well"),
    ("in Sections 4.1(c),", "4.2(a), and 5"),
  )
  line = "4.1 Acts. Seller shall not do what is {ending}"
  last = "{rest}\{++ at all++}."
  contract = each(
    contract_in("{line}\n{last}"),
    Format.html.contract("{line}<br>{Format.html.inline(last)}"),
  )
  expect places_in(contract) == ["4.1 Acts"]
}

test "4.2(b) is still an item after a long line that breaks off" {
  ending = each(";", "; or", ", or", "")
  lines = ["4.2(a) sell the goods to anybody outside the state{ending}", `4.2(b) {~~go~>lend~~}.`]
  expect cited_readings(lines) == ["4.2(b) | 4.2(b) lend."]
}

test "a label in full is no item in another clause's table, or with no period in it" {
  format = each(Format.docx, Format.html)
  cells = format.grid([[format.line(`7.1(a) Fee{++s++}`)]])
  body = format.line("2.7 Levels.") + cells + format.line(`401(k) plans are {++not ++}covered.`)
  expect places_in(format.contract(body)) == ["2.7 Levels", "2.7 Levels"]
}

expect contract_in(`4.{~~2~>3~~}(a) Bo pays.`).changes[0].findings.map(it => it.kind)
  == [:number, :reference]

test "a renumbered 4.2(b) is an item after a long line too" {
  label = each(`4.2({~~c~>b~~})`, `{~~4.2(c)~>4.2(b)~~}`)
  contract = contract_in("4.2(a) Bo sells the goods to anybody at all; and\n{label} Cy pays.")
  expect places_in(contract) == ["4.2(b)"]
}

test "the words that finish a sentence after its list are read with its opening words" (
  format: Format,
) {
  lines: List<Text> = [
    `3.1 Limits. Seller shall not:`,
    `(a) sell the goods; or`,
    `(b) ship them,`,
    `to any {~~minor~>rival~~}. Notice goes by {~~post~>hand~~}.`,
    `Records are kept in {~~Ohio~>Utah~~}.`,
  ]
  contract = typed(lines, format)
  expect readings(contract)
    == ["Seller shall not: to any rival.", "Notice goes by hand.", "Records are kept in Utah."]
  expect readings(contract, side: :before)[0] == "Seller shall not: to any minor."
  expect contract.changes.map(it => it.has(:obligation)) == [true, false, false]
  expect places_in(contract)[0] == "3.1 Limits"
}

table Ending   | text: Str       | is_finished: Bool {
  comma        | ","             | false
  semicolon    | "; or"          | false
  bare         | ""              | false
  aside        | " (if dry)"     | false
  abbreviation | " to Acme Inc." | false
  stop         | "."             | true
  quoted       | " as “dry.”"    | true
}

type Listed = typed | automatic | tags | cells

test "words in lower case after any unfinished item get the outermost list's words, and no others do" (
  steps: Steps,
  listed: Listed,
  ending: Ending,
  interruption: Interruption,
  is_lower: Bool,
) {
  format = if listed == :tags { Format.html } else { Format.docx }
  items = drawn_items(steps, label_styles)
  var list = ""
  for at, item in items {
    (label, rest) = item.marked.cut(' ')
    words = if at == items.size - 1 { "ship them{ending.text}" } else { Text(rest else "") }
    list.add(match listed {
      :typed => format.line("{label} {words}")
      :automatic => numbered(item.depth + 1, words)
      :cells => "<w:tr><w:tc>{format.line(label)}</w:tc><w:tc>{format.line(words)}</w:tc></w:tr>"
      :tags => (if item.is_first_in_its_list { "<ul>" } else { "" })
        + "<li>{format.inline(words)}"
        + "</ul>".repeat(max(item.depth - (items.get(at + 1)?.depth else -1), 0))
    })
  }

  opening = if is_lower { "to" } else { "To" }
  body = format.line("3.1 Limits. Seller shall not:")
    + (if listed == :cells { "<w:tbl>{list}</w:tbl>" } else { list })
    + (if interruption == :cells {
      format.grid([[format.line("Name"), format.line("hosting")]])
    } else {
      interruption_in(format, interruption)
    })
    + format.line("{opening} any \{~~minor~>rival~~}. It goes by \{~~post~>hand~~}.")
  contract = format.contract(body, numbering: numbering)
  goes_on = is_lower and not ending.is_finished and interruption != :remark
  at = contract.changes.size - 2
  expect readings(contract)[at..]
    == ["{if goes_on { "Seller shall not: " } else { "" }}{opening} any rival.", "It goes by hand."]
  expect contract.changes[at].has(:obligation) == goes_on
  expect places_in(contract)[at] == "3.1 Limits"
}

const unfinished_list: List<Text> = ["3.1 Limits. Bo shall not:", "(a) sell; or", "(b) ship,"]

test "those words may take several paragraphs, but end with their sentence or their clause" {
  last = `to any {~~minor~>rival~~}.`
  expect cited_readings(unfinished_list + ["in Ohio,", last])
    == ["3.1 Limits | Bo shall not: to any rival."]
  expect cited_readings(unfinished_list + [each("in Ohio.", "in Ohio. Cy sells"), last])
    == ["3.1 Limits | to any rival."]
  expect cited_readings(unfinished_list + ["3.2 SALES", last]) == ["3.2 SALES | to any rival."]
}

test "each side of those words has the opening words that it has" {
  lines: List<Text> = [`3.1 Limits. Bo shall{++ not++}:`, "(a) sell,", `to any {~~minor~>rival~~}.`]
  expect cited_readings(lines, side: :before)[1] == "3.1 Limits | Bo shall: to any minor."
  expect cited_readings(lines)[1] == "3.1 Limits | Bo shall not: to any rival."
}

test "those words pass over an outer list that has no opening words" {
  rest: List<Text> = ["(i) sell; or", "(ii) ship,", `to any {~~minor~>rival~~}.`]
  top = each("3.1 Acts.\n(a) Bo shall not:", "3.1 Acts. (a) Bo shall not:")
  expect cited_readings([Text(top)] + rest) == ["3.1 Acts | (a) Bo shall not: to any rival."]
}

test "a table's cell doesn't finish the item above it, and a text box doesn't cut off what does" {
  word = Format.docx
  last = word.line(`to any {~~minor~>rival~~}.`)
  expect readings(word.contract(word.lines(unfinished_list) + word.grid([[last]])))
    == ["to any rival."]

  box = "<w:p><w:r><w:txbxContent>{word.line("It is a draft.")}</w:txbxContent></w:r>"
  expect readings(word.contract(word.lines(unfinished_list) + last.replace("<w:p>", box)))
    == ["Bo shall not: to any rival."]
}

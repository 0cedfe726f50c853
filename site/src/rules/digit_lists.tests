import ./drawn_lists { Steps, cited_readings, draw, interruption_in, label_styles, numbered }
import ./helpers { Format, Tagged, contract_in, offered, places_in, readings, typed }

// Which paragraphs begin a list

test "3.1.1 in lower case after opening words begins a list" (format: Format) {
  lines: List<Text> = [
    `3.1 Limits. Seller shall not:`,
    `3.1.1 sell the goods; or`,
    `3.1.2 {~~lend~>give~~} them.`,
    `3.2 Terms. These apply:`,
    `3.2.1 Price. It is {~~$5~>$6~~}.`,
  ]
  contract = typed(lines, format)
  expect places_in(contract) == ["3.1.2 Limits", "3.2.1 Price"]
  expect readings(contract) == ["Seller shall not: 3.1.2 give them.", "It is $6."]
  expect contract.changes[0].has(:obligation)
  expect offered(contract) == ["3.1 Limits (1)", "3.2 Terms (1)", "3.2.1 Price (1)"]
}

test "so does 3.1" (format: Format) {
  lines: List<Text> = [
    `3. Limits. Seller shall not:`,
    `3.1 sell the goods; or`,
    `3.2 {~~lend~>give~~} them.`,
  ]
  contract = typed(lines, format)
  expect places_in(contract) == ["3.2 Limits"]
  expect readings(contract) == ["Seller shall not: 3.2 give them."]
}

test "so does 1., and the headings after it are still headings" (format: Format) {
  lines: List<Text> = [
    `OFFER`,
    `SERVICES`,
    `Seller shall not:`,
    `1. pack the goods; or`,
    `2. {~~ship~>sell~~} them.`,
    `PAYMENT`,
    `Buyer pays {~~$5~>$6~~}.`,
  ]
  contract = typed(lines, format)
  expect readings(contract) == ["Seller shall not: 2. sell them.", "Buyer pays $6."]
  expect offered(contract) == ["SERVICES (1)", "PAYMENT (1)"]
}

test "numbered paragraphs with captions are still clauses after opening words" {
  expect cited_readings([
    `The parties agree as follows:`,
    `1. Price. It is {~~$5~>$6~~}.`,
    `2. Term. It is {~~two~>three~~} years.`,
  ]) == ["1 Price | It is $6.", "2 Term | It is three years."]
}

fn clause_numbers(lines: [Text]) -> List<Text> {
  contract_in(lines.join("\n")).clauses.map(it => it.number)
}

test "any other numbered paragraph is still a clause" {
  expect clause_numbers(["3.1 Bo shall not:", "1. sell;", "2. Term.", "3. lend."])
    == ["3.1", "2", "3"]
  expect clause_numbers(["7. Bo shall not:", "1. sell;", "8. lend."]) == ["7", "8"]
  expect clause_numbers(["3.1 Bo shall not:", "3.1.2 sell."]) == ["3.1", "3.1.2"]
  expect clause_numbers(["3.1 Bo shall not:", "3.1.1 Sell;", "3.1.2 lend."]).size == 3
  expect clause_numbers(["3.1 Bo shall not:", "That is so.", "3.1.1 sell."]) == ["3.1", "3.1.1"]
  expect clause_numbers(["3.1 Payment terms", "3.1.1 pay."]) == ["3.1", "3.1.1"]
  expect clause_numbers(["3. Bo shall not:", "3.1 Sell."]) == ["3", "3.1"]
  expect clause_numbers(["3.1 Bo shall not:", "3.1.1 sell.", "3.1.1.1 Tax.", "3.2 Law."])
    == ["3.1", "3.1.1.1", "3.2"]
}

test "a figure such as 2.1 begins no list that would take in the clauses after it" {
  format = each(Format.docx, Format.html)
  cells = format.grid([[format.line("{each("2.1", "99.1")} \{~~hours~>days~~}")]])
  in_table = format.contract(format.line("2.7 Levels. They are:") + cells + format.line("2.8 Tax."))
  expect places_in(in_table) == ["2.7 Levels"]
  expect in_table.clauses.size == 2
  expect clause_numbers(["2.7 Levels. They are:", "2.1 hours", "2.8 Tax."]).last() == some("2.8")
}

// How its items are cited and read

// The outer list is in digits, and the middle one may be too.
type Digits = whole | dotted | twice_dotted

const digit_numbering = """
  <w:numbering><w:abstractNum w:abstractNumId="0">
  <w:lvl w:ilvl="1"><w:lvlText w:val="OUTER"/></w:lvl>
  <w:lvl w:ilvl="2">MIDDLE</w:lvl>
  <w:lvl w:ilvl="3"><w:numFmt w:val="upperLetter"/><w:lvlText w:val="(%4)"/></w:lvl>
  </w:abstractNum><w:num w:numId="1"><w:abstractNumId w:val="0"/></w:num></w:numbering>
  """

fn Digits.numbering(self) -> Text {
  middle = if self == :twice_dotted {
    `<w:lvlText w:val="3.1.%2.%3"/>`
  } else {
    `<w:numFmt w:val="lowerRoman"/><w:lvlText w:val="(%3)"/>`
  }

  outer = if self == :whole { "%2." } else { "3.1.%2" }
  digit_numbering.replace("OUTER", outer).replace("MIDDLE", middle)
}

// Returns an item's label and its citation, given how many items are before it at each level.
fn Digits.names(self, counts: [Int]) -> (Text, Text) {
  var label = "", citation = "3.1"
  for level, count in counts {
    if level == 0 and self == :whole {
      label = "{count + 1}."
      citation.add("({count + 1})")
    } else if level == 0 or (level == 1 and self == :twice_dotted) {
      citation.add(".{count + 1}")
      label = citation
    } else {
      label = "({label_styles[level].words().list()[count]})"
      citation.add(label)
    }
  }

  (label, citation)
}

test "items in digits start no clause, and are read with every list that they're in" (
  steps: Steps,
  digits: Digits,
  format: Tagged,
  is_automatic: Bool,
  has_capitals: Bool,
) {
  has_labels = not (is_automatic and format == :docx)
  items = draw(steps, counts => {
    (label, citation) = digits.names(counts)
    is_later = counts[counts.size - 1] > 0
    verb = if has_capitals and digits != :whole and is_later { "Sell" } else { "sell" }
    (if has_labels { "{label} {verb}" } else { Text(verb) }, citation)
  })

  var body = format.line("3.1 Limits. Seller shall not:")
  for at, item in items {
    if not item.is_first_in_its_list { body.add(interruption_in(format, steps[at - 1].1)) }
    body.add(
      if has_labels { format.line(item.marked) } else { numbered(item.depth + 1, item.marked) }
    )
  }

  contract = format.contract(body + format.line("3.2 Terms."), numbering: digits.numbering())
  expect contract.clauses.map(it => it.name()) == ["3.1 Limits", "3.2 Terms"]
  expect places_in(contract) == items.map(it => "{it.path} Limits")
  expect readings(contract) == items.map(it => "Seller shall not: {it.whole}")
  expect contract.changes.all(it => it.has(:obligation))
}

test "a list in two parts is cited and read just as one in three is" (
  steps: Steps,
  format: Format,
  has_capitals: Bool,
) {
  items = draw(steps, counts => {
    number = "3.99.{counts.map(it => "{it + 1}").join(".")}"
    verb = if has_capitals and counts[counts.size - 1] > 0 { "Sell" } else { "sell" }
    ("{number} {verb}", number)
  })

  lines = ["3.99 Limits. Seller shall not:"]
    + items.map(it => it.marked)
    + [`4.1 Terms. It is {--not --}due.`]
  (three, two) = (
    typed(lines, format),
    typed(lines.map(it => it.replace("3.99.", "3.").replace("3.99 L", "3. L")), format),
  )
  expect places_in(two) == places_in(three).map(it => it.replace("3.99.", "3."))
  expect readings(two) == readings(three).map(it => it.replace("3.99.", "3."))
}

test "a deeper number between two items doesn't end their list" {
  lines: List<Text> = [
    "3.1 Limits. Bo shall not:",
    "3.1.1 sell, except to:",
    `3.1.1.1 {~~Ann~>Cy~~};`,
    `3.1.2 {~~Give~>Lend~~}.`,
  ]
  expect cited_readings(lines) == [
    "3.1.1.1 Limits | Bo shall not: 3.1.1 sell, except to: 3.1.1.1 Cy;",
    "3.1.2 Limits | Bo shall not: 3.1.2 Lend.",
  ]
}

test "a list in digits outlasts the loss of its first item" {
  (first, second, place) = each(
    ("1.", `{~~2~>1~~}.`, "3.1(1)"),
    ("1.", "2.", "3.1(2)"),
    ("3.1.1", `3.1.{~~2~>1~~}`, "3.1.1"),
  )
  lines: List<Text> = [
    "3.1 Limits. Bo shall not",
    "\{--{first} sell;--}",
    "{second} \{~~go~>lend~~}.",
  ]
  expect cited_readings(lines).last() is some(it)
    and it.starts_with("{place} Limits | Bo shall not ")
    and it.ends_with(" lend.")
    and not it.contains("sell")
}

test "an item's own number keeps its exhibit's name" {
  expect cited_readings(["Exhibit A", "3.1 Limits. Bo shall not:", `3.1.1. {~~go~>sell~~}.`])
    == ["Exhibit A, 3.1.1 Limits | Bo shall not: 3.1.1. sell."]
}

test "in a table, Word's 2. stays beside its 1., even with a capital" {
  cell = numbered(1, "sell;") + numbered(1, `{~~Go~>Lend~~}.`)
  body = Format.docx.line("3.1 Limits. Bo shall not:") + Format.docx.grid([[cell]])
  contract = Format.docx.contract(body, numbering: Digits.whole.numbering())
  expect readings(contract) == ["Bo shall not: Lend."]
}

import ./drawn_lists { Steps, cited_readings, drawn_items, label_styles, numbered, numbering }
import ./helpers { Format, contract_in, places_in, readings, typed }

// An item on its clause's line

test "an (a) on its clause's own line begins a list" (format: Format) {
  lines: List<Text> = [
    `Section 5.01 Conduct. (a) Seller shall not:`,
    `(i) sell {~~bolts~>nuts~~}; or`,
    `(ii) borrow money.`,
    `(b) Buyer may {~~inspect~>audit~~} the books.`,
    `(c) Seller shall:`,
    `(i) keep {~~books~>records~~}.`,
  ]
  contract = typed(lines, format)
  expect places_in(contract) == ["5.01(a)(i) Conduct", "5.01(b) Conduct", "5.01(c)(i) Conduct"]
  expect readings(contract) == [
    "(a) Seller shall not: (i) sell nuts; or",
    "(b) Buyer may audit the books.",
    "(c) Seller shall: (i) keep records.",
  ]
}

// Word supplies the number of a head that has none.
table Head  | text: Str                       | title: Str {
  number    | "3.1"                           | ""
  caption   | "3.1 Limits."                   | "Limits"
  keyword   | "Section 3.1. Limits and Bans." | "Limits and Bans"
  unstopped | "3.1 Limits"                    | "Limits"
  lower     | "3.1 Limits on sales."          | ""
  long      | "3.1 Right to Sell, Lend or Give the Goods in Any Other Way." | ""
  automatic | "Limits."                       | "Limits"
  bare      | ""                              | ""
}

const digit_labels = "1 2 3 4 5 6 7 8 9 10 11 12 13 14 15 16 17"

fn levels_from(is_in_digits: Bool) -> List<Text> {
  if is_in_digits { [digit_labels, label_styles[1], label_styles[2]] } else { label_styles }
}

test "a list is cited and read the same when it begins on its clause's line" (
  steps: Steps,
  head: Head,
  is_in_digits: Bool,
) {
  // With no period before it, a "(1)" may be part of the caption, as in "One (1) Year".
  items = drawn_items(steps, levels_from(is_in_digits and head != :unstopped))
  first = "{head.text} {items[0].marked}"
  body = (if head is :automatic | :bare { numbered(0, first) } else { Format.docx.line(first) })
    + Format.docx.lines(items[1..].map(it => it.marked))
  contract = Format.docx.contract(body, numbering: numbering)
  expect places_in(contract) == items.map(it => Text("3.1{it.path} {head.title}".trim()))
  expect readings(contract)[0].ends_with(items[0].whole)
  expect readings(contract)[1..] == items[1..].map(it => it.whole)
}

test "a change in the caption isn't cited under the item, and a deleted item keeps its path" {
  expect cited_readings([
    `5.1 {~~Acts~>Conduct~~}. (a) Bo {~~packs~>ships~~}. It is {++not ++}free.`,
  ])
    == [
      "5.1 Conduct | 5.1 Conduct.",
      "5.1(a) Conduct | (a) Bo ships.",
      "5.1(a) Conduct | It is not free.",
    ]
  expect cited_readings([`5.1 Conduct. {--(a) Bo packs.--}`], side: :before)
    == ["5.1(a) Conduct | (a) Bo packs."]
}

test "a caption with a colon opens the list on its line" {
  expect cited_readings(["5.1 Excluded Goods: (a) bolts;", `(b) {~~pins~>nuts~~}.`])
    == ["5.1(b) Excluded Goods | 5.1 Excluded Goods: (b) nuts."]
}

test "a styled heading keeps its caption as its name when an item is run in" {
  format = each(Format.docx, Format.html)
  body = format.line("We agree.")
    + format.heading("Conduct of business. (a) Bo packs.")
    + format.line(`(b) Cy {~~goes~>pays~~}.`)
  expect places_in(format.contract(body)) == ["(b) Conduct of business."]
}

test "a label that's within a caption or after a sentence isn't an item" {
  head = each("5.1 One (1) Year.", "5.1 Bo shall (a) go.", "5.1 Acts. Bo goes. (a) Cy goes.")
  contract = contract_in("{head} It is \{++not ++}so.")
  expect contract.sentences.all(it => it.item.path.is_empty())
}

// An item on another item's line

test "an (i) straight after an (a) is an item" {
  expect cited_readings([
    `4.1 Conduct.`,
    `(a) (i) Seller shall {~~pack~>load~~}; and`,
    `(ii) Buyer shall {~~pay~>ship~~}.`,
  ])
    == [
      "4.1(a)(i) Conduct | (a) (i) Seller shall load; and",
      "4.1(a)(ii) Conduct | (ii) Buyer shall ship.",
    ]
}

test "an item is cited the same, and read with no other's words, on the line of the label above" (
  steps: Steps,
  format: Format,
  is_run_in: Bool,
) {
  items = drawn_items(steps, label_styles)
  var text = if is_run_in { "3.1 Limits. " } else { "3.1 Limits. Bo shall not:\n" }
  for item in items {
    has_inner = item.marked.ends_with(":")
    text.add(if has_inner { "{item.marked.cut(' ').0} " } else { "{item.marked}\n" })
  }

  contract = typed(text.lines().map(it => Text(it)), format)
  expect places_in(contract)
    == items.filter(it => not it.marked.ends_with(":")).map(it => "3.1{it.path} Limits")
  for reading in readings(contract) {
    expect reading.count("sell") == 1 and reading.starts_with("Bo shall not: (") != is_run_in
  }
}

test "a second label may be an (i) after (h), or be running text, or come after Word's own" {
  expect cited_readings(["3.1 Acts.", "(h) (i) Bo packs;", `(ii) Cy {~~goes~>pays~~}.`])
    == ["3.1(h)(ii) Acts | (ii) Cy pays."]
  expect cited_readings(["3.1 Acts.", `(a) (i) Bo packs, and (ii) Cy {~~goes~>pays~~}.`])
    == ["3.1(a) Acts | (a) (i) Bo packs, and (ii) Cy pays."]
  body = numbered(0, "Bo shall not:")
    + numbered(1, "(i) pack;")
    + Format.docx.line(`(ii) {++ever ++}go.`)
  contract = Format.docx.contract(body, numbering: numbering)
  expect (places_in(contract)[0][..], readings(contract)[0][..])
    == ("3.1(a)(ii)", "Bo shall not: (ii) ever go.")
}

// Labels in running text

test "a paragraph that goes on to (b) is running text" {
  expect cited_readings([
    `5.02 Access. (a) Seller gives {~~full~>some~~} access.`,
    `(b) Buyer pays.`,
    `5.03 Cost. (a) Seller packs. (b) Buyer {~~ships~>collects~~}.`,
  ]) == ["5.02(a) Access | (a) Seller gives some access.", "5.03 Cost | (b) Buyer collects."]
}

test "a label that's only mentioned doesn't make running text" {
  (first, mention, second) = each(
    ("(a)", "under clause (b) too", "(b)"),
    ("(a)", "save for (b) below", "(b)"),
    ("(a)", "under Section 2(b) too", "(b)"),
    ("(1)", "for two (2) days", "(2)"),
  )
  lines: List<Text> = ["5.1 Acts.\u{a0}{first}\tBo shall not, {mention}:", `(i) {~~go~>sell~~}.`]
  expect cited_readings(lines + ["{second} Cy \{~~goes~>pays~~}."]) == [
    "5.1{first}(i) Acts | {first} Bo shall not, {mention}: (i) sell.",
    "5.1{second} Acts | {second} Cy pays.",
  ]
}

test "an item that takes up the labels of running text isn't put under the item above it" (
  steps: Steps,
  is_in_digits: Bool,
) {
  levels = levels_from(is_in_digits)
  names = levels[0].words().list()
  inner = drawn_items(steps, levels[1..]).map(it => it.marked)
  lines = ["3.1 Cost. ({names[0]}) Ann packs. ({names[1]}) Bo shall not:"]
    + inner
    + ["({names[2]}) Cy \{~~goes~>pays~~}."]
  expect cited_readings(lines).last() == some("3.1({names[2]}) Cost | ({names[2]}) Cy pays.")
}

test "an item that takes up from running text is read with the words before its labels" {
  inner: List<Text> = ["(i) Ann;", `(b) {~~go~>lend~~}.`]
  expect cited_readings(["3.1 Limits. Bo shall not: (a) sell, except to:"] + inner)
    == ["3.1(b) Limits | Bo shall not: (b) lend."]
  expect cited_readings(["3.1 Limits. Bo shall not:", "3.1.1 in Ohio (a) sell, except to:"] + inner)
    == ["3.1.1(b) Limits | Bo shall not: 3.1.1 in Ohio (b) lend."]
}

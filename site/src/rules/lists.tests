import ./drawn_lists {
  Interruption, Steps, cited_readings, drawn_items, interruption_in, label_styles, numbered,
  numbering,
}
import ./helpers { Format, Tagged, contract_in, places_in, readings, typed }

// Lists inside lists

test "an inner item is read with the words that open each list, and cited by its path" {
  contract = contract_in(
    [
      `3.1 Limits. Seller shall not:`,
      `(a) subcontract, except to:`,
      `(i) an affiliate; or`,
      `(ii) a {~~listed~>chosen~~} carrier;`,
      `(b) change the {~~design~>color~~}.`,
    ].join("\n")
  )
  expect places_in(contract) == ["3.1(a)(ii) Limits", "3.1(b) Limits"]
  expect readings(contract) == [
    "Seller shall not: (a) subcontract, except to: (ii) a chosen carrier;",
    "Seller shall not: (b) change the color.",
  ]
}

test "so is an inner item that Word numbers" {
  body = numbered(0, `Limits. Seller shall not:`)
    + numbered(1, `subcontract, except to:`)
    + numbered(2, `an affiliate; or`)
    + numbered(2, `a {~~listed~>chosen~~} carrier;`)
    + numbered(1, `change the {~~design~>color~~}.`)
  contract = Format.docx.contract(body, numbering: numbering)
  expect places_in(contract) == ["3.1(a)(ii) Limits", "3.1(b) Limits"]
  expect readings(contract) == [
    "Limits. Seller shall not: subcontract, except to: a chosen carrier;",
    "Limits. Seller shall not: change the color.",
  ]
}

type Writing = typed(Tagged) | unnumbered | automatic | tags

test "every item is read with all the lists that it's in, and no others" (
  steps: Steps,
  writing: Writing,
) {
  format = match writing {
    :typed(it) => it
    :tags => Format.html
    else => Format.docx
  }

  items = drawn_items(steps, label_styles, is_typed: writing is not :automatic | :tags)
  var body = format.line(
    if writing == :unnumbered { "Seller shall not:" } else { "3.1 Limits. Seller shall not:" }
  )
  for at, item in items {
    interruption = if at > 0 and writing != :tags { steps[at - 1].1 } else { :nothing }

    // Where no clause has a number, capitals are a heading, which starts a clause.
    if writing != :unnumbered or interruption != :capitals {
      body.add(interruption_in(format, interruption))
    }

    body.add(match writing {
      :automatic => numbered(item.depth + 1, item.marked)
      :tags => (if item.is_first_in_its_list { "<ul>" } else { "" })
        + "<li>{format.inline(item.marked)}"
        + "</li></ul>".repeat(max(item.depth - (items.get(at + 1)?.depth else 0), 0))
      else => format.line(item.marked)
    })
  }

  contract = format.contract(body, numbering: numbering)
  wholes = items.map(it => "Seller shall not: {it.whole}")
  paths = items.map(it => if writing == :tags { Text("") } else { it.path })
  expect readings(contract) == wholes
  expect readings(contract, side: :before) == wholes.map(it => it.replace(" lot ", " no "))
  expect contract.changes.map(it => contract.sentences[it.sentence].item.path) == paths
}

test "(i) after (h) is the next letter, unless (h) introduces it" {
  expect cited_readings(["3.1 Bo shall not:", "(h) sell;", `(i) {~~lend~>rent~~};`])
    == ["3.1(i) | 3.1 Bo shall not: (i) rent;"]
  expect cited_readings([
    "3.1 Bo shall not:",
    "(h) sell, except:",
    `(i) {~~a~>b~~};`,
    "(ii) c;",
    `(i) {~~d~>e~~}.`,
  ])
    == [
      "3.1(h)(i) | 3.1 Bo shall not: (h) sell, except: (i) b;",
      "3.1(i) | 3.1 Bo shall not: (i) e.",
    ]
}

test "Word's own levels settle an (i) after (h)" {
  body = numbered(0, "Bo shall not:") + numbered(1, "sell:").repeat(8)
  item = `{~~a~>b~~}.`
  expect places_in(Format.docx.contract(body + numbered(1, item), numbering: numbering))
    == ["3.1(i)"]
  expect places_in(Format.docx.contract(body + numbered(2, item), numbering: numbering))
    == ["3.1(h)(i)"]
}

test "other styles of label nest too, and a bullet isn't cited" {
  lines: List<Text> = [
    "3.1 Bo shall not:",
    "a. sell to:",
    "i. Ann;",
    "ii. Cy, for:",
    "(a) use in:",
    "• Ohio;",
    `• {~~Iowa~>Utah~~}.`,
    `b. {~~go~>lend~~}.`,
  ]
  expect cited_readings(lines) == [
    "3.1a.ii.(a) | 3.1 Bo shall not: a. sell to: ii. Cy, for: (a) use in: • Utah.",
    "3.1b. | 3.1 Bo shall not: b. lend.",
  ]
}

// Opening words

test "opening words need no colon" {
  opener = each("Bo shall not", "Bo shall not—", "Bo shall not do the following.")
  expect cited_readings(["3.1 Limits. {opener}", "(a) sell except to", `(i) {~~Ann~>Cy~~}.`])
    == ["3.1(a)(i) Limits | {opener} (a) sell except to (i) Cy."]
}

test "a new list doesn't take the last one's opening words" {
  label = each("(a)", "(c)", "(i)")
  lines: List<Text> = [
    "3.1 Bo shall not:",
    "(a) sell;",
    "(b) lend.",
    "Ann shall:",
    "{label} \{~~go~>pay~~}.",
  ]
  expect cited_readings(lines) == ["3.1{label} | Ann shall: {label} pay."]
}

test "a list ends with its clause, and a caption or a finished sentence opens none" {
  between = each("3.2 Payment terms", "3.2 Payment terms. They are these.")
  lines: List<Text> = ["3.1 Bo shall not:", "(a) sell.", between, `(b) {~~Go~>Pay~~}.`]
  expect cited_readings(lines)[0].ends_with(" | (b) Pay.")
}

test "a list after a finished sentence isn't put under an earlier item" {
  label = each("(a)", "(i)", "•")
  lines: List<Text> = [
    "3.1 Bo shall not:",
    "(a) sell.",
    "Ann has rights.",
    "{label} \{~~Go~>Pay~~}.",
  ]
  expect cited_readings(lines)[0].ends_with(" | {label} Pay.")
}

// Before and after

test "each side is read with the opening words that it has" {
  lines: List<Text> = [
    "3.1 Limits. Bo shall not:",
    `{--(a) sell, except to:--}`,
    `{++(a) lend, except to:++}`,
    `(i) {~~Ann~>Cy~~}.`,
  ]
  expect cited_readings(lines, side: :before)[2]
    == "3.1(a)(i) Limits | Bo shall not: (a) sell, except to: (i) Ann."
  expect cited_readings(lines)[2] == "3.1(a)(i) Limits | Bo shall not: (a) lend, except to: (i) Cy."
}

test "a deleted item keeps its old path" {
  lines: List<Text> = ["3.1 Bo shall not:", "(a) sell;", `{--(b) lend to:--}`, `{--(i) Ann.--}`]
  expect cited_readings(lines, side: :before)[1]
    == "3.1(b)(i) | 3.1 Bo shall not: (b) lend to: (i) Ann."
}

// Tables

test "a list in a table is read with the words above the table" {
  format = each(Format.docx, Format.html)
  rows: List<List<Text>> = [
    ["Item", "Rule"],
    ["(a)", "sell, except to:"],
    ["(i)", `{~~Ann~>Cy~~}.`],
  ]
  grid = format.grid_of_lines(rows)
  contract = format.contract(format.line("3.1 Bo shall not:") + grid)
  expect places_in(contract) == ["3.1(a)(i)"]
  expect readings(contract) == ["3.1 Bo shall not: (a) sell, except to: Cy."]
}

test "a list goes on past other cells, and each row may start its own" {
  format = each(Format.docx, Format.html)
  rows: List<List<Text>> = [
    ["(a) sell, except to:", "Note"],
    ["(i) Ann;", "Note"],
    [`(ii) {~~Cy~>Di~~};`, "Note"],
    [`(a) {~~go~>lend~~}.`, "Note"],
  ]
  grid = format.grid_of_lines(rows)
  expect readings(format.contract(format.line("3.1 Limits. Bo shall not:") + grid))
    == ["Bo shall not: (a) sell, except to: (ii) Di;", "Bo shall not: (a) lend."]
}

// The words that finish a list's sentence

test "the words that finish a sentence after its list are read with its opening words" (
  format: Format,
) {
  lines: List<Text> = [
    `3.1 Limits. Seller shall not:`,
    `(a) sell the goods; or`,
    `(b) ship them,`,
    `to any {~~minor~>rival~~}. Notice goes by {~~post~>hand~~}.`,
    `Records are kept in {~~Ohio~>Utah~~}.`,
  ]
  contract = typed(lines, format)
  expect readings(contract)
    == ["Seller shall not: to any rival.", "Notice goes by hand.", "Records are kept in Utah."]
  expect readings(contract, side: :before)[0] == "Seller shall not: to any minor."
  expect contract.changes.map(it => it.has(:obligation)) == [true, false, false]
  expect places_in(contract)[0] == "3.1 Limits"
}

table Ending   | text: Str       | is_finished: Bool {
  comma        | ","             | false
  semicolon    | "; or"          | false
  bare         | ""              | false
  aside        | " (if dry)"     | false
  abbreviation | " to Acme Inc." | false
  stop         | "."             | true
  quoted       | " as “dry.”"    | true
}

type Listed = typed | automatic | tags | cells

test "words in lower case after any unfinished item get the outermost list's words, and no others do" (
  steps: Steps,
  listed: Listed,
  ending: Ending,
  interruption: Interruption,
  is_lower: Bool,
) {
  format = if listed == :tags { Format.html } else { Format.docx }
  items = drawn_items(steps, label_styles)
  var list = ""
  for at, item in items {
    (label, rest) = item.marked.cut(' ')
    words = if at == items.size - 1 { "ship them{ending.text}" } else { Text(rest else "") }
    list.add(match listed {
      :typed => format.line("{label} {words}")
      :automatic => numbered(item.depth + 1, words)
      :cells => "<w:tr><w:tc>{format.line(label)}</w:tc><w:tc>{format.line(words)}</w:tc></w:tr>"
      :tags => (if item.is_first_in_its_list { "<ul>" } else { "" })
        + "<li>{format.inline(words)}"
        + "</ul>".repeat(max(item.depth - (items.get(at + 1)?.depth else -1), 0))
    })
  }

  opening = if is_lower { "to" } else { "To" }
  body = format.line("3.1 Limits. Seller shall not:")
    + (if listed == :cells { "<w:tbl>{list}</w:tbl>" } else { list })
    + (if interruption == :cells {
      format.grid([[format.line("Name"), format.line("hosting")]])
    } else {
      interruption_in(format, interruption)
    })
    + format.line("{opening} any \{~~minor~>rival~~}. It goes by \{~~post~>hand~~}.")
  contract = format.contract(body, numbering: numbering)
  goes_on = is_lower and not ending.is_finished and interruption != :remark
  at = contract.changes.size - 2
  expect readings(contract)[at..]
    == ["{if goes_on { "Seller shall not: " } else { "" }}{opening} any rival.", "It goes by hand."]
  expect contract.changes[at].has(:obligation) == goes_on
  expect places_in(contract)[at] == "3.1 Limits"
}

const unfinished_list: List<Text> = ["3.1 Limits. Bo shall not:", "(a) sell; or", "(b) ship,"]

test "those words may take several paragraphs, but end with their sentence or their clause" {
  last = `to any {~~minor~>rival~~}.`
  expect cited_readings(unfinished_list + ["in Ohio,", last])
    == ["3.1 Limits | Bo shall not: to any rival."]
  expect cited_readings(unfinished_list + [each("in Ohio.", "in Ohio. Cy sells"), last])
    == ["3.1 Limits | to any rival."]
  expect cited_readings(unfinished_list + ["3.2 SALES", last]) == ["3.2 SALES | to any rival."]
}

test "each side of those words has the opening words that it has" {
  lines: List<Text> = [`3.1 Limits. Bo shall{++ not++}:`, "(a) sell,", `to any {~~minor~>rival~~}.`]
  expect cited_readings(lines, side: :before)[1] == "3.1 Limits | Bo shall: to any minor."
  expect cited_readings(lines)[1] == "3.1 Limits | Bo shall not: to any rival."
}

test "those words pass over an outer list that has no opening words" {
  rest: List<Text> = ["(i) sell; or", "(ii) ship,", `to any {~~minor~>rival~~}.`]
  top = each("3.1 Acts.\n(a) Bo shall not:", "3.1 Acts. (a) Bo shall not:")
  expect cited_readings([Text(top)] + rest) == ["3.1 Acts | (a) Bo shall not: to any rival."]
}

test "a table's cell doesn't finish the item above it, and a text box doesn't cut off what does" {
  word = Format.docx
  last = word.line(`to any {~~minor~>rival~~}.`)
  expect readings(word.contract(word.lines(unfinished_list) + word.grid([[last]])))
    == ["to any rival."]

  box = "<w:p><w:r><w:txbxContent>{word.line("It is a draft.")}</w:txbxContent></w:r>"
  expect readings(word.contract(word.lines(unfinished_list) + last.replace("<w:p>", box)))
    == ["Bo shall not: to any rival."]
}

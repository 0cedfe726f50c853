import ./drawn_lists { Steps, cited_readings, drawn_items, label_styles }
import ./helpers { Format, contract_in, offered, places_in, readings, typed }

// A label in full, such as "4.2(a)"

test "4.2(a) is item (a) of clause 4.2, and 4.2(b) is its next" (format: Format) {
  lines: List<Text> = [
    `4.1 Conduct. Seller shall not:`,
    `(a) sell.`,
    `4.2(a) Buyer reads Addendum {~~1~>2~~}.`,
    `4.2(b) Buyer {~~pays~>ships~~}.`,
  ]
  contract = typed(lines, format)
  expect places_in(contract) == ["4.2(a)", "4.2(b)"]
  expect offered(contract) == ["4.2 (2)"]
  expect readings(contract) == ["4.2(a) Buyer reads Addendum 2.", "4.2(b) Buyer ships."]
}

type Opening = nothing | clause | list_in_digits

test "a list is cited and read the same when its labels are written out in full" (
  steps: Steps,
  opening: Opening,
  format: Format,
) {
  items = drawn_items(steps, label_styles)
  (top, caption, lead_in) = match opening {
    :nothing => ("4.1 Acts. Bo packs.", "", "")
    :clause => ("4.2 Limits. Bo shall not:", " Limits", "Bo shall not: ")
    :list_in_digits => ("4. Limits. Bo shall not:\n4.1 go;", " Limits", "Bo shall not: ")
  }

  lines = items.map(it => "4.2{it.path} {it.marked.cut(' ').1 else ""}")
  contract = typed(top.lines().map(it => Text(it)) + lines, format)
  expect places_in(contract) == items.map(it => "4.2{it.path}{caption}")
  expect offered(contract).size == 1
  for at, reading in readings(contract) {
    expect reading.starts_with("{lead_in}4.2(")
    expect reading.words().list().filter(it => not it.has('('))
      == "{lead_in}{items[at].whole}".words().list().filter(it => not it.has('('))
  }
}

test "a label in full and a short one go on the same list" {
  expect cited_readings([
    "4.2(h) Bo shall not:",
    `(i) {~~go~>sell~~}.`,
    `4.2(i) (A) Cy {~~goes~>pays~~};`,
    `(B) Di {~~goes~>pays~~}.`,
    `(j) Ed {~~goes~>pays~~}.`,
  ])
    == [
      "4.2(h)(i) | 4.2(h) Bo shall not: (i) sell.",
      "4.2(i)(A) | 4.2(i) (A) Cy pays;",
      "4.2(i)(B) | (B) Di pays.",
      "4.2(j) | (j) Ed pays.",
    ]
}

test "a label in full is no item in another clause's table, or with no period in it" {
  format = each(Format.docx, Format.html)
  cells = format.grid([[format.line(`7.1(a) Fee{++s++}`)]])
  body = format.line("2.7 Levels.") + cells + format.line(`401(k) plans are {++not ++}covered.`)
  expect places_in(format.contract(body)) == ["2.7 Levels", "2.7 Levels"]
}

expect contract_in(`4.{~~2~>3~~}(a) Bo pays.`).changes[0].findings.map(it => it.kind)
  == [:number, :reference]

// Such a label after a long line

test "a wrapped line that only carries on a sentence with 4.2(a) starts nothing" {
  (ending, rest) = each(
    ("in Section", "4.2(a) of the Lease"),
    ("in Section", "4.2(a). Bo signs it"),
    ("set out in", "4.2(a) Bo’s Lease"),
    ("said to breach", "4.1(a) above"),
    ("in 4.1(c) and", "4.2(a) as well"),
    ("in Sections 4.1(c),", "4.2(a), and 5"),
  )
  line = "4.1 Acts. Seller shall not do what is {ending}"
  last = "{rest}\{++ at all++}."
  contract = each(
    contract_in("{line}\n{last}"),
    Format.html.contract("{line}<br>{Format.html.inline(last)}"),
  )
  expect places_in(contract) == ["4.1 Acts"]
}

test "4.2(b) is still an item after a long line that breaks off" {
  ending = each(";", "; or", ", or", "")
  lines = ["4.2(a) sell the goods to anybody outside the state{ending}", `4.2(b) {~~go~>lend~~}.`]
  expect cited_readings(lines) == ["4.2(b) | 4.2(b) lend."]
}

test "a renumbered 4.2(b) is an item after a long line too" {
  label = each(`4.2({~~c~>b~~})`, `{~~4.2(c)~>4.2(b)~~}`)
  contract = contract_in("4.2(a) Bo sells the goods to anybody at all; and\n{label} Cy pays.")
  expect places_in(contract) == ["4.2(b)"]
}

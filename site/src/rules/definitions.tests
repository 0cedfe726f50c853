import ./helpers { Format, brought_up, contract_in, redefined, typed, word_line }

// From one paragraph to the next

test "a table can have a term in one cell and its meaning in the next" {
  html = Format.html
  whole = html.contract(
    html.line("1.1 Terms. These apply.")
      + html.grid([[html.line("“Fees”"), html.line(`means {~~rent~>tax~~};`)]])
      + html.line("2.1 Pay. Buyer pays all Fees.")
  )
  expect brought_up(whole) == [["2.1 Pay"]]
  expect whole.sentences[whole.changes[0].sentence].whole(:after) == "“Fees” means tax;"
}

test "a definition goes on through words in lower case, and not through a new sentence" {
  label = each("(a)", "(c)")
  (words, terms) = each(("but excludes:", "Losses"), ("Seller shall pay:", ""))
  whole =
    contract_in("1.1 “Losses” means:\n(a) costs;\n(b) fees,\n{words}\n{label} \{~~rent~>tax~~}.")
  expect redefined(whole)[0].join(", ") == terms
}

test "the words after a definition's list are part of it" {
  expect redefined(contract_in("1.1 “Losses” means:\n(a) costs,\nbut excludes \{~~fines~>tax~~}."))
    == [["Losses"]]
}

type Cuts = List<Bool> where it.size == 5

test "a definition takes in its whole sentence, wherever that's broken into paragraphs" (
  cuts: Cuts,
  format: Format,
  has_numbers: Bool,
) {
  phrases = [
    `all {~~costs~>sums~~} of these kinds:`,
    `(a) {~~fees~>fines~~}; and`,
    `(b) {~~rent~>tax~~},`,
    `in each case {~~paid~>owed~~},`,
    `but not {~~interest~>wages~~}.`,
  ]
  var text = "{if has_numbers { "1.1 " } else { "" }}“Losses” means"
  for at, phrase in phrases { text.add("{if cuts[at] { "\n" } else { " " }}{phrase}") }
  whole = typed(text.lines().map(it => Text(it)) + [`Bo {~~packs~>ships~~}.`], format)
  expect redefined(whole).map(it => it.join(", ")) == List.filled(5, Text("Losses")) + [""]
}

// A formal definition's list

test "every item of a definition's list in HTML is part of the definition" {
  html = Format.html
  whole = html.contract(
    html.line("1.1 “Losses” means:")
      + "<ol><li>costs; and</li><li>{html.inline(`{~~fees~>fines~~}.`)}</li></ol>"
      + html.lines([`Buyer {~~packs~>ships~~}.`, "2.1 Pay. Seller pays Losses."])
  )
  expect whole.changes.map(it => it.has(:definition)) == [true, false]
  expect brought_up(whole) == [["2.1 Pay"], []]
}

type Listing = letters | digits | dotted | tags | automatic
type Aside = nothing | remark | cells | inner_list | inner_definition
type Asides = List<Aside> where 1 <= it.size <= 6

table Opening | text: Str {
  colon       | "“Losses” means:"
  dash        | "“Losses” means—"
  following   | "“Losses” means the following."
  later       | "“Losses” means harm. It takes in"
}

const numbering = """
  <w:numbering><w:abstractNum w:abstractNumId="0">
  <w:lvl w:ilvl="0"><w:numFmt w:val="upperLetter"/><w:lvlText w:val="%1."/></w:lvl>
  </w:abstractNum><w:num w:numId="1"><w:abstractNumId w:val="0"/></w:num></w:numbering>
  """

fn Listing.item(self, at: Int, marked: Str) -> Text {
  match self {
    :letters => Format.html.line("({"abcdef"[at..at + 1]}) {marked}")
    :digits => Format.html.line("{at + 1}. {marked}")
    :dotted => Format.html.line("1.1.{at + 1} {marked}")
    :tags => "<li>{Format.html.inline(marked)}"
    :automatic => word_line("<w:numPr><w:numId w:val='1'/></w:numPr>", marked)
  }
}

test "a change in any item of a definition's list brings up the term's uses, and no other does" (
  opening: Opening,
  listing: Listing,
  asides: Asides,
  has_numbers: Bool,
) {
  format = if listing == :automatic { Format.docx } else { Format.html }
  var items = ""
  for at, aside in asides {
    items.add(listing.item(at, `the {~~fees~>fines~~};`))
    items.add(match aside {
      :nothing => ""
      :remark => format.line("That is so in all cases.")
      :cells => format.grid([[format.line("Name"), format.line("Sum")]])
      :inner_list => format.line(`(i) even {~~old~>new~~} ones;`)
      :inner_definition => format.line("“Fines” means penalties.")
    })
  }

  whole = format.contract(
    format.line("{if has_numbers { "1.1" } else { "" }} {opening.text}")
      + (if listing == :tags { "<ol>{items}</ol>" } else { items })
      + format.lines([`Buyer {~~packs~>ships~~} these:`, `(a) {~~bolts~>nuts~~}.`])
      + format.line("{if has_numbers { "2.1" } else { "" }} Seller pays Losses."),
    numbering: numbering,
  )
  use = whole.place_of(whole.sentences[whole.sentences.size - 1])
  expect brought_up(whole).map(it => it.has(use))
    == List.filled(whole.changes.size - 2, true) + [false, false]
}

test "in an HTML list of definitions, each has only the items that are under it" {
  change = Format.html.inline(`{~~fees~>fines~~}.`)
  whole = Format.html.contract("""
    <p>1.1 Terms.<ol><li>“Losses” means:<ol><li>costs;<li>{change}</ol>
    <li>“Tax” means:<ul><li>duty;<li>“Levy” means {change}</ul><li>Nothing else is {change}</ol>
    """)
  expect redefined(whole) == [["Losses"], ["Levy", "Tax"], []]
}

// A list that has a name

test "a name that ends a list's opening words covers its items" (format: Format) {
  lines: List<Text> = [
    `1.1 Sale. Seller shall sell the following (the “Assets”):`,
    `(a) the plant{++ and the brand++};`,
    `(b) the stock.`,
    `2.1 Title. Seller owns the Assets.`,
    `8.1 Default. Lender may end this on any of the following (each, an “Event of Default”):`,
    `(a) a missed payment; or`,
    `(b) a statement that is:`,
    `(i) false; or`,
    `(ii) {~~fraudulent~>mistaken~~}.`,
    `8.2 Cure. Borrower reports each Event of Default.`,
  ]
  whole = typed(lines, format)
  expect redefined(whole) == [["Assets"], ["Event of Default"]]
  expect brought_up(whole) == [["2.1 Title"], ["8.2 Cure"]]
}

test "a name that ends the last item covers the others, if it takes them together" {
  (naming, uses) = each(("collectively, the", "2.1 Title"), ("the", ""))
  whole = contract_in(
    [
      `1.1 Sale. Seller shall sell:`,
      `(a) the plant{++ and the brand++}; and`,
      "(b) the stock ({naming} “Assets”).",
      `2.1 Title. Seller owns the Assets.`,
    ].join("\n")
  )
  expect whole.changes[0].has(:definition) == not uses.is_empty()
  expect brought_up(whole)[0].join(", ") == uses
}

// Where a list gets its name, and how it's worded there.
table Naming   | is_last: Bool | text: Str {
  colon        | false         | " (the “Assets”):"
  dash         | false         | " (each, an \"Asset\" under Section 2(a))—"
  two_names    | false         | " (each a “Thing”, and together the “Assets”):"
  stop         | false         | " (the “Assets”)."
  collectively | true          | " (collectively, the “Assets”)."
  together     | true          | " (together, the ‘Assets’); and"
}

type Inner = Int where 0 <= it <= 3

// Each item has an inner list of the size given, and may have something else before it.
type Items = List<(Inner, Aside)> where 1 <= it.size <= 6

test "a change in any item of a named list brings up the name's uses, and no other does" (
  naming: Naming,
  listing: Listing,
  items: Items,
  has_numbers: Bool,
) {
  format = if listing == :automatic { Format.docx } else { Format.html }
  (opening, closing) = if naming.is_last { (":", naming.text) } else { (naming.text, ".") }
  var list = ""
  for at, (inner, aside) in items {
    if at > 0 and aside == :remark { list.add(format.line("That is so in all cases.")) }
    if at > 0 and aside == :cells { list.add(format.grid([[format.line("Name")]])) }
    ending = if at == items.size - 1 { closing } else { ";" }
    list.add(listing.item(at, "the \{~~fees~>fines~~}{if inner > 0 { " of:" } else { ending }}"))
    for label in 1..=inner {
      end = if label == inner { ending } else { ";" }
      list.add(format.line("({"i".repeat(label)}) \{~~old~>new~~} ones{end}"))
    }
  }

  // After a period, numbers such as "1." start clauses, and so are no list.
  if naming == :stop and listing is :digits | :dotted { return }
  whole = format.contract(
    format.line("{if has_numbers { "1.1" } else { "" }} Bo sells the following{opening}")
      + (if listing == :tags { "<ol>{list}</ol>" } else { list })
      + format.lines([`Buyer {~~packs~>ships~~} these:`, `(a) {~~bolts~>nuts~~}.`])
      + format.line("{if has_numbers { "2.1" } else { "" }} Seller owns the Assets."),
    numbering: numbering,
  )
  use = whole.place_of(whole.sentences[whole.sentences.size - 1])
  for at, uses in brought_up(whole) {
    expect uses == if at < whole.changes.size - 2 { [use] } else { [] }
  }
}

// The terms that each change redefines, where a slash starts a paragraph and an @ is a change.
fn named(text: Str) -> List<Text> {
  marked = text.replace(" / ", "\n").replace("@", `{~~rent~>tax~~}`)
  redefined(contract_in("1.1 Sale. {marked}")).map(it => it.join(", "))
}

test "any other name covers no list" {
  text = each(
    "Bo sells these (the “Assets”) to Cy: / (a) @.",
    "Bo sells a mill (the “Assets”). / (a) Cy pays @.",
    "Bo sells: / (a) @; / (b) stock (together, the “Assets”); and / (c) @.",
    "Bo sells: / (a) @; / (b) stock (together, the “Assets”) to Cy.",
    "Bo sells: / (a) @; / (b) stock (together, the “Assets”). It is dry.",
    "Bo sells these (the “Assets”): / (a) stock, / to Cy. Cy pays @: / (a) @.",
    "Bo sells these (the “Assets”): / (a) stock, / to Cy. / (a) Cy pays @.",
  )
  expect named(text).all(it => it.is_empty())
}

test named {
  "Bo sells: / (a) @; / (b) these (the “Stock”): / (i) @, / if dry; / (c) @."      => ["", "Stock", ""]
  "Bo sells: / (a) @; / (b) these (together, the “Stock”): / (i) @."               => ["", "Stock"]
  "Bo sells: / (a) these: / (i) @; / (ii) bolts (together, the “Stock”); / (b) @." => ["Stock", ""]
  "Bo sells: / (a) @. / Cy takes: / (b) @; / (c) debts (together, the “Debts”)."   => ["", "Debts"]
  "Bo sells: / (a) @; / (b) stock (together, the “Assets”). / Cy takes: / (c) @."  => ["Assets", ""]
  "Bo sells: / (a) @, / and also: / (b) stock (together, the “Assets”)."           => ["Assets"]
  "Bo sells these (the “Assets”): / (a) stock, / but not: / (i) @."                => ["Assets"]
  "(a) Bo sells these (the “Assets”): / (i) @. / (b) Cy pays @."                   => ["Assets", ""]
  "(a) @; / (b) stock (together, the “Assets”)."                                   => ["Assets"]
}

test "an item that comes or goes is covered, even where the name moves to another" {
  expect named(
    `Bo sells: / {--(a) mills;--} / {++(a) land;++} / (b) stock (together, the “Assets”).`
  ) == ["Assets", "Assets"]
  expect named(`Bo sells: / (a) @; / (b) stock (together, the “Assets”). / {--(c) land.--}`)[0]
    == "Assets"
}

test "a name in a cell beside its label covers the list under it" {
  html = Format.html
  rows: List<List<Text>> = [["(a)", "these (the “Stock”):"], ["(i)", `{~~bolts~>nuts~~}.`]]
  grid = html.grid_of_lines(rows)
  expect redefined(html.contract(html.line("1.1 Bo sells:") + grid)) == [["Stock"]]
}

test "a name covers a list that begins on its own line" {
  expect named("Bo sells these (the “Assets”): (a) @; and (b) @.") == ["Assets", "Assets"]
  expect redefined(contract_in("1.1 Goods (the “Assets”): (a) bolts;\n(b) \{~~pins~>nuts~~}."))
    == [["Assets"]]
}

test "the words that finish a named list's sentence are classed as its items are" {
  expect named("Bo sells these (the “Assets”): / (a) mills, / if free of @. Cy pays @.")
    == ["Assets", ""]
}

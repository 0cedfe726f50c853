import ./helpers { Format, Tagged, contract_in }

// For each redefined term, the places that it reaches, as "term: untouched / touched".
fn reached(marked: Str) -> List<Text> {
  whole = contract_in(marked)
  redefined_by(whole.changes).map(term => {
    reach = reach_of(term, whole.changes[0].sentence, whole)
    lists =
      [reach.untouched, reach.touched].map(list => list.map(it => whole.place_of(it)).join(", "))
    "{term}: {lists.join(" / ")}"
  })
}

test "a changed definition reaches the uses of its term, and nothing that only looks like one" {
  expect reached("""
    1.1 "Fees" means rent\{++ and fuel++}.
    1.2 "Late Fees" means interest.
    2. Fees
    2.1 Due Date. Each Fee is due monthly.
    2.2 Costs. Legal fees and Late Fees are extra.
    2.3 Tax. The Fees bear tax. It is \{~~high~>low~~}.
    2.4 Duty. The Fees bear \{~~high~>low~~} duty.
    """)
    == ["Fees: 2.1 Due Date, 2.3 Tax / 2.4 Duty"]
}

test "a definition's opening words aren't listed for its items, but another definition is" {
  item = each(`{~~(a) rent.~>(a) tax.~~}`, `{--(a) rent.--}`)
  expect reached("1.1 “Fees” means:\n{item}\n(b) Fees on Fees.\n9.1 “Fees” means:\n(a) hire.")
    == ["Fees: 1.1(b) Fees, 9.1 Fees / "]
}

test "a renamed term reaches the clauses that still use its old name" {
  expect reached("1.1 \"\{~~Fees~>Charges~~}\" means rent.\n2.1 Buyer shall pay the Fees.")
    == ["Fees: 2.1 / ", "Charges:  / "]
}

test "a deleted definition reaches the clauses that it strands" {
  expect reached("\{--1.1 \"Fees\" means rent.--}\n2.1 Buyer shall pay:\n(a) the Fees.")
    == ["Fees: 2.1(a) / "]
}

expect reached("1.1 \{~~\"~>“~~}Fees\" means rent.\n2.1 Buyer shall pay the Fees.") == []

// For each change, the untouched uses that it brings up.
fn brought_up(whole: Contract) -> List<List<Text>> {
  whole.changes.map(change => {
    redefined_by([change])
      .flat_map(term => reach_of(term, change.sentence, whole).untouched)
      .map(it => whole.place_of(it))
  })
}

test "every item of a definition's list in HTML is part of the definition" {
  html = Format.html
  whole = html.contract(
    html.line("1.1 “Losses” means:")
      + "<ol><li>costs; and</li><li>{html.inline(`{~~fees~>fines~~}.`)}</li></ol>"
      + html.lines([`Buyer {~~packs~>ships~~}.`, "2.1 Pay. Seller pays Losses."])
  )
  expect whole.changes.map(it => it.has(:definition)) == [true, false]
  expect brought_up(whole) == [["2.1 Pay"], []]
}

test "a definition is found in each of the usual wordings" {
  definition = each(
    `“Fees”, with respect to any Order, means {~~rent~>tax~~}.`,
    `“Fees” shall include {~~rent~>tax~~}.`,
    `“Fees” and “Costs” have the meanings in the {~~Lease~>Order~~}.`,
    `Fees shall mean {~~rent~>tax~~}.`,
    `There is {~~rent~>tax~~}, hereinafter referred to as the “Fees”.`,
    `There is {~~rent~>tax~~} (“the Fees”).`,
  )
  expect brought_up(contract_in("1.1 {definition}\n2.1 Pay. Buyer pays all Fees.")) == [["2.1 Pay"]]
}

test "a table can have a term in one cell and its meaning in the next" {
  html = Format.html
  whole = html.contract(
    html.line("1.1 Terms. These apply.")
      + html.grid([[html.line("“Fees”"), html.line(`means {~~rent~>tax~~};`)]])
      + html.line("2.1 Pay. Buyer pays all Fees.")
  )
  expect brought_up(whole) == [["2.1 Pay"]]
  expect whole.sentences[whole.changes[0].sentence].whole(:after) == "“Fees” means tax;"
}

table Term | text: Str {
  one_word | "Fee"
  two      | "Business Day"
  linked   | "Statement of Work"
}

table Quotes | open: Str | close: Str {
  bare       | ""        | ""
  straight   | "\""      | "\""
  curly      | "“"       | "”"
  single     | "‘"       | "’"
}

table Verb    | text: Str {
  means       | "means"
  shall_mean  | "shall mean"
  has_meaning | "has the meaning of"
  will_have   | "shall have the meaning of"
}

table Qualifier | text: Str {
  plain         | ""
  short         | " of a party"
  long          | ", when it is used of any party at any time,"
  companions    | ", “Cost”, “Late Charge” and “Tax”"
}

// Each of these is a whole contract, whose only other clause uses the term.
fn defining(term: Term, body: Str, format: Format) -> Contract {
  format.contract(body + format.line("2.1 Pay. Buyer owes each {term.text} in full."))
}

test "however a term is said to mean something, a change to that brings up its uses" (
  term: Term,
  quotes: Quotes,
  verb: Verb,
  qualifier: Qualifier,
  format: Tagged,
) {
  name = "{quotes.open}{term.text}{quotes.close}"
  meaning = "{verb.text} the \{~~rent~>tax~~}."
  between = if quotes == :bare { "" } else { qualifier.text }
  opening = format.line("1.1 Terms. These apply.")
  body = each(
    format.line("1.1 {name}{between} {meaning}"),
    opening + format.line("(a) {name}{between} {meaning}"),
    opening + format.grid([[format.line(name), format.line(meaning)]]),
  )
  expect brought_up(defining(term, body, format)) == [["2.1 Pay"]]
}

test "however something is given a name, a change to it brings up the name's uses" (
  term: Term,
  quotes: Quotes,
) {
  if quotes == :bare { return }
  name =
    each("the {quotes.open}{term.text}{quotes.close}", "{quotes.open}the {term.text}{quotes.close}")
  naming = each(
    " ({name})",
    " (hereinafter {name})",
    ", hereinafter {name}",
    ", called {name}",
    ", which is referred to in this lease as {name}",
  )
  body = Format.html.line("1.1 Sums. There is a \{~~rent~>tax~~}{naming}.")
  expect brought_up(defining(term, body, :html)) == [["2.1 Pay"]]
}

type Listing = letters | digits | dotted | tags | automatic
type Aside = nothing | remark | cells | inner_list | inner_definition
type Asides = List<Aside> where 1 <= it.size <= 6

table Opening | text: Str {
  colon       | "“Losses” means:"
  dash        | "“Losses” means—"
  following   | "“Losses” means the following."
  later       | "“Losses” means harm. It takes in"
}

const numbering = """
  <w:numbering><w:abstractNum w:abstractNumId="0">
  <w:lvl w:ilvl="0"><w:numFmt w:val="upperLetter"/><w:lvlText w:val="%1."/></w:lvl>
  </w:abstractNum><w:num w:numId="1"><w:abstractNumId w:val="0"/></w:num></w:numbering>
  """

fn Listing.item(self, at: Int, marked: Str) -> Text {
  match self {
    :letters => Format.html.line("({"abcdef"[at..at + 1]}) {marked}")
    :digits => Format.html.line("{at + 1}. {marked}")
    :dotted => Format.html.line("1.1.{at + 1} {marked}")
    :tags => "<li>{Format.html.inline(marked)}"
    :automatic => helpers.word_line("<w:numPr><w:numId w:val='1'/></w:numPr>", marked)
  }
}

test "a change in any item of a definition's list brings up the term's uses, and no other does" (
  opening: Opening,
  listing: Listing,
  asides: Asides,
  has_numbers: Bool,
) {
  format = if listing == :automatic { Format.docx } else { Format.html }
  var items = ""
  for at, aside in asides {
    items.add(listing.item(at, `the {~~fees~>fines~~};`))
    items.add(match aside {
      :nothing => ""
      :remark => format.line("That is so in all cases.")
      :cells => format.grid([[format.line("Name"), format.line("Sum")]])
      :inner_list => format.line(`(i) even {~~old~>new~~} ones;`)
      :inner_definition => format.line("“Fines” means penalties.")
    })
  }

  whole = format.contract(
    format.line("{if has_numbers { "1.1" } else { "" }} {opening.text}")
      + (if listing == :tags { "<ol>{items}</ol>" } else { items })
      + format.lines([`Buyer {~~packs~>ships~~} these:`, `(a) {~~bolts~>nuts~~}.`])
      + format.line("{if has_numbers { "2.1" } else { "" }} Seller pays Losses."),
    numbering: numbering,
  )
  use = whole.place_of(whole.sentences[whole.sentences.size - 1])
  expect brought_up(whole).map(it => it.has(use))
    == List.filled(whole.changes.size - 2, true) + [false, false]
}

fn redefined(whole: Contract) -> List<List<Text>> { whole.changes.map(it => redefined_by([it])) }

test "in an HTML list of definitions, each has only the items that are under it" {
  change = Format.html.inline(`{~~fees~>fines~~}.`)
  whole = Format.html.contract("""
    <p>1.1 Terms.<ol><li>“Losses” means:<ol><li>costs;<li>{change}</ol>
    <li>“Tax” means:<ul><li>duty;<li>“Levy” means {change}</ul><li>Nothing else is {change}</ol>
    """)
  expect redefined(whole) == [["Losses"], ["Levy", "Tax"], []]
}

test "a definition goes on through words in lower case, and not through a new sentence" {
  label = each("(a)", "(c)")
  (words, terms) = each(("but excludes:", "Losses"), ("Seller shall pay:", ""))
  whole =
    contract_in("1.1 “Losses” means:\n(a) costs;\n(b) fees,\n{words}\n{label} \{~~rent~>tax~~}.")
  expect redefined(whole)[0].join(", ") == terms
}

test "the words after a definition's list are part of it" {
  expect redefined(contract_in("1.1 “Losses” means:\n(a) costs,\nbut excludes \{~~fines~>tax~~}."))
    == [["Losses"]]
}

test "a name covers what's said of it after its parentheses, and all that it takes together" {
  expect redefined(contract_in(`Bo shall pay a fee (the “Break Fee”) of {~~$5~>$6~~}.`))
    == [["Break Fee"]]
  expect redefined(
    contract_in(`{~~Ace~>Bo~~} and Cy (each a “Lender”, together the “Group”) lend.`)
  ) == [["Lender", "Group"]]
}

type Cuts = List<Bool> where it.size == 5

test "a definition takes in its whole sentence, wherever that's broken into paragraphs" (
  cuts: Cuts,
  format: Format,
  has_numbers: Bool,
) {
  phrases = [
    `all {~~costs~>sums~~} of these kinds:`,
    `(a) {~~fees~>fines~~}; and`,
    `(b) {~~rent~>tax~~},`,
    `in each case {~~paid~>owed~~},`,
    `but not {~~interest~>wages~~}.`,
  ]
  var text = "{if has_numbers { "1.1 " } else { "" }}“Losses” means"
  for at, phrase in phrases { text.add("{if cuts[at] { "\n" } else { " " }}{phrase}") }
  whole = helpers.typed(text.lines().map(it => Text(it)) + [`Bo {~~packs~>ships~~}.`], format)
  expect redefined(whole).map(it => it.join(", ")) == List.filled(5, Text("Losses")) + [""]
}

test "every name in a pair of parentheses covers the words that it stands for" {
  (naming, names) = each(
    ("(the “Fee”)", "Fee"),
    ("(the “Fee” or the “Charge”)", "Fee, Charge"),
    ("(each a “Fee”, and collectively the “Charges”)", "Fee, Charges"),
    ("(the “Fee”) and a tax (the “Tax”, and together with it the “Charges”)", "Fee, Charges"),
  )
  expect redefined(contract_in("Bo pays \{~~rent~>hire~~} {naming}."))[0].join(", ") == names

  link = each("of", "equal to", "in the amount of", "in an amount of", "not to exceed", "ending at")
  later = redefined(contract_in("Bo pays rent {naming} {link} \{~~five~>six~~}."))[0]
  expect later.has(if names == "Fee" { "Fee" } else { names.cut_last(' ').1 else "" })
}

test reached {
  "1.1 “Bonus” means \{~~cash~>stock~~}.\n2.1 Pay. All Bonuses are paid in June."   => ["Bonus: 2.1 Pay / "]
  "1.1 “personal data” means \{~~names~>all~~}.\n2.1 Use. Personal data is secret." => ["personal data: 2.1 Use / "]
  "1.1 “Fees” means \{~~rent~>tax~~}.\n2.1 FEES ARE FINAL."                         => ["Fees: 2.1 FEES ARE FINAL / "]
  "1.1 “Fees” means \{~~rent~>tax~~}.\n2.1 Bo pays the Fees;"                       => ["Fees: 2.1 Bo pays the Fees; / "]
}

table Noun | one: Str       | many: Str {
  fee      | "Fee"          | "Fees"
  loss     | "Loss"         | "Losses"
  party    | "Party"        | "Parties"
  day      | "Business Day" | "Business Days"
  lease    | "Lease"        | "Leases"
  tax      | "Tax"          | "Taxes"
  virus    | "Virus"        | "Viruses"
  gas      | "Gas"          | "Gases"
  cookie   | "Cookie"       | "Cookies"
  use      | "Use"          | "Uses"
  us       | "US"           | "US"
  license  | "License"      | "Licenses"
  licensee | "Licensee"     | "Licensees"
  lower    | "data subject" | "data subjects"
}

test "a term's use is found in any number, case and kind of clause, and no other word's is" (
  defined: Noun,
  other: Noun,
  is_defined_as_many: Bool,
  is_used_as_many: Bool,
) {
  noun = each(defined, other)
  word = if is_used_as_many { noun.many } else { noun.one }
  (first, rest) = (word[..1].upper_ascii(), word[1..])
  line = each(
    "2.1 Pay. Bo pays for the {word} in full.",
    "2.1 {first}{rest} will do.",
    "2.1 Bo pays for the {word}",
    "2.1 the {word}; and",
    "2.1 The {word};",
    "2.1 {word.upper_ascii()} SHALL BE FINAL.",
  )
  term = if is_defined_as_many { defined.many } else { defined.one }
  whole = contract_in("1.1 “{term}” means \{~~rent~>hire~~}.\n{line}")
  expect brought_up(whole)[0].size == if noun == defined { 1 } else { 0 }
}

test "a name that ends a list's opening words covers its items" (format: Format) {
  lines: List<Text> = [
    `1.1 Sale. Seller shall sell the following (the “Assets”):`,
    `(a) the plant{++ and the brand++};`,
    `(b) the stock.`,
    `2.1 Title. Seller owns the Assets.`,
    `8.1 Default. Lender may end this on any of the following (each, an “Event of Default”):`,
    `(a) a missed payment; or`,
    `(b) a statement that is:`,
    `(i) false; or`,
    `(ii) {~~fraudulent~>mistaken~~}.`,
    `8.2 Cure. Borrower reports each Event of Default.`,
  ]
  whole = helpers.typed(lines, format)
  expect redefined(whole) == [["Assets"], ["Event of Default"]]
  expect brought_up(whole) == [["2.1 Title"], ["8.2 Cure"]]
}

test "a name that ends the last item covers the others, if it takes them together" {
  (naming, uses) = each(("collectively, the", "2.1 Title"), ("the", ""))
  whole = contract_in(
    [
      `1.1 Sale. Seller shall sell:`,
      `(a) the plant{++ and the brand++}; and`,
      "(b) the stock ({naming} “Assets”).",
      `2.1 Title. Seller owns the Assets.`,
    ].join("\n")
  )
  expect whole.changes[0].has(:definition) == not uses.is_empty()
  expect brought_up(whole)[0].join(", ") == uses
}

// Where a list gets its name, and how it's worded there.
table Naming   | is_last: Bool | text: Str {
  colon        | false         | " (the “Assets”):"
  dash         | false         | " (each, an \"Asset\" under Section 2(a))—"
  two_names    | false         | " (each a “Thing”, and together the “Assets”):"
  stop         | false         | " (the “Assets”)."
  collectively | true          | " (collectively, the “Assets”)."
  together     | true          | " (together, the ‘Assets’); and"
}

type Inner = Int where 0 <= it <= 3

// Each item has an inner list of the size given, and may have something else before it.
type Items = List<(Inner, Aside)> where 1 <= it.size <= 6

test "a change in any item of a named list brings up the name's uses, and no other does" (
  naming: Naming,
  listing: Listing,
  items: Items,
  has_numbers: Bool,
) {
  format = if listing == :automatic { Format.docx } else { Format.html }
  (opening, closing) = if naming.is_last { (":", naming.text) } else { (naming.text, ".") }
  var list = ""
  for at, (inner, aside) in items {
    if at > 0 and aside == :remark { list.add(format.line("That is so in all cases.")) }
    if at > 0 and aside == :cells { list.add(format.grid([[format.line("Name")]])) }
    ending = if at == items.size - 1 { closing } else { ";" }
    list.add(listing.item(at, "the \{~~fees~>fines~~}{if inner > 0 { " of:" } else { ending }}"))
    for label in 1..=inner {
      end = if label == inner { ending } else { ";" }
      list.add(format.line("({"i".repeat(label)}) \{~~old~>new~~} ones{end}"))
    }
  }

  // After a period, numbers such as "1." start clauses, and so are no list.
  if naming == :stop and listing is :digits | :dotted { return }
  whole = format.contract(
    format.line("{if has_numbers { "1.1" } else { "" }} Bo sells the following{opening}")
      + (if listing == :tags { "<ol>{list}</ol>" } else { list })
      + format.lines([`Buyer {~~packs~>ships~~} these:`, `(a) {~~bolts~>nuts~~}.`])
      + format.line("{if has_numbers { "2.1" } else { "" }} Seller owns the Assets."),
    numbering: numbering,
  )
  use = whole.place_of(whole.sentences[whole.sentences.size - 1])
  for at, uses in brought_up(whole) {
    expect uses == if at < whole.changes.size - 2 { [use] } else { [] }
  }
}

// The terms that each change redefines, where a slash starts a paragraph and an @ is a change.
fn named(text: Str) -> List<Text> {
  marked = text.replace(" / ", "\n").replace("@", `{~~rent~>tax~~}`)
  redefined(contract_in("1.1 Sale. {marked}")).map(it => it.join(", "))
}

test "any other name covers no list" {
  text = each(
    "Bo sells these (the “Assets”) to Cy: / (a) @.",
    "Bo sells a mill (the “Assets”). / (a) Cy pays @.",
    "Bo sells: / (a) @; / (b) stock (together, the “Assets”); and / (c) @.",
    "Bo sells: / (a) @; / (b) stock (together, the “Assets”) to Cy.",
    "Bo sells: / (a) @; / (b) stock (together, the “Assets”). It is dry.",
    "Bo sells these (the “Assets”): / (a) stock, / to Cy. Cy pays @: / (a) @.",
    "Bo sells these (the “Assets”): / (a) stock, / to Cy. / (a) Cy pays @.",
  )
  expect named(text).all(it => it.is_empty())
}

test named {
  "Bo sells: / (a) @; / (b) these (the “Stock”): / (i) @, / if dry; / (c) @."      => ["", "Stock", ""]
  "Bo sells: / (a) @; / (b) these (together, the “Stock”): / (i) @."               => ["", "Stock"]
  "Bo sells: / (a) these: / (i) @; / (ii) bolts (together, the “Stock”); / (b) @." => ["Stock", ""]
  "Bo sells: / (a) @. / Cy takes: / (b) @; / (c) debts (together, the “Debts”)."   => ["", "Debts"]
  "Bo sells: / (a) @; / (b) stock (together, the “Assets”). / Cy takes: / (c) @."  => ["Assets", ""]
  "Bo sells: / (a) @, / and also: / (b) stock (together, the “Assets”)."           => ["Assets"]
  "Bo sells these (the “Assets”): / (a) stock, / but not: / (i) @."                => ["Assets"]
  "(a) Bo sells these (the “Assets”): / (i) @. / (b) Cy pays @."                   => ["Assets", ""]
  "(a) @; / (b) stock (together, the “Assets”)."                                   => ["Assets"]
}

test "an item that comes or goes is covered, even where the name moves to another" {
  expect named(
    `Bo sells: / {--(a) mills;--} / {++(a) land;++} / (b) stock (together, the “Assets”).`
  ) == ["Assets", "Assets"]
  expect named(`Bo sells: / (a) @; / (b) stock (together, the “Assets”). / {--(c) land.--}`)[0]
    == "Assets"
}

test "a name in a cell beside its label covers the list under it" {
  html = Format.html
  rows: List<List<Text>> = [["(a)", "these (the “Stock”):"], ["(i)", `{~~bolts~>nuts~~}.`]]
  grid = html.grid_of_lines(rows)
  expect redefined(html.contract(html.line("1.1 Bo sells:") + grid)) == [["Stock"]]
}

test "the item that names a list is still listed as a use of another term" {
  expect reached(
    "1.1 Sale. Bo sells:\n(a) \{~~a~>the~~} mill (the “Mill”);\n(b) the Mill’s tools (together, the “Assets”)."
  ) == ["Mill: 1.1(b) Sale / ", "Assets:  / "]
}

test "a name covers a list that begins on its own line" {
  expect named("Bo sells these (the “Assets”): (a) @; and (b) @.") == ["Assets", "Assets"]
  expect redefined(contract_in("1.1 Goods (the “Assets”): (a) bolts;\n(b) \{~~pins~>nuts~~}."))
    == [["Assets"]]
}

test "the words that finish a named list's sentence are classed as its items are" {
  expect named("Bo sells these (the “Assets”): / (a) mills, / if free of @. Cy pays @.")
    == ["Assets", ""]
}

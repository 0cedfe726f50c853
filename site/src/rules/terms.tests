import ./contract { Contract }
import ./helpers { Format, Tagged, brought_up, contract_in, redefined }

// The terms and uses in one sentence

fn defined(sentence: Str) -> List<Text> { definitions_in(sentence).map(it => it.term) }

expect defined(`1.1 “Business Day” means a weekday.`) == ["Business Day"]
expect defined(`"Affiliate" of a party shall mean its parent.`) == ["Affiliate"]
expect defined(`1.2 Service Credit means a refund.`) == ["Service Credit"]
expect defined(`Acme and Bolt (each a "Party," and together the "Parties")`) == ["Party", "Parties"]
expect defined(`(a) It is marked "Secret" by any means. This means you.`) == []
expect defined(`(a) Base Rent means the sum.`) == ["Base Rent"]
expect defined(`Bo’s 5" pipe (the ‘Buyer’s Pipe’)`) == ["Buyer’s Pipe"]
expect defined(`This means you.`) == []

test "a name inside a definition doesn't hide the term that's being defined" {
  term = each("Fees", "“Fees”", "Service Fees")
  naming = each(" (the “Base”)", ", called the “Base”", " (together, the “Base”)")
  found = defined("1.1 {term} means rent{naming} and tax.")
  expect found.size == 2 and found.has("Base") and found.any(it => it.ends_with("Fees"))
}

expect defined(`“Fees” are to be sent to the bank by any electronic means.`) == []

expect defined(
  `“Goods” means all marked “Frail” in an order that is within the meaning of the Act.`
) == ["Goods"]

test "a name in parentheses covers only the words since the last one" {
  sentence = `Acme ("Buyer") pays Bolt ("Seller") today.`
  scopes = definitions_in(sentence).map(it => Text(sentence[it.scope.start..it.scope.end]))
  expect scopes == [`Acme ("Buyer"`, `) pays Bolt ("Seller"`]
}

fn used(sentence: Str) -> List<Text> {
  glossary = Glossary(["Customer", "Customer Data", "Fees", "Party", "Loss", "Statement of Work"])
  glossary.uses_in(tokens.split(sentence)).map(it => it.term)
}

expect used("Customer’s copy of Customer  Data") == ["Customer", "Customer Data"]
expect used("Each Fee, the Parties' Losses") == ["Fees", "Party", "Loss"]
expect used("Statements of Work, and ANY STATEMENT OF WORK").size == 2
expect used("legal fees, Feedback and a third party") == []

// The wordings that define a term

test "a definition is found in each of the usual wordings" {
  definition = each(
    `“Fees”, with respect to any Order, means {~~rent~>tax~~}.`,
    `“Fees” shall include {~~rent~>tax~~}.`,
    `“Fees” and “Costs” have the meanings in the {~~Lease~>Order~~}.`,
    `Fees shall mean {~~rent~>tax~~}.`,
    `There is {~~rent~>tax~~}, hereinafter referred to as the “Fees”.`,
    `There is {~~rent~>tax~~} (“the Fees”).`,
  )
  expect brought_up(contract_in("1.1 {definition}\n2.1 Pay. Buyer pays all Fees.")) == [["2.1 Pay"]]
}

table Term | text: Str {
  one_word | "Fee"
  two      | "Business Day"
  linked   | "Statement of Work"
}

table Quotes | open: Str | close: Str {
  bare       | ""        | ""
  straight   | "\""      | "\""
  curly      | "“"       | "”"
  single     | "‘"       | "’"
}

table Verb    | text: Str {
  means       | "means"
  shall_mean  | "shall mean"
  has_meaning | "has the meaning of"
  will_have   | "shall have the meaning of"
}

table Qualifier | text: Str {
  plain         | ""
  short         | " of a party"
  long          | ", when it is used of any party at any time,"
  companions    | ", “Cost”, “Late Charge” and “Tax”"
}

// Each of these is a whole contract, whose only other clause uses the term.
fn defining(term: Term, body: Str, format: Format) -> Contract {
  format.contract(body + format.line("2.1 Pay. Buyer owes each {term.text} in full."))
}

test "however a term is said to mean something, a change to that brings up its uses" (
  term: Term,
  quotes: Quotes,
  verb: Verb,
  qualifier: Qualifier,
  format: Tagged,
) {
  name = "{quotes.open}{term.text}{quotes.close}"
  meaning = "{verb.text} the \{~~rent~>tax~~}."
  between = if quotes == :bare { "" } else { qualifier.text }
  opening = format.line("1.1 Terms. These apply.")
  body = each(
    format.line("1.1 {name}{between} {meaning}"),
    opening + format.line("(a) {name}{between} {meaning}"),
    opening + format.grid([[format.line(name), format.line(meaning)]]),
  )
  expect brought_up(defining(term, body, format)) == [["2.1 Pay"]]
}

test "however something is given a name, a change to it brings up the name's uses" (
  term: Term,
  quotes: Quotes,
) {
  if quotes == :bare { return }
  name =
    each("the {quotes.open}{term.text}{quotes.close}", "{quotes.open}the {term.text}{quotes.close}")
  naming = each(
    " ({name})",
    " (hereinafter {name})",
    ", hereinafter {name}",
    ", called {name}",
    ", which is referred to in this lease as {name}",
  )
  body = Format.html.line("1.1 Sums. There is a \{~~rent~>tax~~}{naming}.")
  expect brought_up(defining(term, body, :html)) == [["2.1 Pay"]]
}

// How much of its sentence a name covers

test "a name covers what's said of it after its parentheses, and all that it takes together" {
  expect redefined(contract_in(`Bo shall pay a fee (the “Break Fee”) of {~~$5~>$6~~}.`))
    == [["Break Fee"]]
  expect redefined(
    contract_in(`{~~Ace~>Bo~~} and Cy (each a “Lender”, together the “Group”) lend.`)
  ) == [["Lender", "Group"]]
}

test "every name in a pair of parentheses covers the words that it stands for" {
  (naming, names) = each(
    ("(the “Fee”)", "Fee"),
    ("(the “Fee” or the “Charge”)", "Fee, Charge"),
    ("(each a “Fee”, and collectively the “Charges”)", "Fee, Charges"),
    ("(the “Fee”) and a tax (the “Tax”, and together with it the “Charges”)", "Fee, Charges"),
  )
  expect redefined(contract_in("Bo pays \{~~rent~>hire~~} {naming}."))[0].join(", ") == names

  link = each("of", "equal to", "in the amount of", "in an amount of", "not to exceed", "ending at")
  later = redefined(contract_in("Bo pays rent {naming} {link} \{~~five~>six~~}."))[0]
  expect later.has(if names == "Fee" { "Fee" } else { names.cut_last(' ').1 else "" })
}

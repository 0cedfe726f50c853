import ./helpers { brought_up, contract_in }

// For each redefined term, the places that it reaches, as "term: untouched / touched".
fn reached(marked: Str) -> List<Text> {
  whole = contract_in(marked)
  redefined_by(whole.changes).map(term => {
    reach = reach_of(term, whole.changes[0].sentence, whole)
    lists =
      [reach.untouched, reach.touched].map(list => list.map(it => whole.place_of(it)).join(", "))
    "{term}: {lists.join(" / ")}"
  })
}

// Which sentences are listed

test "a changed definition reaches the uses of its term, and nothing that only looks like one" {
  expect reached("""
    1.1 "Fees" means rent\{++ and fuel++}.
    1.2 "Late Fees" means interest.
    2. Fees
    2.1 Due Date. Each Fee is due monthly.
    2.2 Costs. Legal fees and Late Fees are extra.
    2.3 Tax. The Fees bear tax. It is \{~~high~>low~~}.
    2.4 Duty. The Fees bear \{~~high~>low~~} duty.
    """)
    == ["Fees: 2.1 Due Date, 2.3 Tax / 2.4 Duty"]
}

test "a definition's opening words aren't listed for its items, but another definition is" {
  item = each(`{~~(a) rent.~>(a) tax.~~}`, `{--(a) rent.--}`)
  expect reached("1.1 “Fees” means:\n{item}\n(b) Fees on Fees.\n9.1 “Fees” means:\n(a) hire.")
    == ["Fees: 1.1(b) Fees, 9.1 Fees / "]
}

test "a renamed term reaches the clauses that still use its old name" {
  expect reached("1.1 \"\{~~Fees~>Charges~~}\" means rent.\n2.1 Buyer shall pay the Fees.")
    == ["Fees: 2.1 / ", "Charges:  / "]
}

test "a deleted definition reaches the clauses that it strands" {
  expect reached("\{--1.1 \"Fees\" means rent.--}\n2.1 Buyer shall pay:\n(a) the Fees.")
    == ["Fees: 2.1(a) / "]
}

expect reached("1.1 \{~~\"~>“~~}Fees\" means rent.\n2.1 Buyer shall pay the Fees.") == []

test "the item that names a list is still listed as a use of another term" {
  expect reached(
    "1.1 Sale. Bo sells:\n(a) \{~~a~>the~~} mill (the “Mill”);\n(b) the Mill’s tools (together, the “Assets”)."
  ) == ["Mill: 1.1(b) Sale / ", "Assets:  / "]
}

// What counts as a use

test reached {
  "1.1 “Bonus” means \{~~cash~>stock~~}.\n2.1 Pay. All Bonuses are paid in June."   => ["Bonus: 2.1 Pay / "]
  "1.1 “personal data” means \{~~names~>all~~}.\n2.1 Use. Personal data is secret." => ["personal data: 2.1 Use / "]
  "1.1 “Fees” means \{~~rent~>tax~~}.\n2.1 FEES ARE FINAL."                         => ["Fees: 2.1 FEES ARE FINAL / "]
  "1.1 “Fees” means \{~~rent~>tax~~}.\n2.1 Bo pays the Fees;"                       => ["Fees: 2.1 Bo pays the Fees; / "]
}

table Noun | one: Str       | many: Str {
  fee      | "Fee"          | "Fees"
  loss     | "Loss"         | "Losses"
  party    | "Party"        | "Parties"
  day      | "Business Day" | "Business Days"
  lease    | "Lease"        | "Leases"
  tax      | "Tax"          | "Taxes"
  virus    | "Virus"        | "Viruses"
  gas      | "Gas"          | "Gases"
  cookie   | "Cookie"       | "Cookies"
  use      | "Use"          | "Uses"
  us       | "US"           | "US"
  license  | "License"      | "Licenses"
  licensee | "Licensee"     | "Licensees"
  lower    | "data subject" | "data subjects"
}

test "a term's use is found in any number, case and kind of clause, and no other word's is" (
  defined: Noun,
  other: Noun,
  is_defined_as_many: Bool,
  is_used_as_many: Bool,
) {
  noun = each(defined, other)
  word = if is_used_as_many { noun.many } else { noun.one }
  (first, rest) = (word[..1].upper_ascii(), word[1..])
  line = each(
    "2.1 Pay. Bo pays for the {word} in full.",
    "2.1 {first}{rest} will do.",
    "2.1 Bo pays for the {word}",
    "2.1 the {word}; and",
    "2.1 The {word};",
    "2.1 {word.upper_ascii()} SHALL BE FINAL.",
  )
  term = if is_defined_as_many { defined.many } else { defined.one }
  whole = contract_in("1.1 “{term}” means \{~~rent~>hire~~}.\n{line}")
  expect brought_up(whole)[0].size == if noun == defined { 1 } else { 0 }
}

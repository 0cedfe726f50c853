fn defined(sentence: Str) -> List<Text> { definitions_in(sentence).map(it => it.term) }

expect defined(`1.1 “Business Day” means a weekday.`) == ["Business Day"]
expect defined(`"Affiliate" of a party shall mean its parent.`) == ["Affiliate"]
expect defined(`1.2 Service Credit means a refund.`) == ["Service Credit"]
expect defined(`Acme and Bolt (each a "Party," and together the "Parties")`) == ["Party", "Parties"]
expect defined(`(a) It is marked "Secret" by any means. This means you.`) == []
expect defined(`(a) Base Rent means the sum.`) == ["Base Rent"]
expect defined(`Bo’s 5" pipe (the ‘Buyer’s Pipe’)`) == ["Buyer’s Pipe"]
expect defined(`This means you.`) == []

test "a name inside a definition doesn't hide the term that's being defined" {
  term = each("Fees", "“Fees”", "Service Fees")
  naming = each(" (the “Base”)", ", called the “Base”", " (together, the “Base”)")
  found = defined("1.1 {term} means rent{naming} and tax.")
  expect found.size == 2 and found.has("Base") and found.any(it => it.ends_with("Fees"))
}

expect defined(`“Fees” are to be sent to the bank by any electronic means.`) == []

expect defined(
  `“Goods” means all marked “Frail” in an order that is within the meaning of the Act.`
) == ["Goods"]

test "a name in parentheses covers only the words since the last one" {
  sentence = `Acme ("Buyer") pays Bolt ("Seller") today.`
  scopes = definitions_in(sentence).map(it => Text(sentence[it.scope.start..it.scope.end]))
  expect scopes == [`Acme ("Buyer"`, `) pays Bolt ("Seller"`]
}

fn used(sentence: Str) -> List<Text> {
  glossary = Glossary(["Customer", "Customer Data", "Fees", "Party", "Loss", "Statement of Work"])
  glossary.uses_in(tokens.split(sentence)).map(it => it.term)
}

expect used("Customer’s copy of Customer  Data") == ["Customer", "Customer Data"]
expect used("Each Fee, the Parties' Losses") == ["Fees", "Party", "Loss"]
expect used("Statements of Work, and ANY STATEMENT OF WORK").size == 2
expect used("legal fees, Feedback and a third party") == []

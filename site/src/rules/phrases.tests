import ./helpers { contract_in, exchanged, kinds_in, kinds_of }

test "the words that govern a figure take its kind" {
  contract = contract_in(
    `2.1 Terms. Buyer pays {~~before~>after~~} March 1. It orders at {~~least~>most~~} $500 of goods. `
      + `It ships {~~prior to~>before~~} June 1. It packs {~~before~>after~~} launch.`
  )
  expect kinds_in(contract) == [[:date], [:amount], [:stock_phrase], [:other]]
}

const usual_governing: List<Str> = [
  "before", "after", "within", "by", "until", "at least", "at most", "up to", "more than",
  "less than", "the greater of", "the lesser of", "no later than", "later than", "on or before",
]

test "any change to the words that govern a figure is found with that figure, and only then" {
  (gone, come) = (each(usual_governing), each("by", "at most", "later than", "before", "about", ""))
  if gone == come { return }
  change = each(exchanged(gone, come, true), exchanged(come, gone, false))
  (figure, kinds) = each(
    ("March 1", [true, false]),
    ("the fifth Business Day", [true, false]),
    ("a year", [true, false]),
    ("US$500", [false, true]),
    ("(a) five percent", [false, true]),
    ("2000 units", [true, true]),
    ("launch on March 1", [false, false]),
    ("Section 4", [false, false]),
  )
  found = kinds_of("It is {change} {figure}.")
  expect [found.has(:date), found.has(:amount)] == kinds
}

expect kinds_of(`It is due {++on or ++}before March 1.`) == [:date]
expect kinds_of(`It is {--no --}more than $5.`) == [:amount, :dropped_negation]
expect kinds_of(`It is {~~paid~>due~~} by March 1.`) == [:other]
expect kinds_of(`It is due{++,++} within 5 days.`) == [:punctuation]

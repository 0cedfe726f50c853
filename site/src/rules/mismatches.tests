expect warnings("within sixty (30) days")
  == ["Check this: the words say 60, but the digits say 30."]

expect warnings("three percent (8%)") == ["Check this: the words say 3, but the digits say 8."]

expect warnings("Five Million Dollars ($5,000)")
  == ["Check this: the words say 5,000,000, but the digits say 5,000."]

expect warnings("forty-five (45) days, or two thousand one hundred and six (2,106)") == []
expect warnings("(1) pay one and (2) take one-half percent (0.5%)") == []

test "money is compared by its value" {
  expect warnings("Pay Six Thousand Dollars ($5,000.00).")
    == ["Check this: the words say 6,000, but the digits say 5,000.00."]
  expect warnings("Pay Two Million Dollars ($1 million).")
    == ["Check this: the words say 2,000,000, but the digits say 1 million."]
}

test "amounts that agree get no warning" {
  amount = each(
    "One Million Dollars ($1 million)",
    "Five Thousand Dollars ($5,000.00)",
    "Five Dollars and Fifty Cents ($5.50)",
    "two point five percent (2.5%)",
    "two point five million dollars ($2,500,000)",
  )
  expect warnings("Pay {amount}.") == []
}

expect warnings("within sixty (30) days")
  == ["Check this: the words say 60, but the digits say 30."]

expect warnings("three percent (8%)") == ["Check this: the words say 3, but the digits say 8."]

expect warnings("Five Million Dollars ($5,000)")
  == ["Check this: the words say 5,000,000, but the digits say 5,000."]

expect warnings("forty-five (45) days, or two thousand one hundred and six (2,106)") == []
expect warnings("(1) pay one and (2) take one-half percent (0.5%)") == []

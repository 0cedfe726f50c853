expect warnings("within sixty (30) days")
  == ["Check this: the words say 60, but the digits say 30."]

expect warnings("three percent (8%)") == ["Check this: the words say 3, but the digits say 8."]

expect warnings("Five Million Dollars ($5,000)")
  == ["Check this: the words say 5,000,000, but the digits say 5,000."]

expect warnings("forty-five (45) days, or two thousand one hundred and six (2,106)") == []
expect warnings("(1) pay one and (2) take one-half percent (0.5%)") == []

test "money is compared by its value" {
  expect warnings("Pay Six Thousand Dollars ($5,000.00).")
    == ["Check this: the words say 6,000, but the digits say 5,000.00."]
  expect warnings("Pay Two Million Dollars ($1 million).")
    == ["Check this: the words say 2,000,000, but the digits say 1 million."]
}

test "amounts that agree get no warning" {
  amount = each(
    "One Million Dollars ($1 million)",
    "Five Thousand Dollars ($5,000.00)",
    "Five Dollars and Fifty Cents ($5.50)",
    "two point five percent (2.5%)",
    "two point five million dollars ($2,500,000)",
  )
  expect warnings("Pay {amount}.") == []
}

// This spells numbers without the lists of words that the code reads them by.
const spellings = """
  zero one two three four five six seven eight nine ten eleven twelve thirteen fourteen fifteen
  sixteen seventeen eighteen nineteen twenty thirty forty fifty sixty seventy eighty ninety
  """

const sizes: List<(Int, Str)> = [
  (1_000_000_000, "billion"), (1_000_000, "million"), (1_000, "thousand"), (100, "hundred"),
]

fn spell(number: Int, joint: Str = " ") -> Text {
  names = spellings.words().list()
  if sizes.first_where(it => it.0 <= number) is some((size, name)) {
    rest = if number % size == 0 { "" } else { "{joint}{spell(number % size, joint: joint)}" }
    return "{spell(number / size, joint: joint)} {name}{rest}"
  }

  if number < 20 { return names[number] }
  "{names[18 + number / 10]}{if number % 10 == 0 { "" } else { "-{names[number % 10]}" }}"
}

type Amount = Int where 1 <= it <= 999_999
type Notation = plain | commas | cents | scaled

fn in_digits(number: Int, notation: Notation) -> Text {
  if notation == :scaled and sizes[..3].first_where(it => it.0 <= number) is some((size, name)) {
    fraction = "{size + number % size}"[1..].trim_end_chars(ascii_set("0"))
    return "{number / size}{if fraction.is_empty() { "" } else { ".{fraction}" }} {name}"
  }

  match notation {
    :plain => "{number}"
    :cents => "{number.with_commas()}.00"
    else => number.with_commas()
  }
}

test "an amount gets a warning just when its halves differ, however it's written" (
  said: Amount,
  other: Amount?,
  notation: Notation,
) {
  multiple = each(1, 1_000, 1_000_000)
  (spelled, written) = (said * multiple, (other else said) * multiple)
  words = spell(spelled, joint: each(" ", " and "))
  digits = in_digits(written, notation)
  warning = "Check this: the words say {spelled.with_commas()}, but the digits say {digits}."
  expect warnings("4.2 {words} dollars (${digits}) is due.")
    == if spelled == written { [] } else { [warning] }
}

type Few = Int where 1 <= it <= 99

test "words and digits that agree get no warning, even if only some of the words are known" (
  a: Few,
  b: Few,
) {
  (one, two) = (spell(a), spell(b))
  decimals = "{b}".bytes.map(c => spell(Int(c - '0'))).join(" ")
  phrase = each(
    "{one} point {decimals} percent ({a}.{b}%)",
    "{one} point {decimals} million dollars (${a}.{b} million)",
    "{one} point oh {spell(b % 10)} percent ({a}.0{b % 10}%)",
    "{a}.5 million dollars (${a},500,000)",
    "{a} million {two} thousand dollars (${a},{b.zero_pad(3)},000)",
    "{one} and a half million dollars (${a}.5 million)",
    "{one} and one-half million dollars (${a},500,000)",
    "{one} million, {two} thousand dollars (${a},{b.zero_pad(3)},000)",
    "{one} hundred & {two} ({a}{b.zero_pad(2)})",
    "{one} trillion {two} billion ({a},{b.zero_pad(3)} billion)",
    "{one} hundredths of one percent (0.{a.zero_pad(2)}%)",
    "{one} dollars and {two} cents (${a}.{b.zero_pad(2)})",
    "{one} dollars {two} (${a}.{b.zero_pad(2)})",
    "{one} ($0.{a.zero_pad(2)}) cents",
    "{one} (${a},000.00) thousand dollars",
    "{one} dollars (${a}.50) and fifty cents",
    "{one} million dollars (${a} MM)",
    "{one} thousand ({a} 000)",
    "{one} thousand ({a}.000)",
    "{one} ({a},00)",
    "{one} percent (0.{a.zero_pad(2)})",
    "{one} percent ({a}00 basis points)",
    "minus {one} (-{a})",
    "{one} to {two} ({a} to {b})",
    "between {one} and {two} ({b}) days",
    "between {one} hundred and {two} thousand ({b},000)",
    "over {one} million, {two} percent ({b}%)",
    "over {one} million and {two} percent ({b}%)",
  )
  expect warnings("It is {phrase}.") == []
}

test "nor do fractions, two numbers side by side, or a misspelling" {
  phrase = each(
    "half a million dollars ($500,000)",
    "a quarter of a million dollars ($250,000)",
    "three-quarters of one percent (.75%)",
    "two thirty (30) day periods",
    "fourty-five (45) days",
    "Twelve Thousand Dollars ($1,000 per month)",
    "fifteen hundred (1,500)",
    "zero (0.00)",
  )
  expect warnings(phrase) == []
}

test "a number that stands near others is still checked" {
  phrase = each(
    "the first sixty (30) days",
    "a term of sixty (30) days",
    "4.2 Sixty (30) days",
    "on May 1, sixty (30) days",
    "between ten and sixty (30) days",
    "notice—sixty (30) days",
    "sixty (30 days)",
  )
  expect warnings(phrase) == ["Check this: the words say 60, but the digits say 30."]
}

expect warnings("Five Dollars ($5.50)") == ["Check this: the words say 5, but the digits say 5.50."]
expect warnings("two percent (2.5%)") == ["Check this: the words say 2, but the digits say 2.5."]
expect warnings("one ({"9".repeat(40)} billion)").size == 1
expect warnings("Five Dollars ($6.50) and tax").size == 1
expect warnings("five (.), six () or seven (") == []

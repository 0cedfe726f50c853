import ./helpers { exchanged, kinds_of }

// An ordinal and its unit

type Rank = Int where 1 <= it <= 99

// This spells ordinals without the list that the code knows them by.
fn ordinal(rank: Rank, joint: Str) -> Text {
  early = """
    first second third fourth fifth sixth seventh eighth ninth tenth eleventh twelfth thirteenth
    fourteenth fifteenth sixteenth seventeenth eighteenth nineteenth
    """.words()
    .list()
  if rank < 20 { return early[rank - 1] }
  stem = ["twent", "thirt", "fort", "fift", "sixt", "sevent", "eight", "ninet"][rank / 10 - 2]
  if rank % 10 == 0 { "{stem}ieth" } else { "{stem}y{joint}{early[rank % 10 - 1]}" }
}

table Unit  | text: Str {
  day       | "day"
  business  | "Business Day"
  calendar  | "full calendar month"
  digits    | "(20th) day"
  week      | "week"
  quarter   | "fiscal quarter"
  year      | "Contract Year"
  hour      | "hour"
  recurring | "anniversary"
  two_days  | "and last days"
  two_years | "or fifth anniversaries"
}

test "a change to any ordinal before a unit of time is a date and a number" (
  before: Rank,
  after: Rank,
  unit: Unit,
  is_tight: Bool,
) {
  if before == after { return }
  joint = each("-", " ")
  change = exchanged(ordinal(before, joint), ordinal(after, joint), is_tight)
  expect kinds_of("It is due on the {change} {unit.text}.") == [:date, :number]

  // A price beside it doesn't hide the date.
  beside_price = kinds_of("It is $5 ({change} {unit.text}).")
  expect beside_price.has(:date) and beside_price.has(:number)
}

test "an ordinal before anything else is only wording" {
  rank = each(2..=20)
  thing = each("class mail", "party", "business plan", "of them in a day")
  expect kinds_of("It is the \{~~first~>{ordinal(rank, "-")}~~} {thing}.") == [:other]
}

// A number and its unit

// The figure goes in place of the @. It's doubtful if the page can't know what it counts.
table Stretch | text: Str                               | is_doubtful: Bool {
  bare        | "@"                                     | false
  known       | "@ additional"                          | false
  several     | "@ full consecutive Trading"            | false
  range       | "@ to 300"                              | false
  both_ways   | "@ to ninety (90) clear"                | false
  hundreds    | "@ hundred and twenty"                  | false
  unknown     | "@ Settlement"                          | true
  longest     | "@ U.S. Government Securities Business" | true
  choice      | "@, 60 or 90"                           | true
  limits      | "@ nor more than sixty (60)"            | true
  open_ended  | "@ (or more)"                           | true
  fraction    | "@ and a half"                          | true
}

table Count | before: Str   | after: Str {
  digits    | "5"           | "60"
  words     | "two"         | "twenty-five"
  both      | "thirty (30)" | "thirty (40)"
  decimal   | "1.5"         | "2.5"
}

const units: List<Str> = ["minutes", "hrs", "hrs.", "Days", "wks", "months", "quarters", "yrs"]

test "a figure is a date whatever words come before its unit, and an amount too if it's doubtful" (
  count: Count,
  stretch: Stretch,
  is_tight: Bool,
) {
  period =
    "{stretch.text.replace("@", exchanged(count.before, count.after, is_tight))} {each(units)}"
  kinds = kinds_of("It is due within {period} of a call.")
  expect kinds == if stretch.is_doubtful { [:amount, :date, :number] } else { [:date, :number] }

  // A sum just before it doesn't hide it, and doesn't become a date.
  expect kinds_of("It is $5,000 {period} later.").has(:date)
  unchanged = "{stretch.text.replace("@", count.before)} days"
  expect kinds_of("It is \{~~$5~>$6~~} {unchanged} later.") == [:amount, :number]
}

// Each of these could be a count of something else.
expect kinds_of(`It has {~~5~>6~~} HR managers.`) == [:amount, :date, :number]
expect kinds_of(`It has {~~5~>6~~} additional day passes.`) == [:amount, :date, :number]

expect kinds_of(`It is due in {~~24~>48~~}hrs.`) == [:date, :number]
expect kinds_of(`{~~1.5~>2.5~~} trading days`).has(:date)
expect kinds_of(`It is due in 5 {~~trading~>banking~~} days.`) == [:date]
expect kinds_of(`It is due {~~within~>after~~} 5 trading days.`) == [:date]
expect kinds_of(`It shall ship 40 {~~crates~>boxes~~} next month.`) == [:obligation]
expect kinds_of(`It tells {~~HR~>Legal~~}.`) == [:other]
expect kinds_of(`It is {~~5~>6~~}, 7, 8, 9 or 10 days.`) == [:amount, :date, :number]
expect kinds_of(`It is {~~4~>5~~}, 6, 7, 8, 9 or 10 days.`) == [:amount, :number]

// A sum or a rate, which has no unit of its own

test "a sum, a rate or a quantity in another phrase is only an amount" (count: Count) {
  marked = each(
    "$@ per month",
    "@% next year",
    "@ million dollars this year",
    "@ per hr",
    "@ crates a month",
    "@ crates each month",
    "@ crates/month",
    "@ crates within 30 days",
    "@ crates, payable 30 days later",
    "@ crates that Buyer has ordered this month",
  )
  change = exchanged(count.before, count.after, false)
  expect kinds_of("It is {marked.replace("@", change)}.") == [:amount, :number]
}

test "a sum is only an amount when a unit of time comes after it" {
  currency = each("$", "€ ", "USD ")
  rest = each("next month", "million this year", "payable monthly", "per 24 hrs")
  expect kinds_of("It is {currency}\{~~5~>6~~} {rest}.") == [:amount, :number]
}

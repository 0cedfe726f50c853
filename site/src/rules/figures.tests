import ./helpers { exchanged, kinds_of }

// The phrases that are found

fn found_in(text: Str) -> List<Text> {
  find(tokens.split(text)).map(it => "{it.kind.name}: {text[it.span.start..it.span.end]}")
}

expect found_in("Pay $5,000 per month and 1.5% within thirty (30) Business Days.")
  == ["amount: $5,000 per month", "amount: 1.5%", "date: thirty (30) Business Days"]

expect found_in("It may end on May 5, 2027, 1 March 2028 or 3/1/2029.")
  == ["date: May 5, 2027", "date: 1 March 2028", "date: 3/1/2029"]

expect found_in("4.2 See Section 9.1(a)(ii) and Exhibit B (for 25 users).")
  == ["reference: 4.2", "reference: Section 9.1(a)(ii)", "reference: Exhibit B", "amount: 25"]

expect found_in("Add twenty-five percent (25%) of $2000 on the last day.")
  == ["amount: twenty-five percent (25%)", "amount: $2000", "date: last day"]

expect found_in("Tier 1 may end by 5 May or the 20th.")
  == ["amount: 1", "date: 5 May", "date: 20th"]

expect found_in("A third party may run its business under this Section.") == []

expect found_in("4.2 Sixth Year. Pay by the twenty-sixth business day, by first class mail.")
  == ["reference: 4.2", "date: Sixth Year", "date: twenty-sixth business day"]

expect found_in("It ranks sixth and days go by.") == ["date: days"]

// The kind that a change to one gets

test "a changed deadline is found among the dates" {
  marked = each(
    `Bo shall pay $5,000 {~~thirty (30)~>sixty (60)~~} days after delivery.`,
    `On {~~March~>April~~} 1, 2027 $500 is due.`,
    `It is due by {~~5~>3~~} p.m. on Friday.`,
    `It is due on {~~01.03.2027~>01.04.2027~~}.`,
    `Terms are net {~~30~>60~~}.`,
    `Rent is due on the {~~twentieth~>tenth~~} of each month.`,
  )
  expect kinds_of(marked).has(:date)
}

test "a changed quantity or price is found among the amounts" {
  marked = each(`Bo shall deliver {~~2000~>2100~~} units.`, `{~~12.50~>15.00~~} each`)
  expect kinds_of(marked).has(:amount)
}

table Price | before: Str         | after: Str {
  sign      | "$5,000"            | "$6,000"
  scaled    | "€2 million"        | "€3 million"
  code      | "500 USD"           | "600 USD"
  both      | "five dollars ($5)" | "six dollars ($6)"
  share     | "5%"                | "7%"
  like_year | "1950 tons"         | "2050 tons"
  weight    | "net 50 tons"       | "net 60 tons"
  decimal   | "12.50 apiece"      | "15.00 apiece"
}

table Deadline | before: Str              | after: Str {
  digits       | "30 days"                | "60 days"
  both         | "ten (10) Business Days" | "ten (12) Business Days"
  unit         | "two weeks"              | "two months"
  repeating    | "monthly"                | "annually"
  month        | "March 1, 2027"          | "April 1, 2027"
  year         | "1 March 2027"           | "1 March 2028"
  dotted       | "1.3.2027"               | "1.4.2027"
  hour         | "5 p.m."                 | "3 p.m."
  half_of_day  | "5:00 PM"                | "5:00 AM"
  run_together | "5pm"                    | "3pm"
  o_clock      | "five o’clock"           | "four o’clock"
  net          | "net 30"                 | "net 45"
  of_month     | "the first of June"      | "the ninth of June"
  in_month     | "June first"             | "June second"
}

test "an amount is still an amount beside a date, and the date is still a date" {
  (price, deadline) = (each(Price.all), each(Deadline.all))
  (is_price_first, is_price_changed) = (each(true, false), each(true, false))
  (gap, close) = each((" ", ""), (" (", ")"), (" - ", ""), (", ", ""), (" by ", ""))
  sum = if is_price_changed { exchanged(price.before, price.after, true) } else { price.before }
  time = if is_price_changed {
    deadline.before
  } else {
    exchanged(deadline.before, deadline.after, true)
  }

  (first, second) = if is_price_first { (sum, time) } else { (time, sum) }
  kinds = kinds_of("{first}{gap}{second}{close} is due.")
  expect kinds.has(if is_price_changed { Kind.amount } else { Kind.date })
}

// A price that only stands beside a date, or is a rate, doesn't become one.
expect kinds_of(`Pay {~~$5~>$6~~} thirty (30) days later.`) == [:amount, :number]
expect kinds_of(`Pay {~~$5~>$6~~} per month.`) == [:amount, :number]
expect kinds_of(`It ends in {~~2027~>2028~~}.`) == [:date, :number]
expect kinds_of(`It is {~~one~>a~~} third of each month’s rent.`) == [:amount, :number]
expect kinds_of(`It ends on May 3rd, {~~2027~>2028~~}.`) == [:date, :number]

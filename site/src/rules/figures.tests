fn found_in(text: Str) -> List<Text> {
  find(tokens.split(text)).map(it => "{it.kind.name}: {text[it.span.start..it.span.end]}")
}

expect found_in("Pay $5,000 per month and 1.5% within thirty (30) Business Days.")
  == ["amount: $5,000 per month", "amount: 1.5%", "date: thirty (30) Business Days"]

expect found_in("It may end on May 5, 2027, 1 March 2028 or 3/1/2029.")
  == ["date: May 5, 2027", "date: 1 March 2028", "date: 3/1/2029"]

expect found_in("4.2 See Section 9.1(a)(ii) and Exhibit B (for 25 users).")
  == ["reference: 4.2", "reference: Section 9.1(a)(ii)", "reference: Exhibit B", "amount: 25"]

expect found_in("Add twenty-five percent (25%) of $2000 on the last day.")
  == ["amount: twenty-five percent (25%)", "amount: $2000", "date: last day"]

expect found_in("Tier 1 may end by 5 May or the 20th.")
  == ["amount: 1", "date: 5 May", "date: 20th"]

expect found_in("A third party may run its business under this Section.") == []

expect found_in("4.2 Sixth Year. Pay by the twenty-sixth business day, by first class mail.")
  == ["reference: 4.2", "date: Sixth Year", "date: twenty-sixth business day"]

expect found_in("It ranks sixth and days go by.") == ["date: days"]

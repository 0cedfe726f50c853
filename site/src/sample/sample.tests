import ../rules/contract { Contract }

// The counts were made separately, by searching agreement.txt.
test "the house style is all set aside, and nothing that was negotiated is" {
  changes = Contract(redline()).changes
  expect changes.size == 363
  expect changes.count(it => it.has(:cosmetic)) == 164
  expect changes.count(it => it.has(:stock_phrase)) == 93
  expect changes.count(it => it.has(:punctuation)) == 38

  minor = changes.filter(it => it.is_minor())
  expect minor.all(it => it.tracked.author == paralegal)
}

test "a move and a retyped sentence each hide a real change" {
  retold = Contract(redline()).changes.filter(it => it.has(:moved))
  expect retold.map(it => "{it.description} {it.differences[0].description}") == [
    "Marcus Webb moved this to 9.6 Severability, with 1 difference. Changed “90 days” to “10 days”.",
    "Marcus Webb retyped this, with 1 difference. Deleted “not”.",
    "Marcus Webb moved this here from 3.4 Late Deliveries, with 1 difference. "
      + "Changed “90 days” to “10 days”.",
  ]
}

// Flags that were saved on the sample are found by this.
expect Contract(redline()).checksum() == "4082849329"

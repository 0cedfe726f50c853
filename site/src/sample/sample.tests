import ../rules/contract { Contract }

// The counts were made separately, by searching agreement.txt.
test "the house style is all set aside, and nothing that was negotiated is" {
  changes = Contract(redline()).changes
  expect changes.size == 360
  expect changes.count(it => it.has(:cosmetic)) == 164
  expect changes.count(it => it.has(:stock_phrase)) == 93
  expect changes.count(it => it.has(:punctuation)) == 38

  minor = changes.filter(it => it.is_minor())
  expect minor.all(it => it.tracked.author == paralegal)
}

// Flags that were saved on the sample are found by this.
expect Contract(redline()).checksum() == "2594184325"

import ./helpers { Format, contract_in }

// For each redefined term, the places that it reaches, as "term: untouched / touched".
fn reached(marked: Str) -> List<Text> {
  whole = contract_in(marked)
  redefined_by(whole.changes).map(term => {
    reach = reach_of(term, whole.changes[0].sentence, whole)
    lists =
      [reach.untouched, reach.touched].map(list => list.map(it => whole.place_of(it)).join(", "))
    "{term}: {lists.join(" / ")}"
  })
}

test "a changed definition reaches the uses of its term, and nothing that only looks like one" {
  expect reached("""
    1.1 "Fees" means rent\{++ and fuel++}.
    1.2 "Late Fees" means interest.
    2. Fees
    2.1 Due Date. Each Fee is due monthly.
    2.2 Costs. Legal fees and Late Fees are extra.
    2.3 Tax. The Fees bear tax. It is \{~~high~>low~~}.
    """)
    == ["Fees: 2.1 Due Date / 2.3 Tax"]
}

test "a renamed term reaches the clauses that still use its old name" {
  expect reached("1.1 \"\{~~Fees~>Charges~~}\" means rent.\n2.1 Buyer shall pay the Fees.")
    == ["Fees: 2.1 / ", "Charges:  / "]
}

test "a deleted definition reaches the clauses that it strands" {
  expect reached("\{--1.1 \"Fees\" means rent.--}\n2.1 Buyer shall pay:\n(a) the Fees.")
    == ["Fees: 2.1(a) / "]
}

expect reached("1.1 \{~~\"~>“~~}Fees\" means rent.\n2.1 Buyer shall pay the Fees.") == []

// For each change, the untouched clauses that it brings up.
fn brought_up(whole: Contract) -> List<List<Text>> {
  whole.changes.map(change => {
    redefined_by([change])
      .flat_map(term => reach_of(term, change.sentence, whole).untouched)
      .map(it => whole.place_of(it))
  })
}

test "every item of a definition's list in HTML is part of the definition" {
  html = Format.html
  whole = html.contract(
    html.line("1.1 “Losses” means:")
      + "<ol><li>costs; and</li><li>{html.inline(`{~~fees~>fines~~}.`)}</li></ol>"
      + html.lines([`Buyer {~~packs~>ships~~}.`, "2.1 Pay. Seller pays Losses."])
  )
  expect whole.changes.map(it => it.has(:definition)) == [true, false]
  expect brought_up(whole) == [["2.1 Pay"], []]
}

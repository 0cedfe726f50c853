import ./helpers { contract_in }

fn changes() -> List<Change> {
  contract_in(
    [
      `1. Price`,
      `1.1 It costs {~~$5~>$6~~}{>>@Ann<<}{++,++}{>>@Bo<<} net. Buyer{~~'~>’~~}{>>@Bo<<}s cost.`,
      `1.2 It is {--not --}{>>@Bo<<}due.`,
      `2. Term`,
      `2.1 It lasts {~~2~>3~~}{>>@Ann<<} years.`,
    ].join("\n")
  ).changes
}

fn shown_by(filter: Filter) -> List<Int> { narrow(changes(), filter).shown.map(it => it.id) }

expect shown_by(Filter {}) == [0, 1, 2, 3, 4]
expect shown_by(Filter { kinds: [:amount, :date] }) == [0, 4]
expect shown_by(Filter { kinds: kinds_that_matter() }) == [0, 1, 3, 4]
expect shown_by(Filter { kinds: kinds_that_matter(), is_inverted: true }) == [2]
expect shown_by(Filter { authors: ["Bo"], kinds: [:date, :dropped_negation] }) == [3]
expect shown_by(Filter { clause: 0 }) == [0, 1, 2, 3]
expect shown_by(Filter { clause: 2 }) == [3]
expect shown_by(Filter { search: "not due" }) == [3]
expect shown_by(Filter { search: "3 years" }) == [4]
expect shown_by(Filter { sentences: some([]) }) == []
expect by_sentence(changes()).map(group => group.changes.size) == [2, 1, 1, 1]

test "a deadline that's moved in words is found among the dates and the numbers" {
  moved = contract_in(
    [
      `1.1 Rent is due on the {~~twentieth~>thirtieth~~} day.`,
      `1.2 It ends on the {~~sixth~>ninth~~} anniversary.`,
      `1.3 It goes by {~~first~>second~~} class mail.`,
    ].join("\n")
  ).changes
  split = narrow(moved, Filter { kinds: [each(Kind.date, Kind.number)] })
  expect split.shown.map(it => it.id) == [0, 1]
  expect split.hidden.map(change => change.findings.map(it => it.kind)) == [[:other]]
}

// None of these is part of another, so a search finds just the word that was typed.
table Word   | written: Str | typed: Str {
  rent       | "Rent"       | "rENT"
  due        | "due"        | " DUE "
  price      | "$1,000"     | "$ 1,000"
  possessive | "Bo’s"       | "bo's"
  accented   | "ÉTÉ"        | "été"
}

data Reworded { left: Word, removed: Word, added: Word, right: Word }

type Search = List<Word> where 1 <= it.size <= 2

// The claims start from the form that a search is compared in, so this starts from what's typed.
test "a search finds the sentences that have its words together, before or after" (
  lines: List<Reworded>,
  search: Search,
) {
  marked = lines.map(
    it => "It is {it.left.written} \{~~{it.removed.written}~>{it.added.written}~~}  {it.right.written}."
  )
  expected = List.filled_by(lines.size, at => at).filter(at => {
    line = lines[at]
    [line.removed, line.added].any(middle => {
      words = [line.left, middle, line.right]
      any start in 0..=3 - search.size { words[start..start + search.size] == search }
    })
  })

  filter = Filter { search: contract.search_form(search.map(it => it.typed).join(" ")) }
  expect narrow(contract_in(marked.join("\n")).changes, filter).shown.map(it => it.id) == expected
}

import ./helpers { Format, contract_in, typed }

fn changes() -> List<Change> {
  contract_in(
    [
      `1. Price`,
      `1.1 It costs {~~$5~>$6~~}{>>@Ann<<}{++,++}{>>@Bo<<} net. Buyer{~~'~>’~~}{>>@Bo<<}s cost.`,
      `1.2 It is {--not --}{>>@Bo<<}due.`,
      `2. Term`,
      `2.1 It lasts {~~2~>3~~}{>>@Ann<<} years.`,
    ].join("\n")
  ).changes
}

fn shown_by(filter: Filter) -> List<Int> { narrow(changes(), filter).shown.map(it => it.id) }

expect shown_by(Filter {}) == [0, 1, 2, 3, 4]
expect shown_by(Filter { kinds: [:amount, :date] }) == [0, 4]
expect shown_by(Filter { kinds: kinds_that_matter() }) == [0, 1, 3, 4]
expect shown_by(Filter { kinds: kinds_that_matter(), is_inverted: true }) == [2]
expect shown_by(Filter { authors: ["Bo"], kinds: [:date, :dropped_negation] }) == [3]
expect shown_by(Filter { clause: 0 }) == [0, 1, 2, 3]
expect shown_by(Filter { clause: 2 }) == [3]
expect shown_by(Filter { search: "not due" }) == [3]
expect shown_by(Filter { search: "3 years" }) == [4]
expect shown_by(Filter { sentences: some([]) }) == []
expect by_sentence(changes()).map(group => group.changes.size) == [2, 1, 1, 1]

test "a deadline that's moved in words is found among the dates and the numbers" {
  moved = contract_in(
    [
      `1.1 Rent is due on the {~~twentieth~>thirtieth~~} day.`,
      `1.2 It ends on the {~~sixth~>ninth~~} anniversary.`,
      `1.3 It goes by {~~first~>second~~} class mail.`,
    ].join("\n")
  ).changes
  split = narrow(moved, Filter { kinds: [each(Kind.date, Kind.number)] })
  expect split.shown.map(it => it.id) == [0, 1]
  expect split.hidden.map(change => change.findings.map(it => it.kind)) == [[:other]]
}

// None of these is part of another, so a search finds just the word that was typed.
table Word   | written: Str | typed: Str {
  rent       | "Rent"       | "rENT"
  due        | "due"        | " DUE "
  price      | "$1,000"     | "$ 1,000"
  possessive | "Bo’s"       | "bo's"
  accented   | "ÉTÉ"        | "été"
}

data Reworded { left: Word, removed: Word, added: Word, right: Word }

type Search = List<Word> where 1 <= it.size <= 2

// The claims start from the form that a search is compared in, so this starts from what's typed.
test "a search finds the sentences that have its words together, before or after" (
  lines: List<Reworded>,
  search: Search,
) {
  marked = lines.map(
    it => "It is {it.left.written} \{~~{it.removed.written}~>{it.added.written}~~}  {it.right.written}."
  )
  expected = List.filled_by(lines.size, at => at).filter(at => {
    line = lines[at]
    [line.removed, line.added].any(middle => {
      words = [line.left, middle, line.right]
      any start in 0..=3 - search.size { words[start..start + search.size] == search }
    })
  })

  filter = Filter { search: contract.search_form(search.map(it => it.typed).join(" ")) }
  expect narrow(contract_in(marked.join("\n")).changes, filter).shown.map(it => it.id) == expected
}

// Two exhibits can have one name, or names that look like a clause and its subclause.
table Exhibit | text: Str {
  letter      | "Exhibit A"
  number      | "Schedule 1"
  dotted      | "Schedule 1.1"
}

// Each step begins a clause. Skipping ahead takes 3.1 to 3.10, and skipping inward to 3.1.1.1.
type Step = next | skip_ahead | inward | skip_inward | outward | exhibit(Exhibit)
type Steps = List<(Step, Bool)> where it.size <= 14

// `part` counts the exhibits so far. An exhibit's own name has no numbers.
data Drawn { part: Int, numbers: List<Int>, head: Text, is_changed: Bool }

fn drawn_clauses(steps: Steps, has_keyword: Bool) -> List<Drawn> {
  var drawn = List<Drawn>(), part = 0, numbers = List<Int>()
  for (step, is_changed) in steps {
    match step {
      :exhibit(it) => {
        part += 1
        numbers = []
        drawn.push(Drawn { part, numbers, head: it.text, is_changed })
        continue
      }
      :skip_inward => numbers.extend([1, 1])
      _ if step == :inward or numbers.is_empty() => numbers.push(1)
      else => {
        if step == :outward and numbers.size > 1 { _ = numbers.pop() }
        numbers[numbers.size - 1] += if step == :skip_ahead and numbers.size > 1 { 9 } else { 1 }
      }
    }

    head = if has_keyword and numbers.size == 1 {
      "Article {"I II III IV V VI VII VIII IX X XI XII XIII XIV".words().list()[numbers[0] - 1]}"
    } else {
      "{numbers.map(it => "{it}").join(".")}. Terms"
    }

    drawn.push(Drawn { part, numbers, head, is_changed })
  }

  drawn
}

test "choosing a clause shows just the changes in it and in its subclauses" (
  steps: Steps,
  has_keyword: Bool,
  format: Format,
) {
  drawn = drawn_clauses(steps, has_keyword)
  lines = drawn.flat_map(it => [
    it.head,
    Text(if it.is_changed { `It is {--not --}due.` } else { "It is due." }),
  ])
  whole = typed(lines, format)
  expect whole.clauses.size == drawn.size
  for id, chosen in drawn {
    expected = List.filled_by(drawn.size, at => at).filter(at => {
      Drawn { part, numbers, is_changed, .. } = drawn[at]
      depth = min(chosen.numbers.size, numbers.size)
      is_changed and part == chosen.part and numbers[..depth] == chosen.numbers
    })

    expect narrow(whole.changes, Filter { clause: id }).shown.map(it => it.clause) == expected
  }
}

test "a deadline is found among the dates when words come before its unit" {
  all = contract_in(
    [
      `1.1 Close. Buyer shall pay within {~~5~>60~~} trading days.`,
      `1.2 Cure. Buyer has {~~thirty (30)~>ninety (90)~~} additional days to cure.`,
      `1.3 Renewal. It renews for {~~two~>five~~} successive years.`,
      `1.4 Reply. Buyer replies within {~~24~>48~~} hrs of a call.`,
      `1.5 Goods. Seller ships in {~~10~>20~~} to 30 days.`,
      `1.6 Term. It lasts {~~one~>three~~} hundred and twenty days.`,
      `1.7 Rent. Rent is {~~$5~>$6~~} per month.`,
      `1.8 Load. Seller ships {~~40~>50~~} crates.`,
    ].join("\n")
  ).changes
  expect narrow(all, Filter { kinds: [:date] }).shown.map(it => it.id) == [0, 1, 2, 3, 4, 5]
  expect narrow(all, Filter { kinds: [:amount] }).shown.map(it => it.id) == [6, 7]
}

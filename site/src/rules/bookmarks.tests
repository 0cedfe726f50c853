import ./helpers { Format, contract_in }

// The same sentences, whoever changed them.
fn changed_by(first: Str, second: Str) -> Codebook {
  Codebook(contract_in("""
    1. Price
    1.1 Rent. It is \{~~$5~>$6~~}\{>>@{first}<<}.
    1.2 Time. It is \{--not --}\{>>@{second}<<}due.
    """))
}

// What comes back in `now` of the choices that were made in `then`, by way of their JSON.
fn carried(choices: Choices, then: Codebook, now: Codebook) -> Choices? {
  saved = try json.try_decode<Bookmark>(json.encode(then.write(Sitting { choices })))
  now.read(saved)?.choices
}

type ClauseId = Int where 0 <= it <= 2
type SentenceId = Int where 0 <= it <= 4

test "any filters and place come back as they were" (
  kinds: List<Kind>,
  by_ann: Bool,
  by_bo: Bool,
  clause: ClauseId?,
  search: Text,
  only_flagged: Bool,
  is_inverted: Bool,
  place: SentenceId?,
) {
  book = changed_by("Ann", "Bo")
  authors = book.authors.filter(it => if it == "Ann" { by_ann } else { by_bo })
  choices = Choices { kinds, authors, clause, search, only_flagged, is_inverted }
  saved = json.decode<Bookmark>(json.encode(book.write(Sitting { choices, place })))
  expect book.read(saved) == Sitting { choices, place }
}

test "what matters is saved by that name" {
  saved = changed_by("Ann", "Bo").write(Sitting { choices: Choices { kinds: kinds_that_matter() } })
  expect saved.kinds == :what_matters
}

test "an author comes back by name, or is left off" {
  then = changed_by("Ann", "Bo")
  by_bo = Choices { kinds: [:amount], authors: ["Bo"] }
  expect carried(by_bo, then, changed_by("Bo", "Cy")) == by_bo
  expect carried(by_bo, then, changed_by("Ann", "Cy")) == Choices { kinds: [:amount] }
  expect carried(
    Choices { authors: ["Ann", "Bo"], is_inverted: true },
    then,
    changed_by("Bo", "Cy"),
  ) == Choices { authors: ["Bo"], is_inverted: true }
}

test "a swap that has lost its author or its clause brings back no filter" {
  swapped = Choices { kinds: [:amount], is_inverted: true }
  (then, now) = (changed_by("Ann", "Bo"), changed_by("Ann", "Cy"))
  expect carried(Choices { ..swapped, authors: ["Bo"] }, then, now) == Choices {}

  (all, fewer) = (outlined([0, 1, 2]), outlined([0, 2]))
  expect carried(Choices { ..swapped, clause: all.in_clause("4:Fees").clause }, all, fewer)
    == Choices {}
}

// The same sentences, with heading styles on just some of the three captions.
fn outlined(headed: [Int], last_caption: Str = "Law") -> Codebook {
  var body = Format.html.lines(["The lease", "1. Terms"])
  for at, caption in ["Rent", "Fees", last_caption] {
    body.add(if headed.has(at) { Format.html.heading(caption) } else { Format.html.line(caption) })
    body.add(Format.html.line(`It is {~~$5~>$6~~}.`))
  }

  Codebook(Format.html.contract(body))
}

fn Codebook.in_clause(self, identity: Str) -> Choices {
  Choices {
    clause: @clauses.first_where(it => it.identity == identity)?.id else panic("it's there"),
  }
}

test "a clause comes back by its name and first sentence, or is left off" {
  (all, fewer) = (outlined([0, 1, 2]), outlined([0, 2]))
  expect all.in_clause("6:Law") != fewer.in_clause("6:Law")
  expect carried(all.in_clause("6:Law"), all, fewer) == fewer.in_clause("6:Law")
  expect carried(all.in_clause("4:Fees"), all, fewer) == Choices {}
}

test "a clause isn't taken for another of the same name" {
  (both, one) = (outlined([0, 2], last_caption: "Rent"), outlined([0], last_caption: "Rent"))
  expect carried(both.in_clause("6:Rent"), both, both) == both.in_clause("6:Rent")
  expect carried(both.in_clause("6:Rent"), both, one) == Choices {}
}

test "a clause that has no change in this file, and so isn't offered, is left off" {
  with_picture =
    Format.html.contract("<p>1. Site. See it.<del><img></del><p>2. Rent. Pay<ins>!</ins>")
  without = Format.html.contract("<p>1. Site. See it.<p>2. Rent. Pay<ins>!</ins>")
  expect carried(Choices { clause: 0 }, Codebook(with_picture), Codebook(without)) == Choices {}
}

test "nothing comes back on a contract that has the same checksum by chance" {
  one = contract_in(`Pay {~~$5~>$889519461~~}.`)
  other = contract_in(`Pay {~~$5~>$201424530~~}.`)
  expect one.checksum() == other.checksum()
  expect carried(Choices { kinds: [:amount] }, Codebook(one), Codebook(other)) is none
}

test "a damaged bookmark brings back nothing" {
  book = changed_by("Ann", "Bo")
  saved = book.write(Sitting {})
  expect book.read(Bookmark { ..saved, place: each(-1, 5) }) is none
  expect book.read(Bookmark { ..saved, search: Spelling { parts: [:of_word(99, 0, 0)] } }) is none
}

test "a search for words that were inserted and then deleted saves none of their characters" {
  contract = Format.html.contract(
    `<p>Pay <ins data-author="Ann"><del data-author="Bo">合合</del></ins> now.`
  )
  expect contract.changes[0].searchable.contains("合合")
  (book, choices) = (Codebook(contract), Choices { search: "合合" })
  parts = book.write(Sitting { choices }).search.parts
  expect parts[0] != parts[1] and not parts.has(:absent(u32('合')))
  expect carried(choices, book, book) == choices
}

import ./helpers { contract_in, exchanged, kinds_in, kinds_of, places_in, readings }
import ./kinds { Kind }

// An exhibit's name

expect kinds_of(`Bo reads Addendum {~~1~>2~~}.`) == [:number, :reference]
expect kinds_of(`Bo reads Attachment {~~A~>B~~}.`) == [:reference]

test "whatever names an exhibit in the outline is a cross-reference, and can end a sentence" {
  word = each("Exhibit", "Schedule", "Annex", "Appendix", "Attachment", "Addendum")
  (gone, come) = each(("A", "B"), ("1", "2"), ("IV", "V"))
  contract = contract_in("{word} {gone}\nBo reads {word} {exchanged(gone, come, false)}. It ends.")
  expect places_in(contract) == ["{word} {gone}"]
  expect contract.changes[0].findings.map(it => it.kind).filter(it => it != :number) == [:reference]
  expect readings(contract) == ["Bo reads {word} {come}."]
}

// The marks and capitals in a reference

test "a cross-reference's punctuation and capitals matter, but not the length of its dash" {
  marked = `2.3 End. Sections 4(a){~~, ~>-~~}(d) survive. Sections 5(a){~~-~>–~~}(c) end. `
    + `See Section 6.1({~~a~>A~~}).`
  contract = contract_in(marked)
  expect kinds_in(contract) == [[:reference], [:cosmetic], [:reference]]
  expect contract.changes[0].description
    == "Unnamed author changed “Sections 4(a), (d)” to “Sections 4(a)-(d)”."
}

table Cited  | start: Str              | label: Str {
  section    | "Section 4(a)"          | "(d)"
  third      | "Sections 2, 3 or 4(a)" | "(d)"
  inner      | "§ 4(a)(i)"             | "(iv)"
  unnamed    | "4.1(a)"                | "(d)"
  unnumbered | "clauses (a)"           | "(d)"
  sub        | "subsections (a)"       | "(d)"
  exhibits   | "Exhibits B"            | "d"
  articles   | "Articles II"           | "iv"
}

test "any change to the marks between a reference's labels is Cross-reference, but for a dash's length" {
  cited = each(Cited.all)
  joints: List<Str> = [", ", ",", "-", " – ", "; ", ", and ", " and "]
  (gone, come) = (each(joints), each(joints))
  if gone == come { return }
  (before, after) = (gone.replace("–", "-"), come.replace("–", "-"))
  kind: Kind = if before.trim() == after.trim() {
    :cosmetic
  } else if before.trim_chars(ascii_set(" and")) == after.trim_chars(ascii_set(" and")) {
    :other
  } else {
    :reference
  }

  expect kinds_of("It is in {cited.start}\{~~{gone}~>{come}~~}{cited.label}.") == [kind]
}

test "a label's capitals are Cross-reference, and the punctuation after the last label isn't" {
  cited = each(Cited.all)
  capitals = exchanged(cited.label, cited.label.upper_ascii(), each(true, false))
  expect kinds_of("It shall obey {cited.start}, {capitals}.") == [:reference]
  expect kinds_of("It shall obey {cited.start}-{cited.label}\{++,++} and pay.") == [:punctuation]
}

expect kinds_of(`It is in Sections 4{~~, ~>-~~}7.`).has(:reference)
expect kinds_of(`It is in Sections 4, 5{++,++} and 7.`) == [:reference]
expect kinds_of(`It shall (a) pack{++,++} (b) ship.`) == [:punctuation]

// The words that name an exhibit. The outline and a cross-reference know them whatever their
// capitals, and only a cross-reference knows the plurals that are here. labels.stet says what
// `is_joinable` is for.
pub table Exhibit | written: Str | plural: Str?  | is_joinable: Bool {
  exhibit         | "Exhibit"    | "exhibits"    | false
  schedule        | "Schedule"   | "schedules"   | false
  annex           | "Annex"      | none          | false
  appendix        | "Appendix"   | none          | false
  attachment      | "Attachment" | "attachments" | true
  addendum        | "Addendum"   | "addenda"     | true
}

// Each name and plural in lower case, with spaces between.
pub fn citing_words() -> Text {
  Exhibit.all.map(it => "{it.name} {it.plural else ""}").join(" ")
}

// The end of a sentence goes by the name just as it's written above, and not by "EXHIBIT". To
// change that would lose saved flags.
pub fn ends_in_name(text: Str) -> Bool { Exhibit.all.any(it => text.ends_with(it.written)) }

// Puts a change into words that make sense by ear. A screen reader skips most punctuation and
// doesn't voice capitals, and "2 to 8" means nothing until it's "$120,000 to $180,000".
import unicode
import ./classify { Finding }
import ./redline { Edit }
import ./sentences { Excerpt, Site }
import ./tokens

// `wider` is its site with the words past its sentence's edge.
pub fn describe(tracked: Edit, site: Site, wider: Site?, findings: [Finding]) -> Text {
  if tracked.proposed_by is some(proposer) {
    gone = Words.removed_by(tracked).spoken()
    return "{tracked.author} deleted {gone}, which {proposer} had inserted."
  }

  said = deed(tracked, site, findings)
  "{tracked.author} {said}{if site.is_break() { between(wider) } else { "" }}."
}

// A difference between two passages has no author.
pub fn describe_difference(tracked: Edit, site: Site, wider: Site?, findings: [Finding]) -> Text {
  said = deed(tracked, site, findings)
  detail = if site.is_break() { between(wider) } else { inner_mark(site) }
  "{said[..1].upper_ascii()}{said[1..]}{detail}."
}

// A difference takes in whole words, so this names a mark if that's all that differs in them.
fn inner_mark(site: Site) -> Text {
  (gone, come) = (site.before.changed(), site.after.changed())
  start = gone.common_prefix(come).size
  end = gone[start..].common_suffix(come[start..]).size
  if start + end == 0 { return "" }
  (removed, added) = (gone[start..gone.size - end], come[start..come.size - end])
  match (name_of(removed), name_of(added)) {
    (some(one), some(other)) => ", by changing {one} to {other}"
    (some(name), none) if added.is_empty() => ", by deleting {name}"
    (none, some(name)) if removed.is_empty() => ", by inserting {name}"
    else => ""
  }
}

// The sentence may stop at a paragraph's break, and so not show what the break joins or parts.
fn between(wider: Site?) -> Text {
  Site { before, after } = wider else return ""
  Excerpt { sentence, span } = if after.changed().has('\n') { after } else { before }
  left = sentence[..span.start].words().list().last() else return ""
  right = sentence[span.end..].words().list().first() else return ""
  " between “{left}” and “{right}”"
}

// An aside is only ever inserted or deleted, and a name in brackets stands for what has no words.
pub fn describe_aside(tracked: Edit) -> Text {
  words = Words.of_both_sides(tracked)
  thing =
    words.text.strip_prefix("[")?.strip_suffix("]").map(name => Text(name)) else words.spoken()
  history = tracked.proposed_by.map(proposer => ", which {proposer} had inserted") else ""
  "{tracked.author} {if tracked.added.is_empty() { "deleted" } else { "inserted" }} {thing}{history}."
}

fn deed(tracked: Edit, site: Site, findings: [Finding]) -> Text {
  Site { before, after } = site
  if is_whole(after) and before.sentence.is_blank() { return "inserted all of this" }
  if is_whole(before) and after.sentence.is_blank() { return "deleted all of this" }
  (gone, come) = in_context(site, findings)
  (removed, added) = (Words.removed_by(tracked), Words.added_by(tracked))
  (from, to) = (removed.widened_to(gone).spoken(), added.widened_to(come).spoken())
  if gone.is_empty() { return "inserted {to}" }
  if come.is_empty() { return "deleted {from}" }
  "changed {from} to {to}{unheard(removed, added, gone, come)}"
}

fn is_whole(excerpt: Excerpt) -> Bool {
  not excerpt.sentence.is_blank() and excerpt.changed().trim() == excerpt.sentence.trim()
}

// Returns the phrase or the word around a change, on both sides. It only widens the change where no
// other is in the way, so that nobody is credited with someone else's.
fn in_context(site: Site, findings: [Finding]) -> (Text, Text) {
  (removed, added) = (site.before.changed(), site.after.changed())
  if site.is_break() { return (removed, added) }
  var candidates = findings
    .filter(it => it.before.size == 1 and it.after.size == 1)
    .map(it => (it.before[0], it.after[0]))
  candidates.push((whole_words(site.before, added), whole_words(site.after, removed)))
  candidates.first_where(((gone, come)) => differ_only_by(gone, come, removed, added))
    else (Text(removed), Text(added))
}

fn differ_only_by(gone: [u8], come: [u8], removed: [u8], added: [u8]) -> Bool {
  any at in 0..=gone.size {
    gone[at..].starts_with(removed)
      and concat([gone[..at], added, gone[at + removed.size..]]) == come
  }
}

fn whole_words(excerpt: Excerpt, alternative: Str) -> Text {
  var span = excerpt.span
  for token in tokens.affected(excerpt, alternative) {
    span.start = min(span.start, token.span.start)
    span.end = max(span.end, token.span.end)
  }

  excerpt.sentence[span.start..span.end]
}

// Spells out the difference between two phrases that may sound the same.
fn unheard(removed: Words, added: Words, gone: Str, come: Str) -> Text {
  if gone != come and unicode.equals_no_case(gone, come) {
    return if added.text == unicode.lower(added.text) {
      ", in lower case"
    } else {
      ", with different capitals"
    }
  }

  match (removed.name(), added.name()) {
    (some(name), _) if added.text.is_empty() => ", by deleting {name}"
    (_, some(name)) if removed.text.is_empty() => ", by inserting {name}"
    (some(one), some(other)) if one != other and gone == come and not gone.is_blank() =>
      ", by changing {one} to {other}"
    else => ""
  }
}

// Some words to be said. A page break is only a space in their text.
data Words { text: Text, has_page_break: Bool }

fn Words.removed_by(tracked: Edit) -> Words {
  Words { text: tracked.removed, has_page_break: tracked.removes_page_break }
}

fn Words.added_by(tracked: Edit) -> Words {
  Words { text: tracked.added, has_page_break: tracked.adds_page_break }
}

fn Words.of_both_sides(tracked: Edit) -> Words {
  has_page_break = tracked.removes_page_break or tracked.adds_page_break
  Words { text: "{tracked.removed}{tracked.added}", has_page_break }
}

fn Words.widened_to(self, phrase: Str) -> Words { Words { ..self, text: phrase } }

fn Words.spoken(self) -> Text {
  if (@name() else name_of(@text.trim())) is some(name) { return name }
  if @text.is_blank() { "blank space" } else { "“{@text.trim()}”" }
}

// Word usually ends a paragraph at a page break, so that name covers any blank space with it.
fn Words.name(self) -> Str? {
  if @has_page_break and @text.is_blank() { "a page break" } else { name_of(@text) }
}

table name_of(mark: Str) -> Str? {
  " "        => "a space"
  "\u{a0}"   => "a nonbreaking space"
  "\t"       => "a tab"
  "\n"       => "a paragraph break"
  ","        => "a comma"
  "."        => "a period"
  ";"        => "a semicolon"
  ":"        => "a colon"
  "-"        => "a hyphen"
  "–" or "—" => "a dash"
  "/"        => "a slash"
  "("        => "an opening parenthesis"
  ")"        => "a closing parenthesis"
  "["        => "an opening bracket"
  "]"        => "a closing bracket"
  "'"        => "a straight apostrophe"
  "‘" or "’" => "a curly apostrophe"
  "\""       => "a straight quote"
  "“" or "”" => "a curly quote"
  else       => none
}

// Joins words as in "a, b and c".
pub fn listed(words: [Text], conjunction: Str = "and") -> Text {
  if words.size < 2 { return words.join("") }
  "{words[..words.size - 1].join(", ")} {conjunction} {words[words.size - 1]}"
}

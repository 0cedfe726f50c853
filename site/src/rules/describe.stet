// Puts a change into words that make sense by ear. A screen reader skips most punctuation and
// doesn't voice capitals, and "2 to 8" means nothing until it's "$120,000 to $180,000".
import unicode
import ./classify { Finding }
import ./redline { Edit }
import ./sentences { Excerpt, Site }
import ./tokens

pub fn describe(tracked: Edit, site: Site, findings: [Finding]) -> Text {
  history = tracked.proposed_by.map(author => ", which {author} had inserted") else ""
  "{tracked.author} {deed(site, findings)}{history}."
}

fn deed(site: Site, findings: [Finding]) -> Text {
  Site { before, after } = site
  if is_whole(after) and before.sentence.is_blank() { return "inserted all of this" }
  if is_whole(before) and after.sentence.is_blank() { return "deleted all of this" }
  (gone, come) = whole_phrases(site, findings)
    else (whole_words(before, after.changed()), whole_words(after, before.changed()))
  if gone.is_empty() { return "inserted {spoken(come)}" }
  if come.is_empty() { return "deleted {spoken(gone)}" }
  "changed {spoken(gone)} to {spoken(come)}{unheard(site, gone, come)}"
}

fn is_whole(excerpt: Excerpt) -> Bool {
  not excerpt.sentence.is_blank() and excerpt.changed().trim() == excerpt.sentence.trim()
}

// Returns a phrase on both sides, if it holds the change and nothing else in it has changed.
fn whole_phrases(site: Site, findings: [Finding]) -> (Text, Text)? {
  (removed, added) = (site.before.changed(), site.after.changed())
  for finding in findings {
    [gone] = finding.before else continue
    [come] = finding.after else continue
    has_same_rest = gone.size - removed.size == come.size - added.size
    if has_same_rest and gone.contains(removed) and come.contains(added) { return (gone, come) }
  }

  none
}

fn whole_words(excerpt: Excerpt, alternative: Str) -> Text {
  var span = excerpt.span
  for token in tokens.affected(excerpt, alternative) {
    span.start = min(span.start, token.span.start)
    span.end = max(span.end, token.span.end)
  }

  excerpt.sentence[span.start..span.end]
}

// Spells out the difference between two phrases that may sound the same.
fn unheard(site: Site, gone: Str, come: Str) -> Text {
  (removed, added) = (site.before.changed(), site.after.changed())
  if gone != come and unicode.equals_no_case(gone, come) {
    return if added == unicode.lower(added) {
      ", in lower case"
    } else {
      ", with different capitals"
    }
  }

  if added.is_empty() and name_of(removed) is some(name) { return ", by deleting {name}" }
  if removed.is_empty() and name_of(added) is some(name) { return ", by inserting {name}" }
  ""
}

fn spoken(text: Str) -> Text {
  if (name_of(text) else name_of(text.trim())) is some(name) { return name }
  if text.is_blank() { "blank space" } else { "“{text.trim()}”" }
}

table name_of(mark: Str) -> Str? {
  " "        => "a space"
  "\u{a0}"   => "a nonbreaking space"
  "\t"       => "a tab"
  "\n"       => "a paragraph break"
  ","        => "a comma"
  "."        => "a period"
  ";"        => "a semicolon"
  ":"        => "a colon"
  "-"        => "a hyphen"
  "–" or "—" => "a dash"
  "/"        => "a slash"
  "("        => "an opening parenthesis"
  ")"        => "a closing parenthesis"
  "["        => "an opening bracket"
  "]"        => "a closing bracket"
  "'"        => "a straight apostrophe"
  "‘" or "’" => "a curly apostrophe"
  "\""       => "a straight quote"
  "“" or "”" => "a curly quote"
  else       => none
}

// Joins words as in "a, b and c".
pub fn listed(words: [Text], conjunction: Str = "and") -> Text {
  if words.size < 2 { return words.join("") }
  "{words[..words.size - 1].join(", ")} {conjunction} {words[words.size - 1]}"
}

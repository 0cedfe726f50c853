// Small things that many rules ask of some words: their spaces and their capitals.
import unicode

pub fn word_set(words: Str) -> Set<Text> { Set.of(words.words().list().map(word => Text(word))) }

// `trim`, `words` and `single_spaced` don't take a nonbreaking space for a space, so a rule that
// should calls this first.
pub fn with_plain_spaces(text: Str) -> Text { text.replace("\u{a0}", " ") }

// It has one space between words, and none at its ends.
pub fn single_spaced(text: Str) -> Text { text.words().list().join(" ") }

// Trims each, and leaves out those that are then empty.
pub fn trimmed(texts: [Text]) -> List<Text> {
  texts.map(it => Text(it.trim())).filter(it => not it.is_empty())
}

// There are two tests for lower case, and "élan" passes only the second. The first decides where
// sentences are cut, among other things, so to widen it would lose saved flags.
pub fn begins_with_a_to_z(text: Str) -> Bool { text.get(0) is some('a'..='z') }

pub fn begins_in_any_lower_case(text: Str) -> Bool {
  var rest = text
  rest.next_char() is some(first) and unicode.is_lower(first)
}

// This knows the capitals of every script.
pub fn is_capitalized(text: Str) -> Bool {
  var rest = text
  rest.next_char() is some(first) and unicode.is_upper(first)
}

// These two know only a to z. A page's number passes the first, and the second needs a letter.
pub fn has_no_lower_case(text: Str) -> Bool { text == text.upper_ascii() }

pub fn is_in_capitals(text: Str) -> Bool { has_no_lower_case(text) and text != text.lower_ascii() }

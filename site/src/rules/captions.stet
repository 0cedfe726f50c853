// Tells a caption, such as "Late Payment", from a sentence.
import ./prose { begins_with_a_to_z, is_capitalized, is_in_capitals, word_set }
import ./terms

// Returns the caption that a clause begins with, or the term that it defines, or "".
pub fn title_of(text: Str) -> Text {
  caption = text.cut_text(". ").0
  if terms.definitions_in(caption).first_where(it => it.is_formal) is some(it) { return it.term }
  if not is_short(caption) { return "" }

  // This is stricter than title case, since a figure or a sign also makes a sentence of it.
  words = caption.words().list()
  is_sentence = words.size > 2
    and (caption.size < text.size or text.ends_with(".") or text.ends_with(":"))
    and words.any(word => not is_capitalized(word) and not is_small_word(word))
  if is_sentence { "" } else { caption.trim_suffix(".") }
}

// A short clause is named by all of its words, so a title can also be a sentence or a piece of one.
pub fn is_only_caption(title: Str) -> Bool {
  is_capitalized(title)
    and title[title.size - 1] is not ';' | ','
    and not has_verb(title)
    and (title.words().list().size <= 2 or is_in_title_case(title))
}

pub fn looks_like_heading(text: Str) -> Bool {
  is_in_capitals(text) and is_short(text) and not text.ends_with(".")
}

pub fn is_in_title_case(text: Str) -> Bool {
  text.words().all(word => not begins_with_a_to_z(word) or is_small_word(word))
}

pub fn is_small_word(word: Str) -> Bool {
  word is "a" | "and" | "by" | "for" | "in" | "of" | "on" | "or" | "the" | "to" | "with" | "&"
}

const longest_title = 8

pub fn is_short(text: Str) -> Bool { text.words().list().size <= longest_title }

const verbs = word_set("""
  IS ARE HAS HAVE DOES DO SHALL WILL MAY MUST CAN APPLIES APPLY SURVIVES GOVERNS STATES SETS
  """)

pub fn has_verb(text: Str) -> Bool { text.words().any(word => verbs.has(word.upper_ascii())) }

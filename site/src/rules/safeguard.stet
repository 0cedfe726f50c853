// Decides whether a change touches a digit or a negating word. It reads the raw text, and shares
// nothing with the code that finds amounts and dates, so that a slip there can't get past it.
import unicode
import ./promises { changes_digit, changes_negation }
import ./sentences { Excerpt, Site, Span }

pub const negating_words: List<Text> = [
  "not", "no", "never", "none", "nor", "neither", "nothing", "nobody", "nowhere", "cannot", "non",
  "without", "unless", "except", "excluding", "unable", "notwithstanding",
]

pub const negating_endings: List<Text> = ["n't", "n’t"]

// This counts a change that only borders one, since a space or a comma can make "1 000" of "1000".
pub fn touches_digit_or_negation(site: Site) -> Bool {
  touches_digit(site.before)
    or touches_digit(site.after)
    or touches_negation(site.before)
    or touches_negation(site.after)
}

fn touches_digit(excerpt: Excerpt) -> Bool {
  claim if changes_digit(excerpt) { result }

  Excerpt { sentence, span } = excerpt
  if excerpt.changed().char_list().any(is_in_figure) { return true }
  if sentence[..span.start].char_list().last() is some(left) and is_in_figure(left) { return true }
  sentence[span.end..].char_list().first() is some(right) and is_in_figure(right)
}

// A currency sign counts too, or the dash that makes "-$500" would be mere punctuation.
fn is_in_figure(c: Char) -> Bool { is_numeral(c) or unicode.category(c) == :currency_symbol }

// This takes in the digits of every script, and characters such as ½, ² and Ⅳ.
pub fn is_numeral(c: Char) -> Bool {
  c.is_digit() or unicode.category(c) is :decimal_number | :letter_number | :other_number
}

fn touches_negation(excerpt: Excerpt) -> Bool {
  claim if changes_negation(excerpt) { result }

  Excerpt { sentence, span } = excerpt
  text = sentence.lower_ascii()
  for start in 0..=span.end {
    if negating_endings.any(ending => reaches(text, start, ending, span)) { return true }
    if is_letter_at(text, start - 1) { continue }
    if negating_words.any(word => reaches(text, start, word, span)) { return true }
  }

  false
}

// Whether `word` is written at `start`, ends a word there, and gets as far as the span.
fn reaches(text: [u8], start: Int, word: [u8], span: Span) -> Bool {
  end = start + word.size
  span.start <= end <= text.size and text[start..end] == word and not is_letter_at(text, end)
}

fn is_letter_at(text: [u8], at: Int) -> Bool { 0 <= at < text.size and text[at] is 'a'..='z' }

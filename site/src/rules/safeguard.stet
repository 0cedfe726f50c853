// Decides whether a change touches a digit or a negating word. It reads the raw text, and shares
// nothing with the code that finds amounts and dates, so that a slip there can't get past it.
import unicode
import ./promises { changes_digit, changes_negation, changes_span }
import ./sentences { Excerpt, Site, Span }

pub const negating_words: List<Text> = [
  "not", "no", "never", "none", "nor", "neither", "nothing", "nobody", "nowhere", "cannot", "non",
  "without", "unless", "except", "excluding", "unable", "notwithstanding",
]

pub const negating_endings: List<Text> = ["n't", "n’t"]

// This counts a change that only borders one, since a space or a comma can make "1 000" of "1000".
pub fn touches_digit_or_negation(site: Site) -> Bool {
  touches_digit(site.before)
    or touches_digit(site.after)
    or touches_negation(site.before)
    or touches_negation(site.after)
}

// The same for a span of the whole contract's `text`, which is in lower case. A change to a
// paragraph's break joins or parts the words on either side, whatever spaces they have around them.
pub fn touches_in(text: Str, span: Span, is_break: Bool) -> Bool {
  claim if changes_span(text, span.start, span.end, is_break) { result }

  reach = if is_break { with_spaces(text, span) } else { span }
  var left = text[..reach.start], right = text[reach.end..]
  if left.next_back() is some(c) and is_in_figure(c) { return true }
  if right.next_char() is some(c) and is_in_figure(c) { return true }
  meets_one(text, reach)
}

// It only looks as far back as a word can reach, since the text may be long.
fn meets_one(text: [u8], span: Span) -> Bool {
  claim if changes_span(text, span.start, span.end, false) { result }

  for start in max(0, span.start - longest_word)..=span.end {
    if start + 1 >= span.start and start < text.size and text[start].is_digit() { return true }
    if is_negation_at(text, start, span) { return true }
  }

  false
}

const longest_word = "notwithstanding".size
const spaces: List<Text> = [" ", "\t", "\u{a0}"]

fn with_spaces(text: [u8], span: Span) -> Span {
  claim if changes_span(text, span.start, span.end, true) {
    changes_span(text, result.start, result.end, false)
  }

  var wide = span
  while spaces.first_where(it => text[..wide.start].ends_with(it)) is some(space) {
    wide.start -= space.size
  }

  while spaces.first_where(it => text[wide.end..].starts_with(it)) is some(space) {
    wide.end += space.size
  }

  wide
}

fn touches_digit(excerpt: Excerpt) -> Bool {
  claim if changes_digit(excerpt) { result }

  Excerpt { sentence, span } = excerpt
  if excerpt.changed().char_list().any(is_in_figure) { return true }
  if sentence[..span.start].char_list().last() is some(left) and is_in_figure(left) { return true }
  sentence[span.end..].char_list().first() is some(right) and is_in_figure(right)
}

// A currency sign counts too, or the dash that makes "-$500" would be mere punctuation.
fn is_in_figure(c: Char) -> Bool { is_numeral(c) or unicode.category(c) == :currency_symbol }

// This takes in the digits of every script, and characters such as ½, ² and Ⅳ.
pub fn is_numeral(c: Char) -> Bool {
  c.is_digit() or unicode.category(c) is :decimal_number | :letter_number | :other_number
}

fn touches_negation(excerpt: Excerpt) -> Bool {
  claim if changes_negation(excerpt) { result }

  Excerpt { sentence, span } = excerpt
  text = sentence.lower_ascii()
  for start in 0..=span.end {
    if is_negation_at(text, start, span) { return true }
  }

  false
}

fn is_negation_at(text: [u8], start: Int, span: Span) -> Bool {
  negating_endings.any(ending => reaches(text, start, ending, span))
    or (not is_letter_at(text, start - 1)
      and negating_words.any(word => reaches(text, start, word, span)))
}

// Whether `word` is written at `start`, ends a word there, and gets as far as the span.
fn reaches(text: [u8], start: Int, word: [u8], span: Span) -> Bool {
  end = start + word.size
  span.start <= end <= text.size and text[start..end] == word and not is_letter_at(text, end)
}

fn is_letter_at(text: [u8], at: Int) -> Bool { 0 <= at < text.size and text[at] is 'a'..='z' }

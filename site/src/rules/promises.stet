// Says what "a change to a digit or a negating word" means, for the claims. It's kept apart from
// safeguard.stet, with its own list of words, so that one slip can't change both.
import ./contract { Sentence }
import ./redline { Piece, Side }
import ./sentences { Excerpt, Site }

pub spec fn changes_digit_or_negation(site: Site) -> Bool {
  changes_digit(site.before)
    or changes_digit(site.after)
    or changes_negation(site.before)
    or changes_negation(site.after)
}

// There's a digit in the changed text, or just before it, or just after it.
pub spec fn changes_digit(excerpt: Excerpt) -> Bool {
  left = excerpt.sentence[..excerpt.span.start].char_list()
  inside = excerpt.sentence[excerpt.span.start..excerpt.span.end].char_list()
  right = excerpt.sentence[excerpt.span.end..].char_list()
  (any c in inside { c.is_digit() })
    or (left.size > 0 and left[left.size - 1].is_digit())
    or (right.size > 0 and right[0].is_digit())
}

const words: List<Text> = [
  "cannot", "except", "excluding", "neither", "never", "no", "nobody", "non", "none", "nor", "not",
  "nothing", "notwithstanding", "nowhere", "unable", "unless", "without",
]

// The change covers, cuts into or borders one of those words, or the "n't" of a contraction.
pub spec fn changes_negation(excerpt: Excerpt) -> Bool {
  text = excerpt.sentence.lower_ascii()
  any start in 0..=excerpt.span.end {
    ends_word_by(text, start, "n't", excerpt.span.start)
      or ends_word_by(text, start, "n’t", excerpt.span.start)
      or (not has_letter(text, start - 1)
        and any word in words { ends_word_by(text, start, word, excerpt.span.start) })
  }
}

spec fn ends_word_by(text: [u8], start: Int, word: [u8], earliest_end: Int) -> Bool {
  end = start + word.size
  earliest_end <= end <= text.size and text[start..end] == word and not has_letter(text, end)
}

spec fn has_letter(text: [u8], at: Int) -> Bool { 0 <= at < text.size and 'a' <= text[at] <= 'z' }

// The same for one of a sentence's pieces, in the whole contract as it reads on either side. Only a
// blank line is let off, since it joins and parts nothing.
pub spec fn changes_running_text(sentences: [Sentence], sentence: Int, at: Int) -> Bool {
  require 0 <= sentence < sentences.size and 0 <= at < sentences[sentence].pieces.size

  :edited(tracked) = sentences[sentence].pieces[at] else return false
  is_boxed = sentences[sentence].is_boxed
  is_break = tracked.removed.has('\n') or tracked.added.has('\n')
  is_blank_line = (every c in tracked.removed.bytes + tracked.added.bytes { c == '\n' })
    and every side: Side {
      starts_line(
        running_text(sentences, is_boxed, side).lower_ascii(),
        start_of(sentences, sentence, at, side),
      )
    }

  is_in_text = any side: Side {
    start = start_of(sentences, sentence, at, side)
    end = start + words_of(sentences[sentence].pieces[at], side).size
    changes_span(running_text(sentences, is_boxed, side).lower_ascii(), start, end, is_break)
  }

  // Words that were inserted and then deleted are on neither side.
  is_in_own_words = tracked.proposed_by is not none
    and changes_span(tracked.removed.bytes.lower_ascii(), 0, tracked.removed.size, false)
  not is_blank_line and (is_in_text or is_in_own_words)
}

// The body runs on past a text box, whose words are read apart from it.
pub spec fn running_text(sentences: [Sentence], is_boxed: Bool, side: Side) -> [u8] {
  sentences.flat_map(it => if it.is_boxed == is_boxed { line_of(it, side) } else { [] })
}

spec fn line_of(sentence: Sentence, side: Side) -> [u8] {
  all_words_of(sentence.pieces, side) + if sentence.ends_line { "\n".bytes } else { [] }
}

pub spec fn all_words_of(pieces: [Piece], side: Side) -> [u8] {
  pieces.flat_map(piece => words_of(piece, side))
}

pub spec fn words_of(piece: Piece, side: Side) -> [u8] {
  match (piece, side) {
    (:kept(text), _) => text.bytes
    (:edited(it), :before) => if it.proposed_by is none { it.removed.bytes } else { [] }
    (:edited(it), :after) => it.added.bytes
  }
}

pub spec fn start_of(sentences: [Sentence], sentence: Int, at: Int, side: Side) -> Int {
  require 0 <= sentence < sentences.size and 0 <= at < sentences[sentence].pieces.size

  running_text(sentences[..sentence], sentences[sentence].is_boxed, side).size
    + all_words_of(sentences[sentence].pieces[..at], side).size
}

spec fn starts_line(text: [u8], at: Int) -> Bool {
  at == 0 or (0 < at <= text.size and text[at - 1] == '\n')
}

// There's a digit or a negating word in `text` that the change from `start` to `end` reaches.
pub spec fn changes_span(text: [u8], start: Int, end: Int, is_break: Bool) -> Bool {
  any from in 0..text.size {
    (text[from].is_digit() and are_together(text, start, end, from, from + 1, is_break))
      or any size in 1..=text.size - from {
        is_negation(text, from, from + size)
          and are_together(text, start, end, from, from + size, is_break)
      }
  }
}

spec fn is_negation(text: [u8], from: Int, to: Int) -> Bool {
  require 0 <= from <= to <= text.size

  not has_letter(text, to)
    and (text[from..to] == "n't".bytes
      or text[from..to] == "n’t".bytes
      or (not has_letter(text, from - 1) and any word in words { text[from..to] == word.bytes }))
}

// The two ranges overlap or meet. A paragraph's break also reaches across spaces.
spec fn are_together(text: [u8], start: Int, end: Int, from: Int, to: Int, is_break: Bool) -> Bool {
  (start <= to or (is_break and are_spaces(text, to, start)))
    and (from <= end or (is_break and are_spaces(text, end, from)))
}

spec fn are_spaces(text: [u8], from: Int, to: Int) -> Bool {
  every at in from..to { 0 <= at < text.size and text[at] is ' ' | '\t' }
}

pub proof fn finds_own_digits(sentences: [Sentence], sentence: Int, at: Int) {
  require 0 <= sentence < sentences.size and 0 <= at < sentences[sentence].pieces.size
  claim if sentences[sentence].pieces[at] is :edited(it)
      and any c in it.removed.bytes + it.added.bytes { c.is_digit() } {
    changes_running_text(sentences, sentence, at)
  }

  finds_digits_on(sentences, sentence, at, :before)
  finds_digits_on(sentences, sentence, at, :after)
}

proof fn finds_digits_on(sentences: [Sentence], sentence: Int, at: Int, side: Side) {
  require 0 <= sentence < sentences.size and 0 <= at < sentences[sentence].pieces.size

  spec own = words_of(sentences[sentence].pieces[at], side)
  spec start = start_of(sentences, sentence, at, side)
  spec text = running_text(sentences, sentences[sentence].is_boxed, side)
  claim every is_break: Bool {
    if any c in own { c.is_digit() } {
      changes_span(text.lower_ascii(), start, start + own.size, is_break)
    }
  }

  prove start + own.size <= text.size and text[start..start + own.size] == own
  if own.find_where(c => c.is_digit()) is some(digit) {
    prove text.lower_ascii()[start + digit].is_digit()
  }
}

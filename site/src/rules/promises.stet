// Says what "a change to a digit or a negating word" means, for the claims. It's kept apart from
// safeguard.stet, with its own list of words, so that one slip can't change both.
import ./sentences { Excerpt, Site }

pub spec fn changes_digit_or_negation(site: Site) -> Bool {
  changes_digit(site.before)
    or changes_digit(site.after)
    or changes_negation(site.before)
    or changes_negation(site.after)
}

// There's a digit in the changed text, or just before it, or just after it.
pub spec fn changes_digit(excerpt: Excerpt) -> Bool {
  left = excerpt.sentence[..excerpt.span.start].char_list()
  inside = excerpt.sentence[excerpt.span.start..excerpt.span.end].char_list()
  right = excerpt.sentence[excerpt.span.end..].char_list()
  (any c in inside { c.is_digit() })
    or (left.size > 0 and left[left.size - 1].is_digit())
    or (right.size > 0 and right[0].is_digit())
}

const words: List<Text> = [
  "cannot", "except", "excluding", "neither", "never", "no", "nobody", "non", "none", "nor", "not",
  "nothing", "notwithstanding", "nowhere", "unable", "unless", "without",
]

// The change covers, cuts into or borders one of those words, or the "n't" of a contraction.
pub spec fn changes_negation(excerpt: Excerpt) -> Bool {
  text = excerpt.sentence.lower_ascii()
  any start in 0..=excerpt.span.end {
    ends_word_by(text, start, "n't", excerpt.span.start)
      or ends_word_by(text, start, "n’t", excerpt.span.start)
      or (not has_letter(text, start - 1)
        and any word in words { ends_word_by(text, start, word, excerpt.span.start) })
  }
}

spec fn ends_word_by(text: [u8], start: Int, word: [u8], earliest_end: Int) -> Bool {
  end = start + word.size
  earliest_end <= end <= text.size and text[start..end] == word and not has_letter(text, end)
}

spec fn has_letter(text: [u8], at: Int) -> Bool { 0 <= at < text.size and 'a' <= text[at] <= 'z' }

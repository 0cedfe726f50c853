// Tells a first capital that could make a term of a word from one that's only style.
import ./labels
import ./prose { with_plain_spaces }
import ./run_in
import ./sentences { Excerpt, ends_in_stop }
import ./tokens { Token }

// Whether a word gains or loses such a capital with `alternative`, which has the same words.
pub fn is_altered(excerpt: Excerpt, alternative: Str) -> Bool {
  other = excerpt.replaced_by(alternative)
  (words, others) = (words_in(excerpt.sentence), words_in(other.sentence))
  any at in 0..words.size {
    words[at].is_capitalized != others[at].is_capitalized
      and not is_style(words[at], excerpt.sentence)
      and not is_style(others[at], other.sentence)
  }
}

fn words_in(text: Str) -> List<Token> { tokens.split(text).filter(it => it.sort == :word) }

fn is_style(word: Token, sentence: Str) -> Bool {
  earlier = sentence[..word.span.start].replace("’", "'")

  // The "s" of "Buyer's" begins no word.
  if word.text == "s" and earlier.ends_with("'") { return true }
  opening = with_plain_spaces(earlier).replace("“", "").replace("‘", "")
  word.text is "internet" | "website" or is_start(opening.trim_end_chars(ascii_set(" \t\n([\"'")))
}

// Whether a sentence or an item begins after `opening`.
pub fn is_start(opening: Str) -> Bool {
  if ends_in_stop(opening) { return true }

  // The 30 of "30 Days" is no clause's number, and nor is the name in "Schedule A Products".
  rest = match labels.label_of(opening) {
    some(label) if label.level != :annex and opening.to_int() is none => label.rest
    else => Text(opening)
  }

  words = rest.words().list()
  words.all(word => labels.is_item(word))
    or (labels.is_item(words[words.size - 1]) and run_in.find(rest) is not none)
}

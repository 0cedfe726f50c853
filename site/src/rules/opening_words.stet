// Tells the words that open a list, such as "Seller shall not:".
import ./captions
import ./phrases
import ./prose { trimmed }
import ./redline { Piece, Side, text_of }
import ./sentences
import ./tokens

pub fn ends_in_opening_words(paragraph: [Piece], side: Side, is_head: Bool) -> Bool {
  texts = trimmed(sentences.split(paragraph).map(it => text_of(it, side)))
  words = texts.last() else return false
  opens_list(words, is_head and texts.size == 1)
}

pub fn opens_list(words: Str, may_be_caption: Bool) -> Bool {
  not words.is_empty() and (introduces(words) or is_unfinished(words, may_be_caption))
}

pub fn introduces(words: Str) -> Bool {
  words.ends_with(":")
    or (words.words().list().size > 1
      and ["-", "–", "—", " following.", " follows."].any(end => words.ends_with(end)))
}

// It breaks off, as "Seller shall not" does. So does "3.1 Payment scope", which is only a caption.
pub fn is_unfinished(words: Str, may_be_caption: Bool) -> Bool {
  if may_be_caption and captions.is_short(words) and not phrases.is_binding(tokens.split(words)) {
    return false
  }

  words[words.size - 1] is 'a'..='z' | ','
}

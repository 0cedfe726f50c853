// Finds the reasons to doubt that a moved passage still says what it did.
import unicode
import ./capitals
import ./captions
import ./contract { Sentence }
import ./labels
import ./likeness { has_words, is_word_part }
import ./passages { Pair, Passage }
import ./phrases
import ./prose { with_plain_spaces }
import ./tokens

// Whether the sentences that it's in have no other words, apart from a number, label or caption.
pub fn is_whole(passage: Passage) -> Bool {
  (paragraph, span) = (passage.excerpt.sentence, passage.excerpt.span)
  start = span.start + unicode.split_prefix_where(passage.text(), c => not is_word_part(c)).0.size
  end = span.end - unicode.split_suffix_where(passage.text(), c => not is_word_part(c)).1.size
  around = passage.sentence_spans().filter(it => it.start < end and start < it.end)
  opening = paragraph[min(around[0].start, span.start)..span.start]
  is_only_label(opening) and not has_words(paragraph[end..around[around.size - 1].end])
}

fn is_only_label(opening: Str) -> Bool {
  text = with_plain_spaces(opening).trim()
  if not has_words(text) or capitals.is_start(text) { return true }
  head = [":", "-", "–", "—"].filter_map(it => text.strip_suffix(it)).first() else return false
  caption = labels.label_of(head)?.rest else head.trim()
  caption.is_empty()
    or (captions.is_only_caption(caption) and not phrases.is_binding(tokens.split(caption)))
}

// A retyped passage can change lists too, unless its halves share a sentence.
pub fn opening_words_differ(pair: Pair, all: [Sentence]) -> Bool {
  (source, target) = (all[pair.deleted.sentence], all[pair.inserted.sentence])
  (pair.is_moved() or source.id != target.id)
    and wording(source.lead_in.before) != wording(target.lead_in.after)
}

// This leaves out a clause's number, and what's cosmetic.
fn wording(lead_in: Str) -> List<(Text, Bool)> {
  tokens.split(labels.label_of(lead_in)?.rest else lead_in).map(it => (it.text, it.is_capitalized))
}

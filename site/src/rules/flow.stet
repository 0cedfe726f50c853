// The whole contract as running text, in which a change can be seen past its sentence's edge. Where
// a paragraph's break is tracked, one side runs straight on into the next paragraph.
import ./contract { Sentence }
import ./promises { changes_running_text, running_text }
import ./redline { Edit, Side, text_of }
import ./safeguard
import ./sentences { Excerpt, Site, Span }

// One flow runs past the text boxes, and another has only those.
pub type Flow {
  pub readonly sentences: [Sentence],
  pub readonly is_boxed: Bool,
  before: Running,
  after: Running,
}
  claim is_side_of(@before, @sentences, @is_boxed, :before)
  claim is_side_of(@after, @sentences, @is_boxed, :after)

// One side's text, and where each sentence starts in it.
data Running { text: Text, lower: Text, starts: List<Size> }

spec fn is_side_of(it: Running, sentences: [Sentence], is_boxed: Bool, side: Side) -> Bool {
  it.lower.bytes == running_text(sentences, is_boxed, side).lower_ascii()
    and it.starts.size == sentences.size
    and every at in 0..sentences.size {
      it.starts[at] == running_text(sentences[..at], is_boxed, side).size
    }
}

pub fn Flow.new(sentences: [Sentence], is_boxed: Bool) -> Flow {
  claim result.sentences == sentences and result.is_boxed == is_boxed

  (before, after) = (running(sentences, is_boxed, :before), running(sentences, is_boxed, :after))
  Flow { sentences, is_boxed, before, after }
}

fn running(sentences: [Sentence], is_boxed: Bool, side: Side) -> Running {
  claim is_side_of(result, sentences, is_boxed, side)

  var text = "", starts = List<Size>()
  for sentence in sentences {
    starts.push(text.size)
    if sentence.is_boxed != is_boxed { continue }
    text.add(text_of(sentence.pieces, side))
    if sentence.ends_line { text.add("\n") }
  }

  Running { lower: text.lower_ascii(), text, starts }
}

// If a change touches a digit or a negating word, returns it with the words around it.
pub fn Flow.guarded_site(self, sentence: Int, piece: Int) -> Site? {
  require 0 <= sentence < @sentences.size and 0 <= piece < @sentences[sentence].pieces.size
  require @sentences[sentence].is_boxed == @is_boxed
  claim if changes_running_text(@sentences, sentence, piece) { result is not none }

  :edited(tracked) = @sentences[sentence].pieces[piece] else return none
  before = @span_of(sentence, piece, :before)
  after = @span_of(sentence, piece, :after)
  if is_only_breaks(tracked) and @before.starts_line(before) and @after.starts_line(after) {
    return none
  }

  is_break = tracked.removed.has('\n') or tracked.added.has('\n')
  is_guarded = safeguard.touches_in(@before.lower, before, is_break)
    or safeguard.touches_in(@after.lower, after, is_break)
    or (tracked.proposed_by is not none and holds_one(tracked.removed))
  if is_guarded {
    Site { before: @before.around(before), after: @after.around(after) }
  } else {
    none
  }
}

fn Flow.span_of(self, sentence: Int, piece: Int, side: Side) -> Span {
  pieces = @sentences[sentence].pieces
  start = (if side == :before { @before.starts[sentence] } else { @after.starts[sentence] })
    + text_of(pieces[..piece], side).size
  Span { start, end: start + pieces[piece].on(side).size }
}

fn is_only_breaks(tracked: Edit) -> Bool {
  tracked.removed.bytes.all(c => c == '\n') and tracked.added.bytes.all(c => c == '\n')
}

fn Running.starts_line(self, span: Span) -> Bool {
  span.start == 0 or @lower[span.start - 1] == '\n'
}

// Words that were inserted and then deleted are on neither side, so they're looked at by
// themselves.
fn holds_one(words: Str) -> Bool {
  safeguard.touches_in(words.lower_ascii(), Span { start: 0, end: words.size }, false)
}

// This many bytes are enough for an amount or a date. They only go to name a change's kinds.
const margin = 80

fn Running.around(self, span: Span) -> Excerpt {
  (left, right) = (@text[..span.start].last_bytes(margin), @text[span.end..].first_bytes(margin))
  Excerpt(left.cut_last('\n').1 else left, @text[span.start..span.end], right.cut('\n').0)
}

// Finds the passages that were deleted in one place and inserted, much the same, in that place or
// another.
import unicode
import ./contract { Sentence }
import ./likeness { fewest_words, has_words, words_in }
import ./redline { Piece, Side }
import ./sentences { Excerpt, Span }

// A stretch of deleted words, as it stands before the changes, or of inserted ones, as it stands
// after them.
pub data Passage {
  // Its whole paragraph on that side. The span leaves out any space at its ends.
  excerpt: Excerpt,
  // Where the change is that stands for it.
  sentence: Int,
  piece: Int,
  is_in_replacement: Bool,
  // How many stretches of unchanged words the contract has before it.
  kept_before: Int,
}

pub fn Passage.text(self) -> Str { @excerpt.changed() }

// One change can be both halves, by replacing one with the other.
pub data Pair { deleted: Passage, inserted: Passage }

pub fn Pair.is_moved(self) -> Bool { @deleted.kept_before != @inserted.kept_before }

pub fn pairs_in(all: [Sentence]) -> List<Pair> {
  (deleted, inserted) = (passages_on(:before, all), passages_on(:after, all))
  (gone, come) = (
    deleted.filter(it => not it.is_in_replacement),
    inserted.filter(it => not it.is_in_replacement),
  )
  var pairs = likeness.pairs(gone.map(it => Text(it.text())), come.map(it => Text(it.text())))
    .map(((i, j)) => Pair { deleted: gone[i], inserted: come[j] })

  // A replacement is only compared with itself.
  for one in deleted {
    other = inserted.first_where(it => it.sentence == one.sentence and it.piece == one.piece)
      else continue
    if likeness.are_alike(one.text(), other.text()) {
      pairs.push(Pair { deleted: one, inserted: other })
    }
  }

  pairs
}

// One of a passage's changes, and where its words are in their paragraph.
data Part { sentence: Int, piece: Int, span: Span }

data Run { parts: List<Part> = [], is_in_replacement: Bool, kept_before: Int }

fn passages_on(side: Side, all: [Sentence]) -> List<Passage> {
  var passages = List<Passage>(), kept_before = 0
  for paragraph in all.chunks_by(it => it.paragraph) {
    var text = "", runs = List<Run>(), can_go_on = false
    for sentence in paragraph {
      for at, piece in sentence.pieces {
        own = piece.on(side)
        span = Span { start: text.size, end: text.size + own.size }
        text.add(own)
        if piece is :kept(_) {
          if has_words(own) { kept_before += 1 }
          if not unicode.trim(own).is_empty() { can_go_on = false }
        } else if not own.is_empty() {
          is_in_replacement = Side.all.all(it => not piece.on(it).is_empty())
          if is_in_replacement or not can_go_on {
            runs.push(Run { is_in_replacement, kept_before })
          }

          runs[runs.size - 1].parts.push(Part { sentence: sentence.id, piece: at, span })
          can_go_on = not is_in_replacement
        }
      }
    }

    passages.append(runs.filter_map(run => run.passage_in(text)))
  }

  passages
}

// Returns none if it's too short to be like another.
fn Run.passage_in(self, paragraph: Str) -> Passage? {
  (start, end) = (@parts[0].span.start, @parts[@parts.size - 1].span.end)
  if words_in(paragraph[start..end]).size < fewest_words { return none }
  (space, rest) = unicode.split_prefix_where(paragraph[start..end], c => c.is_space())
  words = unicode.split_suffix_where(rest, c => c.is_space()).0
  span = Span { start: start + space.size, end: start + space.size + words.size }
  longest = try @parts.max_by(it => words_in(it.span.of(paragraph)).size)
  Passage {
    excerpt: Excerpt { sentence: paragraph, span },
    sentence: longest.sentence,
    piece: longest.piece,
    is_in_replacement: @is_in_replacement,
    kept_before: @kept_before,
  }
}

// Where each sentence of its paragraph is, going by its own side alone.
pub fn Passage.sentence_spans(self) -> List<Span> {
  var spans = List<Span>()
  for pieces in sentences.split([Piece.kept(@excerpt.sentence)]) {
    start = spans.last()?.end else 0
    spans.push(Span { start, end: start + redline.text_of(pieces, :after).size })
  }

  spans
}

// Tells which passages are alike, by their words alone, and pairs them.
import unicode
import ./safeguard { is_numeral }

pub const fewest_words = 8

// The words between a text's spaces, without their capitals and punctuation.
pub fn words_in(text: Str) -> List<Text> {
  var words = List<Text>(), is_in_word = false
  for c in text.chars {
    if c.is_space() { is_in_word = false }
    if not is_word_part(c) { continue }
    if not is_in_word { words.push("") }
    words[words.size - 1].push_char(unicode.lower_char(c))
    is_in_word = true
  }

  words
}

pub fn has_words(text: Str) -> Bool {
  for c in text.chars {
    if is_word_part(c) { return true }
  }

  false
}

pub fn is_word_part(c: Char) -> Bool { unicode.is_word_char(c) or is_numeral(c) }

// The positions of two passages that are alike, and how many of the longer one's words they share.
data Candidate { deleted: Int, inserted: Int, shared: Int, longer: Int }

// Returns the positions of each deleted passage and the inserted one that it pairs with.
pub fn pairs(deleted: [Text], inserted: [Text]) -> List<(Int, Int)> {
  var candidates = candidates_among(deleted, inserted)

  // The sort is stable, so a tie goes to the earliest deletion and then the earliest insertion.
  candidates.sort_with((one, other) => one.shared * other.longer > other.shared * one.longer)
  var found = List<(Int, Int)>(), gone = Set<Int>(), come = Set<Int>()
  for it in candidates {
    if gone.has(it.deleted) or come.has(it.inserted) { continue }
    gone.add(it.deleted)
    come.add(it.inserted)
    found.push((it.deleted, it.inserted))
  }

  found
}

pub fn are_alike(one: Text, other: Text) -> Bool { not pairs([one], [other]).is_empty() }

fn candidates_among(deleted: [Text], inserted: [Text]) -> List<Candidate> {
  var vocabulary = Map<Text, Int>(), candidates = List<Candidate>()
  gone = deleted.map(text => numbered(text, edit vocabulary))
  come = inserted.map(text => numbered(text, edit vocabulary))
  for at, words in gone {
    if words.size < fewest_words { continue }
    pattern = Pattern(words, vocabulary.size)
    for other_at, others in come {
      longer = max(words.size, others.size)
      if others.size < fewest_words or not is_enough(min(words.size, others.size), longer) {
        continue
      }

      shared = pattern.shared_with(others)
      if is_enough(shared, longer) {
        candidates.push(Candidate { deleted: at, inserted: other_at, shared, longer })
      }
    }
  }

  candidates
}

fn is_enough(shared: Int, longer: Int) -> Bool { 3 * shared >= 2 * longer }

fn numbered(text: Str, edit vocabulary: Map<Text, Int>) -> List<Int> {
  words_in(text).map(word => vocabulary.get_or_insert(word, vocabulary.size))
}

// Every deletion is compared with every insertion, so a passage is kept as bits, and compared a
// block of words at a time. Each word of the vocabulary has `blocks` masks, which show where it is.
type Pattern { blocks: Int, masks: List<u32> }

const block_size = 30
const all_ones: u32 = (1 << block_size) - 1

fn Pattern.new(words: [Int], vocabulary_size: Int) -> Pattern {
  blocks = words.size.ceil_div(block_size)
  var masks = List.filled(vocabulary_size * blocks, u32(0))
  for at, word in words {
    masks[word * blocks + at / block_size] |= 1 << (at % block_size)
  }

  Pattern { blocks, masks }
}

// The most words that the two share in order, by Crochemore's bit-vector method. It keeps one row
// of the usual table, with a 0 at each place where the count goes up.
fn Pattern.shared_with(self, others: [Int]) -> Int {
  var row = List.filled(@blocks, all_ones)
  for word in others {
    var carry: u32 = 0
    for block in 0..@blocks {
      (bits, mask) = (row[block], @masks[word * @blocks + block])
      sum = bits + (bits & mask) + carry
      carry = sum >> block_size
      row[block] = (sum | (bits & ~mask)) & all_ones
    }
  }

  row.sum(bits => block_size - Int(bits.count_ones()))
}

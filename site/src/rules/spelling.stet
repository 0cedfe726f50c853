// Spells a search out of a contract's words, so that it can be saved without any of them.
import json { Json }
import unicode

pub type Part =
  // What's left of the word at that position, without so many characters at each end.
  | of_word(word: Size, cut_before: Size, cut_after: Size)
  // The code of a space, or of another character that none of the words has.
  | absent(u32)

// The parts are in lower case, and `capitals` has the positions of the characters that weren't.
pub data Spelling { parts: List<Part> = [], capitals: List<Int> = [] }

pub Spelling is Json

pub type Word = List<Char>

// Each different word once, in lower case, in the order that they come.
pub fn words_in(texts: [Text]) -> List<Word> {
  var seen = Map<Text, Bool>()
  for text in texts {
    for word in text.words() { seen[word] = true }
  }

  seen.keys().map(word => word.char_list().map(lowered))
}

// A capital that couldn't be got back from its lower case, such as İ, stays as it is.
fn lowered(c: Char) -> Char {
  lower = unicode.lower_char(c)
  if unicode.upper_char(lower) == c { lower } else { c }
}

pub fn spell(typed: [Char], words: [Word]) -> Spelling {
  claim result.fits(words) and result.read(words) == typed

  // No character is given by its code if it's in any of the words.
  claim every part in result.parts { is_free_of(part, words) }

  lower = typed.map(lowered)
  var parts = List<Part>(), done = 0
  while done < lower.size {
    invariant done <= lower.size and parts.flat_map(it => it.read(words)) == lower[..done]

    (part, size) = longest_part(lower[done..], words)
    parts.push(part)
    done += size
  }

  var capitals = List<Int>()
  for at, c in typed {
    invariant every i: Int { capitals.has(i) == (0 <= i < at and typed[i] != lower[i]) }

    if c != lower[at] { capitals.push(at) }
  }

  Spelling { parts, capitals }
}

spec fn is_free_of(part: Part, words: [Word]) -> Bool {
  if part is :absent(code) and Char.of(code) is some(c) {
    every word in words { not word.has(c) }
  }
}

// Returns the part that spells the most of the start of `rest`, and how much that is.
fn longest_part(rest: [Char], words: [Word]) -> (Part, Int) {
  require not rest.is_empty()
  claim 1 <= result.1 <= rest.size and result.0.read(words) == rest[..result.1]
  claim result.0.fits(words) and is_free_of(result.0, words)

  var best = Part.absent(u32(rest[0])), most = 0
  for at, word in words {
    invariant if best is :absent(code) {
      most == 0 and code == u32(rest[0]) and every other in words[..at] { not other.has(rest[0]) }
    }

    // Most words can be passed over at once, which matters if a whole paragraph was pasted.
    if word.size <= most { continue }
    for start in 0..word.size {
      if word[start] != rest[0] { continue }
      size = word[start..].common_prefix(rest).size
      if size > most {
        best = :of_word(at, start, word.size - start - size)
        most = size
      }
    }
  }

  (best, max(most, 1))
}

// One that's damaged may have a part that isn't among the words.
pub fn Spelling.fits(self, words: [Word]) -> Bool { @parts.all(it => it.fits(words)) }

fn Part.fits(self, words: [Word]) -> Bool {
  match self {
    :absent(code) => Char.of(code) is not none
    :of_word(at, cut_before, cut_after) =>
      at < words.size and cut_before + cut_after <= words[at].size
  }
}

pub fn Spelling.read(self, words: [Word]) -> List<Char> {
  require @fits(words)

  lower = @parts.flat_map(it => it.read(words))
  List.filled_by(lower.size, at => {
    if @capitals.has(at) { unicode.upper_char(lower[at]) } else { lower[at] }
  })
}

fn Part.read(self, words: [Word]) -> List<Char> {
  require @fits(words)

  match self {
    :absent(code) => [Char.of(code) else panic("it fits")]
    :of_word(at, cut_before, cut_after) => words[at][cut_before..words[at].size - cut_after]
  }
}

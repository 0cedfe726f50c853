// Spells a search out of a contract's words, so that it can be saved without any of them.
import json { Json }
import unicode

pub type Part =
  // What's left of the word at that position, without so many characters at each end.
  | of_word(word: Size, cut_before: Size, cut_after: Size)
  // A space, or another character that none of the words has.
  | absent(Char)

// The parts are in lower case, and `capitals` has the positions of the characters that weren't.
pub data Spelling { parts: List<Part> = [], capitals: List<Int> = [] }

pub Spelling is Json

pub type Word = List<Char>

// Each different word once, in lower case, in the order that they come.
pub fn words_in(texts: [Text]) -> List<Word> {
  var seen = Map<Text, Bool>()
  for text in texts {
    for word in text.words() { seen[word] = true }
  }

  seen.keys().map(word => word.char_list().map(lowered))
}

// A capital that couldn't be got back from its lower case, such as İ, stays as it is.
fn lowered(c: Char) -> Char {
  lower = unicode.lower_char(c)
  if unicode.upper_char(lower) == c { lower } else { c }
}

pub fn spell(typed: [Char], words: [Word]) -> Spelling {
  lower = typed.map(lowered)
  var parts = List<Part>(), done = 0
  while done < lower.size {
    (part, size) = longest_part(lower[done..], words)
    parts.push(part)
    done += size
  }

  capitals = List.filled_by(typed.size, at => at).filter(at => typed[at] != lower[at])
  Spelling { parts, capitals }
}

// Returns the part that spells the most of the start of `rest`, and how much that is.
fn longest_part(rest: [Char], words: [Word]) -> (Part, Int) {
  var best = Part.absent(rest[0]), most = 0
  for at, word in words {
    for start in 0..word.size {
      size = word[start..].common_prefix(rest).size
      if size > most {
        best = :of_word(at, start, word.size - start - size)
        most = size
      }
    }
  }

  (best, max(most, 1))
}

// Gives none if a part isn't among these words.
pub fn Spelling.read(self, words: [Word]) -> List<Char>? {
  var lower = List<Char>()
  for part in @parts { lower.append(try part.read(words)) }
  List.filled_by(lower.size, at => if @capitals.has(at) {
    unicode.upper_char(lower[at])
  } else {
    lower[at]
  })
}

fn Part.read(self, words: [Word]) -> List<Char>? {
  match self {
    :absent(c) => [c]
    :of_word(at, cut_before, cut_after) => {
      word = try words.get(at)
      if cut_before + cut_after > word.size { return none }
      word[cut_before..word.size - cut_after]
    }
  }
}

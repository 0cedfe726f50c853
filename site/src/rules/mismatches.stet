// Finds a number whose words and digits disagree, as in "sixty (30) days". It happens when someone
// changes one half, and it's easy to miss by ear.
import ./tokens { Token, text_at }

const small: List<Text> = [
  "zero", "one", "two", "three", "four", "five", "six", "seven", "eight", "nine", "ten", "eleven",
  "twelve", "thirteen", "fourteen", "fifteen", "sixteen", "seventeen", "eighteen", "nineteen",
]

const tens: List<Text> = [
  "twenty", "thirty", "forty", "fifty", "sixty", "seventy", "eighty", "ninety",
]

// Returns a sentence of warning for each.
pub fn warnings(sentence: Str) -> List<Text> {
  all = tokens.split(sentence)
  var found = List<Text>()
  for at, token in all {
    if token.text != "(" { continue }
    digits = text_at(all, if text_at(all, at + 1) == "$" { at + 2 } else { at + 1 })
    written = digits.replace(",", "").to_int() else continue
    spelled = value_of(number_ending(all[..at])) else continue
    if spelled != written {
      found.push("Check this: the words say {spelled.with_commas()}, but the digits say {digits}.")
    }
  }

  found
}

// The number words that the tokens end with, apart from a unit.
fn number_ending(earlier: [Token]) -> List<Text> {
  has_unit = text_at(earlier, earlier.size - 1) is "percent" | "dollars"
  words = earlier[..if has_unit { earlier.size - 1 } else { earlier.size }].map(it => it.text)
  if not is_number_word(words.last() else "") { return [] }
  last_other = words.find_last_where(word => not is_number_word(word) and word is not "-" | "and")
  words[(last_other else -1) + 1..].filter(word => is_number_word(word))
}

fn is_number_word(word: Str) -> Bool {
  under_a_hundred(word) is not none or scale_of(word) is not none
}

fn under_a_hundred(word: Str) -> Int? {
  small.find(word) else tens.find(word).map(at => 20 + 10 * at)
}

table scale_of(word: Str) -> Int? {
  "hundred"  => 100
  "thousand" => 1_000
  "million"  => 1_000_000
  "billion"  => 1_000_000_000
  else       => none
}

fn value_of(words: [Text]) -> Int? {
  if words.is_empty() { return none }
  var total = 0, group = 0
  for word in words {
    match scale_of(word) {
      none => group += try under_a_hundred(word)
      some(100) if group < 100 => group = max(group, 1) * 100
      some(100) => return none
      some(scale) => total += max(replace(edit group, 0), 1) * scale
    }
  }

  total + group
}

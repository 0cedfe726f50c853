// Finds a number whose words and digits disagree, as in "sixty (30) days". It happens when someone
// changes one half, and it's easy to miss by ear.
import ./figure_words { ordinal_words }
import ./phrases
import ./prose { word_set }
import ./tokens { Token, text_at }

const small: List<Text> = [
  "zero", "one", "two", "three", "four", "five", "six", "seven", "eight", "nine", "ten", "eleven",
  "twelve", "thirteen", "fourteen", "fifteen", "sixteen", "seventeen", "eighteen", "nineteen",
]

const tens: List<Text> = [
  "twenty", "thirty", "forty", "fifty", "sixty", "seventy", "eighty", "ninety",
]

table Scale | value: Int    | zeros: Int {
  billion   | 1_000_000_000 | 9
  million   | 1_000_000     | 6
  thousand  | 1_000         | 3
  hundred   | 100           | 2
}

// Returns a sentence of warning for each. Both halves have to be read in full, since a part of one
// would seem to disagree with the whole of the other.
pub fn warnings(sentence: Str) -> List<Text> {
  all = tokens.split(sentence)
  var found = List<Text>()
  for at, token in all {
    if token.text != "(" { continue }
    digits = digits_starting(all[at + 1..]) else continue
    spelled = words_ending(sentence, all[..at], digits) else continue
    if "{spelled}" != digits.value {
      found.push(
        "Check this: the words say {spelled.with_commas()}, but the digits say {digits.written}."
      )
    }
  }

  found
}

// `value` has no commas and no needless zeros, so "5,000.00" and "5 thousand" are both "5000".
data Digits { written: Text, value: Text, is_percent: Bool }

fn Digits.has_fraction(self) -> Bool { @value.has('.') }

// Reads all that's in the parentheses, such as "$1.5 million)".
fn digits_starting(later: [Token]) -> Digits? {
  start = if text_at(later, 0) == "$" { 1 } else { 0 }
  number = text_at(later, start)
  scale = Scale.from_name(text_at(later, start + 1))
  end = if scale is none { start + 1 } else { start + 2 }
  is_percent = text_at(later, end) is "%" | "percent"
  close = if is_percent or text_at(later, end) is "dollars" | "usd" | "days" {
    end + 1
  } else {
    end
  }

  if text_at(later, close) != ")" { return none }

  // In some countries, "5.000" is five thousand.
  if number.cut('.').1?.size == some(3) and scale is none and not is_percent { return none }
  value = try shifted(number, scale?.zeros else 0)
  digits = Digits { written: phrases.joined(later[start..end]), value, is_percent }

  // The words go on after the digits in "Five ($5,000) Thousand" and "fifty ($0.50) cents".
  next = text_at(later, close + 1)
  more = if next == "and" { text_at(later, close + 2) } else { next }
  is_fraction_next = more is "a" | "cent" | "cents" or is_number_word(more) or more.has('/')
  if is_scale(next) or (digits.has_fraction() and is_fraction_next) { return none }
  digits
}

// Moves the point to the right. It's done on the text, so no number is too long or gets rounded.
fn shifted(number: Str, places: Int) -> Text? {
  (grouped, decimals) = number.cut('.')
  (whole, fraction) = (grouped.replace(",", ""), (decimals else "").pad_end(places, fill: '0'))
  is_plain =
    number.bytes.any(c => c.is_digit()) and "{whole}{fraction}".bytes.all(c => c.is_digit())
  if not is_plain or (grouped.cut_last(',').1 is some(group) and group.size < 3) { return none }
  zeros = ascii_set("0")
  left = "{whole}{fraction[..places]}".trim_start_chars(zeros).pad_start(1, fill: '0')
  right = fraction[places..].trim_end_chars(zeros)
  if right.is_empty() { left } else { "{left}.{right}" }
}

// Reads the number words that the tokens end with, apart from a unit.
fn words_ending(sentence: Str, earlier: [Token], digits: Digits) -> Int? {
  unit = text_at(earlier, earlier.size - 1)
  end = if unit is "percent" | "dollar" | "dollars" { earlier.size - 1 } else { earlier.size }
  if not is_number_word(text_at(earlier, end - 1)) { return none }
  var start = end - 1
  while is_in_number(earlier, start - 1) { start -= 1 }
  words = earlier[start..end].map(it => it.text)
  if is_tail(sentence, earlier[..start], earlier[start], digits) { return none }

  // Five percent is 0.05.
  if unit == "percent" and digits.has_fraction() and not digits.is_percent { return none }

  // There are two numbers in "between one hundred and two thousand", and in "a million and five
  // percent".
  is_pair = text_at(earlier, start - 1) == "between"
    or (unit == "percent" and words.any(word => is_scale(word) and word != "hundred"))
  if is_pair and words.has("and") { return none }
  value_of(words.filter(word => is_number_word(word)), Scale.all)
}

fn is_in_number(all: [Token], at: Int) -> Bool {
  match text_at(all, at) {
    "-" => is_number_word(text_at(all, at - 1))
    "and" | "&" => is_scale(text_at(all, at - 1))
    word => is_number_word(word)
  }
}

// These make a multiple or a share of a number, as in "half a million" or "a tenth of one percent".
const factors = word_set("""
  half halve quarter hundredth thousandth dozen couple few several per percent % out
  """)

// Whether the words that begin with `first` may be just the end of a longer number.
fn is_tail(sentence: Str, earlier: [Token], first: Token, digits: Digits) -> Bool {
  previous = earlier.last() else return false
  if previous.text is "point" | "oh" { return true }
  is_hyphenated = sentence[previous.span.start..first.span.start] is "-" | "‐" | "‑"
  before =
    earlier.last_where(it => it.text is not "a" | "of" | "and" | "&" | "," | "-") else return false
  singular = before.text.trim_suffix("s")
  is_factor = before.sort == :number or factors.has(singular) or ordinal_words.has(singular)
  is_hyphenated
    or is_scale(before.text)
    or before.text is "trillion" | "lakh" | "crore"
    or (is_factor and (is_scale(first.text) or previous.text == "of"))
    or (singular == "dollar" and digits.has_fraction())
}

fn is_number_word(word: Str) -> Bool { under_a_hundred(word) is not none or is_scale(word) }

fn is_scale(word: Str) -> Bool { Scale.from_name(word) is not none }

fn under_a_hundred(word: Str) -> Int? {
  small.find(word) else tens.find(word).map(at => 20 + 10 * at)
}

// Returns none unless the words make one number, from `scales` in their order.
fn value_of(words: [Text], scales: [Scale]) -> Int? {
  scale = scales.first() else return match words {
    [word] => under_a_hundred(word)
    [ten, one] if tens.has(ten) and small[1..10].has(one) =>
      (try under_a_hundred(ten)) + (try under_a_hundred(one))
    else => none
  }

  at = words.find(scale.name) else return value_of(words, scales[1..])
  count = if at == 0 { 1 } else { try value_of(words[..at], scales[1..]) }
  rest = if at == words.size - 1 { 0 } else { try value_of(words[at + 1..], scales[1..]) }
  count.checked_mul(scale.value)?.checked_add(rest)
}

// Reads an item's label as a place in a list, so that (c) can be seen to come after (b).
import ./labels { is_item, is_roman }

// The style of 3.1.2 is `dotted("3.1")`.
pub type Style = letters | capitals | roman | capital_roman | digits | dotted(Text) | unordered

// An unordered item's ordinal is 0. The period tells "b." from "(b)".
pub data Count { style: Style, ordinal: Int, has_period: Bool }

// The ways to read a label, likeliest first. So "(i)" is the first in roman, or the ninth letter.
pub fn counts_of(label: Str) -> List<Count> {
  written = label.trim_prefix("(").trim_end_chars(ascii_set(".)"))
  lower = written.lower_ascii()
  has_period = label.ends_with(".")
  var counts = List<Count>()
  if is_roman(written) {
    style: Style = if written == lower { :roman } else { :capital_roman }
    counts.push(Count { style, ordinal: roman_value(lower), has_period })
  }

  // After z come aa and bb.
  if lower.get(0) is some(letter) and letter is 'a'..='z' and lower.bytes.all(c => c == letter) {
    style: Style = if written == lower { :letters } else { :capitals }
    counts.push(Count { style, ordinal: 26 * (lower.size - 1) + Int(letter - 'a') + 1, has_period })
  }

  if written.parse_digits(10) is some(ordinal) {
    counts.push(Count { style: :digits, ordinal, has_period })
  }

  if written.cut_last('.') is (stem, some(last)) and last.parse_digits(10) is some(ordinal) {
    counts.push(Count { style: :dotted(stem), ordinal, has_period })
  }

  if counts.is_empty() { [Count { style: :unordered, ordinal: 0, has_period }] } else { counts }
}

fn roman_value(numeral: Str) -> Int {
  sum = numeral.count("i") + 5 * numeral.count("v") + 10 * numeral.count("x")
  if numeral.ends_with("iv") or numeral.ends_with("ix") { sum - 2 } else { sum }
}

// The labels in the midst of some text, as in "Seller shall (a) pack and (b) ship".
pub fn running_labels(texts: [Text]) -> List<Count> {
  found = texts.flat_map(text => text.split('(').list()[1..].map(it => it.cut(')').0))
  found.filter(it => is_item("({it})")).flat_map(it => counts_of(it))
}

// The part of a sentence that comes before its first label in a style, or "" if it has none.
pub fn words_before(style: Style, sentence: Str) -> Text {
  parts = sentence.split('(').list()
  at = parts[1..].find_where(it => running_labels(["({it}"]).any(count => count.style == style))
    else return ""
  parts[..at + 1].join("(")
}

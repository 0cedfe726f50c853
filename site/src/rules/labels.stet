// Reads the number or the name that a paragraph begins with, such as "4.2", "(a)" or "Exhibit A".
// Whether that starts a clause is for outline.stet to say.
import ./captions
import ./exhibits { Exhibit }
import ./prose { begins_with_a_to_z, has_no_lower_case, is_in_capitals }
import ./redline { Paragraph }
import ./run_in { RunIn }

// An annex is an exhibit or a schedule, in which the numbers may start again.
pub type Level = annex | heading | article | section | item

pub data Label {
  level: Level,
  number: Text,
  rest: Text,
  // It has no caption or sentence after its number, as with "97.5" and "2.5 hours".
  is_figure: Bool = false,
  // It's a Roman numeral with no "Article" before it.
  is_numeral: Bool = false,
  title_below: Text? = none,
  // The "(a)" and "(i)" of "4.2(a)(i)".
  path: List<Text> = [],
}

pub fn number_of(paragraph: Paragraph) -> Label? {
  label_of("{paragraph.label} {paragraph.wording()}")
}

pub fn label_of(text: Str) -> Label? {
  words = text.words().list()
  unjoinable_label(words) else joinable_label(words)
}

// Plain text joins a long line that breaks off to the next, unless that has an unjoinable label. A
// joinable one is found afterwards, in the joined line. To move a label from one sort to the other
// would cut sentences elsewhere, and so lose saved flags.
pub fn has_unjoinable_label(line: Str) -> Bool { unjoinable_label(line.words().list()) is not none }

// Reads "(a)", "4.2", "4.2(a)", "Section 4.2", "Article IV" or "Exhibit A".
fn unjoinable_label(words: [Str]) -> Label? {
  first = try words.first()
  if is_item(first) {
    return Label { level: :item, number: first, rest: rest_of(words[1..]) }
  }

  keyword = first.lower_ascii()
  if Exhibit.from_name(keyword) is some(it) and not it.is_joinable { return exhibit_label(words) }
  if keyword is not "article" | "section" | "clause" {
    return label_in_full(words) else bare_number(words)
  }

  (number, rest) = try after_keyword(words)
  if not (is_clause_number(number) or is_roman(number)) { return none }
  Label { level: level_of(number), number, rest }
}

// Reads "II. PAYMENT", "Article Two" or "Attachment 1".
pub fn joinable_label(words: [Str]) -> Label? {
  first = try words.first()
  if first.strip_suffix(".") is some(number) and numerals.has(number) {
    return numeral_label(number, rest_of(words[1..]))
  }

  keyword = first.lower_ascii()
  if Exhibit.from_name(keyword) is some(it) and it.is_joinable { return exhibit_label(words) }
  if keyword != "article" { return none }
  (number, rest) = try after_keyword(words)
  label = Label { level: :article, number, rest }
  if label.worded() is none { none } else { label }
}

fn exhibit_label(words: [Str]) -> Label? {
  (name, rest) = try after_keyword(words)
  Label { level: :annex, number: "{words[0]} {name}", rest }
}

// The number after a word such as "Section", and the rest. "Section 4 applies" is only a sentence.
fn after_keyword(words: [Str]) -> (Text, Text)? {
  number = (try words.get(1)).trim_end_chars(ascii_set(".:"))
  rest = rest_of(words[2..])
  if begins_with_a_to_z(rest) { none } else { (Text(number), rest) }
}

// Reads "4.2(a)". With no period, the number may be that of "401(k)".
fn label_in_full(words: [Str]) -> Label? {
  parts = words[0].trim_suffix(".").split('(').list()
  (number, path) = (parts[0], parts[1..].map(it => "({it}"))
  is_label = number.has('.') and is_clause_number(number) and path.all(it => is_item(it))
  if path.is_empty() or not is_label { return none }
  Label { level: :section, number, rest: rest_of(words[1..]), path }
}

// Reads "4.2", "4." or "4 TERM", but not "30 Main Street".
fn bare_number(words: [Str]) -> Label? {
  number = words[0].trim_end_chars(ascii_set(".:"))
  if not is_clause_number(number) { return none }
  rest = rest_of(words[1..])
  if not words[0].has('.') and not has_no_lower_case(rest) { return none }
  Label { level: level_of(number), number, rest, is_figure: rest == rest.lower_ascii() }
}

fn numeral_label(number: Str, rest: Str) -> Label? {
  caption = run_in.find(rest)?.caption else rest.cut_text(". ").0.cut(':').0
  if not (rest.is_empty() or is_in_capitals(caption)) { return none }
  if rest.ends_with(".") and captions.has_verb(caption) { return none }
  Label { level: :article, number, rest, is_numeral: true }
}

fn level_of(number: Str) -> Level {
  if number.has('.') { :section } else { :article }
}

fn rest_of(words: [Str]) -> Text { words.filter(word => word is not "-" | "–" | "—").join(" ") }

// These are in order, from I to XCIX and from one to twenty.
const numerals = numerals_in_order()

const number_names: List<Text> = [
  "ONE", "TWO", "THREE", "FOUR", "FIVE", "SIX", "SEVEN", "EIGHT", "NINE", "TEN", "ELEVEN", "TWELVE",
  "THIRTEEN", "FOURTEEN", "FIFTEEN", "SIXTEEN", "SEVENTEEN", "EIGHTEEN", "NINETEEN", "TWENTY",
]

fn numerals_in_order() -> List<Text> {
  tens = ["", "X", "XX", "XXX", "XL", "L", "LX", "LXX", "LXXX", "XC"]
  ones = ["", "I", "II", "III", "IV", "V", "VI", "VII", "VIII", "IX"]
  List.filled_by(99, at => "{tens[(at + 1) / 10]}{ones[(at + 1) % 10]}")
}

pub fn is_clause_number(text: Str) -> Bool {
  text.split('.').all(part => part.size <= 3 and part.parse_digits(10) is not none)
}

pub const bullet = "•"

pub fn is_item(word: Str) -> Bool {
  if word == bullet { return true }
  if word.strip_suffix(".") is some(letter) { return letter.size == 1 and letter[0] is 'a'..='z' }
  inside = (word.strip_suffix(")") else return false).trim_prefix("(")
  1 <= inside.size <= 2 or is_roman(inside)
}

// Unlike `numerals`, this takes either case, and any run of i, v and x.
pub fn is_roman(word: Str) -> Bool {
  not word.is_empty() and word.lower_ascii().bytes.all(c => c is 'i' | 'v' | 'x')
}

// "I." could also be an initial, or a list's ninth letter.
pub fn Label.may_be_letter(self) -> Bool { @is_numeral and @number.size == 1 }

pub fn Label.article(self) -> Int? {
  if @level is :article | :section { @number.cut('.').0.to_int() } else { none }
}

// The value of a number such as "II" or "Two".
pub fn Label.worded(self) -> Int? {
  name = @number.upper_ascii()
  (numerals.find(name) else number_names.find(name)).map(at => at + 1)
}

pub fn Label.run_in(self) -> RunIn? {
  if @level == :annex or not @path.is_empty() { none } else { run_in.find(@rest) }
}

pub fn Label.title(self) -> Text {
  if @title_below is some(title) { return title }
  if not @path.is_empty() { return "" }
  text = @run_in().map(it => Text(it.caption.trim_suffix(":"))) else @rest
  if @level == :heading { text } else { captions.title_of(text) }
}

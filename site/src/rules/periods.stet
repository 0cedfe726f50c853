// Joins a figure to its unit of time. There are three ways, since each answers its own question:
//
// - `counts_time` asks whether an ordinal in words is a figure at all. Most aren't, as in "third
//   party", so it passes no word that it doesn't know.
// - `period_from` asks whether a number counts time. It's a figure either way, so a few unknown
//   words only make that doubtful.
// - `start_of_count` goes back from a unit, to part its figure from a sum that comes just before.
import ./figure_words {
  is_month, is_number, is_ordinal_in_digits, money_words, number_words, ordinal_words, time_units,
}
import ./prose { word_set }
import ./tokens { Token, text_at }

// What can come between a figure and its unit, with a column for each way. So "the sixth of each
// month" and "6 clear days" are dates, but not "6 of each month" or "the sixth clear day".
table Link    | after_ordinal: Bool | after_number: Bool | in_count: Bool {
  qualifier   | true                | true               | true
  mark        | true                | true               | true
  kind_of_day | true                | true               | false
  how_many    | false               | true               | false
  which_one   | true                | false              | false
}

table link_of(word: Str) -> Link? {
  "business" or "calendar" or "working" or "consecutive" or "last" => :qualifier
  "first" or "second" or "third" or "fourth" or "fifth" => :qualifier
  "tenth" or "fifteenth"                      => :qualifier
  "(" or ")" or "-"                           => :mark
  "full" or "fiscal" or "contract" or "lease" => :kind_of_day
  "banking" or "trading" or "successive"      => :kind_of_day
  "additional" or "further" or "clear"        => :how_many
  "and" or "or" or "of" or "each" or "every"  => :which_one
  "the" or "next" or "following"              => :which_one
  else                                        => none
}

// A qualifier can also begin a figure, as in "last day".
pub fn is_qualifier(word: Str) -> Bool { link_of(word) is some(:qualifier) }

// Whether it's an ordinal beside a month or before a unit of time, alone or as in "fifth and
// twenty-fifth days" and "tenth of each month".
pub fn counts_time(tokens: [Token], at: Int) -> Bool {
  if not ordinal_words.has(tokens[at].text) { return false }
  if at > 0 and is_month(tokens, at - 1) { return true }

  // "One third of each month's rent" is a share.
  count = text_at(tokens, if text_at(tokens, at - 1) == "-" { at - 2 } else { at - 1 })
  if count is "a" | "one" and text_at(tokens, at + 1) == "of" { return false }
  for next in at + 1..tokens.size {
    text = tokens[next].text
    if time_units.has(text) or text == "anniversaries" or is_month(tokens, next) {
      return tokens[next - 1].text is not "and" | "or" | "("
    }

    if not carries_on_ordinal(tokens, next) { return false }
  }

  false
}

fn carries_on_ordinal(tokens: [Token], at: Int) -> Bool {
  text = tokens[at].text
  ordinal_words.has(text)
    or is_ordinal_in_digits(text)
    or (number_words.has(text) and ordinal_words.has(text_at(tokens, at + 2)))
    or (link_of(text) is some(link) and link.after_ordinal)
}

// A number with its unit of time. It's doubtful if it could be counting something else, as in
// "40 crates next month" and "5 HR managers".
pub data Period { end: Int, is_doubtful: Bool }

// These are units of time only after a number.
const short_units = word_set("min mins hr hrs wk wks mo mos yr yrs")

const most_unknown_words = 4

pub fn period_from(tokens: [Token], start: Int) -> Period? {
  if is_rate(tokens, start) { return none }
  var unknown_words = 0, is_doubtful = false
  for at in start..tokens.size {
    // The unit may be joined to its figure, as in "24hrs".
    unit = tokens[at].text.trim_start_chars(ascii_set("0123456789.,-"))
    if time_units.has(unit) or short_units.has(unit) {
      return Period { end: at + 1, is_doubtful: is_doubtful or not unit.ends_with("s") }
    }

    if carries_on_number(tokens, at) { continue }

    // A comma counts too, or each figure of a long row would be followed to its end.
    if tokens[at].sort == :word or tokens[at].text == "," { unknown_words += 1 }
    if unknown_words > most_unknown_words or cuts_off_unit(tokens, at) { return none }
    is_doubtful = true
  }

  none
}

fn carries_on_number(tokens: [Token], at: Int) -> Bool {
  match tokens[at].text {
    "to" => tokens.get(at + 1) is some(next) and is_number(next)
    "and" => text_at(tokens, at - 1) is "hundred" | "thousand"
    text => is_number(tokens[at]) or (link_of(text) is some(link) and link.after_number)
  }
}

// These begin a rate or another phrase, so a unit of time after one isn't the number's.
const phrase_openers =
  word_set("per a an each every the of in within for on at by after before / ; :")

// The comma of "30, 60 or 90 days" doesn't, and nor does the "a" of "two and a half years".
fn cuts_off_unit(tokens: [Token], at: Int) -> Bool {
  match tokens[at].text {
    "," => not is_number(tokens[at - 1]) and tokens[at - 1].text != ")"
    "a" | "an" => text_at(tokens, at - 1) != "half" and text_at(tokens, at + 1) != "half"
    text => phrase_openers.has(text) or money_words.has(text)
  }
}

// Where the "thirty (30) business" begins that ends at `end`, as in "$5 thirty (30) business days".
pub fn start_of_count(tokens: [Token], end: Int, earliest: Int = 0) -> Int {
  var start = end
  while start > earliest and is_in_count(tokens, start - 1) { start -= 1 }
  start
}

fn is_in_count(tokens: [Token], at: Int) -> Bool {
  text = tokens[at].text
  is_sum =
    text_at(tokens, at - 1) is "$" | "€" | "£" | "¥" or text is "thousand" | "million" | "billion"
  if is_sum { return false }

  // An ordinal that counts time is a date by itself.
  is_number(tokens[at])
    or (link_of(text) is some(link) and link.in_count and not counts_time(tokens, at))
}

// The period that begins at `start` is only part of an amount, as in "$5 per month".
pub fn is_rate(tokens: [Token], start: Int) -> Bool { text_at(tokens, start - 1) == "per" }

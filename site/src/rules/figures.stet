// Finds the amounts, dates and cross-references in a sentence, each as a whole phrase.
import ./kinds { Kind }
import ./labels { is_roman }
import ./prose { word_set }
import ./references { reference_words }
import ./sentences { Span }
import ./tokens { Token, text_at }

// A phrase that's of some kind, such as "thirty (30) days".
pub data Mention { kind: Kind, span: Span }

pub fn Mention.new(kind: Kind, phrase: [Token]) -> Mention {
  end = phrase[phrase.size - 1].span.end
  Mention { kind, span: Span { start: phrase[0].span.start, end } }
}

const number_words = word_set("""
  zero one two three four five six seven eight nine ten eleven twelve thirteen fourteen fifteen
  sixteen seventeen eighteen nineteen twenty thirty forty fifty sixty seventy eighty ninety
  hundred thousand million billion half once twice double triple
  """)
pub const ordinal_words = word_set("""
  first second third fourth fifth sixth seventh eighth ninth tenth eleventh twelfth thirteenth
  fourteenth fifteenth sixteenth seventeenth eighteenth nineteenth twentieth thirtieth fortieth
  fiftieth sixtieth seventieth eightieth ninetieth
  """)
const money_words = word_set("""
  $ € £ ¥ % usd eur gbp cad aud dollar dollars euro euros pound pounds cent cents percent
  """)
const time_units = word_set("""
  minute minutes hour hours day days week weeks month months quarter quarters year years anniversary
  """)
const time_words = word_set("""
  annum hourly daily weekly monthly quarterly yearly annual annually noon midnight
  monday tuesday wednesday thursday friday saturday sunday
  """)
const months = word_set("""
  january february march april june july august september october november december
  jan feb mar apr jun jul aug sep sept oct nov dec
  """)
const qualifiers = word_set("""
  business calendar working consecutive first second third fourth fifth tenth fifteenth last
  """)

// These can come between an ordinal and its unit, as the qualifiers can.
const ordinal_links = word_set("""
  full fiscal contract lease banking trading successive and or ( ) -
  of each every the next following
  """)

// These are units of time only after a figure.
const short_units = word_set("min mins hr hrs wk wks mo mos yr yrs")

// Between a figure and its unit, these leave no doubt, and nor do the qualifiers.
const period_links = word_set("""
  additional further successive full clear trading banking fiscal contract lease ( ) -
  """)

// These begin a rate or another phrase, so a unit of time after one isn't the figure's.
const phrase_openers =
  word_set("per a an each every the of in within for on at by after before / ; :")

const most_unknown_words = 4

const year_openers = word_set("in until through during since before after year fiscal")

// The part that a token can play in a figure. A qualifier or glue only counts before another part.
type Part = number | money | time | month | qualifier | glue

fn is_number(token: Token) -> Bool { token.sort == :number or number_words.has(token.text) }

// Each number in digits or in words, including the "tenth" of "the tenth business day".
pub fn numbers(tokens: [Token]) -> List<Mention> {
  var found = List<Mention>()
  for at, token in tokens {
    if is_number(token) or counts_time(tokens, at) {
      found.push(Mention { kind: :number, span: token.span })
    }
  }

  found
}

// Whether it's an ordinal beside a month or before a unit of time, alone or as in "fifth and
// twenty-fifth days" and "tenth of each month".
fn counts_time(tokens: [Token], at: Int) -> Bool {
  if not ordinal_words.has(tokens[at].text) { return false }
  if at > 0 and is_month(tokens, at - 1) { return true }

  // "One third of each month's rent" is a share.
  count = text_at(tokens, if text_at(tokens, at - 1) == "-" { at - 2 } else { at - 1 })
  if count is "a" | "one" and text_at(tokens, at + 1) == "of" { return false }
  for next in at + 1..tokens.size {
    text = tokens[next].text
    if time_units.has(text) or text == "anniversaries" or is_month(tokens, next) {
      return tokens[next - 1].text is not "and" | "or" | "("
    }

    is_ordinal = ordinal_words.has(text)
      or is_ordinal_in_digits(text)
      or (number_words.has(text) and ordinal_words.has(text_at(tokens, next + 2)))
    if not (is_ordinal or qualifiers.has(text) or ordinal_links.has(text)) { return false }
  }

  false
}

pub fn is_month(tokens: [Token], at: Int) -> Bool {
  if tokens[at].text != "may" { return months.has(tokens[at].text) }
  around = tokens[max(at - 1, 0)..min(at + 2, tokens.size)]
  tokens[at].is_capitalized and around.any(token => token.sort == :number)
}

pub fn find(tokens: [Token]) -> List<Mention> {
  var found = List<Mention>(), at = 0
  while at < tokens.size {
    (kind, end) = reference_at(tokens, at) else figure_at(tokens, at) else {
      at += 1
      continue
    }

    if kind == :amount and period_from(tokens, at) is some(period) and not period.is_doubtful {
      found.push(Mention(:date, tokens[at..period.end]))
      at = period.end
    } else {
      found.push(Mention(kind, tokens[at..end]))
      found.append(other_readings(tokens, at, end, kind))
      at = end
    }
  }

  found
}

// A figure with its unit of time. It's doubtful if it could be counting something else, as in
// "40 crates next month" and "5 HR managers".
data Period { end: Int, is_doubtful: Bool }

fn period_from(tokens: [Token], start: Int) -> Period? {
  if text_at(tokens, start - 1) == "per" { return none }
  var unknown_words = 0, is_doubtful = false
  for at in start..tokens.size {
    // The unit may be joined to its figure, as in "24hrs".
    unit = tokens[at].text.trim_start_chars(ascii_set("0123456789.,-"))
    if time_units.has(unit) or short_units.has(unit) {
      return Period { end: at + 1, is_doubtful: is_doubtful or not unit.ends_with("s") }
    }

    if is_period_link(tokens, at) { continue }

    // A comma counts too, or each figure of a long row would be followed to its end.
    if tokens[at].sort == :word or tokens[at].text == "," { unknown_words += 1 }
    if unknown_words > most_unknown_words or cuts_off_unit(tokens, at) { return none }
    is_doubtful = true
  }

  none
}

fn is_period_link(tokens: [Token], at: Int) -> Bool {
  match tokens[at].text {
    "to" => tokens.get(at + 1) is some(next) and is_number(next)
    "and" => text_at(tokens, at - 1) is "hundred" | "thousand"
    text => is_number(tokens[at]) or qualifiers.has(text) or period_links.has(text)
  }
}

// The comma of "30, 60 or 90 days" doesn't, and nor does the "a" of "two and a half years".
fn cuts_off_unit(tokens: [Token], at: Int) -> Bool {
  match tokens[at].text {
    "," => not is_number(tokens[at - 1]) and tokens[at - 1].text != ")"
    "a" | "an" => text_at(tokens, at - 1) != "half" and text_at(tokens, at + 1) != "half"
    text => phrase_openers.has(text) or money_words.has(text)
  }
}

// The part of an amount that may be counting a unit of time that comes after it.
fn count_of_time(tokens: [Token], start: Int, end: Int) -> List<Mention> {
  var from = start
  if tokens[start..end].any(it => money_words.has(it.text)) {
    // A sum keeps its currency and its number, and whatever else isn't counting.
    from = end
    while from > start + 2 and is_counting(tokens, from - 1) { from -= 1 }
  }

  is_count = tokens[from..end].any(is_number) and period_from(tokens, from) is not none
  if is_count { [Mention(:date, tokens[from..end])] } else { [] }
}

// An amount and a date run together in "$5 thirty days later", and 2000 may be a year or a
// quantity. Each is found under both kinds, since a filter mustn't hide it.
fn other_readings(tokens: [Token], start: Int, end: Int, kind: Kind) -> List<Mention> {
  if kind == :reference {
    // A cell that says "12.50 each" begins as a clause does.
    is_price = tokens[start].text.count(".") == 1
      and tokens.get(end) is some(next)
      and next.sort == :word
      and not next.is_capitalized
    if not is_price { return [] }
    return count_of_time(tokens, start, end) + [Mention(:amount, tokens[start..end])]
  }

  var dates = List<Mention>()
  for at in start..end {
    if date_around(tokens, at) is some((from, to)) { dates.push(Mention(:date, tokens[from..to])) }
  }

  if kind == :amount { return dates + count_of_time(tokens, start, end) }
  tokens[start..end]
    .filter(it => it.sort == :number and not dates.any(date => date.span.overlaps(it.span)))
    .map(it => Mention { kind: :amount, span: it.span })
}

// If the token at `at` shows that there's a date or a period, returns the range of that.
fn date_around(tokens: [Token], at: Int) -> (Int, Int)? {
  text = tokens[at].text
  if tokens[at].sort == :number {
    is_date = if is_year(text) {
      is_only_year(tokens, at) and year_openers.has(text_at(tokens, at - 1))
    } else {
      is_date_in_digits(text)
    }

    return if is_date { (at, at + 1) } else { none }
  }

  if part_at(tokens, at) is not some(:time | :month) { return none }
  var from = at, to = at + 1
  while from > 0 and is_counting(tokens, from - 1) { from -= 1 }

  // "$5 per month" is a rate.
  if text_at(tokens, from - 1) == "per" { return none }
  if text == "net" {
    return (at, if may_be_quantity(tokens, at + 1) { at + 1 } else { at + 2 })
  }

  if is_month(tokens, at) {
    day = text_at(tokens, to).trim_end_chars(ascii_set("stndrh"))
    if day.to_int() is some(1..=31) { to += 1 }
    year = if text_at(tokens, to) == "," { to + 1 } else { to }
    if is_only_year(tokens, year) { to = year + 1 }
  }

  (from, to)
}

fn is_only_year(tokens: [Token], at: Int) -> Bool {
  is_year(text_at(tokens, at)) and not may_be_quantity(tokens, at)
}

// Whether a number comes before a plural, as in "2000 units".
fn may_be_quantity(tokens: [Token], at: Int) -> Bool {
  next = text_at(tokens, at + 1)
  next.size > 3 and next.ends_with("s") and next != "unless"
}

// Whether it can be part of the "thirty (30) business" before "days", and isn't a sum of money.
fn is_counting(tokens: [Token], at: Int) -> Bool {
  is_sum = text_at(tokens, at - 1) is "$" | "€" | "£" | "¥"
    or tokens[at].text is "thousand" | "million" | "billion"
  part_at(tokens, at) is some(:number | :qualifier | :glue)
    and tokens[at].text != "per"
    and not is_sum
}

// Reads "Section 4.2(a)", "Exhibit B", or the number that a clause begins with.
fn reference_at(tokens: [Token], at: Int) -> (Kind, Int)? {
  next = try tokens.get(at + 1)
  has_label = next.text == "("
    and next.span.meets(tokens[at].span)
    and text_at(tokens, at + 2).bytes is ['a'..='z']
  if at == 0
      and tokens[0].sort == :number
      and not is_date_in_digits(tokens[0].text)
      and (part_at(tokens, 1) is none or counts_time(tokens, 1) or has_label) {
    if tokens[0].text.has('.') or next.text == "." { return (:reference, 1) }
  }

  is_letter = next.sort == :word and (next.text.size == 1 or is_roman(next.text))
  if not reference_words.has(tokens[at].text) or not (is_letter or next.sort == :number) {
    return none
  }

  var end = at + 2
  while text_at(tokens, end) == "(" and text_at(tokens, end + 2) == ")" { end += 3 }
  (:reference, end)
}

fn figure_at(tokens: [Token], start: Int) -> (Kind, Int)? {
  var parts = List<Part>(), end = start
  for at in start..tokens.size {
    if tokens[at].text == "," and parts.has(:month) and is_year(text_at(tokens, at + 1)) {
      continue
    }

    part = part_at(tokens, at) else break
    if part == :glue and parts.is_empty() { break }
    parts.push(part)
    if part is not :glue | :qualifier { end = at + 1 }
  }

  if end == start { return none }
  phrase = tokens[start..end]
  is_open = phrase.count(it => it.text == "(") > phrase.count(it => it.text == ")")
  if is_open and text_at(tokens, end) == ")" { end += 1 }
  is_date = parts.has(:time) or parts.has(:month) or phrase.any(it => is_date_in_digits(it.text))
  (if is_date and not parts.has(:money) { :date } else { :amount }, end)
}

fn part_at(tokens: [Token], at: Int) -> Part? {
  text = tokens[at].text
  if is_number(tokens[at]) { return :number }
  if money_words.has(text) { return :money }
  if time_units.has(text) or time_words.has(text) or counts_time(tokens, at) { return :time }
  if is_in_clock_time(tokens, at) or is_net_terms(tokens, at) { return :time }
  if is_month(tokens, at) { return :month }
  if qualifiers.has(text) { return :qualifier }
  if text is "(" | ")" | "-" | "per" { :glue } else { none }
}

const clock_words: List<List<Str>> = [
  ["a", ".", "m"],
  ["p", ".", "m"],
  ["o", "'", "clock"],
  ["am"],
  ["pm"],
]

// Whether it's in the "p.m." of "5 p.m.".
fn is_in_clock_time(tokens: [Token], at: Int) -> Bool {
  any start in max(at - 2, 1)..=at {
    is_number(tokens[start - 1]) and clock_words.any(words => {
      at < start + words.size
        and every i in 0..words.size { text_at(tokens, start + i) == words[i] }
    })
  }
}

// "Net 30" gives thirty days to pay.
fn is_net_terms(tokens: [Token], at: Int) -> Bool {
  tokens[at].text == "net" and text_at(tokens, at + 1).to_int() is some(1..=180)
}

fn is_year(text: Str) -> Bool { text.to_int() is some(1900..=2199) }

fn is_ordinal_in_digits(text: Str) -> Bool {
  text[0].is_digit() and ["st", "nd", "rd", "th"].any(end => text.ends_with(end))
}

fn is_date_in_digits(text: Str) -> Bool {
  is_ordinal_in_digits(text)
    or is_year(text)
    or text.count("/") == 2
    or text.count("-") == 2
    or text.has(':')
    or (text.count(".") == 2 and text.split('.').any(part => is_year(part)))
    or (text[0].is_digit() and (text.ends_with("am") or text.ends_with("pm")))
}

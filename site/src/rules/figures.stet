// Finds the amounts, dates and cross-references in a sentence, each as a whole phrase.
import ./figure_words {
  is_date_in_digits, is_in_clock_time, is_month, is_net_terms, is_number, is_year, money_words,
  time_units, time_words,
}
import ./kinds { Kind }
import ./labels { is_roman }
import ./periods { counts_time, period_from, start_of_count }
import ./prose { word_set }
import ./references { reference_words }
import ./sentences { Span }
import ./tokens { Token, text_at }

// A phrase that's of some kind, such as "thirty (30) days".
pub data Mention { kind: Kind, span: Span }

pub fn Mention.new(kind: Kind, phrase: [Token]) -> Mention {
  end = phrase[phrase.size - 1].span.end
  Mention { kind, span: Span { start: phrase[0].span.start, end } }
}

// Each number in digits or in words, including the "tenth" of "the tenth business day".
pub fn numbers(tokens: [Token]) -> List<Mention> {
  var found = List<Mention>()
  for at, token in tokens {
    if is_number(token) or counts_time(tokens, at) {
      found.push(Mention { kind: :number, span: token.span })
    }
  }

  found
}

pub fn find(tokens: [Token]) -> List<Mention> {
  var found = List<Mention>(), at = 0
  while at < tokens.size {
    Reading { kind, end, others } = reading_at(tokens, at) else {
      at += 1
      continue
    }

    found.push(Mention(kind, tokens[at..end]))
    found.extend(others)
    at = end
  }

  found
}

// A phrase's kind and where it ends. An amount and a date run together in "$5 thirty days later",
// and 2000 may be a year or a quantity. A filter mustn't hide either, so `others` has those parts
// under the other kind.
data Reading { kind: Kind, end: Int, others: List<Mention> = [] }

// This alone decides a phrase's kind, by the first of these four that fits.
fn reading_at(tokens: [Token], start: Int) -> Reading? {
  if end_of_reference(tokens, start) is some(end) {
    return Reading { kind: :reference, end, others: as_price(tokens, start, end) }
  }

  // It names a time itself, as "30 days" and "May 5" do, and "$5 per month" doesn't.
  Figure { end, has_time, has_money } = try figure_at(tokens, start)
  if has_time and not has_money {
    return Reading { kind: :date, end, others: amounts_in(tokens, start, end) }
  }

  // It surely counts a unit of time that's further on, as the 5 of "5 trading days" does.
  if period_from(tokens, start) is some(period) and not period.is_doubtful {
    return Reading { kind: :date, end: period.end }
  }

  others = dates_in(tokens, start, end) + count_of_time(tokens, start, end)
  Reading { kind: :amount, end, others }
}

// Where a phrase ends

// Reads "Section 4.2(a)", "Exhibit B", or the number that a clause begins with.
fn end_of_reference(tokens: [Token], at: Int) -> Int? {
  next = try tokens.get(at + 1)
  has_label = next.text == "("
    and next.span.meets(tokens[at].span)
    and text_at(tokens, at + 2).bytes is ['a'..='z']
  if at == 0
      and tokens[0].sort == :number
      and not is_date_in_digits(tokens[0].text)
      and (part_at(tokens, 1) is none or counts_time(tokens, 1) or has_label) {
    if tokens[0].text.has('.') or next.text == "." { return 1 }
  }

  is_letter = next.sort == :word and (next.text.size == 1 or is_roman(next.text))
  if not reference_words.has(tokens[at].text) or not (is_letter or next.sort == :number) {
    return none
  }

  var end = at + 2
  while text_at(tokens, end) == "(" and text_at(tokens, end + 2) == ")" { end += 3 }
  end
}

// A run of tokens that can each be part of a figure, such as "five dollars ($5) per month".
data Figure { end: Int, has_time: Bool, has_money: Bool }

fn figure_at(tokens: [Token], start: Int) -> Figure? {
  var parts = List<Part>(), end = start
  for at in start..tokens.size {
    if tokens[at].text == "," and parts.has(:month) and is_year(text_at(tokens, at + 1)) {
      continue
    }

    part = part_at(tokens, at) else break
    if part == :glue and parts.is_empty() { break }
    parts.push(part)
    if part is not :glue | :qualifier { end = at + 1 }
  }

  if end == start { return none }
  phrase = tokens[start..end]
  is_open = phrase.count(it => it.text == "(") > phrase.count(it => it.text == ")")
  if is_open and text_at(tokens, end) == ")" { end += 1 }
  has_time = parts.has(:time) or parts.has(:month) or phrase.any(it => is_date_in_digits(it.text))
  Figure { end, has_time, has_money: parts.has(:money) }
}

// The part that a token can play in a figure. A qualifier or glue only counts before another part.
type Part = number | money | time | month | qualifier | glue

fn part_at(tokens: [Token], at: Int) -> Part? {
  text = tokens[at].text
  if is_number(tokens[at]) { return :number }
  if money_words.has(text) { return :money }
  if time_units.has(text) or time_words.has(text) or counts_time(tokens, at) { return :time }
  if is_in_clock_time(tokens, at) or is_net_terms(tokens, at) { return :time }
  if is_month(tokens, at) { return :month }
  if periods.is_qualifier(text) { return :qualifier }
  if text is "(" | ")" | "-" | "per" { :glue } else { none }
}

// What else a phrase could be

// A cell that says "12.50 each" begins as a clause does.
fn as_price(tokens: [Token], start: Int, end: Int) -> List<Mention> {
  is_price = tokens[start].text.count(".") == 1
    and tokens.get(end) is some(next)
    and next.sort == :word
    and not next.is_capitalized
  if not is_price { return [] }
  count_of_time(tokens, start, end) + [Mention(:amount, tokens[start..end])]
}

// The numbers in a date that aren't surely part of one, such as the 2000 of "2000 units".
fn amounts_in(tokens: [Token], start: Int, end: Int) -> List<Mention> {
  dates = dates_in(tokens, start, end)
  tokens[start..end]
    .filter(it => it.sort == :number and not dates.any(date => date.span.overlaps(it.span)))
    .map(it => Mention { kind: :amount, span: it.span })
}

// The part of an amount that may be counting a unit of time that comes after it.
fn count_of_time(tokens: [Token], start: Int, end: Int) -> List<Mention> {
  // A sum keeps its currency and its number, and whatever else isn't counting.
  is_sum = tokens[start..end].any(it => money_words.has(it.text))
  from = if is_sum { start_of_count(tokens, end, earliest: start + 2) } else { start }
  is_count = tokens[from..end].any(is_number) and period_from(tokens, from) is not none
  if is_count { [Mention(:date, tokens[from..end])] } else { [] }
}

// The parts of a figure that are surely dates or periods.
fn dates_in(tokens: [Token], start: Int, end: Int) -> List<Mention> {
  var dates = List<Mention>()
  for at in start..end {
    (from, to) = date_around(tokens, at) else continue
    dates.push(Mention(:date, tokens[from..to]))
  }

  dates
}

const year_openers = word_set("in until through during since before after year fiscal")

// If the token at `at` shows that there's a date or a period, returns the range of that.
fn date_around(tokens: [Token], at: Int) -> (Int, Int)? {
  text = tokens[at].text
  if tokens[at].sort == :number {
    is_date = if is_year(text) {
      is_only_year(tokens, at) and year_openers.has(text_at(tokens, at - 1))
    } else {
      is_date_in_digits(text)
    }

    return if is_date { (at, at + 1) } else { none }
  }

  if part_at(tokens, at) is not some(:time | :month) { return none }
  from = start_of_count(tokens, at)
  if periods.is_rate(tokens, from) { return none }
  if text == "net" {
    return (at, if may_be_quantity(tokens, at + 1) { at + 1 } else { at + 2 })
  }

  (from, if is_month(tokens, at) { past_day_and_year(tokens, at + 1) } else { at + 1 })
}

// Skips as much of "5th, 2027" as comes after a month's name.
fn past_day_and_year(tokens: [Token], start: Int) -> Int {
  day = text_at(tokens, start).trim_end_chars(ascii_set("stndrh"))
  end = if day.to_int() is some(1..=31) { start + 1 } else { start }
  year = if text_at(tokens, end) == "," { end + 1 } else { end }
  if is_only_year(tokens, year) { year + 1 } else { end }
}

fn is_only_year(tokens: [Token], at: Int) -> Bool {
  is_year(text_at(tokens, at)) and not may_be_quantity(tokens, at)
}

// Whether a number comes before a plural, as in "2000 units".
fn may_be_quantity(tokens: [Token], at: Int) -> Bool {
  next = text_at(tokens, at + 1)
  next.size > 3 and next.ends_with("s") and next != "unless"
}

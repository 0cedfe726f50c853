// Knows the words that figures are made of: numbers, money, and the names of times and dates.
import ./prose { word_set }
import ./tokens { Token, text_at }

pub const number_words = word_set("""
  zero one two three four five six seven eight nine ten eleven twelve thirteen fourteen fifteen
  sixteen seventeen eighteen nineteen twenty thirty forty fifty sixty seventy eighty ninety
  hundred thousand million billion half once twice double triple
  """)
pub const ordinal_words = word_set("""
  first second third fourth fifth sixth seventh eighth ninth tenth eleventh twelfth thirteenth
  fourteenth fifteenth sixteenth seventeenth eighteenth nineteenth twentieth thirtieth fortieth
  fiftieth sixtieth seventieth eightieth ninetieth
  """)
pub const money_words = word_set("""
  $ € £ ¥ % usd eur gbp cad aud dollar dollars euro euros pound pounds cent cents percent
  """)
pub const time_units = word_set("""
  minute minutes hour hours day days week weeks month months quarter quarters year years anniversary
  """)
pub const time_words = word_set("""
  annum hourly daily weekly monthly quarterly yearly annual annually noon midnight
  monday tuesday wednesday thursday friday saturday sunday
  """)
const months = word_set("""
  january february march april june july august september october november december
  jan feb mar apr jun jul aug sep sept oct nov dec
  """)

pub fn is_number(token: Token) -> Bool { token.sort == :number or number_words.has(token.text) }

pub fn is_month(tokens: [Token], at: Int) -> Bool {
  if tokens[at].text != "may" { return months.has(tokens[at].text) }
  around = tokens[max(at - 1, 0)..min(at + 2, tokens.size)]
  tokens[at].is_capitalized and around.any(token => token.sort == :number)
}

const clock_words: List<List<Str>> = [
  ["a", ".", "m"],
  ["p", ".", "m"],
  ["o", "'", "clock"],
  ["am"],
  ["pm"],
]

// Whether it's in the "p.m." of "5 p.m.".
pub fn is_in_clock_time(tokens: [Token], at: Int) -> Bool {
  any start in max(at - 2, 1)..=at {
    is_number(tokens[start - 1]) and clock_words.any(words => {
      at < start + words.size
        and every i in 0..words.size { text_at(tokens, start + i) == words[i] }
    })
  }
}

// "Net 30" gives thirty days to pay.
pub fn is_net_terms(tokens: [Token], at: Int) -> Bool {
  tokens[at].text == "net" and text_at(tokens, at + 1).to_int() is some(1..=180)
}

pub fn is_year(text: Str) -> Bool { text.to_int() is some(1900..=2199) }

pub fn is_ordinal_in_digits(text: Str) -> Bool {
  text[0].is_digit() and ["st", "nd", "rd", "th"].any(end => text.ends_with(end))
}

pub fn is_date_in_digits(text: Str) -> Bool {
  is_ordinal_in_digits(text)
    or is_year(text)
    or text.count("/") == 2
    or text.count("-") == 2
    or text.has(':')
    or (text.count(".") == 2 and text.split('.').any(part => is_year(part)))
    or (text[0].is_digit() and (text.ends_with("am") or text.ends_with("pm")))
}

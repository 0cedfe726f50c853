// Knows the words that make an obligation, negate or govern a figure, and lawyers' stock phrases.
import ./figure_words { is_month }
import ./figures { Mention }
import ./safeguard
import ./tokens { Token, text_at }
import ./kinds

fn phrase_set(phrases: Str) -> Set<Text> {
  Set.of(phrases.split(',').list().map(phrase => Text(phrase.trim())))
}

// A sentence with one of these gives someone a duty or a right.
const binding = phrase_set("""
  shall, must, will, may, can, cannot, should, agree, agrees, undertakes, covenants, warrants,
  represents, guarantees, grants, assigns, waives, retains, owns, required to, obliged to,
  obligated to, entitled to, right to, responsible for, liable
  """)

// These make a duty heavier or lighter.
const qualifying = phrase_set("""
  best efforts, reasonable efforts, commercially reasonable efforts, best endeavours,
  reasonable endeavours, good faith, sole discretion, reasonable discretion, reasonable, reasonably,
  unreasonably, promptly, immediately, material, materially, only, sole, solely, exclusive, gross,
  consent, written, in writing, subject to, provided that, indemnify, defend, hold harmless
  """)

// These say which side of a figure is meant. README.md lists them.
const governing = phrase_set("""
  before, after, within, by, until, from, through, prior to, subsequent to, on or, at least,
  at most, up to, over, under, above, below, in excess of, more than, less than, greater than,
  fewer than, later than, earlier than, greater of, lesser of, later of, earlier of
  """)

const longest_phrase = 3

// Each pair says the same thing, the first in legalese and the second in plain English.
const stock_phrases: List<(Str, Str)> = [
  ("prior to", "before"), ("subsequent to", "after"), ("in the event that", "if"),
  ("pursuant to", "under"), ("in order to", "to"), ("with respect to", "regarding"),
  ("set forth", "stated"), ("set forth", "set out"), ("by reason of", "because of"),
  ("upon", "on"), ("utilize", "use"), ("commence", "begin"), ("commences", "begins"),
  ("furnish", "provide"), ("whilst", "while"), ("amongst", "among"), ("e - mail", "email"),
]

pub fn joined(phrase: [Token]) -> Text { phrase.map(token => token.text).join(" ") }

pub fn is_stock_swap(before: [Token], after: [Token]) -> Bool {
  (gone, come) = (joined(before), joined(after))
  stock_phrases.any(((a, b)) => (gone == a and come == b) or (gone == b and come == a))
}

pub fn is_binding(all: [Token]) -> Bool {
  any at in 0..all.size { end_of_phrase(all, at, binding) is not none }
}

// A verb takes the "not" after it along, so that a change reads as "shall not" to "shall".
pub fn obligations(all: [Token]) -> List<Mention> {
  var found = List<Mention>(), free_from = 0
  for at in 0..all.size {
    if at < free_from or is_month(all, at) { continue }
    end = end_of_phrase(all, at, binding) else end_of_phrase(all, at, qualifying) else continue
    free_from = if text_at(all, end) == "not" { end + 1 } else { end }
    found.push(Mention(:obligation, all[at..free_from]))
  }

  found
}

// The governing words just before each amount or date, such as "no later than", with its kind.
pub fn governing_words(all: [Token], found: [Mention]) -> List<Mention> {
  var mentions = List<Mention>(), free_from = 0
  for at in 0..all.size {
    if at < free_from { continue }
    var end = end_of_phrase(all, if all[at].text is "no" | "not" { at + 1 } else { at }, governing)
      else continue
    while end_of_phrase(all, end, governing) is some(further) { end = further }
    free_from = end
    next = all.get(past_fillers(all, end)) else continue
    for figure in found {
      if figure.kind != :reference and figure.span.start == next.span.start {
        mentions.push(Mention(figure.kind, all[at..end]))
      }
    }
  }

  mentions
}

// Skips what comes before the figure in "the next day", "US$5" and "(a) $5".
fn past_fillers(all: [Token], start: Int) -> Int {
  var at = start
  if text_at(all, at) == "(" and text_at(all, at + 1) is "a" | "i" | "x" { at += 3 }
  while text_at(all, at) is "the" | "a" | "an" | "next" | "following" | "us" { at += 1 }
  at
}

fn end_of_phrase(all: [Token], at: Int, phrases: Set<Text>) -> Int? {
  for end in reverse at + 1..=min(at + longest_phrase, all.size) {
    if phrases.has(joined(all[at..end])) { return end }
  }

  none
}

pub fn negations(all: [Token], kind: kinds.Kind) -> List<Mention> {
  var found = List<Mention>()
  for at, token in all {
    if safeguard.negating_words.has(token.text) {
      found.push(Mention(kind, all[at..at + 1]))
    } else if token.text.ends_with("n")
        and text_at(all, at + 1) == "'"
        and text_at(all, at + 2) == "t" {
      found.push(Mention(kind, all[at..at + 3]))
    }
  }

  found
}

// The words that are one of `others` with a negating prefix, as "irrevocable" is of "revocable".
pub fn opposites(words: [Token], others: [Token]) -> List<Text> {
  prefixes = ["un", "in", "im", "ir", "il", "non", "dis"]
  words.map(word => word.text).filter(word => {
    prefixes.any(
      prefix => word.strip_prefix(prefix) is some(root) and others.any(it => it.text == root)
    )
  })
}

// Finds where a contract defines its terms, and where it uses them.
import ./prose { is_capitalized, single_spaced, word_set }
import ./sentences { Span }
import ./tokens { Token, text_at }

// A formal definition says what a term "means", and may run on past its sentence. Any other is a
// name that's given in passing, and its `scope` is the part of the sentence that it names.
pub data Definition { term: Text, is_formal: Bool, scope: Span }

pub data Use { term: Text, span: Span }

// These are counts of tokens. Anything longer in quotes is a quotation.
const longest_term = 10
const furthest_verb = 6
const furthest_naming = 8

pub fn definitions_in(sentence: Str) -> List<Definition> {
  all = tokens.split(sentence)
  whole = Span { start: 0, end: sentence.size }
  quoted = quotations(all)
  opens_with_term = quoted.first() is some((first, _)) and is_label(all[..first])
  var found = List<Definition>(), start = 0, last_name: Int? = none
  for (open, close) in quoted {
    term = without_article(written(sentence, all[open + 1..close]))
    is_subject = opens_with_term and not all[..open].any(is_explaining)
    if is_explained(all[close + 1..], is_subject) {
      found.push(Definition { term, is_formal: true, scope: whole })
    } else if is_capitalized(term) and is_naming(all[..open]) {
      if last_name is some(last) and not shares_parentheses(all, last, open) {
        start = all[last].span.end
      }

      from = if is_gathering(all[..open]) { 0 } else { start }
      end = if is_continued(all[close..]) { sentence.size } else { all[close].span.end }
      found.push(Definition { term, is_formal: false, scope: Span { start: from, end } })
      last_name = close
    }
  }

  if not found.any(it => it.is_formal) and unquoted_term(sentence, all) is some(term) {
    found.push(Definition { term, is_formal: true, scope: whole })
  }

  found
}

// The terms that stand by themselves in `above`, if `below` says what they mean. A table of
// definitions has them so, and may leave out the verb.
pub fn explained_below(above: Str, below: Str) -> List<Text> {
  (head, rest) = (tokens.split(above.trim()), tokens.split(below))
  is_quoted = quotations(head) == [(0, head.size - 1)]
  goes_on = rest.first_where(it => it.sort != :mark) is some(first) and not first.is_capitalized
  if not (find_verb(rest) == some(0) or (is_quoted and goes_on)) { return [] }
  definitions_in("{above} means").filter(it => it.is_formal).map(it => it.term)
}

// The positions of each pair of quotation marks that's short enough to hold a term.
fn quotations(all: [Token]) -> List<(Int, Int)> {
  var pairs = List<(Int, Int)>(), opened: Int? = none
  for at, token in all {
    if token.text is not "\"" | "'" { continue }
    follows_word =
      at > 0 and all[at - 1].span.meets(token.span) and all[at - 1].text is not "(" | "[" | "*"
    is_in_word =
      all.get(at + 1) is some(next) and next.sort == :word and next.span.meets(token.span)
    if not follows_word {
      opened = at
    } else if opened is some(open) and all[open].text == token.text and not is_in_word {
      if 1 <= at - open - 1 <= longest_term { pairs.push((open, at)) }
      opened = none
    }
  }

  pairs
}

// Whether there's at most a clause's number or an item's label, and "the term".
fn is_label(opening: [Token]) -> Bool {
  after_label = opening.find_last_where(it => it.text is ")" | ".") else 0
  opening[after_label..].all(it => it.sort != :word or it.text is "the" | "term" | "terms")
}

// A term that opens its sentence can be far from its verb, as in "“Debt”, of any person at any
// time, means".
fn is_explained(rest: [Token], is_subject: Bool) -> Bool {
  if text_at(rest, 0) is "includes" | "refers" | ":" { return true }
  if text_at(rest, 0) == "shall" and text_at(rest, 1) is "include" | "refer" { return true }
  verb = rest.find_where(is_explaining) else return false

  // In "by any means", the word is a noun.
  is_noun = rest[max(verb - furthest_verb, 0)..verb].any(token => token.text == "by")
  (is_subject or verb < furthest_verb) and not is_noun
}

fn is_explaining(token: Token) -> Bool {
  token.text is "means" | "mean" | "meaning" | "meanings" | "defined"
}

// Whether a quotation that comes next is in parentheses, or after words such as "referred to as".
fn is_naming(earlier: [Token]) -> Bool {
  nearest = earlier[max(earlier.size - furthest_naming, 0)..]
  open_parenthesis(earlier) is not none
    or nearest.any(token => token.text is "hereinafter" | "referred" | "called")
}

// Whether the tokens at `first` and `second` are in one pair, as in (the “Company” or “Acme”).
fn shares_parentheses(all: [Token], first: Int, second: Int) -> Bool {
  open_parenthesis(all[..second]) is some(at) and at < first
}

fn open_parenthesis(earlier: [Token]) -> Int? {
  at = try earlier.find_last_where(token => token.text is "(" | ")")
  if earlier[at].text == "(" { at } else { none }
}

// A name such as (together, the “Parties”) stands for all that has come before it.
fn is_gathering(earlier: [Token]) -> Bool {
  inside = earlier[open_parenthesis(earlier) else max(earlier.size - furthest_naming, 0)..]
  inside.any(is_gathering_word)
}

fn is_gathering_word(token: Token) -> Bool { token.text is "together" | "collectively" }

const measuring = word_set("""
  of equal amount amounting exceed exceeding beginning commencing starting ending expiring
  """)

// Whether the sentence goes on to say how much was named, as in: a fee (the “Fee”) of $5. It may
// also go on to list it, with a colon and a label.
fn is_continued(rest: [Token]) -> Bool {
  end = rest.find_where(token => token.text == ")") else 0
  next = rest[end + 1..min(end + 4, rest.size)]
  next.any(token => measuring.has(token.text))
    or next.map(token => token.text[..]) is [":" | "-", "(", "a" | "i" | "1"]
}

// The parentheses that end a sentence. `rest` is the sentence without them, and `gathering` has
// those of their names that come with "together" or "collectively".
pub data Closing { rest: Text, names: List<Text>, gathering: List<Text> }

pub fn closing_of(sentence: Str) -> Closing? {
  (_, some(ending)) = sentence.cut_last(')') else return none
  if tokens.split(ending).any(it => it.sort != :mark and it.text is not "and" | "or") {
    return none
  }

  var start = sentence.size - ending.size - 1, depth = 1
  while depth > 0 {
    start -= 1
    if start < 0 { return none }
    if sentence[start] == ')' { depth += 1 }
    if sentence[start] == '(' { depth -= 1 }
  }

  inside = sentence[start..sentence.size - ending.size]
  found = definitions_in(inside)
  word = tokens.split(inside).first_where(is_gathering_word)
  gathering =
    found.filter(it => word is some(first) and (found.size == 1 or first.span.end <= it.scope.end))
  Closing {
    rest: "{sentence[..start].trim_end()}{ending}",
    names: found.map(it => it.term),
    gathering: gathering.map(it => it.term),
  }
}

// Where "means", "shall mean" or "has the meaning" begins.
fn find_verb(all: [Token]) -> Int? {
  for at, token in all {
    (verb, is_defining) = match token.text {
      "means" => (at, true)
      "mean" => (at, text_at(all, at - 1) == "shall")
      "meaning" => (at - 2, text_at(all, at - 2) is "has" | "have")
      else => continue
    }

    if is_defining {
      return if text_at(all, verb - 1) == "shall" { verb - 1 } else { verb }
    }
  }

  none
}

// Some contracts set a term in bold and leave out the quotes, as in "Business Day means".
fn unquoted_term(sentence: Str, all: [Token]) -> Text? {
  verb = try find_verb(all)
  label_end = all[..verb].find_last_where(token => token.text == ")") else 0
  words = all[label_end..verb].filter(token => token.sort == :word)
  if not (1 <= words.size <= longest_term) or words[0].text is "this" | "that" | "it" | "by" {
    return none
  }

  is_titled = words.all(it => it.is_capitalized or is_small(it))
    and words[0].is_capitalized
    and words[words.size - 1].is_capitalized
  if is_titled { written(sentence, words) } else { none }
}

fn is_small(token: Token) -> Bool { token.text is "of" | "and" | "for" | "in" | "to" | "the" }

// British drafters write (“the Seller”).
fn without_article(take term: Text) -> Text {
  if term.strip_prefix("the ") is some(rest) and is_capitalized(rest) { Text(rest) } else { term }
}

// American drafters put a comma or a period inside the quotes, and it's no part of the term.
fn written(sentence: Str, phrase: [Token]) -> Text {
  text = sentence[phrase[0].span.start..phrase[phrase.size - 1].span.end]
  single_spaced(text.trim_suffix(",").trim_suffix("."))
}

// The defined terms, each under a key that its plural shares.
pub type Glossary { terms: Map<Text, Text> = Map(), first_words: Set<Text> = Set() }

pub fn Glossary.new(terms: [Text]) -> Glossary {
  var glossary = Glossary {}
  for term in terms {
    phrase = tokens.split(term)
    if phrase.is_empty() { continue }
    _ = glossary.terms.get_or_insert(key_of(phrase), term)
    glossary.first_words.add(stem(phrase[0].text))
  }

  glossary
}

// The name that a term is listed by, which is the same for "Fee" and "Fees".
pub fn Glossary.name_of(self, term: Str) -> Text {
  @terms.get(key_of(tokens.split(term))) else term
}

// The longest term wins, so "Customer Data" isn't also a use of "Customer".
pub fn Glossary.uses_in(self, all: [Token]) -> List<Use> {
  var found = List<Use>(), free_from = 0
  for at, first in all {
    if at < free_from or not @first_words.has(stem(first.text)) { continue }
    for end in reverse at + 1..=min(at + longest_term, all.size) {
      // A term that's defined in lower case gets capitals at the start of a sentence.
      key = key_of(all[at..end])
      term = @terms.get(key) else @terms.get(key.replace(" ^", " ")) else continue
      found.push(Use { term, span: Span { start: first.span.start, end: all[end - 1].span.end } })
      free_from = end
      break
    }
  }

  found
}

// A capital is what tells the term "Services" from the ordinary word, so the key keeps that.
fn key_of(phrase: [Token]) -> Text {
  var key = ""
  for token in phrase {
    // "Statement of Work" has to match in a clause that's all in capitals.
    key.add(if token.is_capitalized and not is_small(token) { " ^" } else { " " })
    key.add(stem(token.text))
  }

  key
}

// This only has to give a word and its plural the same answer, as with "loss" and "losses".
fn stem(word: Str) -> Text {
  if (word.strip_suffix("ies") else word.strip_suffix("ie")) is some(start) { return "{start}y" }
  keeps_its_s = word.ends_with("ss") or word is "gas" | "bias" | "alias" | "lens"
  root = (if keeps_its_s { word } else { word.trim_suffix("s") }).trim_suffix("e")

  // "Bonus" has lost its s, as "SKUs" has to, so "bonuses" loses it too.
  if root.size > 2 and root.ends_with("us") { root.trim_suffix("s") } else { root }
}

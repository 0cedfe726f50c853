// Reads a cross-reference through all of its labels, as in "Sections 4(a), (d) and 5", since the
// marks between them say which provisions are meant.
import ./exhibits
import ./labels { is_roman }
import ./prose { word_set }
import ./sentences { Excerpt, Span }
import ./tokens { Token, text_at }

pub const reference_words = word_set("""
  § section sections clause clauses article articles paragraph paragraphs {exhibits.citing_words()}
  """)

// `form` has its marks, and says which of its labels have capitals.
data Reference { span: Span, form: List<Text> }

// Whether `alternative` would give a reference here other marks, or a label other capitals.
pub fn is_altered(excerpt: Excerpt, alternative: Str) -> Bool {
  forms = beside(excerpt).map(it => it.form)
  if forms.is_empty() { return false }
  others = beside(excerpt.replaced_by(alternative)).map(it => it.form)
  not others.is_empty() and forms != others
}

// The references that a change is in or borders.
pub fn around(excerpt: Excerpt) -> List<Text> {
  beside(excerpt).map(it => Text(excerpt.sentence[it.span.start..it.span.end]))
}

fn beside(excerpt: Excerpt) -> List<Reference> {
  all = tokens.split(excerpt.sentence).filter(it => it.text != "\n")
  var found = List<Reference>(), free_from = 0
  for at in 0..all.size {
    if at < free_from { continue }
    free_from = end_of_reference(all, at) else continue
    span = Span { start: all[at].span.start, end: all[free_from - 1].span.end }
    if span.meets(excerpt.span) {
      found.push(Reference { span, form: form_of(all[at..free_from]) })
    }
  }

  found
}

fn form_of(phrase: [Token]) -> List<Text> {
  phrase
    .filter(it => not is_name(it.text) and not is_linking_word(it.text))
    .map(it => if it.sort == :mark {
      it.text
    } else {
      Text(if it.is_capitalized { "A" } else { "a" })
    })
}

fn is_name(word: Str) -> Bool { reference_words.has(word.trim_prefix("sub")) }

fn is_linking_word(word: Str) -> Bool { word is "and" | "or" | "through" | "to" }

// It begins with a word such as "Section", or with a number and a label, as "4.1(a)" does.
fn end_of_reference(all: [Token], at: Int) -> Int? {
  name = all[at].text
  has_label =
    all[at].sort == :number and all.get(at + 1) is some(next) and next.span.meets(all[at].span)
  var end = try if is_name(name) {
    end_of_label(all, at + 1, true)
  } else if has_label {
    end_of_label(all, at, false)
  } else {
    none
  }

  // The 30 of "Section 4, 30 days" is no label, as the 7 of "Sections 4, 7" is.
  is_plural = name.ends_with("s") or name == "addenda" or text_at(all, at - 1) == "§"
  loop {
    var next = end
    while text_at(all, next) is "," | ";" | "-" or is_linking_word(text_at(all, next)) { next += 1 }
    may_be_bare = next > end and (is_plural or all[next - 1].text == "-")
    end = end_of_label(all, next, may_be_bare) else return end
  }
}

// Reads "4(a)(i)" or "(d)". A bare label, such as "4" or "B", has no parentheses.
fn end_of_label(all: [Token], at: Int, may_be_bare: Bool) -> Int? {
  first = try all.get(at)
  has_stem = first.sort == :number or (may_be_bare and is_letters(first))
  start = if has_stem { at + 1 } else { at }
  var end = start
  while text_at(all, end) == "(" and text_at(all, end + 2) == ")" and is_inner_label(all[end + 1]) {
    end += 3
  }

  if end > start or (has_stem and may_be_bare) { end } else { none }
}

fn is_letters(token: Token) -> Bool {
  token.sort == :word and (token.text.size == 1 or is_roman(token.text))
}

fn is_inner_label(token: Token) -> Bool {
  token.sort != :mark and (token.text.size <= 2 or is_roman(token.text))
}

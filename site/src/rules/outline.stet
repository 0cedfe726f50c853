// Works out a contract's clauses from its numbers and headings.
import ./figures { is_roman }
import ./redline { Paragraph, Piece, text_of }
import ./terms { is_capitalized }

// `article` is the id of the top-level clause that this one is under, or else its own.
pub data Clause { key id: Int, article: Int, number: Text, title: Text, blocks: List<Block> = [] }

// A paragraph. If it's in a list, `item` is its letter, such as "(a)".
pub data Block { item: Text, pieces: List<Piece>, is_contents: Bool }

pub fn Clause.name(self, item: Str = "") -> Text { "{@number}{item} {@title}".trim() }

// An annex is an exhibit or a schedule, in which the numbers may start again.
type Level = annex | heading | article | section | item
data Label { level: Level, number: Text, rest: Text }

const longest_title = 8
const preamble = "Preamble"

pub fn clauses_of(paragraphs: [Paragraph]) -> List<Clause> {
  filled = paragraphs.filter(it => it.has_changes() or not wording(it).is_empty())
  labels = labels_of(filled)
  has_outline = labels.any(label => label is some(it) and it.level != :item)
  var clauses = List<Clause>(), annex = "", paragraph_count = 0
  for at, paragraph in filled {
    id = clauses.size
    if labels[at] is some(label) and label.level != :item {
      is_nested = label.level == :section or (label.level == :article and not annex.is_empty())
      number = if is_nested { "{annex}{label.number}" } else { label.number }
      article = if is_nested { article_over(number, clauses) else id } else { id }
      if label.level == :annex { annex = "{label.number}, " }
      title = if label.level == :heading { label.rest } else { title_of(label.rest) }
      clauses.push(Clause { id, article, number, title })
    } else if not has_outline and not paragraph.is_contents {
      paragraph_count += 1
      clauses.push(Clause { id, article: id, number: "Paragraph {paragraph_count}", title: "" })
    } else if clauses.is_empty() {
      clauses.push(Clause { id, article: id, number: preamble, title: "" })
    }

    item = if labels[at] is some(label) and label.level == :item { label.number } else { "" }
    block = Block { item, pieces: paragraph.pieces, is_contents: paragraph.is_contents }
    clauses[clauses.size - 1].blocks.push(block)
  }

  clauses
}

// 9.2 belongs under 9, or failing that under the latest article that isn't numbered in digits.
fn article_over(number: Str, earlier: [Clause]) -> Int? {
  if earlier.last_where(it => it.number == number.cut('.').0) is some(it) { return it.article }
  latest = try earlier.last_where(it => it.article == it.id)
  if is_clause_number(latest.number) or latest.number == preamble { none } else { latest.id }
}

// Each paragraph's label, unless it only looks like one where it stands.
fn labels_of(paragraphs: [Paragraph]) -> List<Label?> {
  var labels = paragraphs.map(it => if it.is_contents { none } else { label_of(it) })

  // A heading at the very top is the contract's title, which belongs to its preamble.
  if paragraphs.find_where(it => not it.is_contents) is some(top)
      and labels[top]?.level == some(:heading) {
    labels[top] = none
  }

  labels
}

// A clause goes by its new number, unless it has been deleted.
fn wording(paragraph: Paragraph) -> Text {
  after = text_of(paragraph.pieces, :after)
  text = if after.is_blank() { text_of(paragraph.pieces, :before) } else { after }
  text.replace("\u{a0}", " ").trim()
}

fn label_of(paragraph: Paragraph) -> Label? {
  text = wording(paragraph)
  if numbered_label("{paragraph.label} {text}") is some(label) { return label }
  is_shouted = is_capitalized(text) and text == text.upper_ascii() and is_short(text)
  is_heading = not text.is_empty() and (paragraph.is_heading or is_shouted)
  if is_heading { Label { level: :heading, number: "", rest: text } } else { none }
}

pub fn is_numbered(text: Str) -> Bool { numbered_label(text) is not none }

fn numbered_label(text: Str) -> Label? {
  words = text.words().list()
  first = try words.first()
  if is_item(first) { return Label { level: :item, number: first, rest: "" } }
  keyword = first.lower_ascii()
  is_annex = keyword is "exhibit" | "schedule" | "annex" | "appendix"
  has_keyword = is_annex or keyword is "article" | "section" | "clause"
  written = try words.get(if has_keyword { 1 } else { 0 })
  number = written.trim_end_chars(ascii_set(".:"))
  rest =
    words[if has_keyword { 2 } else { 1 }..].filter(word => word is not "-" | "–" | "—").join(" ")

  // "Section 4 applies" and "30 Main Street" only look like the start of a clause.
  if not written.has('.') and not has_keyword and rest != rest.upper_ascii() { return none }
  if has_keyword and rest.get(0) is some('a'..='z') { return none }
  if is_annex {
    return Label { level: :annex, number: "{first} {number}", rest }
  }

  if not is_clause_number(number) and not (has_keyword and is_roman(number)) { return none }
  Label { level: if number.has('.') { :section } else { :article }, number, rest }
}

fn is_clause_number(text: Str) -> Bool {
  text.split('.').all(part => part.size <= 3 and part.parse_digits(10) is not none)
}

fn is_item(word: Str) -> Bool {
  if word == "•" { return true }
  if word.strip_suffix(".") is some(letter) { return letter.size == 1 and letter[0] is 'a'..='z' }
  inside = (word.strip_suffix(")") else return false).trim_prefix("(")
  1 <= inside.size <= 2 or is_roman(inside)
}

// Returns the caption that a clause begins with, or the term that it defines, or "".
fn title_of(text: Str) -> Text {
  caption = text.cut_text(". ").0
  if terms.definitions_in(caption).first_where(it => it.is_formal) is some(it) { return it.term }
  if not is_short(caption) { return "" }
  words = caption.words().list()
  is_sentence = words.size > 2
    and (caption.size < text.size or text.ends_with(".") or text.ends_with(":"))
    and words.any(word => not is_capitalized(word) and not is_small_word(word))
  if is_sentence { "" } else { caption.trim_suffix(".") }
}

fn is_small_word(word: Str) -> Bool {
  word is "a" | "and" | "by" | "for" | "in" | "of" | "on" | "or" | "the" | "to" | "with" | "&"
}

fn is_short(text: Str) -> Bool { text.words().list().size <= longest_title }

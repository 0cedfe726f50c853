// Works out a contract's clauses from its numbers and headings.
import ./blocks { Block, Role }
import ./captions { has_verb, is_short, looks_like_heading }
import ./digit_lists { DigitLists }
import ./labels { Label, is_clause_number, number_of }
import ./prose { has_no_lower_case, is_capitalized, with_plain_spaces }
import ./redline { Paragraph, is_deleted }
import ./run_on { Link }

pub data Clause {
  key id: Int,
  // The ids of all the clauses that it's under, in order.
  within: List<Int> = [],
  number: Text,
  title: Text,
  // What goes before a number that's within it, such as "Exhibit A, ", or "".
  annex: Text = "",
  blocks: List<Block> = [],
}

// An item such as 3.1.2 has a number of its own, which takes the place of the clause's.
pub fn Clause.name(self, item: Str = "", item_number: Text? = none) -> Text {
  number = item_number.map(it => "{@annex}{it}") else @number
  "{number}{item} {@title}".trim()
}

// The part that a paragraph plays, with its label if it's a head.
type Part = head(Label) | other(Role)

const preamble = "Preamble"

pub fn clauses_of(paragraphs: [Paragraph]) -> List<Clause> {
  var filled = without_blanks(paragraphs).flat_map(it => with_joined_head(it))
  links = run_on.links_of(filled)
  body_size = filled.find_where(it => it.is_part_name) else filled.size
  var parts = parts_of(filled[..body_size], links) + filled[body_size..].map(part_past_body)
  join_run_ons(edit filled, edit parts, links)
  has_outline = parts[..body_size].any(part => part is :head(_))
  var clauses = List<Clause>(), annex = "", exhibit: Int? = none, paragraph_count = 0
  for at, paragraph in filled {
    id = clauses.size
    role: Role = if parts[at] is :other(it) { it } else { :head }
    if role != :head and paragraph.pieces.is_empty() { continue }
    if parts[at] is :head(label) {
      is_nested = label.level == :section or (label.level == :article and not annex.is_empty())
      number = if is_nested { "{annex}{label.number}" } else { label.number }
      within: List<Int> = if is_nested { clauses_over(label, exhibit, clauses) } else { [] }
      if label.level == :annex {
        annex = "{label.number}, "
        exhibit = id
      }

      clauses.push(Clause { id, within, number, title: label.title(), annex })
    } else if not has_outline and role != :contents and at < body_size {
      paragraph_count += 1
      clauses.push(Clause { id, number: "Paragraph {paragraph_count}", title: "" })
    } else if clauses.is_empty() {
      clauses.push(Clause { id, number: preamble, title: "" })
    }

    clauses[clauses.size - 1].blocks.push(Block(paragraph, role))
  }

  clauses
}

// Moves the words of each paragraph that only carries on a sentence up to where that began.
fn join_run_ons(edit paragraphs: [Paragraph], edit parts: [Part], links: [Link]) {
  for is_boxed in [false, true] {
    var start = 0
    for at in 0..paragraphs.size {
      if paragraphs[at].is_boxed != is_boxed { continue }
      if links[at] == :apart or parts[at] != :other(:body) {
        start = at
        continue
      }

      below = replace(edit paragraphs[at], Paragraph {})
      paragraphs[start].run_into(below)

      // "2.1 Seller shall" is no title if its sentence goes on.
      if edit parts[start] is :head(label) and has_verb(label.rest) {
        label.rest.add(" {below.wording()}")
      }
    }
  }
}

// A footnote or a page's footer has no clauses, whatever numbers are in it.
fn part_past_body(paragraph: Paragraph) -> Part {
  if not paragraph.is_part_name { return :other(:body) }
  :head(Label { level: :heading, number: "", rest: paragraph.wording() })
}

// A blank paragraph leaves its changes to the one above, or at the very top, to the one below.
fn without_blanks(paragraphs: [Paragraph]) -> List<Paragraph> {
  var filled = List<Paragraph>(), top = Paragraph {}
  for paragraph in paragraphs {
    if paragraph.has_changed_text() or not paragraph.wording().is_empty() {
      filled.push(paragraph)
    } else if filled.is_empty() {
      top.take_asides(paragraph)
      top.take_breaks(paragraph)
    } else {
      filled[filled.size - 1].take_asides(paragraph)
      above = filled.find_last_where(it => it.is_boxed == paragraph.is_boxed) else continue
      filled[above].take_breaks(paragraph)
    }
  }

  for piece in top.breaks() { top.add_aside(piece) }
  if top.asides.is_empty() { return filled }
  if filled.is_empty() { filled.push(Paragraph { pieces: [:kept(" ")] }) }
  top.asides.extend(filled[0].asides)
  filled[0].asides = top.asides
  filled
}

// Plain text can have joined "ATTACHMENT 1" to a long line above it. The words stay there, so a
// paragraph with no words is added to carry the label.
fn with_joined_head(paragraph: Paragraph) -> List<Paragraph> {
  line = with_plain_spaces(paragraph.last_line).trim()
  label = labels.joinable_label(line.words().list()) else return [paragraph]
  ends_sentence = not label.is_numeral and line[line.size - 1] is '.' | ',' | ';' | ':'
  if ends_sentence { [paragraph] } else { [paragraph, Paragraph { label: line }] }
}

// 9.2.1 belongs under the latest 9 and 9.2, and whatever those are under. An exhibit's numbers are
// its own, so in one, nothing before its name counts.
fn clauses_over(label: Label, exhibit: Int?, earlier: [Clause]) -> List<Int> {
  (own, parts) = (earlier[(exhibit else 0)..], label.number.split('.').list())
  var over = List.filled_by(parts.size - 1, at => {
    stem = parts[..at + 1].join(".")
    own.last_where(it => it.bare_number() == stem)?.id
  })

  if over.first() is not some(some(_)) { over.push(article_over(label, own)) }
  over.push(exhibit)
  ids = over.filter_map(it => it).flat_map(id => earlier[id].within + [id])
  Map.of(ids, id => (id, true)).keys().sorted()
}

fn Clause.bare_number(self) -> Str { @number.trim_prefix(@annex) }

// With no 9 above it, 9.2 belongs under the latest article, unless that's numbered in digits.
fn article_over(label: Label, earlier: [Clause]) -> Int? {
  latest = try earlier.last_where(it => {
    it.within.is_empty() or (label.level == :section and not is_clause_number(it.bare_number()))
  })

  if is_clause_number(latest.number) or latest.number == preamble { none } else { latest.id }
}

fn parts_of(paragraphs: [Paragraph], links: [Link]) -> List<Part> {
  numbers = paragraphs.map(it => if it.is_contents { none } else { number_of(it) })

  // A heading at the very top is the contract's title, which belongs to its preamble.
  top = paragraphs.find_where(it => not it.is_contents)
  var parts = List<Part>(), progress = Progress {}, in_digits = DigitLists(""), head: Int? = none
  for at, paragraph in paragraphs {
    progress.enter(paragraph.tables, numbers[at])
    if links[at] == :mid_sentence {
      parts.push(:other(:body))
      continue
    }

    is_held = progress.held_table is not none
    if not paragraph.is_contents and in_digits.add(paragraphs, at, head, is_held) {
      parts.push(:other(:item_in_digits))
      continue
    }

    if numbers[at] is some(it) and not it.path.is_empty() and it.number == progress.number {
      parts.push(:other(:item_in_full))
      continue
    }

    start: Label? = match numbers[at] {
      _ if paragraph.is_contents or is_held => none
      some(label) if label.level == :item => none
      some(label) if top == at and label.number.upper_ascii() == "ADDENDUM TO" => none
      some(label) if progress.admits(label, paragraphs[at..], numbers[at + 1..]) => copy label
      else => if top == at { none } else { heading_of(paragraph, progress.is_numbered) }
    }

    if start is some(label) {
      progress.begin(label)
      in_digits = DigitLists(label.number)
      head = at
      parts.push(:head(label))
    } else {
      parts.push(:other(if paragraph.is_contents { :contents } else { :body }))
    }
  }

  for at in 0..parts.size { take_title(edit parts[at..], paragraphs[at..]) }
  parts
}

// If the first paragraph is an article's number or an exhibit's name alone, finds its title.
fn take_title(edit parts: [Part], paragraphs: [Paragraph]) {
  :head(label) = copy parts[0] else return
  if label.level is not :article | :annex or not label.rest.is_empty() { return }
  for at in 1..parts.size {
    if parts[at] != :other(:body) or not is_title_of(paragraphs[0], paragraphs[at]) { return }
    parts[0] = :head(Label { ..label, title_below: paragraphs[at].wording() })
    parts[at] = :other(:title)

    // A title that was deleted may have been replaced.
    if is_deleted(paragraphs[0].pieces) or not is_deleted(paragraphs[at].pieces) { return }
  }
}

fn is_title_of(head: Paragraph, line: Paragraph) -> Bool {
  text = line.wording()
  is_listed = line.nesting is not none or number_of(line)?.level == some(:item)
  looks_like_heading(text) and not is_listed and line.tables == head.tables
}

// What the paragraphs so far say about the next one.
type Progress {
  // A numbered clause or an exhibit has begun.
  is_numbered: Bool = false,
  // Only figures in this table, such as "97.5", have said so, and they say nothing past its end.
  figures_table: Int? = none,
  is_in_annex: Bool = false,
  is_under_heading: Bool = false,
  number: Text = "",
  // The 3 of clause 3.1.
  article: Int = 0,
  // The value of the latest article's number that's in Roman numerals or in words.
  worded_article: Int = 0,
  tables: List<Int> = [],
  // The open table that belongs wholly to a clause. Any other may be laying out the contract.
  held_table: Int? = none,
}

fn Progress.enter(edit self, tables: [Int], number: Label?) {
  follows_layout = @held_table is none and @tables.any(id => not tables.has(id))
  opened = tables.first_where(id => not @tables.has(id))
  if @figures_table is some(id) and not tables.has(id) { self = Progress {} }
  if @held_table is some(id) and not tables.has(id) { @held_table = none }
  @tables = copy tables

  is_between_clauses = follows_layout or (@is_under_heading and not @is_in_annex)
  opens_clause = number is some(it) and it.level != :item and not it.is_figure
  if @is_numbered and @held_table is none and not (is_between_clauses and opens_clause) {
    @held_table = opened
  }
}

fn Progress.begin(edit self, label: Label) {
  @number = label.number
  @is_under_heading = label.level == :heading
  if @is_under_heading { return }
  if not label.is_figure {
    @figures_table = none
  } else if not @is_numbered {
    @figures_table = @tables.first()
  }

  @is_numbered = true
  @is_in_annex = @is_in_annex or label.level == :annex
  @article = label.article() else 0
  @worded_article = if label.level == :annex { 0 } else { label.worded() else @worded_article }
}

// Whether the first paragraph's number is a clause's. Lower case shows that those of "Section 4
// applies" and "30 Main Street" aren't, but in capitals that takes other signs.
fn Progress.admits(self, label: Label, paragraphs: [Paragraph], later: [Label?]) -> Bool {
  if label.is_numeral { return @admits_numeral(label, paragraphs, later) }
  paragraph = paragraphs[0]
  text = paragraph.wording()
  if paragraph.is_heading or not paragraph.label.is_empty() or not has_no_lower_case(text) {
    return true
  }

  words = text.words().list()
  if words[0].to_int() is some(number) {
    if text.ends_with(".") and has_verb(text.cut_text(". ").0) { return false }

    if number - @article is 0 | 1 or (not @is_numbered and number < 10) { return true }
    for found in later {
      next = found else continue
      step = (next.article() else continue) - number
      return step == 1 or (step == 0 and next.level == :section)
    }

    return false
  }

  // This is the shape of "SECTION 2 DOES NOT APPLY.", and not of "SECTION 2. MAY PRICES."
  [keyword, name, next_word, ..] = words else return true
  not (text.ends_with(".")
    and is_capitalized(keyword)
    and not (name.ends_with(".") or name.ends_with(":"))
    and (has_verb(next_word.trim_suffix(".")) or next_word is "OF" | "ABOVE" | "BELOW" | "HEREOF"))
}

// A numeral needs a caption, and mustn't be one that Word gives to an item in an inner list.
fn Progress.admits_numeral(self, label: Label, paragraphs: [Paragraph], later: [Label?]) -> Bool {
  paragraph = paragraphs[0]
  if not paragraph.label.is_empty() and (paragraph.nesting?.depth else 0) > 0 { return false }
  has_title = paragraphs.get(1) is some(next) and is_title_of(paragraph, next)
  if label.rest.is_empty() and not has_title { return false }
  if not label.may_be_letter() { return true }

  value = label.worded() else return false
  if value == @worded_article { return false }
  if value > 1 and value == @worded_article + 1 { return true }
  for found in later {
    next = found else continue
    if next.level == :annex { break }
    if next.level == :section and not next.is_figure { return next.article() == value }
    if next.worded() is some(other) and not next.may_be_letter() { return other == value + 1 }
  }

  false
}

fn heading_of(paragraph: Paragraph, needs_style: Bool) -> Label? {
  text = paragraph.wording()
  is_shouted = is_capitalized(text) and has_no_lower_case(text) and is_short(text)
  is_heading = not text.is_empty() and (paragraph.is_heading or (is_shouted and not needs_style))
  if is_heading { Label { level: :heading, number: "", rest: text } } else { none }
}

// Works out a contract's clauses from its numbers and headings.
import ./captions { has_verb, is_only_caption, is_short, looks_like_heading, title_of }
import ./digit_lists { DigitLists }
import ./exhibits { Exhibit }
import ./figures { is_roman }
import ./prose {
  begins_with_a_to_z, has_no_lower_case, is_capitalized, is_in_capitals, with_plain_spaces,
}
import ./redline { Paragraph, Side, is_deleted, text_of }
import ./run_in
import ./run_on { Link }

pub data Clause {
  key id: Int,
  // The ids of all the clauses that it's under, in order.
  within: List<Int> = [],
  number: Text,
  title: Text,
  // What goes before a number that's within it, such as "Exhibit A, ", or "".
  annex: Text = "",
  blocks: List<Block> = [],
}

pub data Block { paragraph: Paragraph, role: Role }

// A head starts its clause, and may leave its title to the next paragraph. An item in full repeats
// its clause's number, as "4.2(b)" does.
pub type Role = head | title | item_in_digits | item_in_full | body | contents

pub const bullet = "•"

fn Block.text(self, side: Side) -> Text {
  with_plain_spaces("{@paragraph.label} {text_of(@paragraph.pieces, side)}")
}

// The labels of the item that a head goes on to after its number or caption.
pub fn Block.run_in_labels(self, side: Side) -> List<Text> {
  if @role != :head { return [] }
  text = @text(side)
  label = label_of(text) else Label { level: :heading, number: "", rest: text }
  label.run_in()?.labels else []
}

// The labels of an item that's written in full, as "4.2(a)(i)" is, apart from its clause's number.
pub fn Block.path(self, side: Side) -> List<Text> {
  if @role is not :head | :item_in_digits | :item_in_full { return [] }
  label = label_of(@text(side)) else return []
  if @role == :item_in_digits and not label.path.is_empty() {
    [label.number] + label.path
  } else {
    label.path
  }
}

// The labels that come straight after its own, as the "(i)" of "(a) (i) Seller" does.
pub fn Block.inner_labels(self, side: Side) -> List<Text> {
  if @item(side).is_empty() { return [] }
  run_in.first_labels(@text(side).words().list()[1..])
}

// How many bytes at the start of its text are a number and a caption.
pub fn Block.caption_size(self, side: Side) -> Int {
  text = text_of(@paragraph.pieces, side)
  is_heading = (@paragraph.is_heading and is_short(text))
    or (@role == :body and looks_like_heading(text.trim()))
  if @role is :title | :contents or (is_heading and not has_verb(text)) { return text.size }
  title = @title(side)
  if not is_only_caption(title) { return 0 }
  var rest = text[..]
  for word in title.words() { rest = rest.cut_text(word).1 else return 0 }
  text.size - rest.trim_start_chars(ascii_set(".:")).size
}

// An item has one only if a sentence comes after it, since "(a) All Affiliates." may be all of it.
fn Block.title(self, side: Side) -> Text {
  text = @text(side).trim()
  if @item(side).is_empty() {
    return if @role == :head { label_of(text)?.title() else text } else { "" }
  }

  (opening, some(_)) = (text.cut(' ').1 else "").cut_text(". ") else return ""
  opening.trim()
}

// Whether it's no item, and begins in lower case, as "but excludes taxes" does after a list.
pub fn Block.goes_on(self) -> Bool {
  @role == :body
    and @paragraph.nesting is none
    and Side.all.any(side => @item(side).is_empty() and begins_with_a_to_z(@text(side).trim()))
}

// Its label as an item in a list, such as "(a)", or "".
pub fn Block.item(self, side: Side) -> Text {
  if @path(side).last() is some(label) { return label }
  if @role is not :body | :item_in_digits { return "" }
  text = @text(side)
  first = text.trim_start().cut_in(ascii_set(" \t\r\n")).0
  if is_item(first) { return first }
  if @role == :item_in_digits and digit_lists.number_in(first) is not none { return first }

  // A typed "A." could be an initial, but one that Word supplies for an inner level can't.
  letters = first.strip_suffix(".") else return ""
  is_inner = not @paragraph.label.is_empty() and (@paragraph.nesting?.depth else 0) > 0
  is_lettered = letters.lower_ascii().bytes.all(c => c is 'a'..='z')
  if (is_roman(letters) and not is_capitalized(letters)) or (is_inner and is_lettered) {
    first
  } else {
    ""
  }
}

// An item such as 3.1.2 has a number of its own, which takes the place of the clause's.
pub fn Clause.name(self, item: Str = "", item_number: Text? = none) -> Text {
  number = item_number.map(it => "{@annex}{it}") else @number
  "{number}{item} {@title}".trim()
}

// An annex is an exhibit or a schedule, in which the numbers may start again.
pub type Level = annex | heading | article | section | item

// A figure has no caption or sentence after its number, as with "97.5" and "2.5 hours".
pub data Label {
  level: Level,
  number: Text,
  rest: Text,
  is_figure: Bool = false,
  // It's a Roman numeral with no "Article" before it.
  is_numeral: Bool = false,
  title_below: Text? = none,
  // The "(a)" and "(i)" of "4.2(a)(i)".
  path: List<Text> = [],
}

// The part that a paragraph plays, with its label if it's a head.
type Part = head(Label) | other(Role)

const preamble = "Preamble"

pub fn clauses_of(paragraphs: [Paragraph]) -> List<Clause> {
  var filled = without_blanks(paragraphs).flat_map(it => with_joined_head(it))
  links = run_on.links_of(filled)
  body_size = filled.find_where(it => it.is_part_name) else filled.size
  var parts = parts_of(filled[..body_size], links) + filled[body_size..].map(part_past_body)
  join_run_ons(edit filled, edit parts, links)
  has_outline = parts[..body_size].any(part => part is :head(_))
  var clauses = List<Clause>(), annex = "", exhibit: Int? = none, paragraph_count = 0
  for at, paragraph in filled {
    id = clauses.size
    role: Role = if parts[at] is :other(it) { it } else { :head }
    if role != :head and paragraph.pieces.is_empty() { continue }
    if parts[at] is :head(label) {
      is_nested = label.level == :section or (label.level == :article and not annex.is_empty())
      number = if is_nested { "{annex}{label.number}" } else { label.number }
      within: List<Int> = if is_nested { clauses_over(label, exhibit, clauses) } else { [] }
      if label.level == :annex {
        annex = "{label.number}, "
        exhibit = id
      }

      clauses.push(Clause { id, within, number, title: label.title(), annex })
    } else if not has_outline and role != :contents and at < body_size {
      paragraph_count += 1
      clauses.push(Clause { id, number: "Paragraph {paragraph_count}", title: "" })
    } else if clauses.is_empty() {
      clauses.push(Clause { id, number: preamble, title: "" })
    }

    clauses[clauses.size - 1].blocks.push(Block { paragraph, role })
  }

  clauses
}

// Moves the words of each paragraph that only carries on a sentence up to where that began.
fn join_run_ons(edit paragraphs: [Paragraph], edit parts: [Part], links: [Link]) {
  for is_boxed in [false, true] {
    var start = 0
    for at in 0..paragraphs.size {
      if paragraphs[at].is_boxed != is_boxed { continue }
      if links[at] == :apart or parts[at] != :other(:body) {
        start = at
        continue
      }

      below = replace(edit paragraphs[at], Paragraph {})
      paragraphs[start].run_into(below)

      // "2.1 Seller shall" is no title if its sentence goes on.
      if edit parts[start] is :head(label) and has_verb(label.rest) {
        label.rest.add(" {wording(below)}")
      }
    }
  }
}

// A footnote or a page's footer has no clauses, whatever numbers are in it.
fn part_past_body(paragraph: Paragraph) -> Part {
  if not paragraph.is_part_name { return :other(:body) }
  :head(Label { level: :heading, number: "", rest: wording(paragraph) })
}

// A blank paragraph leaves its changes to the one above, or at the very top, to the one below.
fn without_blanks(paragraphs: [Paragraph]) -> List<Paragraph> {
  var filled = List<Paragraph>(), top = Paragraph {}
  for paragraph in paragraphs {
    if paragraph.has_changed_text() or not wording(paragraph).is_empty() {
      filled.push(paragraph)
    } else if filled.is_empty() {
      top.take_asides(paragraph)
      top.take_breaks(paragraph)
    } else {
      filled[filled.size - 1].take_asides(paragraph)
      above = filled.find_last_where(it => it.is_boxed == paragraph.is_boxed) else continue
      filled[above].take_breaks(paragraph)
    }
  }

  for piece in top.breaks() { top.add_aside(piece) }
  if top.asides.is_empty() { return filled }
  if filled.is_empty() { filled.push(Paragraph { pieces: [:kept(" ")] }) }
  top.asides.extend(filled[0].asides)
  filled[0].asides = top.asides
  filled
}

// Plain text can have joined "ATTACHMENT 1" to a long line above it. The words stay there, so a
// paragraph with no words is added to carry the label.
fn with_joined_head(paragraph: Paragraph) -> List<Paragraph> {
  line = with_plain_spaces(paragraph.last_line).trim()
  label = worded_label(line) else return [paragraph]
  ends_sentence = not label.is_numeral and line[line.size - 1] is '.' | ',' | ';' | ':'
  if ends_sentence { [paragraph] } else { [paragraph, Paragraph { label: line }] }
}

// 9.2.1 belongs under the latest 9 and 9.2, and whatever those are under. An exhibit's numbers are
// its own, so in one, nothing before its name counts.
fn clauses_over(label: Label, exhibit: Int?, earlier: [Clause]) -> List<Int> {
  (own, parts) = (earlier[(exhibit else 0)..], label.number.split('.').list())
  var over = List.filled_by(parts.size - 1, at => {
    stem = parts[..at + 1].join(".")
    own.last_where(it => it.bare_number() == stem)?.id
  })

  if over.first() is not some(some(_)) { over.push(article_over(label, own)) }
  over.push(exhibit)
  ids = over.filter_map(it => it).flat_map(id => earlier[id].within + [id])
  Map.of(ids, id => (id, true)).keys().sorted()
}

fn Clause.bare_number(self) -> Str { @number.trim_prefix(@annex) }

// With no 9 above it, 9.2 belongs under the latest article, unless that's numbered in digits.
fn article_over(label: Label, earlier: [Clause]) -> Int? {
  latest = try earlier.last_where(it => {
    it.within.is_empty() or (label.level == :section and not is_clause_number(it.bare_number()))
  })

  if is_clause_number(latest.number) or latest.number == preamble { none } else { latest.id }
}

fn parts_of(paragraphs: [Paragraph], links: [Link]) -> List<Part> {
  numbers = paragraphs.map(it => if it.is_contents { none } else { number_of(it) })

  // A heading at the very top is the contract's title, which belongs to its preamble.
  top = paragraphs.find_where(it => not it.is_contents)
  var parts = List<Part>(), progress = Progress {}, in_digits = DigitLists(""), head: Int? = none
  for at, paragraph in paragraphs {
    progress.enter(paragraph.tables, numbers[at])
    if links[at] == :mid_sentence {
      parts.push(:other(:body))
      continue
    }

    is_held = progress.held_table is not none
    if not paragraph.is_contents and in_digits.add(paragraphs, at, head, is_held) {
      parts.push(:other(:item_in_digits))
      continue
    }

    if numbers[at] is some(it) and not it.path.is_empty() and it.number == progress.number {
      parts.push(:other(:item_in_full))
      continue
    }

    start: Label? = match numbers[at] {
      _ if paragraph.is_contents or is_held => none
      some(label) if label.level == :item => none
      some(label) if top == at and label.number.upper_ascii() == "ADDENDUM TO" => none
      some(label) if progress.admits(label, paragraphs[at..], numbers[at + 1..]) => copy label
      else => if top == at { none } else { heading_of(paragraph, progress.is_numbered) }
    }

    if start is some(label) {
      progress.begin(label)
      in_digits = DigitLists(label.number)
      head = at
      parts.push(:head(label))
    } else {
      parts.push(:other(if paragraph.is_contents { :contents } else { :body }))
    }
  }

  for at in 0..parts.size { take_title(edit parts[at..], paragraphs[at..]) }
  parts
}

// If the first paragraph is an article's number or an exhibit's name alone, finds its title.
fn take_title(edit parts: [Part], paragraphs: [Paragraph]) {
  :head(label) = copy parts[0] else return
  if label.level is not :article | :annex or not label.rest.is_empty() { return }
  for at in 1..parts.size {
    if parts[at] != :other(:body) or not is_title_of(paragraphs[0], paragraphs[at]) { return }
    parts[0] = :head(Label { ..label, title_below: wording(paragraphs[at]) })
    parts[at] = :other(:title)

    // A title that was struck out may have been replaced.
    if is_deleted(paragraphs[0].pieces) or not is_deleted(paragraphs[at].pieces) { return }
  }
}

fn is_title_of(head: Paragraph, line: Paragraph) -> Bool {
  text = wording(line)
  is_listed = line.nesting is not none or number_of(line)?.level == some(:item)
  looks_like_heading(text) and not is_listed and line.tables == head.tables
}

// What the paragraphs so far say about the next one.
type Progress {
  // A numbered clause or an exhibit has begun.
  is_numbered: Bool = false,
  // Only figures in this table, such as "97.5", have said so, and they say nothing past its end.
  figures_table: Int? = none,
  is_in_annex: Bool = false,
  is_under_heading: Bool = false,
  number: Text = "",
  // The 3 of clause 3.1.
  article: Int = 0,
  // The value of the latest article's number that's in Roman numerals or in words.
  worded_article: Int = 0,
  tables: List<Int> = [],
  // The open table that belongs wholly to a clause. Any other may be laying out the contract.
  held_table: Int? = none,
}

fn Progress.enter(edit self, tables: [Int], number: Label?) {
  follows_layout = @held_table is none and @tables.any(id => not tables.has(id))
  opened = tables.first_where(id => not @tables.has(id))
  if @figures_table is some(id) and not tables.has(id) { self = Progress {} }
  if @held_table is some(id) and not tables.has(id) { @held_table = none }
  @tables = copy tables

  is_between_clauses = follows_layout or (@is_under_heading and not @is_in_annex)
  opens_clause = number is some(it) and it.level != :item and not it.is_figure
  if @is_numbered and @held_table is none and not (is_between_clauses and opens_clause) {
    @held_table = opened
  }
}

fn Progress.begin(edit self, label: Label) {
  @number = label.number
  @is_under_heading = label.level == :heading
  if @is_under_heading { return }
  if not label.is_figure {
    @figures_table = none
  } else if not @is_numbered {
    @figures_table = @tables.first()
  }

  @is_numbered = true
  @is_in_annex = @is_in_annex or label.level == :annex
  @article = label.article() else 0
  @worded_article = if label.level == :annex { 0 } else { label.worded() else @worded_article }
}

// Whether the first paragraph's number is a clause's. Lower case shows that those of "Section 4
// applies" and "30 Main Street" aren't, but in capitals that takes other signs.
fn Progress.admits(self, label: Label, paragraphs: [Paragraph], later: [Label?]) -> Bool {
  if label.is_numeral { return @admits_numeral(label, paragraphs, later) }
  paragraph = paragraphs[0]
  text = wording(paragraph)
  if paragraph.is_heading or not paragraph.label.is_empty() or not has_no_lower_case(text) {
    return true
  }

  words = text.words().list()
  if words[0].to_int() is some(number) {
    if text.ends_with(".") and has_verb(text.cut_text(". ").0) { return false }

    if number - @article is 0 | 1 or (not @is_numbered and number < 10) { return true }
    for found in later {
      next = found else continue
      step = (next.article() else continue) - number
      return step == 1 or (step == 0 and next.level == :section)
    }

    return false
  }

  // This is the shape of "SECTION 2 DOES NOT APPLY.", and not of "SECTION 2. MAY PRICES."
  [keyword, name, next_word, ..] = words else return true
  not (text.ends_with(".")
    and is_capitalized(keyword)
    and not (name.ends_with(".") or name.ends_with(":"))
    and (has_verb(next_word.trim_suffix(".")) or next_word is "OF" | "ABOVE" | "BELOW" | "HEREOF"))
}

// A numeral needs a caption, and mustn't be one that Word gives to an item in an inner list.
fn Progress.admits_numeral(self, label: Label, paragraphs: [Paragraph], later: [Label?]) -> Bool {
  paragraph = paragraphs[0]
  if not paragraph.label.is_empty() and (paragraph.nesting?.depth else 0) > 0 { return false }
  has_title = paragraphs.get(1) is some(next) and is_title_of(paragraph, next)
  if label.rest.is_empty() and not has_title { return false }
  if not label.may_be_letter() { return true }

  value = label.worded() else return false
  if value == @worded_article { return false }
  if value > 1 and value == @worded_article + 1 { return true }
  for found in later {
    next = found else continue
    if next.level == :annex { break }
    if next.level == :section and not next.is_figure { return next.article() == value }
    if next.worded() is some(other) and not next.may_be_letter() { return other == value + 1 }
  }

  false
}

// "I." could also be an initial, or a list's ninth letter.
fn Label.may_be_letter(self) -> Bool { @is_numeral and @number.size == 1 }

fn Label.article(self) -> Int? {
  if @level is :article | :section { @number.cut('.').0.to_int() } else { none }
}

// The value of a number such as "II" or "Two".
fn Label.worded(self) -> Int? {
  name = @number.upper_ascii()
  (numerals.find(name) else number_names.find(name)).map(at => at + 1)
}

fn Label.run_in(self) -> run_in.RunIn? {
  if @level == :annex or not @path.is_empty() { none } else { run_in.find(@rest) }
}

fn Label.title(self) -> Text {
  if @title_below is some(title) { return title }
  if not @path.is_empty() { return "" }
  text = @run_in().map(it => Text(it.caption.trim_suffix(":"))) else @rest
  if @level == :heading { text } else { title_of(text) }
}

// A clause goes by its new number, unless it has been deleted.
pub fn wording(paragraph: Paragraph) -> Text {
  after = text_of(paragraph.pieces, :after)
  text = if after.is_blank() { text_of(paragraph.pieces, :before) } else { after }
  with_plain_spaces(text).trim()
}

pub fn number_of(paragraph: Paragraph) -> Label? {
  label_of("{paragraph.label} {wording(paragraph)}")
}

fn heading_of(paragraph: Paragraph, needs_style: Bool) -> Label? {
  text = wording(paragraph)
  is_shouted = is_capitalized(text) and has_no_lower_case(text) and is_short(text)
  is_heading = not text.is_empty() and (paragraph.is_heading or (is_shouted and not needs_style))
  if is_heading { Label { level: :heading, number: "", rest: text } } else { none }
}

pub fn label_of(text: Str) -> Label? { numbered_label(text) else worded_label(text) }

// An exhibit that `is_joinable` has a worded label, and so isn't one of these.
// Plain text never joins such a line to the one above as it's read, and leaves that to run_on.stet.
pub fn is_numbered(text: Str) -> Bool { numbered_label(text) is not none }

fn numbered_label(text: Str) -> Label? {
  words = text.words().list()
  first = try words.first()
  if is_item(first) {
    return Label { level: :item, number: first, rest: rest_of(words[1..]) }
  }

  if label_in_full(words) is some(label) { return label }
  keyword = first.lower_ascii()
  is_annex = Exhibit.from_name(keyword)?.is_joinable == some(false)
  has_keyword = is_annex or keyword is "article" | "section" | "clause"
  written = try words.get(if has_keyword { 1 } else { 0 })
  number = written.trim_end_chars(ascii_set(".:"))
  rest = rest_of(words[if has_keyword { 2 } else { 1 }..])

  // "Section 4 applies" and "30 Main Street" only look like the start of a clause.
  if not written.has('.') and not has_keyword and not has_no_lower_case(rest) { return none }
  if has_keyword and begins_with_a_to_z(rest) { return none }
  if is_annex {
    return Label { level: :annex, number: "{first} {number}", rest }
  }

  if not is_clause_number(number) and not (has_keyword and is_roman(number)) { return none }
  is_figure = not has_keyword and rest == rest.lower_ascii()
  Label { level: if number.has('.') { :section } else { :article }, number, rest, is_figure }
}

// Reads "4.2(a)". With no period, the number may be that of "401(k)".
fn label_in_full(words: [Str]) -> Label? {
  parts = words[0].trim_suffix(".").split('(').list()
  (number, path) = (parts[0], parts[1..].map(it => "({it}"))
  is_label = number.has('.') and is_clause_number(number) and path.all(it => is_item(it))
  if path.is_empty() or not is_label { return none }
  Label { level: :section, number, rest: rest_of(words[1..]), path }
}

// Reads "II. PAYMENT", "Article Two", "Attachment 1" or "Addendum A".
fn worded_label(text: Str) -> Label? {
  words = text.words().list()
  first = try words.first()
  if first.strip_suffix(".") is some(number) and numerals.has(number) {
    rest = rest_of(words[1..])
    caption = run_in.find(rest)?.caption else rest.cut_text(". ").0.cut(':').0
    if not (rest.is_empty() or is_in_capitals(caption)) { return none }
    if rest.ends_with(".") and has_verb(caption) { return none }
    return Label { level: :article, number, rest, is_numeral: true }
  }

  keyword = first.lower_ascii()
  if keyword != "article" and Exhibit.from_name(keyword)?.is_joinable != some(true) { return none }
  number = (try words.get(1)).trim_end_chars(ascii_set(".:"))
  rest = rest_of(words[2..])
  if begins_with_a_to_z(rest) { return none }
  if keyword != "article" {
    return Label { level: :annex, number: "{first} {number}", rest }
  }

  label = Label { level: :article, number, rest }
  if label.worded() is none { none } else { label }
}

fn rest_of(words: [Str]) -> Text { words.filter(word => word is not "-" | "–" | "—").join(" ") }

// These are in order, from I to XCIX and from one to twenty.
const numerals = numerals_in_order()

const number_names: List<Text> = [
  "ONE", "TWO", "THREE", "FOUR", "FIVE", "SIX", "SEVEN", "EIGHT", "NINE", "TEN", "ELEVEN", "TWELVE",
  "THIRTEEN", "FOURTEEN", "FIFTEEN", "SIXTEEN", "SEVENTEEN", "EIGHTEEN", "NINETEEN", "TWENTY",
]

fn numerals_in_order() -> List<Text> {
  tens = ["", "X", "XX", "XXX", "XL", "L", "LX", "LXX", "LXXX", "XC"]
  ones = ["", "I", "II", "III", "IV", "V", "VI", "VII", "VIII", "IX"]
  List.filled_by(99, at => "{tens[(at + 1) / 10]}{ones[(at + 1) % 10]}")
}

pub fn is_clause_number(text: Str) -> Bool {
  text.split('.').all(part => part.size <= 3 and part.parse_digits(10) is not none)
}

pub fn is_item(word: Str) -> Bool {
  if word == bullet { return true }
  if word.strip_suffix(".") is some(letter) { return letter.size == 1 and letter[0] is 'a'..='z' }
  inside = (word.strip_suffix(")") else return false).trim_prefix("(")
  1 <= inside.size <= 2 or is_roman(inside)
}

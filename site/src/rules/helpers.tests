import random
import ../readers/marked_text
import ../readers/web_page
import ../readers/word_xml { paragraph, redline_with, run, tagged }
import ./classify { Finding, Setting, classify }
import ./contract { Contract }
import ./kinds { Kind }
import ./narrowing { Filter }
import ./reach { reach_of, redefined_by }
import ./redline { Piece }
import ./sentences { Site }
import ./terms { Glossary }

pub fn pieces_in(marked: Str) -> List<Piece> { marked_text.read(marked).paragraphs[0].pieces }

// The site of the first change in a marked sentence.
pub fn site_in(marked: Str) -> Site { sentences.sites(pieces_in(marked))[0].site }

// How the first change in a marked sentence is classed.
pub fn findings_in(marked: Str, setting: Setting = Setting {}) -> List<Finding> {
  classify(site_in(marked), Glossary(["Services", "Buyer", "Seller"]), setting)
}

pub fn kinds_of(marked: Str, setting: Setting = Setting {}) -> List<Kind> {
  findings_in(marked, setting: setting).map(it => it.kind)
}

// The change covers whole words, or just the letters that differ.
pub fn exchanged(before: Str, after: Str, is_tight: Bool) -> Text {
  var same = 0
  while is_tight and same < min(before.size, after.size) and before[same] == after[same] {
    same += 1
  }

  "{before[..same]}\{~~{before[same..]}~>{after[same..]}~~}"
}

// Random text seldom spells anything, so generated sentences are built from these.
table Scrap  | text: Str {
  space      | " "
  stop       | ". "
  point      | "."
  comma      | ","
  no         | "no"
  capital_no | "No"
  t          | "t"
  can        | "can"
  apostrophe | "’"
  one        | "1"
  zeros      | "000"
  dollar     | "$"
  fee        | " Fee "
  shall      | " shall "
}

pub type Stroke = keep(Scrap) | insert(Scrap) | delete(Scrap) | exchange(Scrap, Scrap)

pub fn pieces_from(strokes: [Stroke]) -> List<Piece> {
  strokes.map(stroke => match stroke {
    :keep(scrap) => Piece.kept(scrap.text)
    :insert(scrap) => Piece.edited(redline.Edit { added: scrap.text })
    :delete(scrap) => Piece.edited(redline.Edit { removed: scrap.text })
    :exchange(gone, come) => Piece.edited(redline.Edit { removed: gone.text, added: come.text })
  })
}

pub fn contract_in(marked: Str) -> Contract { Contract(marked_text.read(marked)) }

// Gives a mark its author.
pub fn by(author: Str, mark: Str) -> Text { "{mark}\{>>@{author}<<}" }

// What's said of each change, without the name of an unnamed author.
pub fn deeds_in(contract: Contract) -> List<Text> {
  contract.changes.map(it => Text(it.description.trim_prefix("Unnamed author ")))
}

pub fn kinds_in(contract: Contract) -> List<List<Kind>> {
  contract.changes.map(change => change.findings.map(it => it.kind))
}

// The heading of each change's result.
pub fn places_in(contract: Contract) -> List<Text> {
  contract.changes.map(change => contract.place_of(contract.sentences[change.sentence]))
}

// Each clause that has changes, with how many, as the page offers them.
pub fn offered(contract: Contract) -> List<Text> {
  contract.clauses.filter_map(clause => {
    count = Filter { clause: clause.id }.count_in(contract.changes)
    if count > 0 { "{clause.name()} ({count})" } else { none }
  })
}

pub type Format = docx | html | marked

// These two can also have tables and headings.
pub type Tagged = Format where it is not :marked

// These write marked text as a file would have it, so that one case can be tried in both formats.
pub fn Format.inline(self, marked: Str) -> Text {
  require self != :marked

  pieces_in(marked)
    .map(piece => match piece {
      :kept(text) => if self == :html { text } else { run(text) }
      :edited(it) if self == :html => tagged("del", it.removed) + tagged("ins", it.added)
      :edited(it) => tagged("w:del", run(it.removed)) + tagged("w:ins", run(it.added))
    })
    .join("")
}

pub fn Format.line(self, marked: Str) -> Text {
  if self == :html { "<p>{@inline(marked)}</p>" } else { word_line("", marked) }
}

pub fn Format.lines(self, marked: [Text]) -> Text { marked.map(it => @line(it)).join("") }

pub fn Format.heading(self, marked: Str) -> Text {
  if self == :html { "<h2>{@inline(marked)}</h2>" } else { styled_line("Heading2", marked) }
}

// Each cell is already in the format.
pub fn Format.grid(self, rows: [List<Text>]) -> Text {
  (whole, row, cell) = if self == :html { ("table", "tr", "td") } else { ("w:tbl", "w:tr", "w:tc") }
  tagged(whole, rows.map(cells => tagged(row, cells.map(it => tagged(cell, it)).join(""))).join(""))
}

// Each cell is one line of marked text.
pub fn Format.grid_of_lines(self, rows: [List<Text>]) -> Text {
  @grid(rows.map(cells => cells.map(it => @line(it))))
}

pub fn word_line(properties: Str, marked: Str) -> Text {
  paragraph(Format.docx.inline(marked), properties: properties)
}

pub fn styled_line(style: Str, marked: Str) -> Text {
  word_line("<w:pStyle w:val='{style}'/>", marked)
}

pub fn Format.contract(self, body: Str, numbering: Str = "") -> Contract {
  match self {
    :docx => Contract(redline_with(body, others: [("numbering", numbering)]))
    :html => Contract(web_page.read(body))
    :marked => contract_in(body) catch _ { panic("a test's marks are closed") }
  }
}

// The same paragraphs as marked text, or typed in Word or HTML.
pub fn typed(lines: [Text], format: Format) -> Contract {
  format.contract(if format == :marked { lines.join("\n") } else { format.lines(lines) })
}

// The whole sentence that each change is read with.
pub fn readings(contract: Contract, side: redline.Side = :after) -> List<Text> {
  contract.changes.map(change => contract.sentences[change.sentence].whole(side))
}

// For each change, the terms that it redefines.
pub fn redefined(whole: Contract) -> List<List<Text>> {
  whole.changes.map(it => redefined_by([it]))
}

// For each change, the untouched uses that it brings up.
pub fn brought_up(whole: Contract) -> List<List<Text>> {
  whole.changes.map(change => {
    redefined_by([change])
      .flat_map(term => reach_of(term, change.sentence, whole).untouched)
      .map(it => whole.place_of(it))
  })
}

// A sentence with a negation, an amount and a deadline, to move and retype.
pub const settle = "Supplier shall not settle any claim without consent, and shall pay $5,000 within 10 days of a request."

// Each clause up to `count` loses a paragraph of 80 words. The later clauses get them in the
// opposite order, with one word altered.
pub fn many_moves(count: Int) -> Text {
  var dice = random.new(8)
  words =
    "the buyer seller shall not pay any goods within days of a claim and to notice".words().list()
  all = List.filled_by(count, _ => List.filled_by(39, _ => words[dice.below(words.size)]).join(" "))
  List
    .filled_by(2 * count, at => {
      (mark, own, word) = if at < count {
        ("--", at, "north")
      } else {
        ("++", 2 * count - 1 - at, "south")
      }

      "{at / 20 + 1}.{at % 20 + 1} Terms. It is so.\n\{{mark}Each {all[own]} {word} {all[own]}.{mark}}"
    })
    .join("\n")
}

// Reads the tracked changes in the XML parts of a Word file.
import ../rules/prose { word_set }
import ../rules/redline { Marks, Paragraph, Piece, Redline, text_of, unknown_author }
import ../rules/tokens
import ./elements { Element, Malformed }
import ./numbering { Numbering }
import ./struck { Passages, WordStyles }

// Changes can hide outside the body, so these parts are read too, each under a heading.
const extras: List<(Str, Str)> = [
  ("word/footnotes", "Footnotes"),
  ("word/endnotes", "Endnotes"),
  ("word/header", "Page header"),
  ("word/footer", "Page footer"),
]

const lists = "word/numbering.xml"
const styles = "word/styles.xml"

pub fn needs_part(name: Str) -> Bool {
  is_body(name) or name == lists or name == styles or heading_for(name) is not none
}

// Word for the web can put a number in the name.
fn is_body(part: Str) -> Bool {
  part.strip_prefix("word/document")?.strip_suffix(".xml") is some(number)
    and number.bytes.all(c => c.is_digit())
}

fn heading_for(part: Str) -> Str? { extras.first_where(it => part.starts_with(it.0))?.1 }

// `parts` has each part's XML by its name in the file.
pub fn read(parts: Map<Text, Text>) -> Redline {
  all_styles = elements.parse(parts.get(styles) else "")
  var reader = Reader {
    styles: WordStyles(all_styles),
    numbers: Numbering(elements.parse(parts.get(lists) else ""), all_styles),
  }

  body = parts.keys().filter(name => is_body(name)).min_by(name => name.size) else fail Malformed {}
  reader.visit(elements.parse(parts[body]), Marks {})
  for name, xml in parts {
    heading = heading_for(name) else continue
    reader.redline.paragraphs.push(Paragraph { pieces: [:kept(heading)], is_part_name: true })
    reader.visit(elements.parse(xml), Marks {})
  }

  reader.redline.struck_passages = reader.struck.count
  reader.redline
}

// A move is read as a deletion in one place and an insertion in another.
fn marked(marks: Marks, element: Element) -> Marks {
  author = element.get("w:author") else unknown_author
  match element.name {
    "w:ins" | "w:moveto" | "w:cellins" => Marks { ..marks, inserted_by: author }
    "w:del" | "w:movefrom" | "w:celldel" => Marks { ..marks, deleted_by: author }
    else => marks
  }
}

// A row, a cell or a paragraph's break is marked by an element among its properties.
fn marked_by_properties(marks: Marks, properties: read Element?) -> Marks {
  var all = marks
  for property in (properties else return marks).children { all = marked(all, property) }
  all
}

type Reader {
  numbers: Numbering,
  styles: WordStyles,
  redline: Redline = Redline {},
  paragraph: Paragraph = Paragraph {},
  // The codes of the fields that are open, outermost first. A field can span paragraphs.
  fields: List<Text> = [],
  tables: List<Int> = [],
  table_count: Int = 0,
  is_in_paragraph: Bool = false,
  // This rises with each mark but a paragraph's break, which shows whether an element was empty.
  marks_read: Int = 0,
  struck: Passages = Passages {},
  look: Look = Look {},
}

// The formatting of the paragraph and the run that are being read.
data Look { paragraph_style: Text = "", is_struck: Bool = false }

fn Reader.visit(edit self, element: Element, marks: Marks) {
  match element.name {
    "w:p" => @visit_paragraph(element, marks)
    "w:tbl" => @visit_table(element, marks)
    "w:tr" => @visit_part(element, marked_by_properties(marks, element.child("w:trpr")), empty_row)
    "w:tc" => @visit_cell(element, marks)
    "w:txbxcontent" | "w:footnote" | "w:endnote" => {
      @visit_children(element, marks)
      @end_cell()
    }
    "w:r" => @visit_run(element, marks)
    "m:r" => {
      // In an equation, a mark goes inside its run.
      @start_run(element.child("w:ins") else element)
      @visit_children(element, marks)
    }
    "m:ctrlpr" => @add_aside(marked_by_properties(Marks {}, element).piece("[part of an equation]"))
    "w:t" | "w:deltext" | "m:t" => @add(marks.piece(element.text))
    "w:br" if element.get("w:type") == some("page") => @add(marks.page_break())
    "w:tab" | "w:br" | "w:cr" => @add(marks.piece(" "))
    "w:nobreakhyphen" => @add(marks.piece("-"))
    "w:sym" => @add(marks.piece("[symbol {element.get("w:char") else ""}]"))
    "w:sdt" if holds_contents(element) => @visit_field(element, marks, contents_code)
    "w:fldsimple" => @visit_field(element, marks, element.get("w:instr") else "")
    "w:fldchar" if element.get("w:fldchartype") == some("begin") => @fields.push("")
    "w:fldchar" if element.get("w:fldchartype") == some("end") => _ = @fields.pop()
    "w:instrtext" | "w:delinstrtext" => {
      if not @fields.is_empty() { @fields[@fields.size - 1].add(element.text) }
      if marks != Marks {} { @redline.field_changes += 1 }
    }
    "w:commentreference" => @redline.comments += 1
    // A fallback repeats a text box, and the tabs in a paragraph's properties aren't text.
    "mc:fallback" | "w:tabs" => {}
    "w:numpr" if element.child("w:ins") is not none => @redline.format_changes += 1
    name if is_format_change(name) => @redline.format_changes += 1
    else => @visit_children(element, marked(marks, element))
  }
}

fn Reader.visit_children(edit self, element: Element, marks: Marks) {
  for child in element.children { @visit(child, marks) }
}

fn is_format_change(name: Str) -> Bool {
  name.ends_with("prchange")
    or name is "w:tblprexchange" | "w:tblgridchange" | "w:numberingchange" | "w:cellmerge"
}

const empty_row = "[an empty row of a table]"

// A cell that only shares its row's mark is left to the row.
fn Reader.visit_cell(edit self, cell: Element, marks: Marks) {
  own = marked_by_properties(marks, cell.child("w:tcpr"))
  if own == marks {
    @visit_children(cell, own)
  } else {
    @visit_part(cell, own, "[an empty cell of a table]")
  }

  @end_cell()
}

fn Reader.end_cell(edit self) {
  edit paragraphs = @redline.paragraphs
  if not paragraphs.is_empty() { paragraphs[paragraphs.size - 1].ends_cell = true }
}

// If it's marked and has no words, it's listed as `name`.
fn Reader.visit_part(edit self, part: Element, marks: Marks, name: Str) {
  (earlier, first) = (@marks_read, @redline.paragraphs.size)
  @visit_children(part, marks)
  if @marks_read != earlier or marks == Marks {} { return }

  // Word marks the breaks of its paragraphs along with it, and those are no changes of their own.
  shared = [marks, Marks { ..marks, inserted_by: none }, Marks { ..marks, deleted_by: none }]
  for edit paragraph in @redline.paragraphs[first..] {
    paragraph.pieces.retain(piece => shared.all(it => piece != it.piece("\n")))
  }

  @add_aside(marks.piece(name))
}

fn Reader.start_run(edit self, run: Element) {
  @look.is_struck = @styles.strikes(run.child("w:rpr"), @look.paragraph_style)
}

fn Reader.visit_run(edit self, run: Element, marks: Marks) {
  @start_run(run)
  for child in run.children {
    earlier = @marks_read
    @visit(child, marks)
    if @marks_read == earlier and aside_for(child.name) is some(name) {
      @add_aside(marks.piece(name))
    }
  }
}

// Names what's in a run. Only what's known to say nothing, or is counted elsewhere, is left out.
table aside_for(element: Str) -> Str? {
  "w:drawing" or "w:pict" or "mc:alternatecontent" => redline.picture
  "w:object"            => "[an embedded object]"
  "w:footnotereference" => "[a footnote]"
  "w:endnotereference"  => "[an endnote]"
  "w:softhyphen"        => "[an optional hyphen]"
  "w:rpr" or "w:t" or "w:deltext" or "w:lastrenderedpagebreak" => none
  "w:fldchar" or "w:instrtext" or "w:delinstrtext" => none
  "w:commentreference" or "w:footnoteref" or "w:endnoteref" => none
  else                  => redline.wordless
}

fn Reader.visit_table(edit self, element: Element, marks: Marks) {
  @table_count += 1
  @tables.push(@table_count)
  @visit_children(element, marks)
  _ = @tables.pop()
}

fn Reader.visit_field(edit self, element: Element, marks: Marks, code: Str) {
  @fields.push(code)
  @visit_children(element, marks)
  _ = @fields.pop()
}

fn Reader.add_aside(edit self, piece: Piece) {
  if piece is :kept(_) or piece.is_empty() { return }
  @marks_read += 1
  if @is_in_paragraph { return @paragraph.add_aside(piece) }
  var holder = Paragraph {}
  holder.add_aside(piece)
  @redline.paragraphs.push(holder)
}

fn Reader.add(edit self, take piece: Piece) {
  if not @is_in_paragraph { return @add_aside(piece) }
  if piece is :edited(_) and not piece.is_empty() { @marks_read += 1 }
  if @fields.any(code => code.trim().starts_with(contents_code)) { @paragraph.is_contents = true }
  @struck.add(piece, @look.is_struck)
  @paragraph.add(piece)
}

fn Reader.visit_paragraph(edit self, element: Element, marks: Marks) {
  // A text box has paragraphs in the middle of another.
  is_boxed = replace(edit @is_in_paragraph, true)
  outer = replace(edit @paragraph, Paragraph { tables: @tables, is_boxed })
  style = element.child("w:ppr")?.property("w:pstyle") else ""
  outer_look = replace(edit @look, Look { paragraph_style: style })
  was_in_passage = replace(edit @struck.is_open, false)
  @visit_children(element, marks)
  @is_in_paragraph = is_boxed
  @look = outer_look
  @struck.is_open = was_in_passage
  if element.child("w:ppr") is some(properties) {
    break_marks = marked_by_properties(Marks {}, properties.child("w:rpr"))
    if break_marks != Marks {} { @paragraph.add(break_marks.piece("\n")) }
    is_deleted =
      break_marks.deleted_by is not none and text_of(@paragraph.pieces, :after).is_blank()
    @paragraph.label = @numbers.next(properties, is_deleted)
    if not @paragraph.label.is_empty() { @paragraph.nesting = @numbers.nesting_of(properties) }
    @paragraph.is_heading = style.starts_with("Heading")
    if style.starts_with(contents_code) { @paragraph.is_contents = true }
  }

  if @paragraph.is_contents { mark_contents_heading(edit @redline.paragraphs) }
  @redline.paragraphs.push(replace(edit @paragraph, outer))
}

// The field that makes a table of contents begins with this, and so do the names of its styles.
const contents_code = "TOC"

fn holds_contents(control: Element) -> Bool {
  control.child("w:sdtpr")?.child("w:docpartobj")?.property("w:docpartgallery")
    == some("Table of Contents")
}

const contents_words = word_set("""
  table index list of contents exhibits schedules article clause section page
  """)

// A heading that was typed above the contents, or above their columns, has only its words to show
// it.
fn mark_contents_heading(edit earlier: [Paragraph]) {
  for at in reverse 0..earlier.size {
    if earlier[at].is_contents or not earlier[at].label.is_empty() { return }
    words = redline.Side.all.flat_map(side => tokens.split(text_of(earlier[at].pieces, side)))
    if words.any(it => it.sort != :mark and not contents_words.has(it.text)) { return }
    earlier[at].is_contents = true
  }
}

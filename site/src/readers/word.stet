// Reads the tracked changes in the XML parts of a Word file.
import ../rules/redline { Marks, Paragraph, Redline, text_of, unknown_author }
import ./elements { Element, Malformed }
import ./numbering { Numbering }

// Changes can hide outside the body, so these parts are read too, each under a heading.
const extras: List<(Str, Str)> = [
  ("word/footnotes", "Footnotes"),
  ("word/endnotes", "Endnotes"),
  ("word/header", "Page header"),
  ("word/footer", "Page footer"),
]

const body = "word/document.xml"
const lists = "word/numbering.xml"
const styles = "word/styles.xml"

pub fn needs_part(name: Str) -> Bool {
  name == body or name == lists or name == styles or heading_for(name) is not none
}

fn heading_for(part: Str) -> Str? { extras.first_where(it => part.starts_with(it.0))?.1 }

// `parts` has each part's XML by its name in the file.
pub fn read(parts: Map<Text, Text>) -> Redline {
  numbers =
    Numbering(elements.parse(parts.get(lists) else ""), elements.parse(parts.get(styles) else ""))
  var reader = Reader { numbers }
  reader.visit(elements.parse(parts.get(body) else fail Malformed {}), Marks {})
  for name, xml in parts {
    heading = heading_for(name) else continue
    reader.redline.paragraphs.push(Paragraph { pieces: [:kept(heading)], is_heading: true })
    reader.visit(elements.parse(xml), Marks {})
  }

  reader.redline
}

// A move is read as a deletion in one place and an insertion in another.
fn marked(marks: Marks, element: Element) -> Marks {
  author = element.get("w:author") else unknown_author
  match element.name {
    "w:ins" | "w:moveto" | "w:cellins" => Marks { ..marks, inserted_by: author }
    "w:del" | "w:movefrom" | "w:celldel" => Marks { ..marks, deleted_by: author }
    else => marks
  }
}

// A row, a cell or a paragraph's break is marked by an element among its properties.
fn marked_by_properties(marks: Marks, properties: read Element?) -> Marks {
  var all = marks
  for property in (properties else return marks).children { all = marked(all, property) }
  all
}

type Reader {
  numbers: Numbering,
  redline: Redline = Redline {},
  paragraph: Paragraph = Paragraph {},
}

fn Reader.visit(edit self, element: Element, marks: Marks) {
  match element.name {
    "w:p" => @visit_paragraph(element, marks)
    "w:tr" => @visit_children(element, marked_by_properties(marks, element.child("w:trpr")))
    "w:tc" => @visit_children(element, marked_by_properties(marks, element.child("w:tcpr")))
    "w:t" | "w:deltext" | "m:t" => @paragraph.add(marks.piece(element.text))
    "w:tab" | "w:br" | "w:cr" => @paragraph.add(marks.piece(" "))
    "w:nobreakhyphen" => @paragraph.add(marks.piece("-"))
    "w:sym" => @paragraph.add(marks.piece("[symbol {element.get("w:char") else ""}]"))
    "w:commentreference" => @redline.comments += 1
    // A fallback repeats a text box, and the tabs in a paragraph's properties aren't text.
    "mc:fallback" | "w:tabs" => {}
    name if name.ends_with("prchange") => @redline.format_changes += 1
    else => @visit_children(element, marked(marks, element))
  }
}

fn Reader.visit_children(edit self, element: Element, marks: Marks) {
  for child in element.children { @visit(child, marks) }
}

fn Reader.visit_paragraph(edit self, element: Element, marks: Marks) {
  // A text box has paragraphs in the middle of another.
  outer = replace(edit @paragraph, Paragraph {})
  @visit_children(element, marks)
  if element.child("w:ppr") is some(properties) {
    break_marks = marked_by_properties(Marks {}, properties.child("w:rpr"))
    if break_marks != Marks {} { @paragraph.add(break_marks.piece("\n")) }
    is_deleted =
      break_marks.deleted_by is not none and text_of(@paragraph.pieces, :after).is_blank()
    @paragraph.label = @numbers.next(properties, is_deleted)
    @paragraph.is_heading = (properties.property("w:pstyle") else "").starts_with("Heading")
  }

  @redline.paragraphs.push(replace(edit @paragraph, outer))
}

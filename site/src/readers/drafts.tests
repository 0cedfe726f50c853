// Writes a drawn run of marked text as each kind of file would have it.
import ../rules/contract { Contract }
import ../rules/helpers { Format }
import ./word_xml { marked_paragraph, paragraph, tagged }

pub table Author | full_name: Str {
  ann            | "Ann"
  bo             | "Bo & Søn"
  nameless       | ""
  blank          | " "
}

// `withdrawn` was inserted by its first author, and deleted by its second.
pub type Mark = kept | inserted(Author) | deleted(Author) | withdrawn(Author, Author)

pub table Content | text: Str {
  paragraph_break | "\n"
  space           | " "
  hard_space      | "\u{a0}"
  comma           | ","
  stop            | ". "
  sentence        | "It is due. So"
  no              | "No"
  t               | "t"
  figure          | "10"
  clause          | "2.1 Fees. "
  item            | "(a) "
  exhibit         | "EXHIBIT A"
  signs           | "<é&+-~}"
  picture         | "[a picture]"
}

// These are different ways of writing the same thing, and each format has its own.
pub type Style = plain | nested | moved | boxed

pub data Stretch { content: Content, mark: Mark, style: Style }

pub fn contract_of(draft: [Stretch], format: Format) -> Contract {
  format.contract(match format {
    :docx => word_paragraphs(draft, none)
    :html => tagged("p", draft.map(in_html).join(""))
    :marked => draft.map(in_text).join("")
  })
}

// A text box, which is anchored just before the stretch at `at`.
pub data TextBox { at: Int, inside: List<Stretch> }

pub fn word_with_box(draft: [Stretch], box: TextBox) -> Contract {
  anchor =
    "<w:r><w:pict>{tagged("w:txbxContent", word_paragraphs(box.inside, none))}</w:pict></w:r>"
  Format.docx.contract(word_paragraphs(draft, (box.at, anchor)))
}

// The part of a draft that a format can hold. Marked text has no pictures, or marks in marks, and
// a change with no name takes that of the one after it.
pub fn fitted(draft: [Stretch], format: Format) -> List<Stretch> {
  draft.filter(it => format != :marked or (it.content != :picture and is_plainly_signed(it.mark)))
}

fn is_plainly_signed(mark: Mark) -> Bool {
  match mark {
    :kept => true
    :inserted(by) | :deleted(by) => not by.full_name.is_blank()
    :withdrawn(_, _) => false
  }
}

fn escaped(text: Str) -> Text { text.replace("&", "&amp;").replace("<", "&lt;") }

fn in_text(stretch: Stretch) -> Text {
  (text, is_plain) = (stretch.content.text, stretch.style == :plain)
  match stretch.mark {
    :kept => text
    :inserted(by) if is_plain => "\{++{text}++}\{>>@{by.full_name}<<}"
    :inserted(by) => "\{~~~>{text}~~}\{>> @{by.full_name}: agreed <<}"
    :deleted(by) | :withdrawn(_, by) if is_plain => "\{--{text}--}\{>>@{by.full_name}<<}"
    :deleted(by) | :withdrawn(_, by) => "\{~~{text}~>~~}\{>>@{by.full_name}<<}"
  }
}

fn in_html(stretch: Stretch) -> Text {
  text = escaped(stretch.content.text)
  inside = match (stretch.content, stretch.style) {
    (:paragraph_break, :plain) => "<br>"
    (:paragraph_break, :boxed) => "<br/>"
    (:paragraph_break, :nested) => "</p><p>"
    (:paragraph_break, :moved) => "</p></div><div><p>"
    (:picture, :boxed) => "<svg><circle r='1'/></svg>"
    (:picture, _) => "<img src='plan.png' alt='Plan'>"
    (_, :nested) => "<b><a href='#'>{text}</a></b>"
    (_, :boxed) => "<!-- <del> -->{text}<script>if (a <ins) b()</script>"
    else => text
  }

  match stretch.mark {
    :kept => inside
    :inserted(by) => html_mark("ins", by, stretch.style, inside)
    :deleted(by) => html_mark("del", by, stretch.style, inside)
    :withdrawn(first, by) =>
      html_mark("ins", first, stretch.style, html_mark("del", by, stretch.style, inside))
  }
}

fn html_mark(name: Str, by: Author, style: Style, inside: Str) -> Text {
  signature = match style {
    :plain | :boxed => "data-author='{escaped(by.full_name)}'"
    :nested => "data-username='{escaped(by.full_name)}'"
    :moved => "cite='mailto:{by.full_name.percent_encode()}'"
  }

  tagged("{name} {signature}", inside)
}

// A break's style says where the paragraph that it ends stands. `extra` is a run and its position.
fn word_paragraphs(draft: [Stretch], extra: (Int, Text)?) -> Text {
  var body = "", runs = ""
  for at, stretch in draft {
    if extra is some((position, run)) and position == at { runs.add(run) }
    if stretch.content != :paragraph_break {
      runs.add(word_run(stretch))
      continue
    }

    marks = word_marks(stretch).map(it => "<{it.0} {it.1}/>").join("")
    ended = marked_paragraph(marks, runs: replace(edit runs, ""))
    body.add(match stretch.style {
      :nested => "<w:sdt><w:sdtContent>{ended}</w:sdtContent></w:sdt>"
      :boxed => "<w:tbl><w:tr><w:tc>{ended}</w:tc></w:tr></w:tbl>"
      else => ended
    })
  }

  body + paragraph(runs)
}

fn word_run(stretch: Stretch) -> Text {
  name = if stretch.mark is :kept | :inserted(_) { "w:t" } else { "w:delText" }
  inside = match (stretch.content, stretch.style) {
    (:space, :nested) => "<w:tab/>"
    (:space, :boxed) => "<w:br/>"
    (:picture, :plain) => "<w:drawing><wp:inline><a:graphic/></wp:inline></w:drawing>"
    (:picture, :moved) => "<w:pict><v:shape/></w:pict>"
    (:picture, _) => "<mc:AlternateContent><mc:Choice><w:drawing/></mc:Choice>"
      + "<mc:Fallback><w:pict/></mc:Fallback></mc:AlternateContent>"
    else => "<{name} xml:space='preserve'>{escaped(stretch.content.text)}</{name}>"
  }

  var run = "<w:r><w:rPr><w:b/></w:rPr><w:lastRenderedPageBreak/>{inside}</w:r>"
  if stretch.style == :boxed { run = "<w:smartTag>{run}</w:smartTag>" }
  for (mark, author) in word_marks(stretch).reversed() { run = tagged("{mark} {author}", run) }
  if stretch.style == :nested { "<w:hyperlink>{run}</w:hyperlink>" } else { run }
}

// Each mark's name and its attribute, outermost first.
fn word_marks(stretch: Stretch) -> List<(Text, Text)> {
  (ins, del) = if stretch.style == :moved { ("w:moveTo", "w:moveFrom") } else { ("w:ins", "w:del") }
  marks: List<(Str, Author)> = match stretch.mark {
    :kept => []
    :inserted(by) => [(ins, by)]
    :deleted(by) => [(del, by)]
    :withdrawn(first, by) => [(ins, first), (del, by)]
  }

  marks.map(((name, by)) => (Text(name), "w:author='{escaped(by.full_name)}'"))
}

// Reads HTML whose changes are in <ins> and <del>. Only its text is kept, so nothing in it can run.
import html { Tag }
import ../rules/redline { Marks, Nesting, Paragraph, Redline, unknown_author }

// Marked text can mention a tag in passing, so it's never taken for a web page.
pub fn recognizes(source: Str) -> Bool {
  lower = source.lower_ascii()
  (lower.contains("</ins>") or lower.contains("</del>"))
    and not [`{++`, `{--`, `{~~`].any(it => lower.contains(it))
}

pub fn read(source: Str) -> Redline {
  var paragraphs: List<Paragraph> = [Paragraph {}], open = List<Marks>(), is_code = false
  var tables = List<Int>(), lists = List<Int>()
  for at, token in html.tokens(source) {
    marks = copy open.last() else Marks {}
    match token {
      :start(tag) if tag.name == "ins" => open.push(Marks { ..marks, inserted_by: author_of(tag) })
      :start(tag) if tag.name == "del" => open.push(Marks { ..marks, deleted_by: author_of(tag) })
      :end("ins" | "del") => _ = open.pop()
      :start(tag) if tag.name == "table" => tables.push(at)
      :end("table") => _ = tables.pop()
      :start(tag) if tag.name is "ol" | "ul" => lists.push(at)
      :end("ol" | "ul") => _ = lists.pop()
      :start(tag) if is_block(tag.name) =>
        paragraphs.push(Paragraph { is_heading: is_heading(tag.name) })
      :end(name) if is_block(name) => paragraphs.push(Paragraph {})
      :text(text) if not is_code => {
        // A paragraph stands where its first words do.
        edit paragraph = paragraphs[paragraphs.size - 1]
        if paragraph.is_blank() {
          paragraph.tables = tables
          paragraph.nesting =
            lists.first().map(id => Nesting { list: "{id}", depth: lists.size - 1 })
        }

        paragraph.add(marks.piece(text.replace("\n", " ")))
      }
      :start(tag) => is_code = tag.name is "script" | "style" | "title"
      :end(_) => is_code = false
      else => {}
    }
  }

  Redline { paragraphs }
}

// Word's "Save as Web Page" writes the author as cite="mailto:Ann%20Lee".
fn author_of(tag: Tag) -> Text {
  if tag.get("cite")?.strip_prefix("mailto:")?.percent_decode() is some(name) { return name }
  tag.get("data-author") else tag.get("data-username") else unknown_author
}

fn is_heading(name: Str) -> Bool { name is "h1" | "h2" | "h3" | "h4" | "h5" | "h6" }

fn is_block(name: Str) -> Bool {
  is_heading(name) or name is "p" | "div" | "li" | "br" | "td" | "th" | "dt" | "dd" | "blockquote"
}

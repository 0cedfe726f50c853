// Reads HTML whose changes are in <ins> and <del>. Only its text is kept, so nothing in it can run.
import html { Tag }
import ../rules/redline { Marks, Nesting, Paragraph, Piece, Redline, unknown_author }
import ./struck { Passages }

// Marked text can mention a tag in passing, so it's never taken for a web page. But a style sheet's
// `{--ink: red}` doesn't make marked text of one.
pub fn recognizes(source: Str) -> Bool {
  if count_marks(source) == 0 { return false }
  var outside_code = source.lower_ascii()
  for name in ["style", "script"] {
    parts = outside_code.split_text("</{name}>")
    closed = parts[..parts.size - 1].map(part => part.cut_last_text("<{name}").0)
    outside_code = "{closed.join("")}{parts[parts.size - 1]}"
  }

  not [`{++`, `{--`, `{~~`].any(it => outside_code.contains(it))
}

pub fn count_marks(source: Str) -> Int {
  lower = source.lower_ascii()
  lower.count("</ins>") + lower.count("</del>")
}

pub fn read(source: Str) -> Redline {
  var reader = Reader {}, tables = List<Int>(), lists = List<Int>(), is_code = false
  tokens = html.tokens(source)
  (indentation, struck_texts) = (indentation_in(tokens), struck.texts_in(tokens))
  for at, token in tokens {
    match token {
      :text(_) if indentation.has(at) and not reader.marks.is_empty() => {}
      :start(tag) if tag.name is "ins" | "del" => reader.open(tag)
      :end(name) if name is "ins" | "del" => reader.close(name)
      :start(tag) if tag.name == "table" => tables.push(at)
      :end("table") => _ = tables.pop()
      :start(tag) if tag.name is "ol" | "ul" => lists.push(at)
      :end("ol" | "ul") => _ = lists.pop()
      :start(tag) if is_block(tag.name) => reader.start(
        Paragraph { is_heading: is_heading(tag.name) },
        tag.name,
        is_visible: tag.name == "br",
      )
      :end(name) if is_block(name) =>
        reader.start(Paragraph {}, name, is_visible: reader.is_in_empty_mark())
      :text(text) if not is_code => {
        // A paragraph stands where its first words do.
        edit paragraph = reader.paragraph
        if paragraph.is_blank() {
          paragraph.tables = tables
          paragraph.nesting =
            lists.first().map(id => Nesting { list: "{id}", depth: lists.size - 1 })
        }

        piece = reader.piece(text.replace("\n", " "))
        reader.struck.add(piece, struck_texts.has(at))
        reader.paragraph.add(piece)
      }
      :start(tag) => {
        is_code = tag.name is "script" | "style" | "title"
        if aside_for(tag.name) is some(name) {
          piece = reader.piece(name)
          reader.paragraph.add_aside(piece)
        }
      }
      :end(_) => is_code = false
      else => {}
    }
  }

  reader.earlier.push(reader.paragraph)
  Redline { paragraphs: reader.earlier, struck_passages: reader.struck.count }
}

// What some blank space has beside it, apart from the tags that show nothing.
type Neighbor = paragraph_start | paragraph_end | content

// The positions of the blank texts that only lay out the source. Those are the ones outside
// paragraphs, and any line break beside a paragraph's tag.
fn indentation_in(tokens: [html.Token]) -> Set<Int> {
  var found = Set<Int>(), blanks = List<(Int, Bool)>(), previous = Neighbor.content
  for at, token in tokens {
    if token is :text(text) and text.is_blank() {
      blanks.push((at, text.has('\n')))
      continue
    }

    next = neighbor_of(token) else continue
    is_outside = previous == :paragraph_end or next == :paragraph_start
    for (blank, breaks_line) in blanks {
      if is_outside or (breaks_line and (previous != :content or next != :content)) {
        found.add(blank)
      }
    }

    blanks.clear()
    previous = next
  }

  if previous == :paragraph_end {
    for (blank, _) in blanks { found.add(blank) }
  }

  found
}

fn neighbor_of(token: html.Token) -> Neighbor? {
  match token {
    :start(tag) if tag.name == "br" or aside_for(tag.name) is not none => :content
    :start(tag) if is_block(tag.name) => :paragraph_start
    :end(name) if is_block(name) => :paragraph_end
    :text(_) => :content
    else => none
  }
}

data OpenMark { name: Text, author: Text, is_empty: Bool = true }

type Reader {
  earlier: List<Paragraph> = [],
  paragraph: Paragraph = Paragraph {},
  // These are outermost first.
  marks: List<OpenMark> = [],
  struck: Passages = Passages {},
}

fn Reader.open(edit self, tag: Tag) {
  @marks.push(OpenMark { name: tag.name, author: author_of(tag) })
}

// As in a browser, an end tag closes any marks inside its own, and one that has none is ignored.
fn Reader.close(edit self, name: Str) {
  if @marks.find_last_where(mark => mark.name == name) is some(at) { @marks.truncate(at) }
}

fn Reader.is_in_empty_mark(self) -> Bool { @marks.last()?.is_empty else false }

// Returns the text with the marks that are open, which then hold something.
fn Reader.piece(edit self, text: Str) -> Piece {
  var marks = Marks {}
  for edit mark in @marks {
    if mark.name == "ins" {
      marks.inserted_by = mark.author
    } else {
      marks.deleted_by = mark.author
    }

    mark.is_empty = false
  }

  marks.piece(text)
}

// Ends the paragraph at `tag`. One break is often made of several tags, so a marked one that ends a
// blank paragraph only counts if it `is_visible` by itself.
fn Reader.start(edit self, take next: Paragraph, tag: Str, is_visible: Bool) {
  if tag != "br" { @struck.is_open = false }
  @paragraph.is_line = tag == "br" and @marks.is_empty()
  @paragraph.ends_cell = tag is "li" | "td" | "th" | "dt" | "dd"
  if not @marks.is_empty() {
    ending: List<Piece> = if is_visible or not @paragraph.is_blank() { [@piece("\n")] } else { [] }
    @paragraph.ending = ending
  }

  @earlier.push(replace(edit @paragraph, next))
}

table aside_for(tag: Str) -> Str? {
  "img" or "svg" or "canvas" => redline.picture
  "hr"                       => "[a line across the page]"
  "input"                    => "[a field to fill in]"
  "audio" or "video" or "object" or "embed" or "iframe" or "wbr" => redline.wordless
  else                       => none
}

// Word's "Save as Web Page" writes the author as cite="mailto:Ann%20Lee".
fn author_of(tag: Tag) -> Text {
  if tag.get("cite")?.strip_prefix("mailto:")?.percent_decode() is some(name) { return name }
  tag.get("data-author") else tag.get("data-username") else unknown_author
}

fn is_heading(name: Str) -> Bool { name is "h1" | "h2" | "h3" | "h4" | "h5" | "h6" }

fn is_block(name: Str) -> Bool {
  is_heading(name)
    or name is "p" | "div" | "section" | "li" | "br" | "td" | "th" | "dt" | "dd" | "blockquote"
}

// Reads plain text whose changes are in CriticMarkup: {++added++}, {--removed--} and
// {~~old~>new~~}. A comment such as {>>@Ann Lee<<} names the author of the changes just before it.
import ../rules/labels
import ../rules/prose { begins_with_a_to_z }
import ../rules/redline { Edit, Paragraph, Piece, Redline, Side, text_of, unknown_author }
import ./web_page

// A mark that isn't opened or isn't closed, or that has another inside it. To guess at one could
// hide a change. `signs` is the end that it does have.
pub data BrokenMark { line: Int, signs: Text }

table Mark  | opener: Str | closer: Str {
  insertion | `{++`       | `++}`
  deletion  | `{--`       | `--}`
  exchange  | `{~~`       | `~~}`
  comment   | `{>>`       | `<<}`
}

pub fn read(source: Str) -> Redline {
  text = unwrapped(source.replace("\r\n", "\n").replace("\r", "\n"))
  var pieces = List<Piece>(), comments = 0, at = 0
  while next_mark(text, at) is some((start, mark)) {
    if at < start { pieces.push(unmarked(text[..start], at)) }
    inside =
      contents(text[start + mark.opener.size..], mark) else fail broken(text[..start], mark.opener)
    match mark {
      :insertion => pieces.push(:edited(Edit { added: inside }))
      :deletion => pieces.push(:edited(Edit { removed: inside }))
      :exchange => {
        (removed, added) = inside.cut_text("~>")
        pieces.push(:edited(Edit { removed, added: added else "" }))
      }
      :comment => if not sign(edit pieces, inside.replace(wrap, " ")) or inside.has(':') {
        comments += 1
      }
    }

    at = start + mark.opener.size + inside.size + mark.closer.size
  }

  pieces.push(unmarked(text, at))
  html_marks =
    pieces.sum(piece => if piece is :kept(kept) { web_page.count_marks(kept) } else { 0 })

  // A web page is read here too, if it has these marks or has no <ins> or <del>.
  accepted = text_of(pieces, :after)
  struck_passages = if accepted.contains("</") {
    web_page.read(accepted).struck_passages
  } else {
    0
  }

  paragraphs = split_lines(pieces).map(it => joined(it))
  Redline { paragraphs, comments, html_marks, struck_passages }
}

// The text from `start` on, in which no mark opens.
fn unmarked(text: Str, start: Int) -> Piece {
  for mark in Mark.all {
    if text[start..].find_bytes(mark.closer) is some(at) {
      fail broken(text[..start + at], mark.closer)
    }
  }

  :kept(text[start..])
}

fn broken(earlier: Str, signs: Str) -> BrokenMark {
  BrokenMark {
    line: earlier.count("\n") + earlier.count(wrap) - earlier.count(long_end) + 1,
    signs,
  }
}

const wrap = "\r"
const long_end = "\r\n"

// Text from an e-mail has line breaks in the middle of its sentences. Each of those becomes a
// `wrap`, and later a space. One that could as well end a paragraph becomes a `long_end`.
fn unwrapped(text: Str) -> Text {
  lines = text.split('\n').list()
  var marked = ""
  for at, line in lines {
    if at > 0 { marked.add(break_between(lines[at - 1].trim(), line.trim())) }
    marked.add(line)
  }

  marked
}

fn joined(paragraph: Paragraph) -> Paragraph {
  var last_line = ""
  for side in Side.all {
    if text_of(paragraph.pieces, side).trim().cut_last('\r').1 is some(line) { last_line = line }
  }

  pieces = paragraph.pieces.map(piece => match piece {
    :kept(text) => Piece.kept(text.replace(wrap, " "))
    :edited(it) => Piece.edited(Edit {
      ..it,
      removed: it.removed.replace(wrap, " "),
      added: it.added.replace(wrap, " "),
    })
  })

  // Plain text has no other way to show that a colon or a semicolon ends a paragraph.
  is_line = paragraph.is_line and paragraph.wording().bytes.last() is not some(':' | ';')
  Paragraph { pieces, last_line, is_line }
}

const shortest_wrapped_line = 40

fn break_between(line: Str, next: Str) -> Str {
  if line.size < shortest_wrapped_line { return "\n" }
  opening = next.trim_start_chars(ascii_set(`{+-~`))
  if opening.is_empty() or labels.has_unjoinable_label(opening) { return long_end }

  // A number with a change in it can't be told from a figure until the marks have been read.
  if opening[0].is_digit() and next.cut(' ').0.has('{') { return long_end }
  last_word = line.cut_last(' ').1 else line
  if begins_with_a_to_z(opening) or last_word.bytes.all(c => c is 'a'..='z' | ',') {
    wrap
  } else {
    long_end
  }
}

fn next_mark(text: Str, from: Int) -> (Int, Mark)? {
  for at in from..text.size {
    if text[at] != '{' { continue }
    for mark in Mark.all {
      if text[at..].starts_with(mark.opener) { return (at, mark) }
    }
  }

  none
}

fn contents(rest: Str, mark: Mark) -> Str? {
  (inside, some(_)) = rest.cut_text(mark.closer) else return none
  if next_mark(inside, 0) is not none { return none }
  if mark == :exchange and not inside.contains("~>") { return none }
  inside
}

// Gives the unsigned changes at the end of `pieces` the author that a comment names, if it does.
fn sign(edit pieces: List<Piece>, comment: Str) -> Bool {
  author = (comment.trim().strip_prefix("@") else return false).cut(':').0.trim()
  if author.is_empty() { return false }
  var has_signed = false
  for at in reverse 0..pieces.size {
    if edit pieces[at] is :edited(change) and change.author == unknown_author {
      change.author = author
      has_signed = true
    } else {
      break
    }
  }

  has_signed
}

fn split_lines(pieces: [Piece]) -> List<Paragraph> {
  var paragraphs: List<Paragraph> = [Paragraph {}]
  for piece in pieces {
    match piece {
      :kept(text) => add_lines(edit paragraphs, text, line => :kept(line.trim_suffix("\n")))
      :edited(Edit { author, removed, added, .. }) => {
        add_lines(edit paragraphs, removed, line => :edited(Edit { author, removed: line }))
        add_lines(edit paragraphs, added, line => :edited(Edit { author, added: line }))
      }
    }
  }

  paragraphs
}

fn add_lines(edit paragraphs: List<Paragraph>, text: Str, to_piece: fn(Str) -> Piece) {
  for line in text.split_inclusive('\n') {
    edit paragraph = paragraphs[paragraphs.size - 1]
    paragraph.add(to_piece(line.replace(long_end, "\n")))
    paragraph.is_line = line.ends_with(long_end)
    if line.ends_with("\n") { paragraphs.push(Paragraph {}) }
  }
}

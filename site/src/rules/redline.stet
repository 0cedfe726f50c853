// A contract with its tracked changes, as a reader hands it over, before anything is classified.

import ./promises { all_words_of }
import ./prose { with_plain_spaces }

pub const unknown_author = "Unnamed author"

// One tracked change. A deletion and an insertion that stand together are one replacement.
pub data Edit {
  author: Text = unknown_author,
  removed: Text = "",
  added: Text = "",
  // This names whoever had inserted the removed words, if they were themselves a tracked change.
  // Such words are called withdrawn. "Struck" is kept for words that are crossed out by hand.
  proposed_by: Text? = none,
  // A page break is a space in the text, so these say that there's one among the words.
  removes_page_break: Bool = false,
  adds_page_break: Bool = false,
}

pub type Piece = kept(Text) | edited(Edit)

// The text with every change rejected, or with every change accepted.
pub type Side = before | after

pub data Paragraph {
  pieces: List<Piece> = [],
  // A number that the word processor supplies, and so isn't in the text.
  label: Text = "",
  is_heading: Bool = false,
  // The body has ended, and this names what comes next, such as "Footnotes".
  is_part_name: Bool = false,
  // It's part of a table of contents, or the heading of one.
  is_contents: Bool = false,
  // It's in a text box, which is read just before the paragraph that holds it.
  is_boxed: Bool = false,
  // The tables that it's in, outermost first. Each table has a number of its own.
  tables: List<Int> = [],
  nesting: Nesting? = none,
  // If it was put together from wrapped lines, this is the last of them.
  last_line: Text = "",
  asides: List<Aside> = [],
  // The breaks after its pieces, where they aren't the usual one.
  ending: List<Piece>? = none,
  // What ends it is only a <br>, or the end of a line that's long enough to have wrapped.
  is_line: Bool = false,
  // It's the last in a cell, a text box, a footnote or an item of an HTML list.
  ends_cell: Bool = false,
}

// A change that's no part of a paragraph's text, such as a picture, whose `tracked` then has
// "[a picture]". It's kept out of the text so that it moves no sentence, and so no saved flag.
// `offset` is the `length` of the pieces that come before it.
pub data Aside { tracked: Edit, offset: Int }

pub const picture = "[a picture]"
pub const wordless = "[something that has no words]"

// Which of the file's own lists a paragraph is in, and how far down, counting from 0.
pub data Nesting { list: Text, depth: Int }

pub data Redline {
  paragraphs: List<Paragraph> = [],
  // These aren't read, but they're counted so that the page can say so.
  comments: Int = 0,
  format_changes: Int = 0,
  field_changes: Int = 0,
  // The <ins> and <del> in a file that's read as marked text.
  html_marks: Int = 0,
  // These are struck through without being tracked, and so are read as if they stood.
  struck_passages: Int = 0,
}

pub fn Redline.has_changes(self) -> Bool {
  @paragraphs.any(it => {
    it.has_changed_text() or not it.asides.is_empty() or it.breaks().any(last => last is :edited(_))
  })
}

// Who inserted some text and who deleted it, in a format where one mark can be inside another.
pub data Marks { inserted_by: Text? = none, deleted_by: Text? = none }

pub fn Marks.piece(self, text: Str) -> Piece {
  if @deleted_by is some(author) {
    return :edited(Edit {
      author: named(author),
      removed: text,
      proposed_by: @inserted_by.map(named),
    })
  }

  author = @inserted_by else return :kept(text)
  :edited(Edit { author: named(author), added: text })
}

pub fn Marks.page_break(self) -> Piece {
  :edited(it) = @piece(" ") else return :kept(" ")
  is_added = it.removed.is_empty()
  :edited(Edit { ..it, removes_page_break: not is_added, adds_page_break: is_added })
}

fn named(author: Text) -> Text {
  if author.is_blank() { unknown_author } else { author }
}

pub fn Piece.on(self, side: Side) -> Str {
  match self {
    :kept(text) => text
    :edited(change) if side == :after => change.added
    // Words that one author inserted and another deleted are on neither side.
    :edited(change) => if change.proposed_by is none { change.removed } else { "" }
  }
}

pub fn text_of(pieces: [Piece], side: Side) -> Text {
  claim result.bytes == all_words_of(pieces, side)

  var text = ""
  for piece in pieces { text.add(piece.on(side)) }
  text
}

// The size of both sides together.
pub fn length(pieces: [Piece]) -> Int {
  pieces.sum(piece => piece.on(:before).size + piece.on(:after).size)
}

pub fn is_deleted(pieces: [Piece]) -> Bool {
  text_of(pieces, :after).is_blank() and not text_of(pieces, :before).is_blank()
}

pub fn Paragraph.is_blank(self) -> Bool {
  @pieces.all(piece => Side.all.all(side => piece.on(side).is_blank()))
}

// Its new words, or its old ones if it has been deleted. A clause's number and title go by these.
pub fn Paragraph.wording(self) -> Text {
  after = text_of(@pieces, :after)
  with_plain_spaces(if after.is_blank() { text_of(@pieces, :before) } else { after }).trim()
}

pub fn Paragraph.has_changed_text(self) -> Bool { @pieces.any(piece => piece is :edited(_)) }

// What comes between its pieces and those of the next paragraph. In Word and in marked text, a
// tracked break is the last of its pieces, and then nothing does.
pub fn Paragraph.breaks(self) -> List<Piece> {
  if @ending is some(ending) { return ending }
  is_tracked = @pieces.last() is some(:edited(last))
    and (last.removed.ends_with("\n") or last.added.ends_with("\n"))
  if is_tracked { [] } else { [:kept("\n")] }
}

// Whether a sentence could go on past its end. It can't past an ordinary break or a blank line.
pub fn Paragraph.may_run_on(self) -> Bool {
  untracked = @breaks().sum(piece => if piece is :kept(text) { text.size } else { 0 })
  not @ends_cell and untracked <= if @is_line { 1 } else { 0 }
}

// Makes one paragraph of the two. A tracked break stays between them, and any other is a space.
pub fn Paragraph.run_into(edit self, below: Paragraph) {
  for piece in @breaks() {
    @add(if piece is :kept(_) { :kept(" ") } else { piece })
  }

  for aside in below.asides {
    @asides.push(Aside { ..aside, offset: length(@pieces) + aside.offset })
  }

  @pieces.extend(below.pieces)
  @ending = below.breaks()
}

// What isn't tracked is left out.
pub fn Paragraph.add_aside(edit self, piece: Piece) {
  if piece is :edited(tracked) { @asides.push(Aside { tracked, offset: length(@pieces) }) }
}

// These two take over from a paragraph that comes after it, and has no text to be read with.
pub fn Paragraph.take_asides(edit self, blank: Paragraph) {
  for aside in blank.asides { @add_aside(:edited(aside.tracked)) }
}

pub fn Paragraph.take_breaks(edit self, blank: Paragraph) {
  var ending = Paragraph { pieces: @breaks() }
  for piece in blank.breaks() { ending.add(piece) }
  @ending = ending.pieces
  @is_line = @is_line or blank.is_line
  @ends_cell = @ends_cell or blank.ends_cell
}

// Joins the piece to the last one where it can, since Word splits text at every change of font.
pub fn Paragraph.add(edit self, take piece: Piece) {
  if piece.is_empty() { return }
  if @pieces.is_empty() or not @pieces[@pieces.size - 1].absorb(piece) { @pieces.push(piece) }
}

pub fn Piece.is_empty(self) -> Bool {
  match self {
    :kept(text) => text.is_empty()
    :edited(change) => change.removed.is_empty() and change.added.is_empty()
  }
}

fn Piece.absorb(edit self, next: Piece) -> Bool {
  if edit self is :kept(text) and next is :kept(more) {
    text.add(more)
    return true
  }

  if edit self is :edited(change) and next is :edited(other) {
    if change.author != other.author or change.proposed_by != other.proposed_by { return false }
    change.removed.add(other.removed)
    change.added.add(other.added)
    change.removes_page_break = change.removes_page_break or other.removes_page_break
    change.adds_page_break = change.adds_page_break or other.adds_page_break
    return true
  }

  false
}

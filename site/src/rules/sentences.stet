// Cuts a paragraph into sentences that are whole both before and after their changes.
import ./exhibits
import ./prose { begins_with_a_to_z, word_set }
import ./redline { Edit, Piece, Side, text_of }

// A range of bytes in a text.
pub data Span { start: Size, end: Size }

pub fn Span.of(self, text: Str) -> Str { text[@start..@end] }

// Whether the two share a byte, or one is empty and lies inside the other.
pub fn Span.overlaps(self, other: Span) -> Bool { @start < other.end and other.start < @end }

// Whether the two overlap, or one ends where the other starts.
pub fn Span.meets(self, other: Span) -> Bool { @start <= other.end and other.start <= @end }

// A sentence on one side of a change, and the part of it that the change covers.
pub data Excerpt { sentence: Text, span: Span }
  where span.start <= span.end <= sentence.size
    and sentence.is_boundary(span.start)
    and sentence.is_boundary(span.end)

pub fn Excerpt.new(left: Str, changed: Str, right: Str) -> Excerpt {
  span = Span { start: left.size, end: left.size + changed.size }
  Excerpt { sentence: "{left}{changed}{right}", span }
}

pub fn Excerpt.changed(self) -> Str { @sentence[@span.start..@span.end] }

// The sentence, with `text` in place of the changed part.
pub fn Excerpt.replaced_by(self, text: Str) -> Excerpt {
  Excerpt(@sentence[..@span.start], text, @sentence[@span.end..])
}

// A change where it stands in its sentence.
pub data Site { before: Excerpt, after: Excerpt }

// This many bytes hold any phrase that a change can be part of.
const margin = 400

// A sentence can run on for hundreds of lines, and is too slow to read in full for each change.
pub fn Site.close_up(self) -> Site {
  Site { before: @before.close_up(), after: @after.close_up() }
}

fn Excerpt.close_up(self) -> Excerpt {
  (left, right) = (@sentence[..@span.start], @sentence[@span.end..])
  Excerpt(left.last_bytes(margin), @changed(), right.first_bytes(margin))
}

// Whether it changes a paragraph's break, and nothing but blank space with it.
pub fn Site.is_break(self) -> Bool {
  changed = "{@before.changed()}{@after.changed()}"
  changed.is_blank() and changed.has('\n')
}

// `piece` is the change's position among the sentence's pieces.
pub data Located { piece: Int, tracked: Edit, site: Site }

pub spec fn edits_in(pieces: [Piece]) -> [Edit] {
  pieces.flat_map(piece => if piece is :edited(it) { [it] } else { [] })
}

pub fn sites(sentence: [Piece]) -> List<Located> {
  claim result.map(it => it.tracked) == edits_in(sentence)
  claim every it in result { sentence.get(it.piece) == some(:edited(it.tracked)) }

  var found = List<Located>()
  for at, piece in sentence {
    :edited(change) = piece else continue

    // Words that someone had inserted were only ever read among the other insertions.
    removed_from: Side = if change.proposed_by is none { :before } else { :after }
    before = excerpt(sentence, at, removed_from, change.removed)
    after = excerpt(sentence, at, :after, change.added)
    found.push(Located { piece: at, tracked: change, site: Site { before, after } })
  }

  found
}

fn excerpt(sentence: [Piece], at: Int, side: Side, changed: Str) -> Excerpt {
  Excerpt(text_of(sentence[..at], side), changed, text_of(sentence[at + 1..], side))
}

// It only cuts where both sides are between sentences, and never inside a change.
pub fn split(paragraph: [Piece]) -> List<List<Piece>> {
  var before = Cursor { text: text_of(paragraph, :before) }
  var after = Cursor { text: text_of(paragraph, :after) }
  var sentences = List<List<Piece>>(), current = redline.Paragraph {}
  for piece in paragraph.flat_map(split_at_spaces) {
    has_words = before.has_words or after.has_words
    has_more = before.has_more() or after.has_more()
    if has_words and has_more and before.can_cut() and after.can_cut() {
      sentences.push(replace(edit current.pieces, []))
      before.has_words = false
      after.has_words = false
    }

    before.advance(piece.on(:before))
    after.advance(piece.on(:after))

    // Two changes that meet here were in different paragraphs, and each still counts.
    if piece is :kept(_) { current.add(piece) } else { current.pieces.push(piece) }
  }

  if not current.pieces.is_empty() { sentences.push(current.pieces) }
  sentences
}

fn split_at_spaces(piece: Piece) -> List<Piece> {
  :kept(text) = piece else return [piece]
  text.split_inclusive(' ').map(part => Piece.kept(part))
}

// A place in one side's text. `has_words` is about the sentence that it's in.
type Cursor { text: Text, at: Int = 0, has_words: Bool = false }

fn Cursor.advance(edit self, passed: Str) {
  @at += passed.size
  @has_words = @has_words or not passed.is_blank()
}

fn Cursor.has_more(self) -> Bool { not @text[@at..].is_blank() }

fn Cursor.can_cut(self) -> Bool {
  if not @has_words or not @has_more() { return true }
  (left, right) = (@text[..@at].trim_end(), @text[@at..].trim_start())
  has_gap = left.size + right.size < @text.size
  has_gap and not begins_with_a_to_z(right) and ends_sentence(left)
}

const closers: List<Str> = [")", "]", "\"", "”", "'", "’"]

// A word starts after any of these.
const openers: List<Str> = [" ", "\t", "\n", "\u{a0}", "—", "(", "[", "\"", "“", "‘"]

// README.md lists these. The second lot are also ordinary words, so they need their capital.
const abbreviations = word_set("""
  no nos sec secs art arts para paras ex exh sch ch cl pt pp vol subd subch cf al seq vs etc viz
  civ crim proc evid admin treas reg regs stat stats supp cir ct dist rul oblig constr
  ala ariz cal calif colo conn fla ga ind kan ky md mich minn mo mont neb nev okla tenn tex va vt
  wis wyo inc ltd co cos corp pty pte pvt bhd sdn bros mfg assn ass'n assoc intl int'l natl nat'l
  dept dep't govt gov't mr mrs ms messrs dr jr sr st ave blvd rd ste
  max min approx avg est incl excl qty wt lb lbs oz kg ft yd yds mi sq cu gal qt doz pcs
  hr hrs mins wk wks mos yr yrs jan feb mar apr jun jul aug sep sept oct nov dec
  """)
const capitalized_abbreviations = word_set("""
  ann app bus com comp cons const fam fed fin gen ins lab pen prob prof prop pub res rev sup
  ark del ill la mass miss ore pa wash
  """)

fn ends_sentence(text: Str) -> Bool {
  // A paragraph's first word is likelier to be its number, as in "4. Fees", than a sentence.
  text.trim().find_in(ascii_set(" \n")) is not none and ends_in_stop(text)
}

// Whether its last mark is one that ends a sentence, as an abbreviation's period doesn't.
pub fn ends_in_stop(text: Str) -> Bool {
  var rest = text.trim_end()
  while closers.first_where(closer => rest.ends_with(closer)) is some(closer) {
    rest = rest.trim_suffix(closer)
  }

  if rest.ends_with("?") or rest.ends_with("!") { return true }
  var earlier = rest.strip_suffix(".") else return false
  end = earlier.size
  while not earlier.is_empty() and not openers.any(it => earlier.ends_with(it)) {
    _ = earlier.next_back()
  }

  word = rest[earlier.size..end]
  if is_abbreviation(word, earlier.trim_end()) { return false }

  // The letter of "Exhibit A." is no initial.
  is_named = word.size == 1 and exhibits.ends_in_name(earlier.trim_end())
  is_named or not ends_in_initial(word.lower_ascii())
}

// One can be the last part of a word, as in "F.Supp.", "min./max." and "5lbs.".
fn is_abbreviation(word: Str, earlier: Str) -> Bool {
  written = word.split_in(ascii_set("./'0123456789")).last() else word
  name = word.replace("’", "'").lower_ascii()
  last_part = written.lower_ascii()
  abbreviations.has(name)
    or abbreviations.has(last_part)
    or (capitalized_abbreviations.has(last_part) and written != last_part)
    or (name == "in" and earlier.bytes.last() is some('0'..='9'))
}

// This finds the "J" of "J. Smith", and the last letter of "U.S." or "p.m.".
fn ends_in_initial(stem: Str) -> Bool {
  last_part = stem.cut_last('.').1 else stem
  last_part.size == 1 and last_part[0] is 'a'..='z'
}

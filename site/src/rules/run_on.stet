// Tells where a sentence runs on past a tracked break, a <br> or the end of a long line.
import ./blocks { Start }
import ./captions
import ./labels { Label }
import ./phrases
import ./prose { begins_with_a_to_z, is_capitalized, is_in_capitals, with_plain_spaces, word_set }
import ./redline { Paragraph, Side, text_of }
import ./references { reference_words }
import ./sentences { ends_in_stop }
import ./terms
import ./tokens

// How a paragraph stands to the one above. Whether a number such as that of "30 DAYS" starts a
// clause is for the outline to say.
pub type Link = apart | unless_clause | mid_sentence

// The latest words on one side, while nothing but such breaks has come after them.
data Line {
  at: Int,
  text: Text,
  // If this is false, the breaks are all on the other side, and this side has one paragraph.
  has_break: Bool = false,
}

pub fn links_of(paragraphs: [Paragraph]) -> List<Link> {
  var links = List.filled(paragraphs.size, Link.apart)
  for is_boxed in [false, true] {
    var lines = List<Line?>.filled(Side.all.size, none)
    for at, paragraph in paragraphs {
      if paragraph.is_boxed != is_boxed { continue }
      for side in Side.all {
        edit line = lines[Int(side)]
        if line is some(above) { link_to(edit links, paragraphs[..at + 1], above, side) }
        line = line_after(line, paragraph, at, side)
      }
    }
  }

  links
}

fn line_after(take above: Line?, paragraph: Paragraph, at: Int, side: Side) -> Line? {
  if not paragraph.may_run_on() { return none }
  text = words_on(paragraph, side)
  var line = if text.is_empty() { try above } else { Line { at, text } }
  if text_of(paragraph.pieces + paragraph.breaks(), side).has('\n') { line.has_break = true }
  line
}

fn words_on(paragraph: Paragraph, side: Side) -> Text {
  with_plain_spaces(text_of(paragraph.pieces, side)).trim()
}

// If the last paragraph goes on from `line`, links it, and any between that this side doesn't have.
fn link_to(edit links: [Link], paragraphs: [Paragraph], line: Line, side: Side) {
  last = paragraphs.size - 1
  (above, below) = (paragraphs[line.at], paragraphs[last])
  next = words_on(below, side)
  if next.is_empty() or above.tables != below.tables or above.is_contents { return }
  if ends_in_stop(line.text) and not begins_with_a_to_z(next) { return }
  is_heading = links[line.at] != :mid_sentence and is_only_heading(above, line.text, next)
  if line.has_break
      and ((is_heading and not begins_with_a_to_z(next)) or starts_definition(line.text, next)) {
    return
  }

  // A paragraph's number goes by one side, so only that side's words can show it to be mentioned.
  may_mention = not is_heading and next == below.wording()
  if links[last] != :mid_sentence {
    links[last] = link_of(paragraphs, if may_mention { line.text } else { "" })
  }

  if links[last] != :mid_sentence { return }

  // A clause or an item that's deleted from the middle of a sentence doesn't part it.
  is_closed_up = side == :after and not line.has_break
  for at in line.at + 1..last {
    if paragraphs[at].is_boxed != below.is_boxed or links[at] == :mid_sentence { continue }
    links[at] = if is_closed_up { :mid_sentence } else { link_of(paragraphs[..at + 1], "") }
  }
}

// A definition in a run of them is like an item, and a term on a line of its own is like a label.
fn starts_definition(line: Str, next: Str) -> Bool {
  not terms.explained_below(line, next).is_empty()
    or (defines(next.cut_text(". ").0) and (ends_item(line) or defines(line)))
}

fn defines(text: Str) -> Bool { terms.definitions_in(text).any(it => it.is_formal) }

// It ends as an item or a list's opening words do.
fn ends_item(line: Str) -> Bool { [":", ";", "; and", "; or"].any(end => line.ends_with(end)) }

// To take a sentence's start for a heading could lose its "not", so any sign of one will do.
fn is_only_heading(paragraph: Paragraph, line: Str, next: Str) -> Bool {
  label = labels.label_of("{paragraph.label} {line}")
  text = label?.rest else line
  if text.is_empty() or (paragraph.is_heading and captions.is_short(text)) { return true }
  if not captions.is_only_caption(text) or text.contains(". ") or ends_item(text) { return false }
  if is_in_capitals(next) and (text.has(',') or not captions.is_short(text)) { return false }
  all = tokens.split(text)
  not captions.is_small_word(all[all.size - 1].text)
    and not phrases.is_binding(all)
    and phrases.negations(all, :added_negation).is_empty()
    and (label is not none or captions.is_in_title_case(text))
}

// What the last paragraph does with the unfinished `line` above it.
fn link_of(paragraphs: [Paragraph], line: Str) -> Link {
  paragraph = paragraphs[paragraphs.size - 1]
  if not paragraph.label.is_empty() or paragraph.is_contents or paragraph.is_part_name {
    return :apart
  }

  text = paragraph.wording()
  label = labels.label_of(text)
  if label is some(it) and is_only_mentioned(it, line, paragraphs) { return :mid_sentence }
  side: Side = if redline.is_deleted(paragraph.pieces) { :before } else { :after }
  if not Start(paragraph, :body, side).item.is_empty() { return :apart }
  if label is not none { return :unless_clause }
  is_shouted = captions.looks_like_heading(text) and not is_in_capitals(line)
  if is_shouted or (paragraph.is_heading and not begins_with_a_to_z(text)) {
    :apart
  } else {
    :mid_sentence
  }
}

// A line that ends in one of these can be followed by "Exhibit A." in mid-sentence.
const prepositions = word_set("as at by for from in of on per see than the to under with within")

// These come before a number, and with their capital, they hardly ever end a sentence.
const citing = word_set("Sec. Secs. Para. Paras. No. Nos. Reg. Regs. Ch. Cl.")

// Whether the last paragraph's number or label only carries on the sentence of `line`.
fn is_only_mentioned(label: Label, line: Str, paragraphs: [Paragraph]) -> Bool {
  last_word = line.words().list().last() else return false
  follows_name = reference_words.has(last_word.lower_ascii()) or citing.has(last_word)
  follows_preposition = prepositions.has(last_word.lower_ascii())
  if label.level == :item { return follows_name }
  if ends_item(line) { return false }
  (earlier, text) = (paragraphs[..paragraphs.size - 1], paragraphs[paragraphs.size - 1].wording())
  if not text[0].is_digit() { return follows_preposition }
  if label.rest.cut_in(ascii_set(" .,;")).0 is "of" | "above" | "below" | "hereof" { return true }
  goes_on = begins_with_a_to_z(label.rest)
  if not label.path.is_empty() {
    return follows_name
      or follows_preposition
      or (goes_on and label.number != latest_number(earlier))
  }

  // After "Schedule", "2.2 Pay" is still a clause if that's the next number.
  has_caption = is_capitalized(label.rest) and not text.starts_with("{label.number}.")
  (follows_name and not has_caption)
    or ((follows_name or goes_on) and not is_in_step(label.number, earlier))
}

// Whether it could begin a list under the latest number above, or comes next after that.
fn is_in_step(number: Str, earlier: [Paragraph]) -> Bool {
  last_part = number.cut_last('.').1 else number
  (stem, ordinal) = (number.trim_suffix(last_part), last_part.to_int() else return false)
  latest = latest_number(earlier)
  if ordinal > 1 { return "{latest}.".starts_with("{stem}{ordinal - 1}.") }
  stem.is_empty() or stem == "{latest}." or not labels.is_clause_number(latest)
}

fn latest_number(paragraphs: [Paragraph]) -> Text {
  for _, paragraph in reverse paragraphs {
    if labels.number_of(paragraph) is some(label) and label.level != :item { return label.number }
  }

  ""
}

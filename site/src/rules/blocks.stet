// A paragraph as its clause has it: the part that it plays there, and what it begins with.
import ./captions
import ./digit_lists
import ./labels { Label, is_item, is_roman, label_of }
import ./prose { begins_with_a_to_z, is_capitalized, with_plain_spaces }
import ./redline { Paragraph, Side, text_of }
import ./run_in

pub type Block {
  pub readonly paragraph: Paragraph,
  pub readonly role: Role,
  before: Start,
  after: Start,
}

// A head starts its clause, and may leave its title to the next paragraph. An item in full repeats
// its clause's number, as "4.2(b)" does.
pub type Role = head | title | item_in_digits | item_in_full | body | contents

pub fn Block.new(take paragraph: Paragraph, role: Role) -> Block {
  (before, after) = (Start(paragraph, role, :before), Start(paragraph, role, :after))
  Block { paragraph, role, before, after }
}

pub fn Block.start(self, side: Side) -> read Start {
  if side == :before { @before } else { @after }
}

// What a paragraph begins with on one side.
pub data Start {
  // Its label as an item in a list, such as "(a)".
  item: Text = "",
  // The labels of an item that's written in full, as "4.2(a)(i)" is, without its clause's number.
  path: List<Text> = [],
  // The labels that come straight after an item's own, as the "(i)" of "(a) (i) Seller" does.
  inner: List<Text> = [],
  // The labels of the item that a head goes on to after its number or caption.
  run_in: List<Text> = [],
  // A head's or an item's. It may turn out to be a sentence, and no caption.
  title: Text = "",
  // It's no head or item, and begins with a to z.
  is_lower: Bool = false,
}

pub fn Start.new(paragraph: Paragraph, role: Role, side: Side) -> Start {
  text = with_plain_spaces("{paragraph.label} {text_of(paragraph.pieces, side)}")
  label = if role is :head | :item_in_digits | :item_in_full { label_of(text) } else { none }
  path = label.map(it => path_of(it, role)) else []
  item = path.last() else item_label(text, paragraph, role)
  if not item.is_empty() {
    inner = run_in.first_labels(text.words().list()[1..])
    return Start { item, path, inner, title: item_title(text.trim()) }
  }

  if role != :head { return Start { is_lower: begins_with_a_to_z(text.trim()) } }
  head = label else return Start { run_in: run_in.find(text)?.labels else [], title: text.trim() }
  Start { run_in: head.run_in()?.labels else [], title: head.title() }
}

// The 3.1.2 of "3.1.2(a)" is an item's label too, and not its clause's number.
fn path_of(label: Label, role: Role) -> List<Text> {
  if role == :item_in_digits and not label.path.is_empty() {
    [label.number] + label.path
  } else {
    label.path
  }
}

// Returns the first word of `text` if that's an item's label, or else "".
fn item_label(text: Str, paragraph: Paragraph, role: Role) -> Text {
  if role is not :body | :item_in_digits { return "" }
  first = text.trim_start().cut_in(ascii_set(" \t\r\n")).0
  if is_item(first) { return first }
  if role == :item_in_digits and digit_lists.number_in(first) is not none { return first }

  // A typed "A." could be an initial, but one that Word supplies for an inner level can't.
  letters = first.strip_suffix(".") else return ""
  is_inner = not paragraph.label.is_empty() and (paragraph.nesting?.depth else 0) > 0
  is_lettered = letters.lower_ascii().bytes.all(c => c is 'a'..='z')
  if (is_roman(letters) and not is_capitalized(letters)) or (is_inner and is_lettered) {
    first
  } else {
    ""
  }
}

// An item has one only if a sentence comes after it, since "(a) All Affiliates." may be all of it.
fn item_title(text: Str) -> Text {
  (opening, some(_)) = (text.cut(' ').1 else "").cut_text(". ") else return ""
  opening.trim()
}

pub fn Block.has_item_label(self) -> Bool {
  not @before.item.is_empty() or not @after.item.is_empty()
}

// Whether it's no item, and begins with a to z, as "but excludes taxes" does after a list.
pub fn Block.goes_on(self) -> Bool {
  @role == :body and @paragraph.nesting is none and (@before.is_lower or @after.is_lower)
}

// How many bytes at the start of its text are a number and a caption.
pub fn Block.caption_size(self, side: Side) -> Int {
  text = text_of(@paragraph.pieces, side)
  is_heading = (@paragraph.is_heading and captions.is_short(text))
    or (@role == :body and captions.looks_like_heading(text.trim()))
  if @role is :title | :contents or (is_heading and not captions.has_verb(text)) {
    return text.size
  }

  title = @start(side).title
  if not captions.is_only_caption(title) { return 0 }
  var rest = text[..]
  for word in title.words() { rest = rest.cut_text(word).1 else return 0 }
  text.size - rest.trim_start_chars(ascii_set(".:")).size
}

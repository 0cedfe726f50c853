// Tells the items of a list that's numbered "1.", "3.1" or "3.1.1" from clauses, which look much
// the same.
import ./labels
import ./opening_words { ends_in_opening_words }
import ./prose { begins_in_any_lower_case }
import ./redline { Paragraph, Side, text_of }

// The lists in digits that have begun in the current clause.
pub type DigitLists {
  // That clause's number, if it has one.
  clause: Text,
  // The highest of "1.", "2." and so on.
  highest: Int = 0,
  // The "3.1" of each list that began with 3.1.1.
  stems: List<Text> = [],
}

pub fn DigitLists.new(clause: Str) -> DigitLists { DigitLists { clause } }

// Returns "2" for "2.", and "3.1.2" for that with or without a last period.
pub fn number_in(word: Str) -> Str? {
  number = word.trim_suffix(".")
  is_item = word.has('.') and labels.is_clause_number(number)
  if is_item { number } else { none }
}

// Returns true if the paragraph at `at` is an item. `head` is where its clause begins, and
// `is_held` says that it's in a table where nothing starts a clause.
pub fn DigitLists.add(
  edit self,
  paragraphs: [Paragraph],
  at: Int,
  head: Int?,
  is_held: Bool,
) -> Bool {
  (first, rest) = first_word(paragraphs[at])

  // 3.1.2(a) goes on with the list that 3.1.2 would.
  if labels.label_of(first) is some(label) and not label.path.is_empty() {
    return @stems.has(label.number.cut_last('.').0)
  }

  number = number_in(first) else return false
  is_lower = begins_in_any_lower_case(rest)
  begins_list =
    (number == "1" or number.ends_with(".1")) and is_lower and follows_opening(paragraphs, at, head)

  if number.to_int() is some(ordinal) {
    // What Word numbers in such a table is an item anyway, so it has to stay in its list.
    may_go_on = is_lower or (is_held and paragraphs[at].nesting is not none)
    if not (begins_list or (may_go_on and 2 <= ordinal <= @highest + 1)) { return false }
    @highest = max(@highest, ordinal)
    return true
  }

  stem = number.cut_last('.').0
  if @stems.has(stem) { return true }
  if not stem.has('.') and @is_figure(stem, is_held) { return false }
  if not (begins_list or @stems.any(it => is_between_items(paragraphs[at..], it))) { return false }
  @stems.push(stem)
  true
}

// A number in two parts may be the 2.1 of "2.1 hours". It is if it's in another clause's table, or
// if a clause such as 2.7 has already passed it.
fn DigitLists.is_figure(self, stem: Str, is_held: Bool) -> Bool {
  if @clause == stem or @clause == "{stem}.0" { return false }
  is_held or @clause.starts_with("{stem}.")
}

fn first_word(paragraph: Paragraph) -> (Text, Text) {
  text = "{paragraph.label} {paragraph.wording()}"
  (first, rest) = text.trim_start().cut_in(ascii_set(" \t\r\n"))
  (Text(first), Text((rest else "").trim_start()))
}

// Either side will do, since a change can put something between a list and its opening words.
fn follows_opening(paragraphs: [Paragraph], at: Int, head: Int?) -> Bool {
  Side.all.any(side => {
    if text_of(paragraphs[at].pieces, side).is_blank() { return false }
    above = paragraphs[..at].find_last_where(it => not text_of(it.pieces, side).is_blank())
      else return false
    ends_in_opening_words(paragraphs[above].pieces, side, head == above)
  })
}

// Whether the first paragraph is like a 3.1.1.1 that has 3.1.2 still to come. To make a clause of
// it would cut the rest of the list off from its opening words.
fn is_between_items(paragraphs: [Paragraph], stem: Str) -> Bool {
  for paragraph in paragraphs {
    first = first_word(paragraph).0
    if not first.has('.') or not first[0].is_digit() { continue }
    rest = first.trim_suffix(".").strip_prefix("{stem}.") else return false
    if not rest.has('.') { return true }
  }

  false
}

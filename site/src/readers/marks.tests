// The proved total starts from the list of changes, so a mark has to get that far to be counted.
import ../rules/helpers { Format }
import ../rules/redline { Edit }
import ./drafts { Author, Stretch, contract_of, fitted }

// One marked character. These can be compared however the marks have been joined or cut.
data Letter { letter: Char, author: Text, proposed_by: Text? }

fn letters(edits: [Edit], part: fn(Edit) -> Text) -> List<Letter> {
  edits.flat_map(it => {
    part(it)
      .char_list()
      .map(c => Letter { letter: c, author: it.author, proposed_by: it.proposed_by })
  })
}

// A screen reader needs something to call each author.
fn spoken(by: Author) -> Text {
  if by is :nameless | :blank { "Unnamed author" } else { by.full_name }
}

fn marks_in(draft: [Stretch]) -> List<Edit> {
  draft.filter_map(it => match it.mark {
    :kept => none
    :inserted(by) => Edit { author: spoken(by), added: it.content.text }
    :deleted(by) => Edit { author: spoken(by), removed: it.content.text }
    :withdrawn(first, by) => Edit {
      author: spoken(by),
      removed: it.content.text,
      proposed_by: spoken(first),
    }
  })
}

// Plain text reads the break in a wrapped line as a space.
fn unwrapped(text: Str, format: Format) -> Text {
  if format == :marked { text.replace("\n", " ") } else { text }
}

fn is_picture(change: Edit) -> Bool { "{change.removed}{change.added}" == "[a picture]" }

fn expect_every_mark(format: Format, draft: [Stretch]) {
  all = contract_of(draft, format).changes.map(it => it.tracked)
  expect all.filter(is_picture) == marks_in(draft).filter(is_picture)

  listed = all.filter(it => not is_picture(it))
  marked = marks_in(draft).filter(it => not is_picture(it))
  expect letters(listed, it => unwrapped(it.removed, format))
    == letters(marked, it => unwrapped(it.removed, format))
  expect letters(listed, it => unwrapped(it.added, format))
    == letters(marked, it => unwrapped(it.added, format))
  expect listed.all(it => not it.removed.is_empty() or not it.added.is_empty())
}

test "every mark in a Word file is listed, with its words and its author" (draft: List<Stretch>) {
  expect_every_mark(:docx, draft)
}

test "every mark in HTML is listed, with its words and its author" (draft: List<Stretch>) {
  expect_every_mark(:html, draft)
}

test "every mark in marked text is listed, with its words and its author" (draft: List<Stretch>) {
  expect_every_mark(:marked, fitted(draft, :marked))
}

test "a picture moves no saved flag" (draft: List<Stretch>) {
  format = each(Format.docx, Format.html)
  (now, then) =
    (contract_of(draft, format), contract_of(draft.filter(it => it.content != :picture), format))
  if then.changes.is_empty() { return }
  expect now.checksum() == then.checksum()
  expect now.sentences.size == then.sentences.size
}

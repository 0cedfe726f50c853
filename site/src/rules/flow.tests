import ../readers/drafts { Content, Mark, Stretch, contract_of, fitted }
import ./helpers { Format, contract_in, kinds_in, word_line }
import ./kinds { Kind }

// What's said of the deleted break between two of Word's paragraphs.
fn joining(first: Str, second: Str) -> (Text, List<Kind>) {
  lines = word_line("<w:rPr><w:del w:author='Cy'/></w:rPr>", first) + word_line("", second)
  change = Format.docx.contract(lines).changes[0]
  (
    Text(change.description.trim_prefix("Cy deleted a paragraph break")),
    change.findings.map(it => it.kind),
  )
}

test joining {
  "Seller shall", " not pay."      => (" between “shall” and “not”.", [:obligation])
  "Seller shall", "\u{a0}NOT pay." => (" between “shall” and “\u{a0}NOT”.", [:obligation])
  "It is not ", "due."             => (" between “not” and “due.”.", [:other])
  "It can", "not go."              => (" between “can” and “not”.", [:dropped_negation, :added_negation, :obligation])
  "Pay $10", "000 now."            => (" between “$10” and “000”.", [:amount, :number])
  "Pay.", "€5 is due."             => (" between “Pay.” and “€5”.", [:other])
  "Seller shall", " note it."      => (".", [:punctuation])
  "It ends.", "It is not due."     => (".", [:punctuation])
}

test "a break is judged by the paragraph below it, and not by a text box that's in that paragraph" {
  docx = Format.docx
  box = "<w:r><w:drawing><w:txbxContent>{docx.line(each("Draft", ""))}</w:txbxContent></w:drawing></w:r>"
  lines = word_line("<w:rPr><w:del w:author='Cy'/></w:rPr>", "Seller shall")
    + "<w:p>{box}{docx.inline(" not pay.")}</w:p>"
  expect docx.contract(lines).changes.map(it => (it.description, it.is_minor()))
    == [("Cy deleted a paragraph break between “shall” and “not”.", false)]
}

// A comma borders the figure in the paragraph above only where the break between them is tracked.
expect kinds_in(contract_in("Pay 10\{--\n--}\{++,++} net.")) == [[:other], [:other]]
expect kinds_in(contract_in("Pay 10\n\{++,++} net.")) == [[:punctuation]]

// A blank line joins nothing, whichever of its two breaks is the marked one.
expect kinds_in(contract_in("It ends.\n\{++\n++}2.1 Fees.")) == [[:punctuation]]
expect kinds_in(contract_in("It ends.\{++\n++}\n2.1 Fees.")) == [[:punctuation]]

data Weighty { word: Text, begins_line: Bool, ends_line: Bool }

// The figures and negating words on one side of a draft. This is worked out from the draft, and so
// also checks the reading and cutting that come before the proof.
fn weighty_words(draft: [Stretch], is_there: fn(Mark) -> Bool) -> List<Weighty> {
  text = draft.filter(it => is_there(it.mark)).map(it => it.content.text).join("").lower_ascii()
  text.replace("\u{a0}", " ").lines().flat_map(line => {
    words = words_in(line)
    List
      .filled_by(words.size, at => Weighty {
        word: words[at],
        begins_line: at == 0,
        ends_line: at == words.size - 1,
      })
      .filter(it => it.word is "no" | "not" or it.word[0].is_digit())
  })
}

// Each is a run of letters, of digits or of signs.
fn words_in(line: Str) -> List<Text> {
  var spaced = "", previous = (false, false)
  for c in line.chars {
    sort = (c is 'a'..='z', c.is_digit())
    spaced.add(if sort == previous { "{c}" } else { " {c}" })
    previous = sort
  }

  spaced.words().list().map(word => Text(word))
}

type Edge = List<Content> where it.size <= 3 and not it.has(:picture)

test "a break that moves a digit or a negating word is never minor" (
  above: Edge,
  below: Edge,
  is_inserted: Bool,
  style: drafts.Style,
) {
  format = each(Format.docx, Format.html, Format.marked)
  mark: Mark = if is_inserted { :inserted(:ann) } else { :deleted(:ann) }
  draft = above.map(content => Stretch { content, mark: :kept, style })
    + [Stretch { content: :paragraph_break, mark, style }]
    + below.map(content => Stretch { content, mark: :kept, style })
  if weighty_words(draft, it => it == :kept) != weighty_words(draft, _ => true) {
    expect contract_of(draft, format).changes.map(it => it.is_minor()) == [false]
  }
}

type Word = Content where it is :no | :t | :figure | :sentence | :paragraph_break
type Slight = Content where it is :paragraph_break | :space | :comma
type Part = word(Word) | slight(Slight, Mark)
type Parts = List<Part> where it.size <= 7

fn stretches_of(parts: Parts, style: drafts.Style) -> List<Stretch> {
  parts.map(part => match part {
    :word(content) => Stretch { content, mark: :kept, style }
    :slight(content, mark) => Stretch { content, mark, style }
  })
}

test "changes that are all minor leave every figure and negating word as it was" (
  parts: Parts,
  style: drafts.Style,
) {
  format = each(Format.docx, Format.html, Format.marked)
  draft = fitted(stretches_of(parts, style), format)
  if contract_of(draft, format).changes.all(it => it.is_minor()) {
    expect weighty_words(draft, it => it is :kept | :deleted(_)).map(it => it.word)
      == weighty_words(draft, it => it is :kept | :inserted(_)).map(it => it.word)
  }
}

type BoxWords = List<Word> where it.size <= 2

test "a text box has no say in how the changes around it are classed" (
  parts: Parts,
  words: BoxWords,
) {
  draft = stretches_of(parts, :plain)
  inside = words.map(content => Stretch { content, mark: :kept, style: :plain })
  without = contract_of(draft, :docx).changes.map(it => (it.description, it.findings))
  for at in 0..draft.size {
    boxed = drafts.word_with_box(draft, drafts.TextBox { at, inside })
    expect boxed.changes.map(it => (it.description, it.findings)) == without
  }
}

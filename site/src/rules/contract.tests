import ../readers/drafts
import ./helpers { Format, Stroke, contract_in, pieces_from }
import ./narrowing

// Each change, as its place and its kinds.
fn summary(marked: Str) -> List<Text> {
  contract = contract_in(marked)
  contract.changes.map(change => {
    kinds = change.findings.map(it => it.kind.name).join(" ")
    "{contract.place_of(contract.sentences[change.sentence])}: {kinds}"
  })
}

test "a definition runs on through its paragraph and its list, and no further" {
  expect summary("""
    1. Definitions
    "Goods" means bolts. It takes in \{++steel ++}nuts.
    "Site" means:
    (a) the \{~~mill~>yard~~}.
    Headings are for \{~~ease~>show~~}.
    """)
    == ["1 Definitions: definition", "1(a) Definitions: definition", "1 Definitions: other"]
}

test "a change to what a name in parentheses stands for changes its definition" {
  expect summary(`It starts on {~~June~>July~~} 1 (the "Start Date") at the {~~mill~>yard~~}.`)
    == ["Paragraph 1: date definition", "Paragraph 1: other"]
}

test "an item is under the duty that opens its list" {
  expect summary("2.1 Limits. Buyer shall not:\n(a) \{~~sell~>lend~~} it.")
    == ["2.1(a) Limits: obligation"]
}

test "every tracked change is listed once, in order" (lines: List<List<Stroke>>) {
  var paragraphs = List<redline.Paragraph>(), expected = List<Edit>()
  for strokes in lines {
    for pieces in pieces_from(strokes).chunks(8) {
      var paragraph = redline.Paragraph {}
      for piece in pieces { paragraph.add(piece) }
      for piece in paragraph.pieces {
        if piece is :edited(tracked) { expected.push(tracked) }
      }

      paragraphs.push(paragraph)
    }
  }

  expect Contract(Redline { paragraphs }).changes.map(it => it.tracked) == expected
}

// A flag is saved as a sentence's position under this checksum, so a change to either loses it.
test "saved flags still mark the same sentences" {
  format = each(Format.docx, Format.html)
  contract = format.contract(
    format.lines(["TABLE OF CONTENTS", "Exhibit A Prices 9", "2.7 Levels. Seller shall meet:"])
      + format.grid([[format.line("SLA"), format.line(`{~~99.5~>97.5~~}`)]])
      + format.lines(["SOLD AS IS.", "(a) all, except:", `(i) {~~May~>June~~}. It is cold.`])
  )
  expect contract.checksum() == "2621100727"
  expect contract.changes.map(it => it.sentence) == [5, 8]
}

test "saved flags still mark the same sentences in wrapped text" {
  line = "The buyer shall pay each invoice in full and"
  expect contract_in("{line}\nii. smile, {line}\n30 DAYS\n{line}\n(a) go").checksum()
    == "1012290063"
}

test "saved flags still mark the same sentences around articles, attachments and lists" {
  line = "The buyer shall pay each \{~~bill~>invoice~~} in full and"
  headings: List<Text> = ["II. PAYMENT", "ARTICLE TWO", "ARTICLE XL", "ATTACHMENT 1", "Addendum A"]
  contract = contract_in(
    headings.map(it => "{line}\n{it}\nPRICES\n").join("")
      + "5.01 Conduct. (a) See Attachment A. Bo shall not:\n1. sell \{~~it~>them~~}."
  )
  expect contract.checksum() == "1529952882"
  expect contract.changes.map(it => it.sentence) == [0, 3, 5, 7, 9, 14]
}

type Token = drafts.Content where it is :t | :paragraph_break | :sentence
type Tokens = List<(Token, drafts.Mark)> where it.size <= 4

test "contracts that share their flags have the same sentence at each position" (
  drawn: List<Tokens>,
  format: Format,
) {
  var seen = Map<Text, List<List<Text>>>()
  for parts in drawn {
    draft = parts.map(((content, mark)) => drafts.Stretch { content, mark, style: :plain })
    contract = drafts.contract_of(drafts.fitted(draft, format), format)
    texts = contract.sentences.map(it => Side.all.map(side => it.whole(side)))
    expect seen.get_or_insert(contract.checksum(), texts) == texts
  }
}

expect contract_in("It is.\nSo").checksum() != contract_in("\{--It is.\nIt is.\n--}So").checksum()

fn found_by(words: Str, contract: Contract) -> Int {
  narrowing.Filter { search: search_form(words) }.count_in(contract.changes)
}

test "a search finds an item by the words that open its list" {
  expect found_by("shall not", contract_in("Seller shall not:\n(a) \{~~sell~>lend~~} it.")) == 1
}

test "a search for the old words finds every change in their sentence" {
  expect found_by(
    "30",
    Format.html.contract("It has <del>30</del><ins><del>45</del>60</ins> days."),
  ) == 3
}

test "every change is found by its whole sentence, as that's read on either side" (
  draft: List<drafts.Stretch>,
  side: Side,
) {
  contract = drafts.contract_of(draft, :docx)
  for change in contract.changes {
    search = search_form(contract.sentences[change.sentence].whole(side))
    expect narrowing.Filter { search }.shows(change)
  }
}

import ./contract { Contract }
import ./helpers { Format, contract_in, settle, typed }
import ./narrowing { Filter, kinds_that_matter }
import ./reach

fn names(findings: [Finding]) -> Text { findings.map(it => it.kind.name).join(" ") }

// Each change's line and kinds, with those of its differences after it.
fn read_out(contract: Contract) -> List<Text> {
  contract.changes.flat_map(change => {
    ["{change.description.replace("Unnamed author", "Ann")} {names(change.findings)}"].list()
      + change.differences.map(it => "- {it.description} {names(it.findings)}")
  })
}

// The same, for paragraphs in each format.
fn heard(lines: [Text]) -> List<Text> {
  read_out(typed(lines, each<Format?>(none, Format.docx, Format.html)))
}

fn shown(contract: Contract, kinds: List<Kind>) -> Int {
  Filter { kinds }.count_in(contract.changes)
}

fn retyped(before: Str, after: Str) -> Text { "\{~~{before}~>{after}~~}" }

test "a retyped sentence is read by its differences, and has their kinds" {
  altered = settle.replace(" not", "").replace("10", "30")
  expect heard(["8.1 Claims. {retyped(settle, altered)}"]) == [
    "Ann retyped this, with 2 differences. date number dropped_negation obligation moved",
    "- Deleted “not”. dropped_negation obligation",
    "- Changed “10 days” to “30 days”. date number",
  ]
}

test "a sentence that's retyped as it was is still shown, if it has a digit" {
  expect heard([retyped(settle, "{settle} ")]) == ["Ann retyped this, word for word. moved"]
}

test "a replacement that isn't alike, or is short, is read as any other" {
  expect heard([retyped("It is due in June or in July.", "It is paid by hand or by post.")])[0]
    .starts_with("Ann changed “It is due")
  expect heard([retyped("Bo keeps all crates in the yard.", "Bo keeps all crates in the shed.")])[0]
    .starts_with("Ann changed “Bo keeps")
}

test "a change that's minor anyway keeps just its own kinds" {
  crates = "The carrier's crates stay in the north yard."
  marked = "2.1 Yard. {retyped(crates, crates.replace("'", "’"))}"
  expect heard([marked]) == [
    "Ann retyped this, with 1 difference. cosmetic",
    "- Changed “carrier's” to “carrier’s”, by changing a straight apostrophe to a curly apostrophe. cosmetic",
  ]
  expect shown(contract_in(marked), kinds_that_matter()) == 0
}

test "a difference is read with the unchanged words around its passage" {
  rest = "days after the date on which the goods are delivered"
  expect heard(["Buyer pays within 1{retyped("0 {rest}", "5 {rest}")}."])[1]
    == "- Changed “10 days” to “15 days”. date number"
  rest_of_duty = "the goods to any buyer in the state"
  expect heard([
    "Seller shall not:",
    "(a) {retyped("sell {rest_of_duty}", "lend {rest_of_duty}")}.",
  ])[1] == "- Changed “sell” to “lend”. obligation"
}

test "a difference goes by its own sentence, and not by the rest of its passage" {
  before = "Seller shall pack the goods. The crates stay in the north yard. It is cold."
  expect heard([retyped(before, before.replace("north", "south"))])[1..]
    == ["- Changed “north” to “south”. other"]
  expect heard([retyped(before, "{before} Bo may go.")])[1..]
    == ["- Inserted “Bo may go.”. obligation"]
}

test "a mark that's all that differs in a figure is named" {
  cold = "Frozen meals are kept at or below -10 degrees at all times."
  expect heard([retyped(cold, cold.replace("-", ""))])[1]
    == "- Changed “-10” to “10”, by deleting a hyphen. amount number"
}

test "a retyped definition is still a definition" {
  fines = "fines that a court imposes on either party, up to $5"
  expect heard(["1.1 “Losses” means {retyped(fines, fines.replace(",", ""))}."])
    == ["Ann retyped this, with 1 difference. definition moved", "- Deleted a comma. definition"]
}

fn cut(text: Str) -> Text { "\{--{text}--}" }
fn put(text: Str) -> Text { "\{++{text}++}" }
fn by(author: Str, mark: Str) -> Text { "{mark}\{>>@{author}<<}" }

const yard = "The carrier keeps all crates in the north yard."

test "a sentence that's moved word for word has no other kind" {
  lines = [
    "8.1 Claims. Notice is given. {cut(settle)}",
    "9.1 Costs. Costs are shared. {put(settle)}",
  ]
  expect heard(lines) == [
    "Ann moved this to 9.1 Costs, word for word. moved",
    "Ann moved this here from 8.1 Claims, word for word. moved",
  ]
  expect typed(lines, none).changes.map(it => it.other_half) == [some(1), some(0)]
}

test "a pair with no unchanged words between its halves is retyped, and both authors are named" {
  altered = settle.replace("consent,", "consent;").replace("$5,", "$50,")
  contract =
    contract_in("8.1 Claims. Notice is given.\n{by("Ann", cut(settle))}\n{by("Bo", put(altered))}")
  half: List<Text> = [
    "This was retyped, with 2 differences. Ann deleted it, and Bo inserted it. amount number moved",
    "- Changed a comma to a semicolon. punctuation",
    "- Changed “$5,000” to “$50,000”. amount number",
  ]
  expect read_out(contract) == half.repeat(2)
  expect contract.changes.map(it => it.tracked.author) == ["Ann", "Bo"]
}

test "other changes, spaces and punctuation between the halves don't make a move of them" {
  expect heard([cut(yard), "— {put("So.")}", put(yard)])[0]
    == "Ann retyped this, word for word. moved"
  expect heard([cut(yard), "So.", put(yard)])[0].starts_with("Ann moved this")
}

fn word_run(marks: [Str], text: Str) -> Text {
  var run = "<w:r><w:t>{text}</w:t></w:r>"
  for _, mark in reverse marks { run = "<w:{mark}>{run}</w:{mark.cut(' ').0}>" }
  run
}

// In Word, Ann moves the sentence, and Bo then strikes `struck` from it and types `typed_in`.
fn moved_and_edited(struck: Str, typed_in: Str) -> Contract {
  (left, right) = settle.cut_text(struck)
  (from, to) = ("moveFrom w:author='Ann'", "moveTo w:author='Ann'")
  source = word_run([], "8.1 Claims. Notice is given. ") + word_run([from], settle)
  target = word_run([], "9.1 Costs. Costs are shared. ")
    + word_run([to], left)
    + word_run([to, "del w:author='Bo'"], struck)
    + word_run(["ins w:author='Bo'"], typed_in)
    + word_run([to], right else "")
  Format.docx.contract("<w:p>{source}</w:p><w:p>{target}</w:p>")
}

test "where moved text was edited, its longest change stands for it" {
  expect read_out(moved_and_edited("not ", "")) == [
    "Ann moved this to 9.1 Costs, with 1 difference. dropped_negation obligation moved",
    "- Deleted “not”. dropped_negation obligation",
    "Ann inserted “Supplier shall”. obligation",
    "Bo deleted “not”, which Ann had inserted. dropped_negation obligation",
    "Ann moved this here from 8.1 Claims, with 1 difference. dropped_negation obligation moved",
    "- Deleted “not”. dropped_negation obligation",
  ]

  changes = moved_and_edited("10", "30").changes
  expect changes.map(it => it.other_half) == [some(1), some(0), none, none, none]
  expect changes[0].differences.map(it => it.description) == ["Changed “10 days” to “30 days”."]
}

test "a passage goes on past a space and a sentence's end, but not past its paragraph's" {
  (first, second) = ("Bo packs all the crates.", "Cy ships them by sea.")
  source = "2.1 Yard. It is open. {cut("{first} {second}")}\n2.2 Shed. It is shut. "
  joined = contract_in("{source}{put(first)} {put(second)}")
  expect joined.changes.map(it => it.other_half) == [some(1), some(0), none]
  expect joined.changes[0].differences == []
  expect shown(contract_in("{source}{put(first)}\n{put(second)}"), [:moved]) == 0
  expect shown(contract_in("{source}{put(first)} So. {put(second)}"), [:moved]) == 0
}

test "a move needs two thirds of the words, and goes to the insertion that's most alike" {
  (source, shed) = ("2.1 Yard. It is open. {cut(yard)}", "2.2 Shed. It is shut. ")
  near = "{shed}{put("The carrier keeps all crates in its south shed.")}"
  expect heard([source, near])[..2] == [
    "Ann moved this to 2.2 Shed, with 1 difference. moved other",
    "- Changed “the north yard” to “its south shed”. other",
  ]
  expect heard([source, "{shed}{put("The carrier keeps all crates at its south shed.")}"])
    == ["Ann deleted all of this. other", "Ann inserted all of this. other"]
  expect heard([source, near, "2.3 Gate. It is new. {put(yard)}"]) == [
    "Ann moved this to 2.3 Gate, word for word. moved",
    "Ann inserted all of this. other",
    "Ann moved this here from 2.1 Yard, word for word. moved",
  ]
}

test "a replacement is never paired with anything else" {
  other = "Nobody else has a key to any of the gates."
  lines = ["2.1 Yard. It is open. {retyped(yard, other)}", "2.2 Shed. It is shut. {put(yard)}"]
  expect shown(typed(lines, none), [:moved]) == 0
}

test "only the half that's in a definition is Definition, and it lists the term's uses" {
  fines = "It also covers fines that a court imposes on either party."
  moved = each(fines, "It also covers taxes that a court imposes on either party.")
  contract = contract_in(
    "1.1 “Losses” means costs. {cut(fines)}\n5.1 Cover. Seller pays all Losses.\n"
      + "6.1 Insurance. Seller has a policy. {put(moved)}"
  )
  other = if moved == fines { "" } else { " other" }
  expect contract.changes.map(it => names(it.findings))
    == ["definition moved{other}", "moved{other}"]
  expect reach.redefined_by(contract.changes[..1]) == ["Losses"]
  uses = reach.reach_of("Losses", contract.changes[0].sentence, contract).untouched
  expect uses.map(it => contract.place_of(it)) == ["1.1 Losses", "5.1 Cover"]
}

import ./contract { Contract }
import ./helpers { Format, contract_in, settle, typed }
import ./narrowing { Filter, kinds_that_matter }

fn names(findings: [Finding]) -> Text { findings.map(it => it.kind.name).join(" ") }

// Each change's line and kinds, with those of its differences after it.
fn read_out(contract: Contract) -> List<Text> {
  contract.changes.flat_map(change => {
    ["{change.description.replace("Unnamed author", "Ann")} {names(change.findings)}"].list()
      + change.differences.map(it => "- {it.description} {names(it.findings)}")
  })
}

// The same, for paragraphs in each format.
fn heard(lines: [Text]) -> List<Text> {
  read_out(typed(lines, each<Format?>(none, Format.docx, Format.html)))
}

fn shown(contract: Contract, kinds: List<Kind>) -> Int {
  Filter { kinds }.count_in(contract.changes)
}

fn retyped(before: Str, after: Str) -> Text { "\{~~{before}~>{after}~~}" }

test "a retyped sentence is read by its differences, and has their kinds" {
  altered = settle.replace(" not", "").replace("10", "30")
  expect heard(["8.1 Claims. {retyped(settle, altered)}"]) == [
    "Ann retyped this, with 2 differences. date number dropped_negation obligation moved",
    "- Deleted “not”. dropped_negation obligation",
    "- Changed “10 days” to “30 days”. date number",
  ]
}

test "a sentence that's retyped as it was is still shown, if it has a digit" {
  expect heard([retyped(settle, "{settle} ")]) == ["Ann retyped this, word for word. moved"]
}

test "a replacement that isn't alike, or is short, is read as any other" {
  expect heard([retyped("It is due in June or in July.", "It is paid by hand or by post.")])[0]
    .starts_with("Ann changed “It is due")
  expect heard([retyped("Bo keeps all crates in the yard.", "Bo keeps all crates in the shed.")])[0]
    .starts_with("Ann changed “Bo keeps")
}

test "a change that's minor anyway keeps just its own kinds" {
  yard = "The carrier's crates stay in the north yard."
  marked = "2.1 Yard. {retyped(yard, yard.replace("'", "’"))}"
  expect heard([marked]) == [
    "Ann retyped this, with 1 difference. cosmetic",
    "- Changed “carrier's” to “carrier’s”, by changing a straight apostrophe to a curly apostrophe. cosmetic",
  ]
  expect shown(contract_in(marked), kinds_that_matter()) == 0
}

test "a difference is read with the unchanged words around its passage" {
  rest = "days after the date on which the goods are delivered"
  expect heard(["Buyer pays within 1{retyped("0 {rest}", "5 {rest}")}."])[1]
    == "- Changed “10 days” to “15 days”. date number"
  rest_of_duty = "the goods to any buyer in the state"
  expect heard([
    "Seller shall not:",
    "(a) {retyped("sell {rest_of_duty}", "lend {rest_of_duty}")}.",
  ])[1] == "- Changed “sell” to “lend”. obligation"
}

test "a difference goes by its own sentence, and not by the rest of its passage" {
  before = "Seller shall pack the goods. The crates stay in the north yard. It is cold."
  expect heard([retyped(before, before.replace("north", "south"))])[1..]
    == ["- Changed “north” to “south”. other"]
  expect heard([retyped(before, "{before} Bo may go.")])[1..]
    == ["- Inserted “Bo may go.”. obligation"]
}

test "a mark that's all that differs in a figure is named" {
  cold = "Frozen meals are kept at or below -10 degrees at all times."
  expect heard([retyped(cold, cold.replace("-", ""))])[1]
    == "- Changed “-10” to “10”, by deleting a hyphen. amount number"
}

test "a retyped definition is still a definition" {
  fines = "fines that a court imposes on either party, up to $5"
  expect heard(["1.1 “Losses” means {retyped(fines, fines.replace(",", ""))}."])
    == ["Ann retyped this, with 1 difference. definition moved", "- Deleted a comma. definition"]
}

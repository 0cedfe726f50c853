import ../readers/word_xml { paragraph, run, tagged }
import ./contract { Contract }
import ./helpers { Format, by, contract_in, settle, typed }
import ./narrowing { Filter, kinds_that_matter }
import ./reach
import ./redline

fn names(findings: [Finding]) -> Text { findings.map(it => it.kind.name).join(" ") }

// Each change's line and kinds, with those of its differences after it.
fn read_out(contract: Contract) -> List<Text> {
  contract.changes.flat_map(change => {
    ["{change.description.replace("Unnamed author", "Ann")} {names(change.findings)}"].list()
      + change.differences.map(it => "- {it.description} {names(it.findings)}")
  })
}

// The same, for these paragraphs in each format.
fn retellings(lines: [Text]) -> List<Text> { read_out(typed(lines, each(Format.all))) }

fn shown(contract: Contract, kinds: List<Kind>) -> Int {
  Filter { kinds }.count_in(contract.changes)
}

fn retyped(before: Str, after: Str) -> Text { "\{~~{before}~>{after}~~}" }

test "a retyped sentence is read by its differences, and has their kinds" {
  altered = settle.replace(" not", "").replace("10", "30")
  expect retellings(["8.1 Claims. {retyped(settle, altered)}"]) == [
    "Ann retyped this, with 2 differences. date number dropped_negation obligation moved",
    "- Deleted “not”. dropped_negation obligation",
    "- Changed “10 days” to “30 days”. date number",
  ]
}

test "a sentence that's retyped as it was is still shown, if it has a digit" {
  expect retellings([retyped(settle, "{settle} ")]) == ["Ann retyped this, word for word. moved"]
}

test "a replacement that isn't alike, or is short, is read as any other" {
  expect retellings([retyped("It is due in June or in July.", "It is paid by hand or by post.")])[0]
    .starts_with("Ann changed “It is due")
  expect retellings([
    retyped("Bo keeps all crates in the yard.", "Bo keeps all crates in the shed."),
  ])[0].starts_with("Ann changed “Bo keeps")
}

test "a change that's minor anyway keeps just its own kinds" {
  crates = "The carrier's crates stay in the north yard."
  marked = "2.1 Yard. {retyped(crates, crates.replace("'", "’"))}"
  expect retellings([marked]) == [
    "Ann retyped this, with 1 difference. cosmetic",
    "- Changed “carrier's” to “carrier’s”, by changing a straight apostrophe to a curly apostrophe. cosmetic",
  ]
  expect shown(contract_in(marked), kinds_that_matter()) == 0
}

test "a difference is read with the unchanged words around its passage" {
  rest = "days after the date on which the goods are delivered"
  expect retellings(["Buyer pays within 1{retyped("0 {rest}", "5 {rest}")}."])[1]
    == "- Changed “10 days” to “15 days”. date number"
  rest_of_duty = "the goods to any buyer in the state"
  expect retellings([
    "Seller shall not:",
    "(a) {retyped("sell {rest_of_duty}", "lend {rest_of_duty}")}.",
  ])[1] == "- Changed “sell” to “lend”. obligation"
}

test "a difference goes by its own sentence, and not by the rest of its passage" {
  before = "Seller shall pack the goods. The crates stay in the north yard. It is cold."
  expect retellings([retyped(before, before.replace("north", "south"))])[1..]
    == ["- Changed “north” to “south”. other"]
  expect retellings([retyped(before, "{before} Bo may go.")])[1..]
    == ["- Inserted “Bo may go.”. obligation"]
}

test "a mark that's all that differs in a figure is named" {
  cold = "Frozen meals are kept at or below -10 degrees at all times."
  expect retellings([retyped(cold, cold.replace("-", ""))])[1]
    == "- Changed “-10” to “10”, by deleting a hyphen. amount number"
}

test "a retyped definition is still a definition" {
  fines = "fines that a court imposes on either party, up to $5"
  expect retellings(["1.1 “Losses” means {retyped(fines, fines.replace(",", ""))}."])
    == ["Ann retyped this, with 1 difference. definition moved", "- Deleted a comma. definition"]
}

fn cut(text: Str) -> Text { "\{--{text}--}" }
fn put(text: Str) -> Text { "\{++{text}++}" }

const yard = "The carrier keeps all crates in the north yard."

test "a sentence that's moved word for word has no other kind" {
  lines = [
    "8.1 Claims. Notice is given. {cut(settle)}",
    "9.1 Costs. Costs are shared. {put(settle)}",
  ]
  expect retellings(lines) == [
    "Ann moved this to 9.1 Costs, word for word. moved",
    "Ann moved this here from 8.1 Claims, word for word. moved",
  ]
  expect typed(lines, :marked).changes.map(it => it.other_half) == [some(1), some(0)]
}

test "a pair with no unchanged words between its halves is retyped, and both authors are named" {
  altered = settle.replace("consent,", "consent;").replace("$5,", "$50,")
  contract =
    contract_in("8.1 Claims. Notice is given.\n{by("Ann", cut(settle))}\n{by("Bo", put(altered))}")
  half: List<Text> = [
    "This was retyped, with 2 differences. Ann deleted it, and Bo inserted it. amount number moved",
    "- Changed a comma to a semicolon. punctuation",
    "- Changed “$5,000” to “$50,000”. amount number",
  ]
  expect read_out(contract) == half.repeat(2)
  expect contract.changes.map(it => it.tracked.author) == ["Ann", "Bo"]
}

test "other changes, spaces and punctuation between the halves don't make a move of them" {
  expect retellings([cut(yard), "— {put("So.")}", put(yard)])[0]
    == "Ann retyped this, word for word. moved"
  expect retellings([cut(yard), "So.", put(yard)])[0].starts_with("Ann moved this")
}

// `marks` are outermost first.
fn marked_run(marks: [Str], text: Str) -> Text {
  var xml = run(text)
  for _, mark in reverse marks { xml = tagged("w:{mark}", xml) }
  xml
}

// In Word, Ann moves the sentence, and Bo then deletes `withdrawn` from it and types `typed_in`.
fn moved_and_edited(withdrawn: Str, typed_in: Str) -> Contract {
  (left, right) = settle.cut_text(withdrawn)
  (from, to) = ("moveFrom w:author='Ann'", "moveTo w:author='Ann'")
  source = run("8.1 Claims. Notice is given. ") + marked_run([from], settle)
  target = run("9.1 Costs. Costs are shared. ")
    + marked_run([to], left)
    + marked_run([to, "del w:author='Bo'"], withdrawn)
    + marked_run(["ins w:author='Bo'"], typed_in)
    + marked_run([to], right else "")
  Format.docx.contract(paragraph(source) + paragraph(target))
}

test "where moved text was edited, its longest change stands for it" {
  expect read_out(moved_and_edited("not ", "")) == [
    "Ann moved this to 9.1 Costs, with 1 difference. dropped_negation obligation moved",
    "- Deleted “not”. dropped_negation obligation",
    "Ann inserted “Supplier shall”. obligation",
    "Bo deleted “not”, which Ann had inserted. dropped_negation obligation",
    "Ann moved this here from 8.1 Claims, with 1 difference. dropped_negation obligation moved",
    "- Deleted “not”. dropped_negation obligation",
  ]

  changes = moved_and_edited("10", "30").changes
  expect changes.map(it => it.other_half) == [some(1), some(0), none, none, none]
  expect changes[0].differences.map(it => it.description) == ["Changed “10 days” to “30 days”."]
}

test "a passage goes on past a space and a sentence's end, but not past its paragraph's" {
  (first, second) = ("Bo packs all the crates.", "Cy ships them by sea.")
  source = "2.1 Yard. It is open. {cut("{first} {second}")}\n2.2 Shed. It is shut. "
  joined = contract_in("{source}{put(first)} {put(second)}")
  expect joined.changes.map(it => it.other_half) == [some(1), some(0), none]
  expect joined.changes[0].differences == []
  expect shown(contract_in("{source}{put(first)}\n{put(second)}"), [:moved]) == 0
  expect shown(contract_in("{source}{put(first)} So. {put(second)}"), [:moved]) == 0
}

test "a move needs two thirds of the words, and goes to the insertion that's most alike" {
  (source, shed) = ("2.1 Yard. It is open. {cut(yard)}", "2.2 Shed. It is shut. ")
  near = "{shed}{put("The carrier keeps all crates in its south shed.")}"
  expect retellings([source, near])[..2] == [
    "Ann moved this to 2.2 Shed, with 1 difference. moved other",
    "- Changed “the north yard” to “its south shed”. other",
  ]
  expect retellings([source, "{shed}{put("The carrier keeps all crates at its south shed.")}"])
    == ["Ann deleted all of this. other", "Ann inserted all of this. other"]
  expect retellings([source, near, "2.3 Gate. It is new. {put(yard)}"]) == [
    "Ann moved this to 2.3 Gate, word for word. moved",
    "Ann inserted all of this. other",
    "Ann moved this here from 2.1 Yard, word for word. moved",
  ]
}

test "a replacement is never paired with anything else" {
  other = "Nobody else has a key to any of the gates."
  lines = ["2.1 Yard. It is open. {retyped(yard, other)}", "2.2 Shed. It is shut. {put(yard)}"]
  expect shown(typed(lines, :marked), [:moved]) == 0
}

test "only the half that's in a definition is Definition, and it lists the term's uses" {
  fines = "It also covers fines that a court imposes on either party."
  moved = each(fines, "It also covers taxes that a court imposes on either party.")
  contract = contract_in(
    "1.1 “Losses” means costs. {cut(fines)}\n5.1 Cover. Seller pays all Losses.\n"
      + "6.1 Insurance. Seller has a policy. {put(moved)}"
  )
  other = if moved == fines { "" } else { " other" }
  expect contract.changes.map(it => names(it.findings))
    == ["definition moved{other}", "moved{other}"]
  expect reach.redefined_by(contract.changes[..1]) == ["Losses"]
  uses = reach.reach_of("Losses", contract.changes[0].sentence, contract).untouched
  expect uses.map(it => contract.place_of(it)) == ["1.1 Losses", "5.1 Cover"]
}

const doubt = "It may govern something else now, since"

test "an item that's moved under other opening words keeps its own kinds, and says why" {
  item = "(b) sell the goods to any buyer in the state of Ohio."
  limits: List<Text> = ["3.1 Limits. Seller shall not:", "(a) lend the goods; or", cut(item)]
  why = "word for word. {doubt} the lists’ opening words differ. obligation moved"
  expect retellings(limits + ["3.2 Rights. Seller may:", "(a) store the goods; or", put(item)])
    == ["Ann moved this to 3.2(b) Rights, {why}", "Ann moved this here from 3.1(b) Limits, {why}"]
  expect retellings(limits + ["3.2 Seller shall not:", "(a) store the goods; or", put(item)])[0]
    == "Ann moved this to 3.2(b), word for word. moved"
  expect retellings(limits + ["3.2 Rights. It is so.", put(item[4..])])[0]
    .contains("opening words differ")
}

test "so does one that's retyped into a new list, but not one that stays where it is" {
  item = "(b) sell the goods to any buyer in the state of Ohio."
  above: List<Text> = ["3.1 Limits. Seller shall not:", "(a) lend it; or", cut(item)]
  expect retellings(above + [put("3.2 Rights. Seller may:"), put("(a) store it; or"), put(item)])
      .last()
    == "Ann retyped this, word for word. {doubt} the lists’ opening words differ. obligation moved"
  expect retellings(above + [put(item)]).last() == "Ann retyped this, word for word. moved"

  reworded = "3.1 Limits. Seller {retyped("shall", "must")} not:"
  expect retellings([reworded, retyped(item, item.replace("Ohio", "Iowa"))])[1]
    == "Ann retyped this, with 1 difference. obligation moved"
}

test "part of a sentence is quoted when it's moved, and keeps its own kinds" {
  due = "not later than 30 days after the date of the invoice"
  lines = [
    "2.1 Price. Buyer shall pay{cut(" {due}")}.",
    "2.2 Refunds. Seller shall refund{put(" {due}")}.",
  ]
  why = "word for word. {doubt} it’s only part of a sentence."
  expect retellings(lines) == [
    "Ann moved “{due}” to 2.2 Refunds, {why} date number dropped_negation obligation moved",
    "Ann moved “{due}” here from 2.1 Price, {why} date number added_negation obligation moved",
  ]
}

test "a whole sentence keeps its own kinds too if it becomes part of one" {
  contract = contract_in(
    "8.1 Claims. {by("Ann", cut(settle))}\n9.1 Costs. If Buyer asks, {by("Bo", put(settle))}"
  )
  authors =
    "word for word. Ann deleted it, and Bo inserted it. {doubt} it’s only part of a sentence"
  expect contract.changes.map(it => it.description) == [
    "This was moved to 9.1 Costs, {authors} there.",
    "“{settle}” was moved here from 8.1 Claims, {authors}.",
  ]
  expect shown(contract, [:amount]) == 2
}

fn is_doubted(left: Str, right: Str) -> Bool {
  lines = ["1.1 Fees. It is due. {cut(settle)}", "2.1 Use. It is so.", "{left}{put(settle)}{right}"]
  retellings(lines)[0].contains(doubt)
}

test "a number, a label or a caption leaves a sentence whole" {
  left = each(
    "",
    "“",
    "8.1 ",
    "8.1\u{a0}",
    "Section 8.1 ",
    "(a) ",
    "• ",
    "8.1(a) ",
    "8.1 Claims. ",
    "Claims. ",
    "8.1 Claims and Costs: ",
    "8.1 Claims – ",
    "8.1 Claims. (a) ",
    "(a) Claims. ",
    "It is. Go on. ",
  )
  expect not is_doubted(left, each("", " It is cold."))
}

test "any other word in its sentence doesn't" {
  expect is_doubted(
    each("8.1 No ", "If so, ", "(a) unless ", "8.1 Bo agrees: ", "See Acme Inc. ", "Un"),
    "",
  )
  expect is_doubted("", " unless Buyer agrees.")
}

test "a passage that's retyped in mid-sentence has only the kinds of its differences" {
  due = "not later than 30 days after the date of the invoice"
  expect retellings(["Buyer pays {retyped(due, due.replace("invoice", "order"))}."])[0]
    == "Ann retyped this, with 1 difference. moved other"
}

test "each of 200 moved paragraphs finds its other half, and its one difference" {
  set_time_limit(120s)
  changes = contract_in(helpers.many_moves(200)).changes
  expect changes.size == 400
  for change in changes {
    expect change.other_half == 399 - change.id
    expect change.differences.map(it => it.description) == ["Changed “north” to “south”."]
  }
}

// Makes the differences in `text`, in order, and says whether that can give `wanted`.
fn can_give(text: Str, differences: [Difference], wanted: Str) -> Bool {
  first = differences.first() else return text == wanted
  any at in 0..=text.common_prefix(wanted).size {
    text.is_boundary(at)
      and text[at..].strip_prefix(first.tracked.removed) is some(rest)
      and wanted[at..].strip_prefix(first.tracked.added) is some(wanted_rest)
      and can_give(rest, differences[1..], wanted_rest)
  }
}

type Strokes = List<helpers.Stroke> where it.size <= 5

test "whatever rides along is listed, and is never minor if it has a digit or a negation" (
  first: Strokes,
  middle: Strokes,
  last: Strokes,
  is_moved: Bool,
) {
  (before, after) =
    (with_strokes(first, middle, last, :before), with_strokes(first, middle, last, :after))
  contract = contract_in(
    if is_moved {
      "8.1 Claims. It is so. {cut(before)}\n\n9.1 Costs. It is due. {put(after)}"
    } else {
      "8.1 Claims. It is so. {retyped(before, after)}"
    }
  )

  expect contract.changes.size == if is_moved { 2 } else { 1 }
  for change in contract.changes {
    expect can_give(before.trim(), change.differences, after.trim())
    expect change.description.contains("word for word") == (before.trim() == after.trim())
    for difference in change.differences {
      words = "{difference.tracked.removed} {difference.tracked.added}".lower_ascii()
      if words.bytes.any(c => c.is_digit()) or words.words().any(it => it is "no" | "not") {
        expect difference.findings.all(it => not it.kind.is_minor and change.has(it.kind))
      }
    }
  }
}

// It's long enough to stay alike, whatever the strokes are.
fn with_strokes(first: Strokes, middle: Strokes, last: Strokes, side: Side) -> Text {
  [first, middle, last]
    .map(it => redline.text_of(helpers.pieces_from(it), side))
    .join("{settle} {yard} {settle} {yard}")
}

import ./contract { Contract }
import ./helpers { Format, contract_in, places_in, readings, word_line }
import ./kinds { Kind }
import ./redline { Side }

const deleted_break = "<w:rPr><w:del/></w:rPr>"

test "a sentence runs on across a tracked break, which is still a change" {
  docx = Format.docx
  contract = docx.contract(
    word_line(deleted_break, "2.1 Sale. Seller shall not")
      + docx.line(` sell the {~~bolts~>nuts~~}.`)
  )
  expect contract.changes.map(it => (it.sentence, it.is_minor())) == [(1, false), (1, false)]
  expect readings(contract)[1] == "Seller shall not sell the nuts."
}

test "a sentence runs on across a <br>, unless a clause starts there" {
  contract = Format.html.contract("""
    <p>2.1 Sale. Seller shall not<br>sell the <del>bolts</del><ins>nuts</ins>.<br>2.2 Pay. Buyer pays <del>$5</del><ins>$6</ins>.</p>
    <ins>
      <p>2.3 Term. It is long.</p>
    </ins>
    <section>It ends</section><section>Buyer <del>packs</del><ins>ships</ins>.</section>
    """)
  expect places_in(contract)[..2] == ["2.1 Sale", "2.2 Pay"]
  expect contract.changes.size == 4
  expect readings(contract)[0] == "Seller shall not sell the nuts."
  expect readings(contract).last() == some("Buyer ships.")
}

test "a sentence runs on across a long line that wraps between capitalized words" {
  lines = [
    `2.3 Secrets. Buyer shall not at any time disclose the Confidential`,
    `Information to its {~~lenders~>advisers~~}.`,
  ]
  expect readings(contract_in(lines.join("\n")))
    == ["Buyer shall not at any time disclose the Confidential Information to its advisers."]
}

const whole_sentences: List<Str> = [
  "The Receiving Party shall not disclose Confidential Information to Acme Pty. Ltd. or Bo@.",
  "Buyer does not waive Cal. Civ. Code § 1542 or Treas. Reg. 9@.",
  "No Party pays more than 2.5 million Dollars; Seller does not: Sell, Lend or Give@.",
  "Seller is not bound by Section 4.7 of the Lease, by clause (b) or by Exhibit B@.",
  "Seller does not breach Sec. 4.9 (Tax), Treas. Reg. 1.61 (Pay) or Order No. 7.5 (Fees)@.",
  "SELLER IS NOT LIABLE FOR ANY LOSS, FOR 30 DAYS OR FOR LONGER@.",
]

// A sentence's words up to a space and after it, with a change at the very end.
fn halves(sentence: Str, at: Int) -> (Text, Text) {
  words = sentence.replace("@", `{++ either++}`).words().list().map(it => Text(it))
  (words[..at].join(" "), words[at..].join(" "))
}

fn cuts_of(sentence: Str) -> List<Int> { List.filled_by(sentence.count(" "), at => at + 1) }

type Tracking = word_deleted | word_inserted | word_twice | html_br | html_paragraphs | marked

fn Tracking.contract(self, above: Str, below: Str) -> Contract {
  (docx, html) = (Format.docx, Format.html)
  match self {
    :word_deleted => docx.contract(word_line(deleted_break, above) + docx.line(" {below}"))
    :word_inserted =>
      docx.contract(word_line("<w:rPr><w:ins/></w:rPr>", "{above} ") + docx.line(below))
    :word_twice => docx.contract(
      word_line(deleted_break, above) + word_line(deleted_break, "") + docx.line(" {below}")
    )
    :html_br => html.contract("<p>{above}<ins><br></ins> {html.inline(below)}</p>")
    :html_paragraphs => html.contract("<p>{above} <del></p><p></del>{html.inline(below)}</p>")
    :marked => contract_in("{above}\{~~ ~>\n~~}{below}")
  }
}

test "wherever a tracked break is in a sentence, its changes are read with all of it" {
  (sentence, tracking, head) = (each(whole_sentences), each(Tracking.all), each("", "2.1 Sale. "))
  (above, below) = halves(sentence, each(cuts_of(sentence)))
  contract = tracking.contract("{head}{above}", below)
  expect contract.clauses.size == 1 and contract.changes.size >= 2
  for (side, ending) in [(Side.before, ""), (Side.after, " either")] {
    for reading in readings(contract, side: side) {
      expect reading == sentence.replace("@", ending)
    }
  }
}

test "wherever a <br> or a long line's end is in a sentence, it's read with all of it" {
  sentence = each(whole_sentences)
  (above, below) = halves(sentence, each(cuts_of(sentence)))
  line = "2.1 Sale. This is here to make the line long. {above}"
  is_html = each(true, false)

  // Plain text has no other way to end a paragraph there.
  if not is_html and line[line.size - 1] is ':' | ';' { return }
  contract = if is_html {
    Format.html.contract("<p>{line}<br>\n{Format.html.inline(below)}</p>")
  } else {
    contract_in("{line}\n{below}")
  }

  expect places_in(contract) == ["2.1 Sale"]
  expect readings(contract) == [sentence.replace("@", " either")]
}

test "a change that spans paragraphs leaves whole sentences, and counts once in each" {
  contract = contract_in("Bo shall not \{--sell.\nIt is so.\nCy may --}\{++ever ++}lend them.")
  expect readings(contract).last() == some("Bo shall not ever lend them.")
  expect contract.changes.size == 3
}

// The place and the reading of the last change, with each sort of break after `above`.
fn below_break(above: Str, below: Str) -> List<(Text, Text)> {
  (docx, html) = (Format.docx, Format.html)
  inserted = word_line("<w:rPr><w:ins/></w:rPr>", "\{++{above}++}")

  // Plain text joins any long line that ends in lower case, as README.md says.
  padding = " ".repeat(if above.ends_with(" terms") { 1 } else { 40 })
  [
    docx.contract(docx.line("1.1 Terms.") + docx.line(above) + docx.line(below)),
    docx.contract(docx.line("1.1 Terms.") + inserted + docx.line(below)),
    html.contract("<p>1.1 Terms.<p>{above}<br>{html.inline(below)}"),
    contract_in("1.1 Terms.\n{above.replace_first(" ", padding)}\n{below}"),
  ].map(it => (places_in(it)[it.changes.size - 1], readings(it)[it.changes.size - 1]))
}

test "a clause, a heading or an item is read as it is after an ordinary paragraph" {
  (above, below) = each(
    ("Bo signs for the Buyer", `2.2 Pay{++ment++}`),
    ("Bo signs for the Buyer", `ARTICLE II FEE{++S++}`),
    ("Bo signs for the Buyer", `PAYMENT TERM{++S++}`),
    ("Bo shall not tell the Buyer", `(a) {++its ++}prices.`),
    ("Bo shall not tell the Buyer", `b. {++its ++}prices.`),
    ("1.1.1 the Goods", `1.1.2 the {++Late ++}Fees`),
    ("2.1 Payment terms", `Bo {++never ++}pays.`),
    ("Limits on Liability and Remedies", `Bo {++never ++}pays.`),
    ("Bo pays by the Schedule", `1.2 Tax{++es++}. They are due.`),
    ("Bo pays by the Schedule", `ARTICLE II FEE{++S++}`),
    ("Payment Schedule", `2. Bolt{++s++}`),
    ("Reserved.", `Bo {++never ++}pays.`),
    ("“Fees” means rent;", `“Tax” means {++all ++}duty.`),
    ("In this Lease:", `Business Day means {++any ++}weekday.`),
    ("“Fees”", `the {++whole ++}rent.`),
  )
  found = below_break(above, below)
  expect found.all(it => it == found[0])
}

test "no sentence runs on across a blank line, or out of a cell or an item" {
  (docx, html) = (Format.docx, Format.html)
  inserted = ["Bolts cost", "more"].map(it => word_line("<w:rPr><w:ins/></w:rPr>", "\{++{it}++}"))
  contract = each(
    docx.contract(docx.grid([inserted])),
    html.contract("<ins>{html.grid([["Bolts cost", "more"]])}</ins>"),
    html.contract("<ins><ul><li>Bolts cost</li></ul>more</ins>"),
    html.contract("<p>Bolts cost<br><br><ins>more</ins>"),
    html.contract("<p>Bolts cost<br></p><p><ins>more</ins>"),
    contract_in("The steel bolts that are named in the Order Form\n\n\{++more++}"),
  )
  expect readings(contract).last() == some("more")
}

test "a break within a sentence is still punctuation, and hides no use of a term" {
  contract =
    contract_in("1.1 “Late Fees” means rent.\n2.1 Bo pays Late\{~~ ~>\n~~}Fees to\{--\n--}Cy.")
  expect contract.changes.map(it => it.findings.map(found => found.kind))
    == [[:punctuation], [:punctuation]]
  expect contract.changes[1].description == "Unnamed author deleted a paragraph break."
  expect contract.sentences[contract.changes[0].sentence].uses == ["Late Fees"]
}

test "a sentence that's made into a list, or out of one, keeps its start on both sides" {
  (open, close) = each((`{++`, `++}`), (`{--`, `--}`))
  middle = each("", "(a) pack; or\n")
  label = if middle.is_empty() { "(a)" } else { "(b)" }
  contract =
    contract_in("2.1 Sale. Bo shall not{open}:\n{middle}{label}{close} sell \{~~bolts~>nuts~~}.")
  for side in Side.all {
    expect readings(contract, side: side).last() is some(it) and it.starts_with("Bo shall not")
  }
}

test "new paragraphs between an unfinished line and a clause stay apart" {
  contract = Format.html.contract(
    "<p>1.1 It is due<ins>.<br>“Fees” means rent.<br>Bo pays.</ins><br>1.2 Tax."
  )
  expect contract.changes.map(it => it.has(:definition)) == [false, true, false]
}

test "a change far into a long run of lines is still under the duty and the name that begin it" {
  lines = `steel bolts for <del>Ann</del><ins>Cy</ins><br>`.repeat(100)
  contract = Format.html.contract("<p>“Goods” means what Bo shall sell, which is<br>{lines}")
  expect contract.changes.map(it => it.findings.map(found => found.kind))
    == List.filled(100, List<Kind>() + [Kind.obligation, Kind.definition])
}

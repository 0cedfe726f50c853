import ./helpers { Stroke, contract_in, pieces_from, pieces_in, readings }

// Each sentence, as "before | after".
fn cut(marked: Str) -> List<Text> {
  split(pieces_in(marked)).map(it => "{text_of(it, :before).trim()} | {text_of(it, :after).trim()}")
}

expect cut("") == []

expect cut(`It is due. Pay {~~$1.50~>$2.50~~} now.`)
  == ["It is due. | It is due.", "Pay $1.50 now. | Pay $2.50 now."]

expect cut("See Exhibit A. Ask J. Smith.").size == 2
expect cut(`He said “stop.” Then it ended.`).size == 2

test "numbers and abbreviations don't end a sentence" {
  expect cut("4. Acme, Inc. (Acme) pays U.S. Dollars by 5 p.m. Monday under No. 7.").size == 1
}

test "a citation or a measure is read with the start of its sentence" {
  lines = [
    `2.1 Release. Buyer does not waive Cal. Civ. Code § {~~1542~>1543~~}.`,
    `2.2 Load. Seller shall not load max. {~~5~>6~~} tons. It packs them.`,
  ]
  expect readings(contract_in(lines.join("\n")))
    == ["Buyer does not waive Cal. Civ. Code § 1543.", "Seller shall not load max. 6 tons."]
}

// These are written as contracts have them, and not taken from the list that the code goes by.
const usual: List<Str> = [
  "Cal. Civ. Proc.", "Treas. Reg.", "Fed. R. Evid.", "Del. Code Ann.", "Tex. Bus. & Com.",
  "N.Y. Gen. Oblig.", "Mass. Gen.", "Fla. Stat.", "Rev. Rul.", "Pub. L. No.", "F.Supp.", "9th Cir.",
  "Cal.App.", "et seq.", "Pty. Ltd.", "PTE. LTD.", "Bros.", "Mfg. Co.", "Int’l.", "Ass'n.", "Inc.",
  "max.", "min./max.", "approx.", "5 sq. ft.", "5lbs.", "12 in.", "9 oz.", "U.S.", "J.",
]

test "no usual abbreviation ends a sentence, whatever is around it" {
  short = each(usual)
  lead = each(" ", "\u{a0}", "\t", " (", " “", "—", " Exhibit ", " Schedule ")
  if short == "J." and lead is " Exhibit " | " Schedule " { return }
  written = each(Text(short), "\{++{short}++}", "\{--{short}--}", "{short})")
  expect cut("Bo does not waive{lead}{written} {each("Code", "§ 5", "5")}. It ends.").size == 2
}

test "a word that's only spelled like an abbreviation still ends its sentence" {
  word = each("bus", "ill", "mass", "in", "local", "climax", "Buyer’s", "Tax", "Cap", "5a")
  expect cut("It is the {word}. It ends.").size == 2
}

test "a new sentence stands alone, whichever side its space is on" {
  marked = each(`It is. {++So be it. ++}It was.`, `It is.{++ So be it.++} It was.`)
  expect cut(marked) == ["It is. | It is.", " | So be it.", "It was. | It was."]
}

test "two sentences that a change joins are read together" {
  expect cut(`You pay{~~. We~>, and we~~} ship. It ends.`)
    == ["You pay. We ship. | You pay, and we ship.", "It ends. | It ends."]
}

test "a change to the space between sentences goes with one of them" {
  expect cut(`It is. {-- --}It was.{++ ++}`) == ["It is. | It is.", "It was. | It was."]
}

test "splitting loses no text and no change" (strokes: List<Stroke>, side: Side) {
  paragraph = pieces_from(strokes)
  var joined = redline.Paragraph {}
  for piece in paragraph { joined.add(piece) }
  parts = split(joined.pieces)
  expect parts.map(part => text_of(part, side)).join("") == text_of(paragraph, side)
  expect parts.flat_map(part => sites(part).map(it => it.tracked))
    == sites(joined.pieces).map(it => it.tracked)
}

test "a site has both whole sentences, and spans just its change" (strokes: List<Stroke>) {
  sentence = pieces_from(strokes)
  for Located { tracked: change, site, .. } in sites(sentence) {
    expect (site.before.changed(), site.after.changed()) == (change.removed[..], change.added[..])
    expect site.before.sentence == text_of(sentence, :before)
    expect site.after.sentence == text_of(sentence, :after)
  }
}

import ./helpers { Stroke, findings_in, kinds_of, pieces_from }
import ./redline { text_of }

// Each kind of change

test "one changed digit is reported as the whole amount" {
  expect findings_in(`It shall pay $1{~~2~>8~~}0,000 a year.`) == [
    Finding { kind: :amount, before: ["$120,000"], after: ["$180,000"] },
    Finding { kind: :number, before: ["120,000"], after: ["180,000"] },
  ]
}

test "a dropped negation is reported with the duty that it turns round" {
  expect findings_in(`It shall{-- not--} sell.`) == [
    Finding { kind: :dropped_negation, before: ["not"] },
    Finding { kind: :obligation, before: ["shall not"], after: ["shall"] },
  ]
}

test "a period changes when only its unit does" {
  expect findings_in(`It shall pay in 10 {++business ++}days.`)
    == [Finding { kind: :date, before: ["10 days"], after: ["10 business days"] }]
}

expect kinds_of(`The cap is {~~$~>€~~}500.`) == [:amount]
expect kinds_of(`The rate is 1{++.++}5%.`) == [:amount, :number]
expect kinds_of(`It ends on {~~March~>May~~} 1, 2028.`) == [:date]
expect kinds_of(`It ends on {~~March 31~>May 31~~}.`) == [:date]
expect kinds_of(`It lasts {~~three~>five~~} years.`) == [:date, :number]
expect kinds_of(`See Section 9.{~~1~>2~~}.`) == [:number, :reference]

expect kinds_of(`It is no{~~t~>w~~} due.`) == [:dropped_negation]
expect kinds_of(`It is{++n’t++} due.`) == [:added_negation]
expect kinds_of(`The license is {--ir--}revocable.`) == [:dropped_negation]
expect kinds_of(`Liability is {~~limited~>unlimited~~}.`) == [:added_negation]

expect kinds_of(`It {~~shall~>may~~} pay.`) == [:obligation]
expect kinds_of(`It shall {~~replace~>repair~~} the goods.`) == [:obligation]
expect kinds_of(`{~~Seller~>Buyer~~} shall insure them.`) == [:obligation, :term]

expect kinds_of(`(a) {~~sell~>lend~~} it;`, setting: Setting { is_under_duty: true })
  == [:obligation]

expect kinds_of(`It covers the {~~S~>s~~}ervices.`) == [:term]
expect kinds_of(`a{++,++} and b`, setting: Setting { defines: ["Goods"] }) == [:definition]
expect kinds_of(`The law of {~~Delaware~>Texas~~} governs.`) == [:other]

expect kinds_of(`It shall ship {~~prior to~>before~~} launch.`) == [:stock_phrase]
expect kinds_of(`It shall ship {~~prior to~>after~~} launch.`) == [:obligation]
expect kinds_of(`It shall go by e{-----}mail.`) == [:stock_phrase]
expect kinds_of(`It shall re{-----}sign.`) == [:obligation]
expect kinds_of(`It shall pack{++,++} and ship.`) == [:punctuation]
expect kinds_of(`Buyer{~~'~>’~~}s goods`) == [:cosmetic]
expect kinds_of(`It shall {-- --}ship by {~~I~>i~~}nternet.`) == [:cosmetic]
expect kinds_of(`It is the{-- --}rapist.`) == [:other]

test "a change isn't blamed for what its neighbor did" {
  expect kinds_of(`It is {++(++}{>>@Bo<<}{~~$5~>$6~~}{>>@Ann<<}`) == [:other]
}

// What is never minor

expect kinds_of(`The balance is {++-++}$500.`) == [:other]

// These mean what they did, but the rule has no exceptions.
expect kinds_of(`It is {~~not~>NOT~~} due.`) == [:dropped_negation, :added_negation]
expect kinds_of(`It is {~~1000~>1,000~~}.`) == [:amount, :number]
expect kinds_of(`It is 5{-- --}%.`) == [:amount]

// This is worked out without the tokens, to check them too.
fn digits_and_negations(text: Str) -> List<Text> {
  words = text.lower_ascii().replace("’", " ").split_in(ascii_set(" .,$")).map(word => Text(word))
  words.filter(word => word is "no" | "not" | "cannot" or word.bytes.any(c => c.is_digit()))
}

test "a sentence whose changes are all minor keeps its digits and negations" (
  strokes: List<Stroke>,
) {
  for sentence in pieces_from(strokes).chunks(4) {
    findings = sentences.sites(sentence).flat_map(it => classify(it.site, Glossary([]), Setting {}))
    if findings.all(it => it.kind.is_minor) {
      expect digits_and_negations(text_of(sentence, :before))
        == digits_and_negations(text_of(sentence, :after))
    }
  }
}

// The claims would let any other word be set aside, so long as it wasn't called cosmetic.
test "a sentence whose changes are all minor keeps every word" (strokes: List<Stroke>) {
  for sentence in pieces_from(strokes).chunks(each(2, 5)) {
    findings = sentences.sites(sentence).flat_map(it => classify(it.site, Glossary([]), Setting {}))
    if findings.all(it => it.kind.is_minor) {
      expect words_on(sentence, :before) == words_on(sentence, :after)
    }
  }
}

fn words_on(sentence: [redline.Piece], side: redline.Side) -> List<Text> {
  text = text_of(sentence, side).lower_ascii().replace("’", " ").replace("$", " $ ")
  text.split_in(ascii_set(" .,")).map(word => Text(word)).filter(word => not word.is_empty())
}

import ./helpers { Stroke, kinds_in, pieces_from, site_in }
import ./redline { text_of }

fn findings_in(marked: Str, setting: Setting = Setting {}) -> List<Finding> {
  classify(site_in(marked), Glossary(["Services", "Buyer", "Seller"]), setting)
}

fn kinds_of(marked: Str, setting: Setting = Setting {}) -> List<Kind> {
  findings_in(marked, setting: setting).map(it => it.kind)
}

test "one changed digit is reported as the whole amount" {
  expect findings_in(`It shall pay $1{~~2~>8~~}0,000 a year.`) == [
    Finding { kind: :amount, before: ["$120,000"], after: ["$180,000"] },
    Finding { kind: :number, before: ["120,000"], after: ["180,000"] },
  ]
}

test "a dropped negation is reported with the duty that it turns round" {
  expect findings_in(`It shall{-- not--} sell.`) == [
    Finding { kind: :dropped_negation, before: ["not"] },
    Finding { kind: :obligation, before: ["shall not"], after: ["shall"] },
  ]
}

test "a period changes when only its unit does" {
  expect findings_in(`It shall pay in 10 {++business ++}days.`)
    == [Finding { kind: :date, before: ["10 days"], after: ["10 business days"] }]
}

expect kinds_of(`The cap is {~~$~>€~~}500.`) == [:amount]
expect kinds_of(`The rate is 1{++.++}5%.`) == [:amount, :number]
expect kinds_of(`It ends on {~~March~>May~~} 1, 2028.`) == [:date]
expect kinds_of(`It ends on {~~March 31~>May 31~~}.`) == [:date]
expect kinds_of(`It lasts {~~three~>five~~} years.`) == [:date, :number]
expect kinds_of(`See Section 9.{~~1~>2~~}.`) == [:number, :reference]

expect kinds_of(`Bo reads Addendum {~~1~>2~~}.`) == [:number, :reference]
expect kinds_of(`Bo reads Attachment {~~A~>B~~}.`) == [:reference]

expect kinds_of(`It is no{~~t~>w~~} due.`) == [:dropped_negation]
expect kinds_of(`It is{++n’t++} due.`) == [:added_negation]
expect kinds_of(`The license is {--ir--}revocable.`) == [:dropped_negation]
expect kinds_of(`Liability is {~~limited~>unlimited~~}.`) == [:added_negation]

expect kinds_of(`It {~~shall~>may~~} pay.`) == [:obligation]
expect kinds_of(`It shall {~~replace~>repair~~} the goods.`) == [:obligation]
expect kinds_of(`{~~Seller~>Buyer~~} shall insure them.`) == [:obligation, :term]

expect kinds_of(`(a) {~~sell~>lend~~} it;`, setting: Setting { is_under_duty: true })
  == [:obligation]

expect kinds_of(`It covers the {~~S~>s~~}ervices.`) == [:term]
expect kinds_of(`a{++,++} and b`, setting: Setting { defines: ["Goods"] }) == [:definition]
expect kinds_of(`The law of {~~Delaware~>Texas~~} governs.`) == [:other]

expect kinds_of(`It shall ship {~~prior to~>before~~} launch.`) == [:stock_phrase]
expect kinds_of(`It shall ship {~~prior to~>after~~} launch.`) == [:obligation]
expect kinds_of(`It shall go by e{-----}mail.`) == [:stock_phrase]
expect kinds_of(`It shall re{-----}sign.`) == [:obligation]
expect kinds_of(`It shall pack{++,++} and ship.`) == [:punctuation]
expect kinds_of(`Buyer{~~'~>’~~}s goods`) == [:cosmetic]
expect kinds_of(`It shall {-- --}ship by {~~I~>i~~}nternet.`) == [:cosmetic]
expect kinds_of(`It is the{-- --}rapist.`) == [:other]

test "a change isn't blamed for what its neighbor did" {
  expect kinds_of(`It is {++(++}{>>@Bo<<}{~~$5~>$6~~}{>>@Ann<<}`) == [:other]
}

expect kinds_of(`The balance is {++-++}$500.`) == [:other]

// These mean what they did, but the rule has no exceptions.
expect kinds_of(`It is {~~not~>NOT~~} due.`) == [:dropped_negation, :added_negation]
expect kinds_of(`It is {~~1000~>1,000~~}.`) == [:amount, :number]
expect kinds_of(`It is 5{-- --}%.`) == [:amount]

// This is worked out without the tokens, to check them too.
fn digits_and_negations(text: Str) -> List<Text> {
  words = text.lower_ascii().replace("’", " ").split_in(ascii_set(" .,$")).map(word => Text(word))
  words.filter(word => word is "no" | "not" | "cannot" or word.bytes.any(c => c.is_digit()))
}

test "a sentence whose changes are all minor keeps its digits and negations" (
  strokes: List<Stroke>,
) {
  for sentence in pieces_from(strokes).chunks(4) {
    findings = sentences.sites(sentence).flat_map(it => classify(it.site, Glossary([]), Setting {}))
    if findings.all(it => it.kind.is_minor) {
      expect digits_and_negations(text_of(sentence, :before))
        == digits_and_negations(text_of(sentence, :after))
    }
  }
}

// The claims would let any other word be set aside, so long as it wasn't called cosmetic.
test "a sentence whose changes are all minor keeps every word" (strokes: List<Stroke>) {
  for sentence in pieces_from(strokes).chunks(each(2, 5)) {
    findings = sentences.sites(sentence).flat_map(it => classify(it.site, Glossary([]), Setting {}))
    if findings.all(it => it.kind.is_minor) {
      expect words_on(sentence, :before) == words_on(sentence, :after)
    }
  }
}

fn words_on(sentence: [redline.Piece], side: redline.Side) -> List<Text> {
  text = text_of(sentence, side).lower_ascii().replace("’", " ").replace("$", " $ ")
  text.split_in(ascii_set(" .,")).map(word => Text(word)).filter(word => not word.is_empty())
}

type Rank = Int where 1 <= it <= 99

// This spells ordinals without the list that the code knows them by.
fn ordinal(rank: Rank, joint: Str) -> Text {
  early = """
    first second third fourth fifth sixth seventh eighth ninth tenth eleventh twelfth thirteenth
    fourteenth fifteenth sixteenth seventeenth eighteenth nineteenth
    """.words()
    .list()
  if rank < 20 { return early[rank - 1] }
  stem = ["twent", "thirt", "fort", "fift", "sixt", "sevent", "eight", "ninet"][rank / 10 - 2]
  if rank % 10 == 0 { "{stem}ieth" } else { "{stem}y{joint}{early[rank % 10 - 1]}" }
}

// The change covers whole words, or just the letters that differ.
fn exchanged(before: Str, after: Str, is_tight: Bool) -> Text {
  var same = 0
  while is_tight and same < min(before.size, after.size) and before[same] == after[same] {
    same += 1
  }

  "{before[..same]}\{~~{before[same..]}~>{after[same..]}~~}"
}

table Period | text: Str {
  day        | "day"
  business   | "Business Day"
  calendar   | "full calendar month"
  digits     | "(20th) day"
  week       | "week"
  quarter    | "fiscal quarter"
  year       | "Contract Year"
  hour       | "hour"
  recurring  | "anniversary"
  two_days   | "and last days"
  two_years  | "or fifth anniversaries"
}

test "a change to any ordinal before a unit of time is a date and a number" (
  before: Rank,
  after: Rank,
  period: Period,
  is_tight: Bool,
) {
  if before == after { return }
  joint = each("-", " ")
  change = exchanged(ordinal(before, joint), ordinal(after, joint), is_tight)
  expect kinds_of("It is due on the {change} {period.text}.") == [:date, :number]

  // A price beside it doesn't hide the date.
  beside_price = kinds_of("It is $5 ({change} {period.text}).")
  expect beside_price.has(:date) and beside_price.has(:number)
}

test "an ordinal before anything else is only wording" {
  rank = each(2..=20)
  thing = each("class mail", "party", "business plan", "of them in a day")
  expect kinds_of("It is the \{~~first~>{ordinal(rank, "-")}~~} {thing}.") == [:other]
}

test "a changed deadline is found among the dates" {
  marked = each(
    `Bo shall pay $5,000 {~~thirty (30)~>sixty (60)~~} days after delivery.`,
    `On {~~March~>April~~} 1, 2027 $500 is due.`,
    `It is due by {~~5~>3~~} p.m. on Friday.`,
    `It is due on {~~01.03.2027~>01.04.2027~~}.`,
    `Terms are net {~~30~>60~~}.`,
    `Rent is due on the {~~twentieth~>tenth~~} of each month.`,
  )
  expect kinds_of(marked).has(:date)
}

test "a changed quantity or price is found among the amounts" {
  marked = each(`Bo shall deliver {~~2000~>2100~~} units.`, `{~~12.50~>15.00~~} each`)
  expect kinds_of(marked).has(:amount)
}

table Price | before: Str         | after: Str {
  sign      | "$5,000"            | "$6,000"
  scaled    | "€2 million"        | "€3 million"
  code      | "500 USD"           | "600 USD"
  both      | "five dollars ($5)" | "six dollars ($6)"
  share     | "5%"                | "7%"
  like_year | "1950 tons"         | "2050 tons"
  weight    | "net 50 tons"       | "net 60 tons"
  decimal   | "12.50 apiece"      | "15.00 apiece"
}

table Deadline | before: Str              | after: Str {
  digits       | "30 days"                | "60 days"
  both         | "ten (10) Business Days" | "ten (12) Business Days"
  unit         | "two weeks"              | "two months"
  repeating    | "monthly"                | "annually"
  month        | "March 1, 2027"          | "April 1, 2027"
  year         | "1 March 2027"           | "1 March 2028"
  dotted       | "1.3.2027"               | "1.4.2027"
  hour         | "5 p.m."                 | "3 p.m."
  half_of_day  | "5:00 PM"                | "5:00 AM"
  run_together | "5pm"                    | "3pm"
  o_clock      | "five o’clock"           | "four o’clock"
  net          | "net 30"                 | "net 45"
  of_month     | "the first of June"      | "the ninth of June"
  in_month     | "June first"             | "June second"
}

test "an amount is still an amount beside a date, and the date is still a date" {
  (price, deadline) = (each(Price.all), each(Deadline.all))
  (is_price_first, is_price_changed) = (each(true, false), each(true, false))
  (gap, close) = each((" ", ""), (" (", ")"), (" - ", ""), (", ", ""), (" by ", ""))
  sum = if is_price_changed { exchanged(price.before, price.after, true) } else { price.before }
  time = if is_price_changed {
    deadline.before
  } else {
    exchanged(deadline.before, deadline.after, true)
  }

  (first, second) = if is_price_first { (sum, time) } else { (time, sum) }
  kinds = kinds_of("{first}{gap}{second}{close} is due.")
  expect kinds.has(if is_price_changed { Kind.amount } else { Kind.date })
}

// A price that only stands beside a date, or is a rate, doesn't become one.
expect kinds_of(`Pay {~~$5~>$6~~} thirty (30) days later.`) == [:amount, :number]
expect kinds_of(`Pay {~~$5~>$6~~} per month.`) == [:amount, :number]
expect kinds_of(`It ends in {~~2027~>2028~~}.`) == [:date, :number]
expect kinds_of(`It is {~~one~>a~~} third of each month’s rent.`) == [:amount, :number]
expect kinds_of(`It ends on May 3rd, {~~2027~>2028~~}.`) == [:date, :number]

test "the words that govern a figure take its kind" {
  contract = helpers.contract_in(
    `2.1 Terms. Buyer pays {~~before~>after~~} March 1. It orders at {~~least~>most~~} $500 of goods. `
      + `It ships {~~prior to~>before~~} June 1. It packs {~~before~>after~~} launch.`
  )
  expect kinds_in(contract) == [[:date], [:amount], [:stock_phrase], [:other]]
}

const governing: List<Str> = [
  "before", "after", "within", "by", "until", "at least", "at most", "up to", "more than",
  "less than", "the greater of", "the lesser of", "no later than", "later than", "on or before",
]

test "any change to the words that govern a figure is found with that figure, and only then" {
  (gone, come) = (each(governing), each("by", "at most", "later than", "before", "about", ""))
  if gone == come { return }
  change = each(exchanged(gone, come, true), exchanged(come, gone, false))
  (figure, kinds) = each(
    ("March 1", [true, false]),
    ("the fifth Business Day", [true, false]),
    ("a year", [true, false]),
    ("US$500", [false, true]),
    ("(a) five percent", [false, true]),
    ("2000 units", [true, true]),
    ("launch on March 1", [false, false]),
    ("Section 4", [false, false]),
  )
  found = kinds_of("It is {change} {figure}.")
  expect [found.has(:date), found.has(:amount)] == kinds
}

expect kinds_of(`It is due {++on or ++}before March 1.`) == [:date]
expect kinds_of(`It is {--no --}more than $5.`) == [:amount, :dropped_negation]
expect kinds_of(`It is {~~paid~>due~~} by March 1.`) == [:other]
expect kinds_of(`It is due{++,++} within 5 days.`) == [:punctuation]

test "whatever names an exhibit in the outline is a cross-reference, and can end a sentence" {
  word = each("Exhibit", "Schedule", "Annex", "Appendix", "Attachment", "Addendum")
  (gone, come) = each(("A", "B"), ("1", "2"), ("IV", "V"))
  contract =
    helpers.contract_in("{word} {gone}\nBo reads {word} {exchanged(gone, come, false)}. It ends.")
  expect helpers.places_in(contract) == ["{word} {gone}"]
  expect contract.changes[0].findings.map(it => it.kind).filter(it => it != :number) == [:reference]
  expect helpers.readings(contract) == ["Bo reads {word} {come}."]
}

test "a word that loses its capital matters, even if no definition is in sight" {
  lines = [
    `2.1 Use. Buyer tells its {~~Affiliates~>affiliates~~}.`,
    `2.2 Web. {~~the~>The~~} list is on the {~~Internet~>internet~~}.`,
  ]
  expect kinds_in(helpers.contract_in(lines.join("\n"))) == [[:other], [:cosmetic], [:cosmetic]]
}

// The word goes in place of the @.
table Spot      | text: Str                           | is_style: Bool {
  middle        | "2.1 Use. Bo tells its @."          | false
  short_clause  | "2.1 Bo tells @."                   | false
  after_colon   | "Bo tells these: @."                | false
  after_inc     | "Bo tells Acme, Inc. @ too."        | false
  after_count   | "30 @ are told."                    | false
  after_mention | "Under clause (a) @ are told."      | false
  hyphenated    | "Bo tells non-@."                   | false
  quoted        | "Bo tells its “@”."                 | false
  in_item       | "Bo tells:\n(a) All @."             | false
  past_caption  | "2.1 Late Notice. Late @ are told." | false
  first         | "@ are told."                       | true
  second        | "It is so. “@” are told."           | true
  in_clause     | "Section 2.1 @ are told of it."     | true
  item          | "Bo tells:\n(a) (i) @ too."         | true
  in_digits     | "Bo tells:\n1. cats;\n2. @ too."    | true
  in_full       | "4.2(a) @ are told."                | true
  run_in        | "2.1 Those Told: (a) @ too."        | true
  caption       | "2.1 Notice to Late @. Bo pays."    | true
  item_caption  | "Bo pays.\n(a) Late @. Cy pays."    | true
  keyword       | "Section 2.1. Notice to @."         | true
  title         | "ARTICLE II\nNOTICE TO @"           | true
}

test "a first capital matters, except where a sentence, an item or a caption explains it" (
  format: helpers.Format,
) {
  spot = each(Spot.all)
  (upper, lower) = each(("AFFILIATES", "affiliates"), ("Équipes", "équipes"))
  if spot == :title and upper != "AFFILIATES" { return }
  change = each("\{~~{upper}~>{lower}~~}", "\{~~{lower}~>{upper}~~}")
  contract = helpers.typed(spot.text.replace("@", change).lines().map(it => Text(it)), format)
  expect kinds_in(contract) == [[if spot.is_style { Kind.cosmetic } else { Kind.other }]]
}

expect kinds_of(`It tells Bo{~~, Affiliates~> affiliates~~}.`) == [:other]
expect kinds_of(`It shall tell its {~~A~>a~~}ffiliates.`) == [:obligation]
expect kinds_of(`It packs{~~. We~>; we~~} ship.`) == [:punctuation]
expect kinds_of(`It is on {~~Acme’s Website~>ACME’S website~~}.`) == [:cosmetic]

test "a cross-reference's punctuation and capitals matter, but not the length of its dash" {
  marked = `2.3 End. Sections 4(a){~~, ~>-~~}(d) survive. Sections 5(a){~~-~>–~~}(c) end. `
    + `See Section 6.1({~~a~>A~~}).`
  contract = helpers.contract_in(marked)
  expect kinds_in(contract) == [[:reference], [:cosmetic], [:reference]]
  expect contract.changes[0].description
    == "Unnamed author changed “Sections 4(a), (d)” to “Sections 4(a)-(d)”."
}

table Cited  | start: Str              | label: Str {
  section    | "Section 4(a)"          | "(d)"
  third      | "Sections 2, 3 or 4(a)" | "(d)"
  inner      | "§ 4(a)(i)"             | "(iv)"
  unnamed    | "4.1(a)"                | "(d)"
  unnumbered | "clauses (a)"           | "(d)"
  sub        | "subsections (a)"       | "(d)"
  exhibits   | "Exhibits B"            | "d"
  articles   | "Articles II"           | "iv"
}

test "any change to the marks between a reference's labels is Cross-reference, but for a dash's length" {
  cited = each(Cited.all)
  joints: List<Str> = [", ", ",", "-", " – ", "; ", ", and ", " and "]
  (gone, come) = (each(joints), each(joints))
  if gone == come { return }
  (before, after) = (gone.replace("–", "-"), come.replace("–", "-"))
  kind: Kind = if before.trim() == after.trim() {
    :cosmetic
  } else if before.trim_chars(ascii_set(" and")) == after.trim_chars(ascii_set(" and")) {
    :other
  } else {
    :reference
  }

  expect kinds_of("It is in {cited.start}\{~~{gone}~>{come}~~}{cited.label}.") == [kind]
}

test "a label's capitals are Cross-reference, and the punctuation after the last label isn't" {
  cited = each(Cited.all)
  capitals = exchanged(cited.label, cited.label.upper_ascii(), each(true, false))
  expect kinds_of("It shall obey {cited.start}, {capitals}.") == [:reference]
  expect kinds_of("It shall obey {cited.start}-{cited.label}\{++,++} and pay.") == [:punctuation]
}

expect kinds_of(`It is in Sections 4{~~, ~>-~~}7.`).has(:reference)
expect kinds_of(`It is in Sections 4, 5{++,++} and 7.`) == [:reference]
expect kinds_of(`It shall (a) pack{++,++} (b) ship.`) == [:punctuation]

// The figure goes in place of the @. It's doubtful if the page can't know what it counts.
table Stretch | text: Str                               | is_doubtful: Bool {
  bare        | "@"                                     | false
  known       | "@ additional"                          | false
  several     | "@ full consecutive Trading"            | false
  range       | "@ to 300"                              | false
  both_ways   | "@ to ninety (90) clear"                | false
  hundreds    | "@ hundred and twenty"                  | false
  unknown     | "@ Settlement"                          | true
  longest     | "@ U.S. Government Securities Business" | true
  choice      | "@, 60 or 90"                           | true
  limits      | "@ nor more than sixty (60)"            | true
  open_ended  | "@ (or more)"                           | true
  fraction    | "@ and a half"                          | true
}

table Count | before: Str   | after: Str {
  digits    | "5"           | "60"
  words     | "two"         | "twenty-five"
  both      | "thirty (30)" | "thirty (40)"
  decimal   | "1.5"         | "2.5"
}

const units: List<Str> = ["minutes", "hrs", "hrs.", "Days", "wks", "months", "quarters", "yrs"]

test "a figure is a date whatever words come before its unit, and an amount too if it's doubtful" (
  count: Count,
  stretch: Stretch,
  is_tight: Bool,
) {
  period =
    "{stretch.text.replace("@", exchanged(count.before, count.after, is_tight))} {each(units)}"
  kinds = kinds_of("It is due within {period} of a call.")
  expect kinds == if stretch.is_doubtful { [:amount, :date, :number] } else { [:date, :number] }

  // A sum just before it doesn't hide it, and doesn't become a date.
  expect kinds_of("It is $5,000 {period} later.").has(:date)
  unchanged = "{stretch.text.replace("@", count.before)} days"
  expect kinds_of("It is \{~~$5~>$6~~} {unchanged} later.") == [:amount, :number]
}

test "a sum, a rate or a quantity in another phrase is only an amount" (count: Count) {
  marked = each(
    "$@ per month",
    "@% next year",
    "@ million dollars this year",
    "@ per hr",
    "@ crates a month",
    "@ crates each month",
    "@ crates/month",
    "@ crates within 30 days",
    "@ crates, payable 30 days later",
    "@ crates that Buyer has ordered this month",
  )
  change = exchanged(count.before, count.after, false)
  expect kinds_of("It is {marked.replace("@", change)}.") == [:amount, :number]
}

test "a sum is only an amount when a unit of time comes after it" {
  currency = each("$", "€ ", "USD ")
  rest = each("next month", "million this year", "payable monthly", "per 24 hrs")
  expect kinds_of("It is {currency}\{~~5~>6~~} {rest}.") == [:amount, :number]
}

// Each of these could be a count of something else.
expect kinds_of(`It has {~~5~>6~~} HR managers.`) == [:amount, :date, :number]
expect kinds_of(`It has {~~5~>6~~} additional day passes.`) == [:amount, :date, :number]

expect kinds_of(`It is due in {~~24~>48~~}hrs.`) == [:date, :number]
expect kinds_of(`{~~1.5~>2.5~~} trading days`).has(:date)
expect kinds_of(`It is due in 5 {~~trading~>banking~~} days.`) == [:date]
expect kinds_of(`It is due {~~within~>after~~} 5 trading days.`) == [:date]
expect kinds_of(`It shall ship 40 {~~crates~>boxes~~} next month.`) == [:obligation]
expect kinds_of(`It tells {~~HR~>Legal~~}.`) == [:other]
expect kinds_of(`It is {~~5~>6~~}, 7, 8, 9 or 10 days.`) == [:amount, :date, :number]
expect kinds_of(`It is {~~4~>5~~}, 6, 7, 8, 9 or 10 days.`) == [:amount, :number]

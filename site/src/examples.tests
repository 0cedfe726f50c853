// Short contracts that go through the whole page: README.md's, and one for each of some points
// where two rules meet.
import test_tabs { BrowserTab, css, open_tab }
import ./views/helpers { heard, open_pasted, opened }

with test_tabs

fn afters(tab: BrowserTab) -> List<Text> {
  tab.texts(css(".spoken")).filter(it => it.starts_with("After: "))
}

fn kinds_shown(tab: BrowserTab) -> List<Text> {
  tab.texts(css(".change")).map(it => Text(it.cut_last_text("”. ").1 else it))
}

// The clauses that a result brings up, as "1.1 Sale".
fn uses_under(tab: BrowserTab, result: Int) -> List<Text> {
  tab.texts(css(".result:nth-child({result}) .use b")).map(it => Text(it.trim().trim_suffix(":")))
}

fn terms_under(tab: BrowserTab, result: Int) -> List<Text> {
  tab.texts(css(".result:nth-child({result}) h4"))
}

// A screen reader reads the heading that has the focus, and then the text that describes it.
fn focused_result(tab: BrowserTab) -> Text {
  id = tab.attribute(css("h3:focus"), "aria-describedby") else panic("J names what's to be read")
  reading = tab.texts(css("#{id} .change, #{id} .spoken")).join(" ")
  "{tab.texts(css("h3:focus"))[0]}. {reading}"
}

test "the example in README.md runs as it's shown" {
  set_time_limit(120s)
  tab = opened([
    `1.1 “Goods” means steel {~~bolts~>nuts~~}{>>@Ann<<}.`,
    `2.1 Price. Buyer shall pay {~~$500~>$900~~}{>>@Ann<<}.`,
    `2.2 Delivery. Seller shall pack{++,++}{>>@Bo<<} and ship the Goods.`,
    `3.1 Resale. Buyer shall {--not --}{>>@Bo<<}resell them.`,
  ])
  expect heard(tab) == "4 shown and 0 hidden, of 4 changes. No filters are set."
  tab.press("m")
  expect heard(tab) == "3 shown and 1 hidden, of 4 changes. Narrowed to: what matters."
  tab.press("j")
  expect focused_result(tab)
    == "1.1 Goods. Ann changed “bolts” to “nuts”. Definition. "
      + "Before: 1.1 “Goods” means steel bolts. After: 1.1 “Goods” means steel nuts."
  expect uses_under(tab, 1) == ["2.2 Delivery"]
  tab.press("a")
  expect heard(tab) == "1 shown and 3 hidden, of 4 changes. Narrowed to: amount."
  tab.press("j")
  expect focused_result(tab)
    == "2.1 Price. Ann changed “$500” to “$900”. Amount. Altered number. "
      + "Before: Buyer shall pay $500. After: Buyer shall pay $900."
}

test "an ordinal and a number reach their units of time past different words" {
  set_time_limit(120s)
  tab = opened([
    `1.1 Term. It is due on the {~~sixth~>ninth~~} trading day.`,
    `2.1 Term. It is due on the {~~sixth~>ninth~~} clear day.`,
    `3.1 Term. It is due in {~~6~>9~~} clear days.`,
    `4.1 Term. It is due on the {~~sixth~>ninth~~} of each month.`,
    `5.1 Term. It ships {~~6~>9~~} of each month.`,
  ])
  date = "Date or deadline. Altered number."
  expect kinds_shown(tab) == [date, "Other wording.", date, date, "Amount. Altered number."]
  tab.press("d")
  expect tab.texts(css("h3")) == ["1.1 Term", "3.1 Term", "4.1 Term"]
}

test "any lower-case letter begins a list in digits, or finishes a list's sentence" {
  set_time_limit(120s)
  tab = opened([
    `3.1 Limits. Seller shall not:`,
    `1. étiqueter the {~~bolts~>nuts~~}; or`,
    `2. ship them,`,
    `à any {~~minor~>rival~~}.`,
  ])
  expect kinds_shown(tab) == ["Obligation.", "Obligation."]
  expect tab.texts(css("h3")) == ["3.1(1) Limits", "3.1 Limits"]
  expect afters(tab) == [
    "After: Seller shall not: 1. étiqueter the nuts; or",
    "After: Seller shall not: à any rival.",
  ]
}

// Saved flags go by where the sentences are cut.
test "only a to z carries a sentence past a period, and an exhibit's name needs its usual capitals" {
  set_time_limit(120s)
  (marked, after) = each(
    (`1.1 Sale. It ends. élan goes by {~~post~>hand~~}.`, "élan goes by hand."),
    (`1.1 Sale. It ends. elan goes by {~~post~>hand~~}.`, "It ends. elan goes by hand."),
    (`1.1 Term. See Exhibit A. It costs {~~$5~>$6~~}.`, "It costs $6."),
    (`1.1 Term. See EXHIBIT A. It costs {~~$5~>$6~~}.`, "See EXHIBIT A. It costs $6."),
  )
  expect afters(opened([marked])) == ["After: {after}"]
}

test "a nonbreaking space parts a label from its words, as any space does" {
  set_time_limit(120s)
  lines = [
    `Section_4.1_Limits._Seller shall not:`,
    `(a)_sell {~~bolts~>nuts~~}.`,
    `Exhibit_A`,
    `1.1_Zinc. It costs {~~$3~>$4~~}.`,
  ]
  tab = opened(lines.map(it => it.replace("_", "\u{a0}")))
  expect tab.texts(css("h3")) == ["4.1(a) Limits", "Exhibit A, 1.1 Zinc"]
  expect kinds_shown(tab)[0] == "Obligation."
  expect tab.texts(css("#clause option"))[1..]
    == ["4.1 Limits (1)", "Exhibit A (1)", "Exhibit A, 1.1 Zinc (1)"]
}

test "a list's name ends with its sentence, and a formal definition goes on past that" {
  set_time_limit(120s)
  tab = opened([
    `1.1 Sale. “Goods” means the following (the “Stock”):`,
    `(a) {~~bolts~>nuts~~}; and`,
    `(b) pins,`,
    `if made in {~~Ohio~>Utah~~}. They are {~~dry~>wet~~}.`,
    `2.1 Pay. Buyer pays for the Goods.`,
    `2.2 Count. Seller counts the Stock.`,
  ])
  expect kinds_shown(tab) == ["Definition.", "Definition.", "Definition."]
  for result in [1, 2] {
    expect terms_under(tab, result) == ["Where “Goods” is used", "Where “Stock” is used"]
    expect uses_under(tab, result) == ["2.1 Pay", "2.2 Count"]
  }

  expect terms_under(tab, 3) == ["Where “Goods” is used"]
  expect uses_under(tab, 3) == ["1.1 Sale", "2.1 Pay"]
}

test "an item that's moved out of a named list is Definition only where it was" {
  set_time_limit(120s)
  item = "(b) all the tools that are kept in the north yard."
  tab = opened([
    `1.1 Sale. Seller sells (the “Assets”):`,
    `(a) the plant;`,
    "\{--{item}--}",
    `1.2 Kept. Seller keeps:`,
    `(a) the cash;`,
    "\{++{item}++}",
    `2.1 Title. Seller owns the Assets.`,
  ])
  why = "word for word. It may govern something else now, since the lists’ opening words differ."
  expect tab.texts(css(".change")) == [
    "Unnamed author moved this to 1.2(b) Kept, {why} Definition. Moved or retyped.",
    "Unnamed author moved this here from 1.1(b) Sale, {why} Moved or retyped. Other wording.",
  ]
  expect uses_under(tab, 1) == ["2.1 Title"]
  expect terms_under(tab, 2) == []
}

test "the warning is heard once, and stays on the page above what isn't read" {
  set_time_limit(120s)
  tab = opened([
    `1.1 Pay. Buyer shall <s>not </s>pay {~~$5~>$6~~}.{>>too low<<} It is <del>due</del>.`,
  ])
  count = "1 shown and 0 hidden, of 1 change."
  warning =
    "Check this: 1 passage is struck through without being tracked, and is read as if it stood."
  expect heard(tab) == "{count} No filters are set. {warning}"
  expect tab.texts(css(".workspace > header > p"))[..2]
    == [warning, "It also has 1 change marked in HTML and 1 comment, which this page doesn’t read."]
  for key in ["a", "c"] {
    tab.press(key)
    expect heard(tab) == "{count} Narrowed to: amount."
  }
}

test "a flag and a bookmark that an earlier release saved still come back" {
  set_time_limit(120s)
  bookmark = `{"contract":22386399235199,"kinds":{"ticked":[]},"authors":[190967974858224],`
    + `"clause":43885528440082,"search":{"parts":[{"of_word":[6,0,0]},{"absent":3012299331},`
    + `{"of_word":[7,0,0]}],"capitals":[]},"only_flagged":false,"is_inverted":false,"place":3}`
  lines = [
    `3.1 Limits. Seller ships.`,
    `3.1.1 Steel. Seller shall pay {~~$5~>$6~~}{>>@Ann<<}.`,
    `4.1 Law. {~~Ohio~>Utah~~}{>>@Bo<<} governs.`,
  ]
  tab = open_tab("/")
  tab.store(:local, "flags", `{"by_checksum":{"1289568003":[3]}}`)
  tab.store(:local, "bookmark/1289568003", bookmark)
  tab.reload()
  open_pasted(tab, lines.join("\n"))
  expect heard(tab)
    == "1 shown and 1 hidden, of 2 changes. "
      + "Narrowed to: by Ann; in 3.1 Limits; in sentences with “shall pay”. "
      + "Picked up where you left off. Your place is 3.1.1 Steel."
  expect tab.attribute("Flag 3.1.1 Steel", "aria-pressed") == "true"
}

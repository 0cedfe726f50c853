import test_tabs { css }
import ./helpers { choice, heard, open_sample }

with test_tabs

test "each new count is announced, and the focus stays on the control" {
  set_time_limit(120s)
  tab = open_sample()
  expect heard(tab) == "363 shown and 0 hidden, of 363 changes. No filters are set."

  tab.press_in("Only what matters", "enter")
  expect heard(tab) == "68 shown and 295 hidden, of 363 changes. Narrowed to: what matters."
  expect tab.is_focused("Only what matters") and tab.count(css(".change")) == 68

  tab.press_in(choice("Dana Okafor"), "space")
  expect heard(tab).starts_with("7 shown and 356 hidden") and tab.is_focused(choice("Dana Okafor"))

  tab.type(css("#clause"), "Exhibit A Charges (3)")
  expect heard(tab).starts_with("3 shown and 360 hidden") and tab.is_focused(css("#clause"))

  tab.type("Words in the sentence", "FROZEN")
  expect heard(tab)
    == "1 shown and 362 hidden, of 363 changes. Narrowed to: what matters; "
      + "by Dana Okafor; in Exhibit A Charges; in sentences with “FROZEN”."
  expect tab.is_focused("Words in the sentence")
  expect tab.texts(css(".deed")) == ["Dana Okafor changed “$24.00” to “$23.25”."]

  tab.press_in("Show all", "enter")
  expect heard(tab) == "363 shown and 0 hidden, of 363 changes. No filters are set."
  expect tab.is_focused("Show all") and not tab.is_checked(choice("Dana Okafor"))
  expect tab.value("Words in the sentence") == "" and tab.value(css("#clause")) == ""
}

test "dropped negations are found, however they were dropped" {
  set_time_limit(120s)
  tab = open_sample()
  tab.click(choice("Dropped negation"))
  expect tab.texts(css(".deed")).map(it => Text(it.trim_prefix("Marcus Webb "))) == [
    "changed “, whether or not it is” to “and”.",
    "changed “shall not” to “may”.",
    "deleted “not”.",
    "changed “no” to “a”.",
    "retyped this, with 1 difference.",
    "changed “cannot” to “can”.",
    "changed “unreasonably” to “reasonably”.",
    "changed “not” to “now”.",
  ]
  expect tab.name_of(choice("Marcus Webb")) == "Marcus Webb 8"
  expect tab.name_of(choice("Priya Raman")) == "Priya Raman 0"
  expect tab.name_of(choice("Cosmetic")) == "Cosmetic 164"
}

test "swapping shows just what was hidden" {
  set_time_limit(120s)
  tab = open_sample()
  tab.click("Only what matters")
  tab.click("Swap shown and hidden")
  expect heard(tab) == "295 shown and 68 hidden, of 363 changes. Everything except: what matters."
  expect tab.count(css(".change")) == 295
}

test "a swap with no other filter says why everything is hidden" {
  tab = helpers.open_lease()
  tab.click("Swap shown and hidden")
  expect heard(tab)
    == "0 shown and 5 hidden, of 5 changes. Shown and hidden are swapped, with no other filter."
}

test "a search that finds nothing says so" {
  set_time_limit(120s)
  tab = open_sample()
  tab.type("Words in the sentence", "zebra")
  expect tab.texts(css(".counts")) == ["0 shown and 363 hidden, of 363 changes."]
  expect tab.is_visible("No changes match. Remove a filter, or choose Show all.")
}

test "a box can be ticked and unticked, and an equal count is still announced" {
  tab = helpers.open_lease()
  tab.click(choice("Amount"))
  expect heard(tab) == "1 shown and 4 hidden, of 5 changes. Narrowed to: amount."
  tab.click(choice("Ann"))
  expect heard(tab) == "1 shown and 4 hidden, of 5 changes. Narrowed to: amount; by Ann."
  expect tab.name_of(choice("Date or deadline")) == "Date or deadline 0"
  tab.click(choice("Amount"))
  expect heard(tab).starts_with("3 shown")
  tab.click(choice("Ann"))
  expect heard(tab).starts_with("5 shown")
}

test "narrowing to a clause finds the changes in its table and after its capitals" {
  tab = test_tabs.open_tab("/")
  helpers.open_pasted(tab, """
    <p>2. Service<p>2.7 Levels. Seller shall meet these levels.
    <table><tr><th>SLA<th>Target<tr><td>On time<td><del>99.5</del><ins>97.5</ins>
    <tr><td>Reply<td>2.5 hours</table>
    <p>Credits are the <ins>sole </ins>remedy.
    <p>3. Warranty<p>3.3 Disclaimer.<p>THE GOODS ARE SOLD AS IS.
    <p>Buyer <del>may</del><ins>shall</ins> inspect them.
    """)
  expect tab.texts(css("h3")) == ["2.7 Levels", "2.7 Levels", "3.3 Disclaimer"]
  expect tab.texts(css("#clause option"))
    == ["Every clause", "2 Service (2)", "2.7 Levels (2)", "3 Warranty (1)", "3.3 Disclaimer (1)"]
  tab.type(css("#clause"), "3 Warranty (1)")
  expect heard(tab).starts_with("1 shown and 2 hidden")
}

test "narrowing to an article or to obligations finds the items under them" {
  tab = test_tabs.open_tab("/")
  lines = [
    `SERVICES AGREEMENT`,
    `I. SERVICES`,
    `1.1 Conduct. (a) Seller shall not:`,
    `(i) borrow money.`,
    `(b) Buyer {~~inspects~>audits~~} the books.`,
    `II. PAYMENT`,
    `Buyer pays {~~$5~>$6~~}.`,
    `2.1 Limits. Seller shall not:`,
    `2.1.1 sell the goods; or`,
    `2.1.2 {~~lend~>give~~} them.`,
    `ATTACHMENT 1`,
    `PRICES`,
    `Bolts cost {~~$1~>$2~~}.`,
  ]
  helpers.open_pasted(tab, lines.join("\n"))
  expect tab.texts(css("h3"))
    == ["1.1(b) Conduct", "II PAYMENT", "2.1.2 Limits", "ATTACHMENT 1 PRICES"]
  expect tab.texts(css("#clause option")) == [
    "Every clause",
    "I SERVICES (1)",
    "1.1 Conduct (1)",
    "II PAYMENT (2)",
    "2.1 Limits (1)",
    "ATTACHMENT 1 PRICES (1)",
  ]
  tab.type(css("#clause"), "II PAYMENT (2)")
  expect heard(tab).starts_with("2 shown and 2 hidden")
  tab.click(choice("Obligation"))
  expect tab.texts(css(".spoken"))
    == ["Before: Seller shall not: 2.1.2 lend them.", "After: Seller shall not: 2.1.2 give them."]
}

test "narrowing to definitions finds a later item of an HTML list, and the clause that it reaches" {
  tab = test_tabs.open_tab("/")
  helpers.open_pasted(tab, """
    <p>1.1 “Losses” means:<ol><li>costs; and<li><del>fees</del><ins>fines</ins>.</ol>
    <p>Buyer <del>packs</del><ins>ships</ins>.<p>2.1 Pay. Seller pays Losses.
    """)
  tab.click(choice("Definition"))
  expect heard(tab).starts_with("1 shown and 1 hidden")
  expect tab.texts(css(".deed")) == ["Unnamed author changed “fees” to “fines”."]
  expect tab.texts(css(".untouched .use")) == ["2.1 Pay: Seller pays Losses."]
}

const goods = [
  `3. Goods`,
  `3.1 Limits. Seller shall {~~ship~>lend~~}.`,
  `3.1.1 Steel. Seller shall pay {~~$5~>$6~~}.`,
  `3.1.2 Copper. Seller shall pay {~~$7~>$8~~}.`,
  `3.10 Tin. Seller shall pay {~~$1~>$2~~}.`,
  `Exhibit A`,
  `3.1.1 Zinc. It costs {~~$3~>$4~~}.`,
].join("\n")

test "narrowing to a clause finds the changes in its subclauses, and does when it's reopened" {
  tab = test_tabs.open_tab("/")
  helpers.open_pasted(tab, goods)
  expect tab.texts(css("#clause option"))[1..4]
    == ["3 Goods (4)", "3.1 Limits (3)", "3.1.1 Steel (1)"]
  for (option, shown) in [("3.1.1 Steel (1)", 1), ("3 Goods (4)", 4), ("3.1 Limits (3)", 3)] {
    tab.type(css("#clause"), option)
    expect heard(tab).starts_with("{shown} shown and {5 - shown} hidden")
  }

  tab.reload()
  helpers.open_pasted(tab, goods)
  expect heard(tab).starts_with("3 shown and 2 hidden, of 5 changes. Narrowed to: in 3.1 Limits.")
  tab.click("Swap shown and hidden")
  expect tab.texts(css("h3")) == ["3.10 Tin", "Exhibit A, 3.1.1 Zinc"]
}

test "a clause can be chosen, and comes back, if only its subclauses have changes" {
  tab = test_tabs.open_tab("/")
  unchanged = goods.replace(`{~~ship~>lend~~}`, "ship")
  helpers.open_pasted(tab, unchanged)
  expect tab.texts(css("#clause option")).has("3.1 Limits (2)")
  tab.type(css("#clause"), "3.1 Limits (2)")
  expect heard(tab).starts_with("2 shown and 2 hidden")

  tab.reload()
  helpers.open_pasted(tab, unchanged)
  expect heard(tab).starts_with("2 shown and 2 hidden, of 4 changes. Narrowed to: in 3.1 Limits.")
}

test "the keys find a worded deadline, a named list's item and the end of a list's sentence" {
  tab = test_tabs.open_tab("/")
  lines = [
    `1.1 Sale. Seller sells:`,
    `(a) the plant{++ and the brand++}; and`,
    `(b) the stock (collectively, the “Assets”).`,
    `2.1 Title. Seller has the Assets.`,
    `2.2 Close. It closes in {~~5~>60~~} trading days.`,
    `3.1 Limits. Seller shall not:`,
    `(a) sell the goods; or`,
    `(b) ship them,`,
    `to any {~~minor~>rival~~}. Notice goes by {~~post~>hand~~}.`,
  ]
  helpers.open_pasted(tab, lines.join("\n"))
  tab.press("t")
  expect tab.texts(css(".use")) == ["2.1 Title: Seller has the Assets."]
  tab.press("d")
  expect tab.texts(css(".change")) == [
    "Unnamed author changed “5 trading days” to “60 trading days”. Date or deadline. Altered number.",
  ]
  tab.press("o")
  expect tab.texts(css("h3")) == ["3.1 Limits"]
  expect tab.texts(css(".spoken"))
    == ["Before: Seller shall not: to any minor.", "After: Seller shall not: to any rival."]
}

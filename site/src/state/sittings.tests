import test_tabs { BrowserTab, css, open_tab }
import ../views/helpers { choice, drop_file, heard, open_pasted }

with test_tabs

const supply = [
  `2.1 Price. Buyer shall pay {~~$100~>$200~~}.`,
  `2.2 Time. Buyer shall pay within {~~10~>30~~} days.`,
  `3.1 Goods. Seller shall pack{++,++} and ship.`,
  `3.2 Fees. Seller shall pay {~~$5~>$9~~} for each crate.`,
  `4.1 Law. The law of {~~Ohio~>Texas~~} governs.`,
].join("\n")

const unfiltered = "5 shown and 0 hidden, of 5 changes. No filters are set."
const picked_up = "Picked up where you left off."

fn open_supply() -> BrowserTab {
  tab = open_tab("/")
  drop_file(tab, "supply.txt", supply)
  _ = heard(tab)
  tab
}

fn press_each(tab: BrowserTab, letters: Str) {
  for key in letters.chars { tab.press("{key}") }
}

// Returns what she hears.
fn reopen(tab: BrowserTab, marked: Str = supply) -> Text {
  tab.reload()
  drop_file(tab, "renamed.txt", marked)
  heard(tab)
}

fn is_at(tab: BrowserTab, name: Str) -> Bool { tab.is_focused(css("h3", text: name)) }

test "the filters and the place come back under another name, and the keys go from there" {
  (key, destination) = each(("r", "3.2 Fees"), ("j", "4.1 Law"), ("k", "2.2 Time"))
  tab = open_supply()
  press_each(tab, "mjjj")
  expect reopen(tab)
    == "4 shown and 1 hidden, of 5 changes. Narrowed to: what matters. "
      + "Picked up where you left off. Your place is 3.2 Fees."
  expect tab.is_focused(css("h1", text: "renamed.txt"))
  expect tab.attribute("Only what matters", "aria-pressed") == "true"
  tab.press(key)
  expect is_at(tab, destination)
}

test "a kind, a clause and the swap come back with no place, and the controls show them" {
  tab = open_supply()
  tab.press("a")
  tab.type(css("#clause"), "3.2 Fees (1)")
  tab.press_in("Show all", "x")
  expect reopen(tab)
    == "4 shown and 1 hidden, of 5 changes. Everything except: amount; in 3.2 Fees. {picked_up}"
  expect tab.is_checked(choice("Amount")) and tab.is_checked("Swap shown and hidden")
  expect tab.value(css("#clause")) == tab.attribute(css("option", text: "3.2 Fees (1)"), "value")
}

test "a place that's hidden comes back, and R goes to the nearest result" {
  tab = open_supply()
  press_each(tab, "jja")
  expect reopen(tab)
    == "2 shown and 3 hidden, of 5 changes. Narrowed to: amount. {picked_up} Your place is 2.2 Time."
  expect tab.texts(css("h3")) == ["2.1 Price", "3.2 Fees"]
  tab.press("r")
  expect is_at(tab, "3.2 Fees")
}

test "only flagged comes back, and Show all keeps the flag and the place" {
  tab = open_supply()
  tab.click("Flag 4.1 Law")
  tab.press("l")
  expect reopen(tab)
    == "1 shown and 4 hidden, of 5 changes. Narrowed to: flagged. {picked_up} Your place is 4.1 Law."
  expect tab.is_checked("Only flagged sentences")
  tab.press("e")
  expect heard(tab) == unfiltered
  expect reopen(tab) == "{unfiltered} {picked_up} Your place is 4.1 Law."
  expect tab.attribute("Flag 4.1 Law", "aria-pressed") == "true"
}

test "each contract keeps its own, and one that differs by a figure has none" {
  set_time_limit(120s)
  tab = open_supply()
  tab.press("a")
  for target in ["Open another", "Try the sample contract"] { tab.click(target) }
  tab.press("m")
  tab.click("Open another")
  open_pasted(tab, supply)
  expect heard(tab) == "2 shown and 3 hidden, of 5 changes. Narrowed to: amount. {picked_up}"
  tab.reload()
  tab.click("Try the sample contract")
  expect heard(tab)
    == "68 shown and 295 hidden, of 363 changes. Narrowed to: what matters. {picked_up}"
  expect reopen(tab, marked: supply.replace("$200", "$300")) == unfiltered
}

test "with no filter and no place, nothing is added or left saved" {
  tab = open_supply()
  press_each(tab, "de")
  expect reopen(tab) == unfiltered
  expect tab.stored_keys(:local).is_empty()
}

test "two tabs keep their own filters, and a third gets the last that changed" {
  (first, second) = (open_supply(), open_supply())
  first.press("a")
  second.press("d")
  expect heard(first) == "2 shown and 3 hidden, of 5 changes. Narrowed to: amount."
  expect heard(second) == "1 shown and 4 hidden, of 5 changes. Narrowed to: date or deadline."
  expect heard(open_supply())
    == "1 shown and 4 hidden, of 5 changes. Narrowed to: date or deadline. {picked_up}"
}

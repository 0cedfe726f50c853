import test_tabs { BrowserTab, css, open_tab }
import ../views/helpers { choice, drop_file, heard, open_pasted }

with test_tabs

const supply = [
  `2.1 Price. Buyer shall pay {~~$100~>$200~~}.`,
  `2.2 Time. Buyer shall pay within {~~10~>30~~} days.`,
  `3.1 Goods. Seller shall pack{++,++} and ship.`,
  `3.2 Fees. Seller shall pay {~~$5~>$9~~} for each crate.`,
  `4.1 Law. The law of {~~Ohio~>Texas~~} governs.`,
].join("\n")

const unfiltered = "5 shown and 0 hidden, of 5 changes. No filters are set."
const picked_up = "Picked up where you left off."

fn open_supply() -> BrowserTab {
  tab = open_tab("/")
  drop_file(tab, "supply.txt", supply)
  _ = heard(tab)
  tab
}

fn press_each(tab: BrowserTab, letters: Str) {
  for key in letters.chars { tab.press("{key}") }
}

// Returns what she hears.
fn reopen(tab: BrowserTab, marked: Str = supply) -> Text {
  tab.reload()
  drop_file(tab, "renamed.txt", marked)
  heard(tab)
}

fn is_at(tab: BrowserTab, name: Str) -> Bool { tab.is_focused(css("h3", text: name)) }

test "the filters and the place come back under another name, and the keys go from there" {
  (key, destination) = each(("r", "3.2 Fees"), ("j", "4.1 Law"), ("k", "2.2 Time"))
  tab = open_supply()
  press_each(tab, "mjjj")
  expect reopen(tab)
    == "4 shown and 1 hidden, of 5 changes. Narrowed to: what matters. "
      + "Picked up where you left off. Your place is 3.2 Fees."
  expect tab.is_focused(css("h1", text: "renamed.txt"))
  expect tab.attribute("Only what matters", "aria-pressed") == "true"
  tab.press(key)
  expect is_at(tab, destination)
}

test "a kind, a clause and the swap come back with no place, and the controls show them" {
  tab = open_supply()
  tab.press("a")
  tab.type(css("#clause"), "3.2 Fees (1)")
  tab.press_in("Show all", "x")
  expect reopen(tab)
    == "4 shown and 1 hidden, of 5 changes. Everything except: amount; in 3.2 Fees. {picked_up}"
  expect tab.is_checked(choice("Amount")) and tab.is_checked("Swap shown and hidden")
  expect tab.value(css("#clause")) == tab.attribute(css("option", text: "3.2 Fees (1)"), "value")
}

test "a place that's hidden comes back, and R goes to the nearest result" {
  tab = open_supply()
  press_each(tab, "jja")
  expect reopen(tab)
    == "2 shown and 3 hidden, of 5 changes. Narrowed to: amount. {picked_up} Your place is 2.2 Time."
  expect tab.texts(css("h3")) == ["2.1 Price", "3.2 Fees"]
  tab.press("r")
  expect is_at(tab, "3.2 Fees")
}

test "only flagged comes back, and Show all keeps the flag and the place" {
  tab = open_supply()
  tab.click("Flag 4.1 Law")
  tab.press("l")
  expect reopen(tab)
    == "1 shown and 4 hidden, of 5 changes. Narrowed to: flagged. {picked_up} Your place is 4.1 Law."
  expect tab.is_checked("Only flagged sentences")
  tab.press("e")
  expect heard(tab) == unfiltered
  expect reopen(tab) == "{unfiltered} {picked_up} Your place is 4.1 Law."
  expect tab.attribute("Flag 4.1 Law", "aria-pressed") == "true"
}

test "each contract keeps its own, and one that differs by a figure has none" {
  set_time_limit(120s)
  tab = open_supply()
  tab.press("a")
  for target in ["Open another", "Try the sample contract"] { tab.click(target) }
  tab.press("m")
  tab.click("Open another")
  open_pasted(tab, supply)
  expect heard(tab) == "2 shown and 3 hidden, of 5 changes. Narrowed to: amount. {picked_up}"
  tab.reload()
  tab.click("Try the sample contract")
  expect heard(tab)
    == "68 shown and 295 hidden, of 363 changes. Narrowed to: what matters. {picked_up}"
  expect reopen(tab, marked: supply.replace("$200", "$300")) == unfiltered
}

test "with no filter and no place, nothing is added or left saved" {
  tab = open_supply()
  press_each(tab, "de")
  expect reopen(tab) == unfiltered
  expect tab.stored_keys(:local).is_empty()
}

test "two tabs keep their own filters, and a third gets the last that changed" {
  (first, second) = (open_supply(), open_supply())
  first.press("a")
  second.press("d")
  expect heard(first) == "2 shown and 3 hidden, of 5 changes. Narrowed to: amount."
  expect heard(second) == "1 shown and 4 hidden, of 5 changes. Narrowed to: date or deadline."
  expect heard(open_supply())
    == "1 shown and 4 hidden, of 5 changes. Narrowed to: date or deadline. {picked_up}"
}

test "the filters and the place come from one tab, and not one from each" {
  (first, second) = (open_supply(), open_supply())
  press_each(first, "jj")
  second.press("a")
  expect heard(open_supply()).ends_with("Narrowed to: amount. {picked_up}")
  first.press("j")
  expect is_at(first, "3.1 Goods")
  expect heard(open_supply()) == "{unfiltered} {picked_up} Your place is 3.1 Goods."
  second.press("j")
  expect is_at(second, "2.1 Price")
}

test "a tab that changes neither doesn't undo the one that did" {
  (first, second) = (open_supply(), open_supply())
  press_each(first, "j")
  press_each(second, "dj")

  // The focus leaves the result and comes back, as it does when she returns to the tab.
  first.hide()
  first.show()
  press_each(first, "grefc")
  for target in ["Open another", "Back to my results"] { first.click(target) }
  expect heard(first) == unfiltered
  first.close()
  expect heard(open_supply())
    .ends_with("Narrowed to: date or deadline. {picked_up} Your place is 2.2 Time.")
}

test "a search comes back as it was typed, whether or not it finds anything" {
  (typed, shown) = each((" each CRATE", 1), ("$10", 1), ("sel", 2), ("Zebra’s é", 0))
  tab = open_supply()
  tab.type(css("#search"), typed)
  expect reopen(tab)
    == "{shown} shown and {5 - shown} hidden, of 5 changes. "
      + "Narrowed to: in sentences with “{typed.trim()}”. {picked_up}"
  expect tab.value(css("#search")) == typed
}

fn changed_by(first: Str, second: Str) -> Text {
  supply.replace(`$200~~}`, "$200~~}\{>>@{first}<<}").replace(`30~~}`, "30~~}\{>>@{second}<<}")
}

test "an author comes back by name, and is left off a file that doesn't have them" {
  tab = open_tab("/")
  open_pasted(tab, changed_by("Ann", "Bo"))
  tab.click(choice("Bo"))
  expect reopen(tab, marked: changed_by("Ann", "Cy")) == unfiltered
  expect reopen(tab, marked: changed_by("Bo", "Cy"))
    == "1 shown and 4 hidden, of 5 changes. Narrowed to: by Bo. {picked_up}"
  expect tab.is_checked(choice("Bo")) and tab.texts(css("h3")) == ["2.1 Price"]
}

test "a contract that opens with only the swap says why everything is hidden" {
  tab = open_supply()
  tab.press("x")
  expect reopen(tab)
    == "0 shown and 5 hidden, of 5 changes. "
      + "Shown and hidden are swapped, with no other filter. {picked_up}"
}

test "a key that's pressed at once doesn't lose the news, which is said just once" {
  tab = open_supply()
  press_each(tab, "aj")
  tab.reload()
  drop_file(tab, "supply.txt", supply)
  expect test_tabs.becomes_true(300ms, () => tab.is_visible("supply.txt"))
  press_each(tab, each("xx", "f", "h"))
  tab.press("escape")
  narrowed = "2 shown and 3 hidden, of 5 changes. Narrowed to: amount."
  expect heard(tab) == "{narrowed} {picked_up} Your place is 2.1 Price."
  for target in ["Open another", "Back to my results"] { tab.click(target) }
  expect heard(tab) == narrowed
  expect tab.count(css(".result [aria-pressed=true]")) == 0
}

test "a browser that can't save says nothing, and brings back no older choice" {
  tab = open_supply()
  tab.press("d")
  tab.set_storage_full(true)
  press_each(tab, "mjj")
  expect heard(tab) == "4 shown and 1 hidden, of 5 changes. Narrowed to: what matters."
  expect is_at(tab, "2.2 Time") and not tab.screen().contains("save")

  // A flag that can't be saved is still worth an interruption.
  tab.press("f")
  expect tab.screen().contains("save")
  expect reopen(tab) == unfiltered
}

test "a bookmark that can't be read is ignored, and is replaced" {
  tab = open_supply()
  tab.press("d")
  tab.store(:local, tab.stored_keys(:local)[0], `{"place":`)
  expect reopen(tab) == unfiltered
  tab.press("a")
  expect reopen(tab).ends_with("Narrowed to: amount. {picked_up}")
}

test "flags and a choice of keys from before there were bookmarks still come back" {
  tab = open_tab("/")
  tab.store(:local, "flags", `{"by_checksum":{"244557750":[9]}}`)
  tab.store(:local, "shortcuts", `"chords"`)
  expect reopen(tab) == unfiltered
  tab.press("alt+shift+l")
  expect tab.texts(css("h3")) == ["4.1 Law"]
}

test "the help says that the page picks up" {
  tab = open_supply()
  tab.press("h")
  expect tab.has_text(css("dialog"), "The page picks up where you left off.")
}

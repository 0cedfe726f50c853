import test_tabs { BrowserTab, css, open_tab }
import ../rules/helpers as wording { by, settle }
import ./helpers { choice, heading, heard, open_pasted, opened }

with test_tabs

// How many changes are shown after each key.
fn shown_after(tab: BrowserTab, keys: Str) -> List<Int> {
  keys.char_list().map(key => {
    tab.press("{key}")
    tab.count(css(".change"))
  })
}

test "a retyped sentence lists its differences, on the page and in the download" {
  set_time_limit(120s)
  altered = settle.replace(" not", "").replace("10", "30")
  tab = opened(["8.1 Claims. {by("Ann", "\{~~{settle}~>{altered}~~}")}"])
  lines: List<Text> = [
    "Ann retyped this, with 2 differences. "
      + "Date or deadline. Altered number. Dropped negation. Obligation. Moved or retyped.",
    "Deleted “not”. Dropped negation. Obligation.",
    "Changed “10 days” to “30 days”. Date or deadline. Altered number.",
    "Before: {settle}",
    "After: {altered}",
  ]
  expect tab.texts(css(".change, .difference, .spoken")) == lines
  expect heard(tab).starts_with("1 shown and 0 hidden, of 1 change.")
  expect tab.name_of(choice("Moved or retyped")) == "Moved or retyped 1"
  expect tab.name_of(choice("Added negation")) == "Added negation 0"

  tab.click("Download results")
  expect tab.downloads()[0].text().ends_with("\n8.1 Claims\n{lines.join("\n")}\n")
  expect shown_after(tab, "nda") == [1, 1, 0]
}

fn open_move() -> BrowserTab {
  opened([
    "8.1 Claims. Notice is given. {by("Ann", "\{--{settle}--}")}",
    "9.1 Costs. Costs are shared. {by("Ann", "\{++{settle}++}")}",
  ])
}

test "what only moved is found by what matters, and not by its amounts, dates or negations" {
  set_time_limit(120s)
  tab = open_move()
  expect tab.texts(css(".change")) == [
    "Ann moved this to 9.1 Costs, word for word. Moved or retyped.",
    "Ann moved this here from 8.1 Claims, word for word. Moved or retyped.",
  ]
  expect shown_after(tab, "mnad") == [2, 0, 0, 0]
  expect heard(tab).starts_with("0 shown and 2 hidden")
}

test "V, the palette and each half's button go to the other half" {
  set_time_limit(120s)
  tab = open_move()
  for key in ["j", "v"] { tab.press(key) }
  expect tab.is_focused(heading("9.1 Costs"))
  tab.press("v")
  expect tab.is_focused(heading("8.1 Claims"))
  tab.press_in("Go to the other half, in 8.1 Claims", "enter")
  expect tab.is_focused(heading("8.1 Claims"))

  tab.press("ctrl+k")
  tab.type(css("dialog input"), "other half")
  tab.press("enter")
  expect tab.is_focused(heading("9.1 Costs"))
  tab.press("h")
  expect tab.has_text(css("dialog"), "Go to the other half of a moved or retyped passage")
}

test "a hidden half is only announced, and the focus and the count stay" {
  set_time_limit(120s)
  tab = open_move()
  tab.type(css("#clause"), "9.1 Costs (1)")
  tab.press_in("Skip to results", "enter")
  counts = heard(tab)
  hidden = "The other half, in 8.1 Claims, is hidden by the filters."
  tab.press("v")
  expect heard(tab) == hidden and tab.is_focused(heading("9.1 Costs"))
  tab.press("c")
  expect heard(tab) == counts and counts.starts_with("1 shown and 1 hidden")

  button = "Go to the other half, in 8.1 Claims"
  tab.press_in(button, "space")
  expect heard(tab) == hidden and tab.is_focused(button) and tab.count(css(".change")) == 1
}

test "V says when there's no result, or no other half" {
  set_time_limit(120s)
  tab = opened(["8.1 Claims. \{~~{settle}~>{settle.replace("10", "30")}~~}"])
  _ = heard(tab)
  tab.press("v")
  expect heard(tab) == "Go to a result first."
  for key in ["j", "v"] { tab.press(key) }
  expect heard(tab) == "This result has no other half." and tab.is_focused(heading("8.1 Claims"))
  expect tab.count(css(".other-half")) == 0
}

test "halves by two authors can share a result, and be narrowed apart" {
  set_time_limit(120s)
  altered = settle.replace("consent,", "consent;").replace("$5,", "$50,")
  marks = by("Ann", "\{--{settle}--}") + by("Bo", "\{++{altered}++}")
  tab = opened(["8.1 Claims. If Buyer asks, {marks}"])
  _ = heard(tab)
  for key in ["j", "v"] { tab.press(key) }
  expect heard(tab) == "Both halves are in this result."
  expect shown_after(tab, "adne") == [2, 0, 0, 2]

  tab.click(choice("Bo"))
  expect tab.count(css(".change")) == 1
    and tab.texts(css(".difference")) == [
      "Changed a comma to a semicolon. Punctuation.",
      "Changed “$5,000” to “$50,000”. Amount. Altered number.",
    ]
  tab.click("Copy results")
  expect (tab.copied() else "").contains(tab.texts(css(".change, .difference")).join("\n"))
  tab.press("r")
  _ = heard(tab)
  tab.press("v")
  expect heard(tab) == "The other half, in 8.1 Claims, is hidden by the filters."
}

test "a contract with 200 moved paragraphs opens" {
  set_time_limit(120s)
  tab = open_tab("/")
  helpers.drop_file(tab, "moves.txt", wording.many_moves(200))
  expect heard(tab).starts_with("400 shown") and tab.count(css(".difference")) == 400
}

test "a half's button keeps the focus when the half is filtered out" {
  set_time_limit(120s)
  tab = opened([
    "8.1 Claims. Notice is given. \{--{settle}--}",
    "9.1 Costs. Costs are \{~~$5~>$6~~}, and \{++{settle}++}",
  ])
  button = each("Go to the other half, in 9.1 Costs", "Go to the other half, in 8.1 Claims")
  tab.press_in(button, "t")
  expect heard(tab).starts_with("0 shown") and tab.is_focused(button)
  tab.press("v")
  expect heard(tab).ends_with("is hidden by the filters.") and tab.is_focused(button)
}

import test_tabs { css }
import ../views/helpers { heading, heard, open_sample }

with test_tabs

test "keys step through the results, and say when there are no more" {
  set_time_limit(120s)
  tab = open_sample()
  tab.press("a")
  tab.press("j")
  expect tab.is_focused(heading("3.4 Late Deliveries"))
  reading = tab.attribute(heading("3.4 Late Deliveries"), "aria-describedby") else ""
  expect tab.has_text(css("#{reading}"), "Marcus Webb changed “$250” to “$100”.")
  expect heard(tab) == "15 shown and 348 hidden, of 363 changes. Narrowed to: amount."

  tab.press("k")
  expect heard(tab) == "There are no earlier results."
  tab.press("j")
  tab.press("g")
  expect tab.is_focused(css("#filters"))
  tab.press("r")
  expect tab.is_focused(heading("4.1 Fees"))
}

test "a result that's filtered out from under the focus keeps it" {
  set_time_limit(120s)
  tab = open_sample()
  for key in ["a", "j", "n"] { tab.press(key) }
  expect heard(tab).starts_with("11 shown and 352 hidden") and tab.count(css(".change")) == 11
  expect tab.is_focused(heading("3.4 Late Deliveries"))

  tab.press("j")
  expect tab.is_focused(heading("3.9 Title"))
  expect not tab.is_visible(heading("3.4 Late Deliveries"))
}

test "the palette runs a command, and gives the focus back" {
  set_time_limit(120s)
  tab = open_sample()
  for key in ["a", "j", "ctrl+k"] { tab.press(key) }
  tab.type(css("dialog input"), "negations")
  tab.press("enter")
  expect heard(tab).starts_with("11 shown") and tab.is_focused(heading("3.4 Late Deliveries"))
}

test "letters that are typed in a field aren't shortcuts" {
  set_time_limit(120s)
  tab = open_sample()
  tab.press_in(css("#clause"), "m")
  tab.press_in(css("#search"), "m")
  expect tab.attribute("Only what matters", "aria-pressed") == "false"
}

test "the choice of Alt and Shift is remembered, and frees the single letters" {
  set_time_limit(120s)
  tab = open_sample()
  tab.press("h")
  tab.type(css("dialog select"), "Alt and Shift with a letter")
  tab.reload()
  tab.click("Try the sample contract")
  tab.press("m")
  expect heard(tab).starts_with("363 shown")
  tab.press("alt+shift+m")
  expect heard(tab).starts_with("68 shown")
}

test "each kind's key shows that kind" {
  tab = helpers.open_lease()
  tab.press("t")
  expect tab.texts(css(".deed"))
    == ["Ann changed “upper” to “lower”.", "Bo changed “Flat” to “yard”."]
  tab.press("d")
  expect tab.texts(css(".deed")) == ["Bo changed “June” to “July”."]
  tab.press("o")
  expect tab.texts(css(".deed")) == ["Ann changed “shall” to “may”."]
}

test "keys repeat the count, and go to the search field" {
  tab = helpers.open_lease()
  count = heard(tab)
  tab.press("k")
  expect heard(tab) == "There are no earlier results."
  tab.press("c")
  expect heard(tab) == count
  tab.press("s")
  expect tab.is_focused(css("#search")) and tab.value(css("#search")) == ""
}

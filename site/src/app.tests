import test_tabs { BrowserTab, css, open_tab }
import ./views/helpers { heard, open_pasted }

with test_tabs

test "the first screen has an example, which reads as whole sentences" {
  tab = open_tab("/")
  expect tab.texts(css(".spoken")) == [
    "Before: Liability for spoiled goods is not limited to $5,000,000.",
    "After: Liability for spoiled goods is now limited to $5,000.",
  ]
}

test "the sample opens with every change shown, and the focus on its name" {
  set_time_limit(120s)
  tab = open_tab("/")
  tab.click("Try the sample contract")
  expect tab.is_focused(css("h1", text: "Sample: Master Services Agreement"))
  expect tab.count(css(".change")) == 363
}

test "on a phone, nothing runs off the side, and the folded filters can be reached" {
  set_time_limit(120s)
  tab = open_tab("/")
  tab.resize(320, 640)
  expect not tab.overflows_horizontally(css("html"))
  tab.click("Try the sample contract")
  expect not tab.is_visible("Swap shown and hidden")
  tab.press_in("Kind, author and clause", "enter")
  expect tab.is_visible("Swap shown and hidden")
  expect not tab.overflows_horizontally(css("html"))
}

test "the count never covers the result that has the focus" {
  set_time_limit(120s)
  tab = open_tab("/")
  tab.resize(1280, 800)
  tab.click("Try the sample contract")
  for key in ["m", "j", "j", "j", "k"] { tab.press(key) }
  expect not tab.bounding_box(css("h3:focus")).overlaps(tab.bounding_box(css(".overview")))
}

const lease = """
  <p>1.1 "Rent" means <del data-author="Ann">$900</del><ins data-author="Ann">$950</ins>.
  <p>2.1 Payment. Bo shall pay the Rent.
  <p>2.2 Pets. Cats<ins data-author="Bo">,</ins> and dogs are welcome.
  """

fn tab_to(tab: BrowserTab, target: Str) {
  for _ in 0..30 {
    tab.press("tab")
    if tab.is_focused(target) { return }
  }

  panic("the Tab key doesn't reach it")
}

test "a whole review needs only Tab, Space and Enter, with the shortcuts off" {
  set_time_limit(120s)
  tab = open_tab("/")
  tab_to(tab, "Help and keys")
  tab.press("enter")
  tab_to(tab, css("dialog select"))
  tab.type(css("dialog select"), "Off")
  tab.press_in("Close", "enter")
  tab_to(tab, "Choose a file")
  tab.type(css("textarea"), lease)
  tab_to(tab, "Find its changes")
  tab.press("enter")
  tab.press("m")
  expect heard(tab).starts_with("2 shown and 0 hidden")

  for control in [helpers.choice("Ann")[..], "Copy results", "Flag 1.1 Rent"] {
    tab_to(tab, control)
    tab.press("space")
  }

  expect tab.copied() is some(text) and text.contains("1 shown and 1 hidden")
  expect tab.attribute("Flag 1.1 Rent", "aria-pressed") == "true"
}

test "whatever is pressed, the counts add up and match the changes on the page" {
  set_time_limit(120s)
  tab = open_tab("/")
  open_pasted(tab, lease)
  for key in "jfmxldeotxnrkflae".chars {
    tab.press("{key}")
    shown = tab.count(css(".change"))
    expect tab.texts(css(".counts")) == ["{shown} shown and {2 - shown} hidden, of 2 changes."]
  }

  tab.run_random_steps(40)
}

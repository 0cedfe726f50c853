import test_tabs { css }
import ../views/helpers { heard, open_pasted, open_sample }

with test_tabs

test "a flag that's removed while only flags are shown keeps the focus, and can be put back" {
  set_time_limit(120s)
  tab = open_sample()
  tab.press("f")
  expect tab.texts(css("#announcer")) == ["Go to a result first."]
  for key in ["a", "j", "f", "j", "f", "l"] { tab.press(key) }
  expect heard(tab) == "2 shown and 358 hidden, of 360 changes. Narrowed to: amount; flagged."

  tab.press_in("Flag 4.1 Fees", "space")
  expect heard(tab).starts_with("1 shown and 359 hidden") and tab.is_focused("Flag 4.1 Fees")
  tab.press("space")
  expect heard(tab).starts_with("2 shown and 358 hidden")
}

test "flags belong to one contract, are shared by its tabs, and save none of its text" {
  set_time_limit(120s)
  rent = "Rent is \{++not ++}due.\nTax is \{--not --}due."
  (first, second) = (test_tabs.open_tab("/"), test_tabs.open_tab("/"))
  open_pasted(first, rent)
  open_pasted(second, rent)
  first.click("Flag Paragraph 1")
  second.click("Flag Paragraph 2")
  expect second.texts(css("#announcer")) == ["Flagged Paragraph 2. 2 sentences are flagged."]
  first.reload()
  open_pasted(first, rent)
  expect first.count(css(".result [aria-pressed=true]")) == 2
  expect first.stored(:local, "flags") is some(saved) and not saved.contains("Rent")

  first.click("Open another")
  open_pasted(first, `Pets are {++not ++}welcome.`)
  expect first.attribute("Flag Paragraph 1", "aria-pressed") == "false"
}

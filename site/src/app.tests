import test_tabs { css, open_tab }

with test_tabs

test "the first screen has an example, which reads as whole sentences" {
  tab = open_tab("/")
  expect tab.texts(css(".spoken")) == [
    "Before: Liability for spoiled goods is not limited to $5,000,000.",
    "After: Liability for spoiled goods is now limited to $5,000.",
  ]
}

test "the sample opens with every change shown, and the focus on its name" {
  tab = open_tab("/")
  tab.click("Try the sample contract")
  expect tab.is_focused(css("h1", text: "Sample: Master Services Agreement"))
  expect tab.count(css(".change")) == 360
}

test "on a phone, nothing runs off the side, and the folded filters can be reached" {
  tab = open_tab("/")
  tab.resize(320, 640)
  expect not tab.overflows_horizontally(css("html"))
  tab.click("Try the sample contract")
  expect not tab.is_visible("Swap shown and hidden")
  tab.press_in("Kind, author and clause", "enter")
  expect tab.is_visible("Swap shown and hidden")
  expect not tab.overflows_horizontally(css("html"))
}

test "the count never covers the result that has the focus" {
  tab = open_tab("/")
  tab.resize(1280, 800)
  tab.click("Try the sample contract")
  for key in ["m", "j", "j", "j", "k"] { tab.press(key) }
  expect not tab.bounding_box(css("h3:focus")).overlaps(tab.bounding_box(css(".overview")))
}

import test_tabs { css, open_tab }

with test_tabs

test "the first screen has an example, which reads as whole sentences" {
  tab = open_tab("/")
  expect tab.texts(css(".spoken")) == [
    "Before: Liability for spoiled goods is not limited to $5,000,000.",
    "After: Liability for spoiled goods is now limited to $5,000.",
  ]
}

test "the sample opens with every change shown, and the focus on its name" {
  tab = open_tab("/")
  tab.click("Try the sample contract")
  expect tab.is_focused(css("h1", text: "Sample: Master Services Agreement"))
  expect tab.count(css(".change")) == 360
}

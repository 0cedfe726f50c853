import test_tabs { css, open_tab }
import ./helpers { drop_file }

test "the strip and the time to hear follow what's shown" with test_tabs {
  tab = open_tab("/")

  // The first sentence is read twice, which makes over 400 words, at 160 a minute.
  drop_file(tab, "long.txt", "{"word ".repeat(200)}and\{++,++} so on.\nIt is \{--not --}due.")
  expect tab.texts(css(".minutes")) == ["About 3 minutes to hear."]
  expect tab.attribute(css(".overview rect[x='0']"), "y") == "3"

  tab.click("Only what matters")
  expect tab.texts(css(".minutes")) == ["About 1 minute to hear, down from 3."]
  expect tab.attribute(css(".overview rect"), "x") == "1"
  expect tab.attribute(css(".overview rect"), "y") == "0"
}

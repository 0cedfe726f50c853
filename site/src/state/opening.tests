import test_tabs { css, open_tab, role }
import ../views/helpers { drop_file, heard }

with test_tabs

test "a text file opens, and its count is announced" {
  tab = open_tab("/")
  drop_file(tab, "lease.txt", `1.1 Rent. It is {~~$900~>$950~~}{>>@Ann<<}.`)
  expect heard(tab) == "1 shown and 0 hidden, of 1 change. No filters are set."
  expect tab.is_focused(css("h1", text: "lease.txt"))
  expect tab.texts(css(".change")) == ["Ann changed “$900” to “$950”. Amount. Altered number."]
}

test "a mistake in pasted text is explained, and the text is kept" {
  tab = open_tab("/")
  helpers.open_pasted(tab, "Nothing is marked.")
  expect tab.texts(role(:alert)) == ["Pasted contract has no tracked insertions or deletions."]
  helpers.open_pasted(tab, "One\n\{++two")
  expect tab.texts(role(:alert))
    == [`The mark {++ on line 2 is incomplete, so a change could be missed.`]
  expect tab.value(css("textarea")) == "One\n\{++two"
}

test "a file that can't be read leaves the open contract and its filters" {
  tab = helpers.open_sample()
  tab.click("Only what matters")
  tab.click("Open another")
  drop_file(tab, "scan.pdf", "%PDF-1.7")
  expect tab.has_text(role(:alert), "This page can’t read scan.pdf.")
  tab.click("Back to my results")
  expect heard(tab).starts_with("65 shown")
}

test "a new contract doesn't inherit the last one's filters or place" {
  tab = helpers.open_sample()
  tab.type(css("#clause"), "3.9 Title (4)")
  tab.click("Skip to results")
  tab.press("a")
  tab.click("Open another")
  helpers.open_pasted(tab, `It is {--not --}due.`)
  expect heard(tab) == "1 shown and 0 hidden, of 1 change. No filters are set."
  tab.press("j")
  expect tab.is_focused(css("h3", text: "Paragraph 1")) and tab.count(css(".result")) == 1
}

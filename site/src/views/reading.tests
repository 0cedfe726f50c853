import test_tabs { BrowserTab, css, open_tab }
import ../rules/helpers as wording { settle }
import ./helpers { choice, heard, open_pasted }

with test_tabs

fn opened(lines: [Text]) -> BrowserTab {
  tab = open_tab("/")
  open_pasted(tab, lines.join("\n"))
  tab
}

fn by(author: Str, mark: Str) -> Text { "{mark}\{>>@{author}<<}" }

// How many changes are shown after each key.
fn shown_after(tab: BrowserTab, keys: Str) -> List<Int> {
  keys.char_list().map(key => {
    tab.press("{key}")
    tab.count(css(".change"))
  })
}

test "a retyped sentence lists its differences, on the page and in the download" {
  altered = settle.replace(" not", "").replace("10", "30")
  tab = opened(["8.1 Claims. {by("Ann", "\{~~{settle}~>{altered}~~}")}"])
  lines: List<Text> = [
    "Ann retyped this, with 2 differences. "
      + "Date or deadline. Altered number. Dropped negation. Obligation. Moved or retyped.",
    "Deleted “not”. Dropped negation. Obligation.",
    "Changed “10 days” to “30 days”. Date or deadline. Altered number.",
    "Before: {settle}",
    "After: {altered}",
  ]
  expect tab.texts(css(".change, .difference, .spoken")) == lines
  expect heard(tab).starts_with("1 shown and 0 hidden, of 1 change.")
  expect tab.name_of(choice("Moved or retyped")) == "Moved or retyped 1"
  expect tab.name_of(choice("Added negation")) == "Added negation 0"

  tab.click("Download results")
  expect tab.downloads()[0].text().ends_with("\n8.1 Claims\n{lines.join("\n")}\n")
  expect shown_after(tab, "nda") == [1, 1, 0]
}

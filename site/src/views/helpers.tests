import test_tabs { BrowserTab, css, open_tab, wait }

pub fn open_sample() -> BrowserTab {
  tab = open_tab("/")
  tab.click("Try the sample contract")
  tab
}

pub fn choice(label: Str) -> Text { css("input[data-choice='{label}']") }

// What a screen reader was last told, once the page has settled.
pub fn heard(tab: BrowserTab) -> Text {
  wait(1s)
  tab.texts(css("#announcer")).join("")
}

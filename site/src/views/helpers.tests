import test_tabs { BrowserTab, css, open_tab, wait }

pub fn open_sample() -> BrowserTab {
  tab = open_tab("/")
  tab.click("Try the sample contract")
  tab
}

pub fn choice(label: Str) -> Text { css("input[data-choice='{label}']") }

// What a screen reader was last told, once the page has settled.
pub fn heard(tab: BrowserTab) -> Text {
  wait(1s)
  tab.texts(css("#announcer")).join("")
}

pub fn open_pasted(tab: BrowserTab, marked: Str) {
  tab.type(css("textarea"), marked)
  tab.click("Find its changes")
}

pub fn drop_file(tab: BrowserTab, name: Str, contents: [u8]) {
  tab.add_file(name, "application/octet-stream", contents)
  tab.drop_files(css(".drop-zone"), [name])
}

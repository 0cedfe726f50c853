import test_tabs { BrowserTab, css, open_tab, wait }

pub fn open_sample() -> BrowserTab {
  tab = open_tab("/")
  tab.click("Try the sample contract")
  tab
}

pub fn choice(label: Str) -> Text { css("input[data-choice='{label}']") }

// A result's heading.
pub fn heading(text: Str) -> Text { css("h3", text: text) }

// What a screen reader was last told, once the page has settled.
pub fn heard(tab: BrowserTab) -> Text {
  wait(1s)
  tab.texts(css("#announcer")).join("")
}

pub fn open_pasted(tab: BrowserTab, marked: Str) {
  tab.type(css("textarea"), marked)
  tab.click("Find its changes")
}

// A new tab, with these paragraphs pasted in.
pub fn opened(lines: [Text]) -> BrowserTab {
  tab = open_tab("/")
  open_pasted(tab, lines.join("\n"))
  tab
}

pub fn drop_file(tab: BrowserTab, name: Str, contents: [u8]) {
  tab.add_file(name, "application/octet-stream", contents)
  tab.drop_files(css(".drop-zone"), [name])
}

// This has one change for each of the main kinds.
pub fn open_lease() -> BrowserTab {
  lines = [
    `1.1 "Flat" means the {~~upper~>lower~~}{>>@Ann<<} floor.`,
    `1.2 Rent is {~~$9~>$12~~}{>>@Ann<<} and is due in {~~June~>July~~}{>>@Bo<<}.`,
    `1.3 Ann {~~shall~>may~~}{>>@Ann<<} paint. The {~~Flat~>yard~~}{>>@Bo<<} is dry.`,
  ]
  tab = open_tab("/")
  drop_file(tab, "lease.txt", lines.join("\n"))
  tab
}

// Tells one element from another, without the counts that are in some of their names.
pub fn focus_of(tab: BrowserTab) -> Text {
  focused = css(":focus")
  if tab.count(focused) == 0 { return "nothing" }
  tab.attribute(focused, "id") else tab.attribute(focused, "data-choice") else tab.name_of(focused)
}

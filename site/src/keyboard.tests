// These find the controls on the page for themselves, so they also cover any that's added later.
import test_tabs { BrowserTab, css, open_tab }
import ./views/helpers { focus_of, heard, open_pasted }

with test_tabs

const lease = """
  1.1 "Rent" means \{~~$9~>$12~~}\{>>@Ann<<}.
  2.1 Payment. Bo shall pay the Rent.
  2.2 Pets. Cats\{++,++}\{>>@Bo<<} and dogs add to the Rent.
  """

const controls = """
  button, input, select, textarea, summary, a, [contenteditable], [role=button], [role=link],
  [role=checkbox], [role=switch], [role=radio], [role=tab], [role=menuitem], [role=combobox]
  """

type Screen = welcome | results | results_on_phone | help | welcome_again

fn open(screen: Screen) -> BrowserTab {
  tab = open_tab("/")
  if screen == :results_on_phone { tab.resize(320, 640) }
  if screen != :welcome { open_pasted(tab, lease) }
  if screen == :help { tab.press("h") }
  if screen == :welcome_again { tab.click("Open another") }
  _ = heard(tab)
  tab
}

// Presses Tab until it comes round again, and calls `visit` at each control.
fn tab_round(tab: BrowserTab, visit: fn(Text)) {
  var seen = List<Text>()
  for _ in 0..200 {
    tab.press("tab")
    if tab.count(css(":is({controls}):focus")) == 0 { continue }
    focus = focus_of(tab)
    if seen.first() == some(focus) { return }
    seen.push(focus)
    visit(focus)
  }

  panic("the Tab key never comes round")
}

test "the Tab key reaches every control, and each has a name" {
  set_time_limit(120s)
  screen = each(Screen.all)
  tab = open(screen)
  var reached = 0
  tab_round(tab, _ => {
    expect not tab.name_of(css(":focus")).is_blank()
    reached += 1
  })

  within = if screen == :help { "dialog" } else { "body" }
  expect reached == tab.texts(css("{within} :is({controls})")).size
}

test "any control that changes the count announces it, and keeps the focus" {
  set_time_limit(120s)
  tab = open(:results)
  var changes = 0
  tab_round(tab, focus => {
    if focus is "Open another" | "Help and keys" | "Skip to results" { return }
    keys: List<Str> = if tab.count(css("select:focus")) > 0 {
      ["down", "down", "home"]
    } else if tab.count(css(":is(textarea, input:not([type=checkbox])):focus")) > 0 {
      ["z", "backspace"]
    } else {
      ["space", "space"]
    }

    for key in keys {
      earlier = tab.texts(css(".counts"))[0]
      tab.press(key)
      (said, counts) = (heard(tab), tab.texts(css(".counts"))[0])
      expect focus_of(tab) == focus
      if counts != earlier {
        expect said.starts_with(counts)
        changes += 1
      }
    }
  })

  expect changes >= 40
}

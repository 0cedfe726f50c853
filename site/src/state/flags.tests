import test_tabs { BrowserTab, TabStorageArea, css }
import ../readers/marked_text
import ../rules/bookmarks { Codebook }
import ../rules/contract
import ../views/helpers { drop_file, heard, open_pasted, open_sample }

with test_tabs

test "a flag that's removed while only flags are shown keeps the focus, and can be put back" {
  set_time_limit(120s)
  tab = open_sample()
  tab.press("f")
  expect tab.texts(css("#announcer")) == ["Go to a result first."]
  for key in ["a", "j", "f", "j", "f", "l"] { tab.press(key) }
  expect heard(tab) == "2 shown and 361 hidden, of 363 changes. Narrowed to: amount; flagged."

  tab.press_in("Flag 4.1 Fees", "space")
  expect heard(tab).starts_with("1 shown and 362 hidden") and tab.is_focused("Flag 4.1 Fees")
  tab.press("space")
  expect heard(tab).starts_with("2 shown and 361 hidden")
}

test "flags belong to one contract, are shared by its tabs, and save none of its text" {
  set_time_limit(120s)
  rent = "Rent is \{++not ++}due.\nTax is \{--not --}due."
  (first, second) = (test_tabs.open_tab("/"), test_tabs.open_tab("/"))
  open_pasted(first, rent)
  open_pasted(second, rent)
  first.click("Flag Paragraph 1")
  second.click("Flag Paragraph 2")
  expect second.texts(css("#announcer")) == ["Flagged Paragraph 2. 2 sentences are flagged."]
  first.reload()
  open_pasted(first, rent)
  expect first.count(css(".result [aria-pressed=true]")) == 2
  expect first.stored(:local, "flags") is some(saved) and not saved.contains("Rent")

  first.click("Open another")
  open_pasted(first, `Pets are {++not ++}welcome.`)
  expect first.attribute("Flag Paragraph 1", "aria-pressed") == "false"
}

test "a flag from when sentences were cut differently marks none of today's" {
  tab = test_tabs.open_tab("/")
  tab.store(:local, "flags", `{"by_checksum":{"2952614272":[1]}}`)
  tab.reload()
  open_pasted(tab, `Bo waives Cal. Code {~~1~>2~~}. Cy pays {~~$5~>$6~~}.`)
  expect tab.count(css(".result [aria-pressed=true]")) == 0
}

// All that the browser holds for the page, with a contract's checksum and fingerprints blanked out.
fn kept_by(tab: BrowserTab, blanked: [Text]) -> List<Text> {
  stored = TabStorageArea.all.flat_map(area => {
    tab.stored_keys(area).map(key => "{area.name} {key}: {tab.stored(area, key) else ""}")
  })

  var kept = stored + [tab.address(), tab.title()]
  for number in blanked { kept = kept.map(it => it.replace(number, "#")) }
  kept
}

// Opens a contract about `secret` in both ways, uses every feature, and says what's kept after
// each.
fn traces_of(secret: Str) -> List<List<Text>> {
  marked =
    "1.1 \"{secret}\" means \{~~{secret}~>{secret}s~~}\{>>@{secret}<<}.\n2.1 {secret} is due."
  opened = contract.Contract(marked_text.read(marked))
  its_numbers = [opened.checksum()] + ["", secret].map(it => "{Codebook(opened).fingerprint(it)}")
  tab = test_tabs.open_tab("/", browser: secret)
  var traces = List<List<Text>>()
  for step in 0..9 {
    match step {
      0 => tab.type(css("textarea"), marked)
      1 => tab.click("Find its changes")
      2 => for key in ["j", "f", "l", "m"] { tab.press(key) }
      3 => for target in [helpers.choice(secret)[..], "Copy results", "Download results"] {
        tab.click(target)
      }
      4 => tab.type(css("#search"), secret)
      5 => for target in ["Open another", "Help and keys"] { tab.click(target) }
      6 => tab.type(css("dialog select"), "Off")
      7 => tab.reload()
      else => drop_file(tab, "{secret}.txt", marked)
    }

    test_tabs.wait(5s)
    traces.push(kept_by(tab, its_numbers))
  }

  expect tab.count(css(".result [aria-pressed=true]")) == 1
  traces
}

test "what the browser keeps is the same for two contracts, but for checksums and fingerprints" {
  set_time_limit(120s)
  traces = traces_of("Merger")
  expect traces == traces_of("Severance")
  bookmark = `local bookmark/#: {"contract":#,"kinds":"what_matters","authors":[#],`
    + `"search":{"parts":[{"of_word":[1,1,1]}],"capitals":[0]},`
    + `"only_flagged":true,"is_inverted":false,"place":0}`
  expect traces[traces.size - 1].filter(it => it.starts_with("local"))
    == [bookmark, `local flags: {"by_checksum":{"#":[0]}}`, `local shortcuts: "off"`]
}

test "no field asks the browser to remember what's typed in it" {
  fields = "textarea, input:not([type=checkbox], [type=file])"
  tab = test_tabs.open_tab("/")
  expect tab.attribute(css(fields), "autocomplete") == "off"
  open_pasted(tab, `It is {--not --}due.`)
  expect tab.attribute(css(fields), "autocomplete") == "off"
}

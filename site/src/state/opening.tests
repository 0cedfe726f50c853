import test_tabs { becomes_true, css, open_tab, role }
import ../readers/word_xml
import ../views/helpers { drop_file, heard }

with test_tabs

const lease: [u8] = embed "../readers/lease.docx"

test "a text file opens, and its count is announced" {
  tab = open_tab("/")
  drop_file(tab, "lease.txt", `1.1 Rent. It is {~~$900~>$950~~}{>>@Ann<<}.`)
  expect heard(tab) == "1 shown and 0 hidden, of 1 change. No filters are set."
  expect tab.is_focused(css("h1", text: "lease.txt"))
  expect tab.texts(css(".change")) == ["Ann changed “$900” to “$950”. Amount. Altered number."]
}

test "a mistake in pasted text is explained, and the text is kept" {
  tab = open_tab("/")
  helpers.open_pasted(tab, "Nothing is marked.")
  expect tab.texts(role(:alert)) == ["Pasted contract has no tracked insertions or deletions."]
  helpers.open_pasted(tab, "One\n\{++two")
  expect tab.texts(role(:alert))
    == [`The mark {++ on line 2 is incomplete, so a change could be missed.`]
  expect tab.value(css("textarea")) == "One\n\{++two"
}

test "a file whose only changes have no words still opens" {
  tab = open_tab("/")
  drop_file(tab, "plan.html", "<p>1.1 Site. See the plan.<del><img></del><ins><br></ins>")
  expect heard(tab) == "2 shown and 0 hidden, of 2 changes. No filters are set."
  expect tab.texts(css(".change")) == [
    "Unnamed author deleted a picture. Other wording.",
    "Unnamed author inserted a paragraph break. Punctuation.",
  ]
}

test "a text with no changes says what else it has" {
  tab = open_tab("/")
  helpers.open_pasted(tab, `Rent is due.{>>too low<<}`)
  expect tab.texts(role(:alert)) == [
    "Pasted contract has no tracked insertions or deletions. "
      + "It also has 1 comment, which this page doesn’t read.",
  ]
}

test "a file that can't be read leaves the open contract and its filters" {
  set_time_limit(120s)
  tab = helpers.open_sample()
  tab.click("Only what matters")
  tab.click("Open another")
  drop_file(tab, "scan.pdf", "%PDF-1.7")
  expect tab.has_text(role(:alert), "This page can’t read scan.pdf.")
  tab.click("Back to my results")
  expect heard(tab).starts_with("68 shown")
  tab.click("Open another")
  expect tab.count(css(".alert.danger")) == 0
}

test "a new contract doesn't inherit the last one's filters or place" {
  set_time_limit(120s)
  tab = helpers.open_sample()
  tab.type(css("#clause"), "3.9 Title (4)")
  tab.click("Skip to results")
  tab.press("a")
  tab.click("Open another")
  helpers.open_pasted(tab, `It is {--not --}due.`)
  expect heard(tab) == "1 shown and 0 hidden, of 1 change. No filters are set."
  tab.press("j")
  expect tab.is_focused(css("h3", text: "Paragraph 1")) and tab.count(css(".result")) == 1
}

test "a Word file opens with its authors and its automatic numbers" {
  tab = open_tab("/")
  drop_file(tab, "lease.docx", lease)
  expect becomes_true(10s, () => tab.is_visible("lease.docx"))
  expect tab.texts(css("h3")) == ["1.1 Amount", "2.2 Subletting"]
  expect tab.texts(css(".deed"))
    == ["Zoë Park changed “€900 per month” to “€950 per month”.", "Bo inserted “not”."]
  expect tab.is_visible("It also has 1 change of formatting, which this page doesn’t read.")
}

test "a damaged Word file is refused, and not read in part" {
  tab = open_tab("/")
  var damaged: List<u8> = copy lease
  damaged[(lease.find_bytes("word/document.xml") else 0) + 200] ^= 1
  drop_file(tab, "lease.docx", damaged)
  expect becomes_true(10s, () => tab.is_visible("lease.docx is damaged, or isn’t a Word document."))
}

const struck_html = "<p>1.1 Pay. <del>Buyer</del><ins>Tenant</ins> shall <s>not </s>pay in <s>1</s><s>0</s><u>30</u> days.</p>"

const struck_word = """
  <w:p><w:r><w:t>1.1 Pay. </w:t></w:r><w:del><w:r><w:delText>Buyer</w:delText></w:r></w:del>
  <w:ins><w:r><w:t>Tenant</w:t></w:r></w:ins><w:r><w:t> shall </w:t></w:r>
  <w:r><w:rPr><w:strike/></w:rPr><w:t>not </w:t></w:r><w:r><w:t>pay in </w:t></w:r>
  <w:r><w:rPr><w:strike/></w:rPr><w:t>1</w:t></w:r><w:r><w:rPr><w:strike/></w:rPr><w:t>0</w:t></w:r>
  <w:r><w:rPr><w:u w:val="single"/></w:rPr><w:t>30</w:t></w:r><w:r><w:t> days.</w:t></w:r></w:p>
  """

const two_struck =
  "Check this: 2 passages are struck through without being tracked, and are read as if they stood."

test "struck words get a warning as the file opens, on the page and in the results" {
  file = each(concat([struck_html]), word_xml.file_with(struck_word))
  tab = open_tab("/")
  drop_file(tab, "lease", file)
  expect becomes_true(10s, () => tab.is_visible("Results"))
  expect heard(tab) == "1 shown and 0 hidden, of 1 change. No filters are set. {two_struck}"

  tab.press("d")
  expect heard(tab) == "0 shown and 1 hidden, of 1 change. Narrowed to: date or deadline."
  expect tab.is_visible(two_struck)
  for button in ["Copy results", "Download results"] { tab.click(button) }
  expect tab.copied() is some(copied) and copied.contains("\n{two_struck}\n")
  expect tab.downloads()[0].text().contains("\n{two_struck}\n")
}

test "the warning comes last when a contract is picked up, and doesn't follow her to another" {
  tab = open_tab("/")
  drop_file(tab, "lease.html", struck_html)
  expect heard(tab).ends_with(two_struck)
  tab.press("j")
  tab.click("Open another")
  drop_file(tab, "lease.html", struck_html)
  expect heard(tab).ends_with("Picked up where you left off. Your place is 1.1 Pay. {two_struck}")

  tab.click("Open another")
  helpers.open_pasted(
    tab,
    "<p>1.1 Pay. <del><s>Buyer</s></del><ins>Tenant</ins> shall pay in <u>30</u> days.</p>",
  )
  expect heard(tab) == "1 shown and 0 hidden, of 1 change. No filters are set."
  expect not tab.screen().contains("struck through")
}

test "a file that's only marked by hand is refused with the warning" {
  tab = open_tab("/")
  drop_file(tab, "lease.html", "<p>Buyer shall <s>not </s>pay.</p>")
  expect tab.texts(role(:alert)) == [
    "lease.html has no tracked insertions or deletions. "
      + "Check this: 1 passage is struck through without being tracked, and is read as if it stood.",
  ]
}

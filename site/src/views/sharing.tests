import test_tabs { css, open_tab }
import ./helpers { choice, open_pasted }

test "the copy and the download have just what's shown" with test_tabs {
  tab = open_tab("/")
  open_pasted(
    tab,
    [
      `1.1 "Rent" means {~~$900~>$950~~}{>>@Ann<<}.`,
      `2.1 Payment. Bo shall pay the Rent.`,
      `2.2 Pets. Cats{++,++} and dogs are welcome.`,
    ].join("\n"),
  )
  tab.click("Only what matters")
  tab.click("Flag 1.1 Rent")
  tab.click("Copy results")
  tab.click("Download results")

  expected = """
    Pasted contract
    1 shown and 1 hidden, of 2 changes.
    Narrowed to: what matters.

    1.1 Rent (flagged)
    Ann changed “$900” to “$950”. Amount. Altered number. Definition.
    Before: 1.1 "Rent" means $900.
    After: 1.1 "Rent" means $950.
    “Rent” is used in 2.1 Payment, in an untouched sentence: Bo shall pay the Rent.

    """
  expect tab.copied() == some(expected) and tab.is_visible("Copied 1 change.")
  expect tab.downloads().map(file => file.text()) == [expected]
}

test "the copy and the download say that a sentence has a hidden change" with test_tabs {
  tab = open_tab("/")
  open_pasted(tab, `2.3 Notice. Buyer reports in {~~5~>6~~} days{++,++} by post.`)
  for button in ["Only what matters", "Copy results", "Download results"] { tab.click(button) }
  ending = "After: Buyer reports in 6 days, by post.\nThe filters hide 1 change in this sentence.\n"
  expect tab.copied() is some(copied) and copied.ends_with(ending)
  expect tab.downloads().map(file => file.text().ends_with(ending)) == [true]
}

test "under any filter, the copy explains each result as the page does" with test_tabs {
  set_time_limit(120s)
  tab = open_tab("/")
  open_pasted(
    tab,
    [
      `1.1 Ann pays {~~$5~>$6~~}{>>@Ann<<} (the "Rent") in {~~June~>July~~}{>>@Bo<<}.`,
      `2.1 Late. Bo{~~'~>’~~}{>>@Bo<<}s Rent is due.`,
      `2.2 Pets. Cats{++,++}{>>@Ann<<} and {~~2~>3~~}{>>@Bo<<} dogs {~~may~>can~~}{>>@Ann<<} stay.`,
    ].join("\n"),
  )
  for filter in [
    "Only what matters",
    choice("Bo")[..],
    "Swap shown and hidden",
    choice("Ann")[..],
  ] {
    tab.click(filter)
    tab.click("Copy results")
    copied = (tab.copied() else "").lines().map(line => Text(line))
    expect copied.filter(line => line.starts_with("The filters")) == tab.texts(css(".aside"))
    expect copied.count(line => line.contains("” is used in ")) == tab.count(css(".untouched .use"))
  }
}

test "a use is untouched unless its own sentence has a change that matters" with test_tabs {
  tab = open_tab("/")
  open_pasted(
    tab,
    [
      `1.1 “Losses” means {~~costs~>fines~~}.`,
      `2.1 Indemnity. Seller pays Buyer{~~'~>’~~}s Losses.`,
      `2.2 Cap. Losses are capped. The cap is {~~$5~>$6~~}.`,
      `2.3 Notice. Buyer reports Losses in {~~5~>6~~} days{++,++} by post.`,
    ].join("\n"),
  )
  untouched: List<Text> = [
    "2.1 Indemnity: Seller pays Buyer’s Losses.",
    "2.2 Cap: Losses are capped.",
  ]
  expect tab.texts(css(".untouched .use")) == untouched
  tab.click("Only what matters")
  expect tab.texts(css(".untouched .use")) == untouched

  tab.click("Download results")
  expect tab.downloads()[0].text() == """
    Pasted contract
    3 shown and 2 hidden, of 5 changes.
    Narrowed to: what matters.

    1.1 Losses
    Unnamed author changed “costs” to “fines”. Definition.
    Before: 1.1 “Losses” means costs.
    After: 1.1 “Losses” means fines.
    “Losses” is used in 2.1 Indemnity, in an untouched sentence: Seller pays Buyer’s Losses.
    “Losses” is used in 2.2 Cap, in an untouched sentence: Losses are capped.

    2.2 Cap
    Unnamed author changed “$5” to “$6”. Amount. Altered number.
    Before: The cap is $5.
    After: The cap is $6.

    2.3 Notice
    Unnamed author changed “5 days” to “6 days”. Date or deadline. Altered number.
    Before: Buyer reports Losses in 5 days by post.
    After: Buyer reports Losses in 6 days, by post.
    The filters hide 1 change in this sentence.

    """
}

test "an inner item is read in full, on the page and in the copy" with test_tabs {
  tab = open_tab("/")
  open_pasted(
    tab,
    [
      `3.1 Limits. Seller shall not:`,
      `(a) subcontract, except to:`,
      `(i) an affiliate; or`,
      `(ii) a {~~listed~>chosen~~} carrier;`,
    ].join("\n"),
  )
  before = "Seller shall not: (a) subcontract, except to: (ii) a listed carrier;"
  after = "Seller shall not: (a) subcontract, except to: (ii) a chosen carrier;"
  expect tab.texts(css("h3")) == ["3.1(a)(ii) Limits"]
  expect tab.texts(css(".spoken")) == ["Before: {before}", "After: {after}"]
  expect tab.texts(css(".contract-text")) == [before, after]

  tab.click("Copy results")
  copied = tab.copied() else ""
  expect copied.contains("\n3.1(a)(ii) Limits\n")
  expect copied.ends_with("Before: {before}\nAfter: {after}\n")
}

import ./helpers { Stroke, pieces_from }
import ./redline { text_of }

fn shown(before: Str, after: Str) -> Text {
  marked(before, after)
    .map(piece => match piece {
      :kept(text) => text
      :edited(it) => "[{it.removed}>{it.added}]"
    })
    .join("")
}

expect shown("It is due.", "It is due.") == "It is due."
expect shown("It is not due.", "It is due.") == "It is [not >]due."
expect shown("It is due.", "It is due now.") == "It is due[> now]."
expect shown("by consent, and", "by consent; and") == "by consent[,>;] and"
expect shown("It is  due", "It is due") == "It is [ >]due"
expect shown(`the "Fee" is`, "the “Fee” is") == `the [">“]Fee[">”] is`

test "neighboring words make one difference" {
  expect shown("in the north yard.", "in its south shed.") == "in [the north yard>its south shed]."
  expect shown("pack red, blue nuts", "pack tan, gray nuts") == "pack [red, blue>tan, gray] nuts"
  expect shown("red and blue", "tan and gray") == "[red>tan] and [blue>gray]"
}

test "a sentence that comes or goes is one difference, though it begins and ends as others do" {
  all: List<Text> = ["Bo shall pack it. ", "Bo shall not sell it. ", "Bo shall ship it. "]
  at = each(0..3)
  (left, right) = (all[..at].join(""), all[at + 1..].join(""))
  (long, short) = ("One is. {left}{all[at]}{right}Cy pays.", "Two is. {left}{right}Cy waits.")
  expect shown(long, short).contains("{left}[{all[at]}")
  expect shown(short, long).contains(">{all[at]}")
}

test "a gap slides either way to a sentence's edge" {
  units = "a b . a c b . a d .".words().list()
  var kept: List<Int> = each([0, 1, 2, 3, 8, 9].list(), [0, 5, 6, 7, 8, 9].list())
  tidy(edit kept, units, List.filled_by(kept.size, at => at))
  expect kept == [0, 1, 2, 7, 8, 9]
}

test "one altered word is one difference, even among words that repeat" (
  picks: List<Bool>,
  spot: u8,
) {
  var words = picks.map(it => Text(if it { "had" } else { "that" })) + ["had"]
  before = words.join(" ")
  words[Int(spot) % words.size] = "zebra"
  expect marked(before, words.join(" ")).count(it => it is :edited(_)) == 1
  expect marked(words.join(" "), before).count(it => it is :edited(_)) == 1
}

expect shown("so that that is it", "or this that is so") == "[so that>or this] that is [it>so]"

test "no word is cut" {
  (before, after) = each(
    ("carrier's", "carrier’s"),
    ("don't", "doesn't"),
    ("non-exclusive", "exclusive"),
    ("unreasonably", "reasonably"),
    ("and/or", "and"),
    ("(b)", "(c)"),
    ("U.S.", "U.K."),
    ("café", "cafè"),
  )
  expect shown("so, {before} it is", "so, {after} it is") == "so, [{before}>{after}] it is"
}

test "no figure is cut" {
  (before, after) = each(
    ("$5,000", "$50,000"),
    ("$5,000", "€5,000"),
    ("-$500", "$500"),
    ("1.5%", "15%"),
    ("10 days", "30 days"),
    ("thirty (30) days", "sixty (30) weeks"),
    ("$5 per month", "$6 per year"),
    ("March 1, 2027", "April 1, 2028"),
    ("twenty-five", "twenty-six"),
    ("Section 4.2(a)", "Section 4.2(b)"),
  )
  expect shown("It is {before}, at most.", "It is {after}, at most.")
    == "It is [{before}>{after}], at most."
}

fn expect_complete(before: Str, after: Str) {
  pieces = marked(before, after)
  expect text_of(pieces, :before) == before and text_of(pieces, :after) == after
  expect pieces.any(it => it is :edited(_)) == (before != after)
}

test "the differences turn any text into any other" (before: Text, after: Text) {
  expect_complete(before, after)
}

test "a difference never starts or ends between two letters or digits" (strokes: List<Stroke>) {
  (before, after) = (text_of(pieces_from(strokes), :before), text_of(pieces_from(strokes), :after))
  expect_complete(before, after)
  for found in sentences.sites(marked(before, after)) {
    for it in [found.site.before, found.site.after] {
      for at in [it.span.start, it.span.end] {
        expect not (has_words(it.sentence[..at].last_bytes(1))
          and has_words(it.sentence[at..].first_bytes(1)))
      }
    }
  }
}

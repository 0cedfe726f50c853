// Finds an item that's run in with its clause's head, as in "5.01 Conduct. (a) Seller shall not:".
import ./captions
import ./labels { is_item }
import ./phrases
import ./prose { word_set }
import ./tokens

// The caption is "" if the labels come straight after the clause's number.
pub data RunIn { caption: Text, labels: List<Text> }

// `text` is what follows the clause's number.
pub fn find(text: Str) -> RunIn? {
  words = text.words().list()
  at = try words.find_where(word => label_after(word) is not none)
  run_in = RunIn { caption: words[..at].join(" "), labels: first_labels(words[at..]) }
  if not run_in.labels.is_empty() and run_in.follows_caption() { run_in } else { none }
}

// The lists that these words begin, as "(a) (i) Seller" begins two. One that they go on with is
// only running text.
pub fn first_labels(words: [Str]) -> List<Text> {
  var labels = List<Text>()
  for at, word in words {
    second = label_after(word) else break
    if goes_on_to(second, words[at..]) { break }
    labels.push(word)
  }

  labels
}

// Returns "(b)" for "(a)", and none for a word that isn't a list's first label.
fn label_after(word: Str) -> Text? {
  if not is_item(word) { return none }
  first = word.trim_prefix("(").trim_end_chars(ascii_set(".)"))
  word.replace(first, try second_of(first))
}

table second_of(first: Str) -> Str? {
  "a"  => "b"
  "A"  => "B"
  "i"  => "ii"
  "I"  => "II"
  "1"  => "2"
  else => none
}

fn RunIn.follows_caption(self) -> Bool {
  if @caption.is_empty() { return true }
  is_titled = captions.is_in_title_case(@caption)
  if @caption.ends_with(".") and not is_titled {
    return captions.is_short(@caption)
      and not @caption.contains(". ")
      and not phrases.is_binding(tokens.split(@caption))
  }

  // The labels of "One (1) Year" and "OPTION (A)" are part of their captions.
  is_titled and (@caption.ends_with(".") or @caption.ends_with(":") or @labels[0] is "(a)" | "(i)")
}

// A label after one of these is only mentioned, as in "subject to clause (b)" and "two (2) days".
const mentioning = word_set("""
  clause clauses subclause section sections subsection paragraph paragraphs subparagraph item two
  """)

fn goes_on_to(label: Str, words: [Str]) -> Bool {
  any at in 1..words.size {
    words[at] == label
      and not mentioning.has(words[at - 1].lower_ascii())
      and not (words.get(at + 1) else "").starts_with("below")
  }
}

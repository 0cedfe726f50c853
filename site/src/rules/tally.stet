// Says how many changes are shown and hidden, and why.
import ./contract { Change, Contract }
import ./describe { listed }
import ./kinds { Kind }
import ./narrowing { Filter, Group, Split }
import ./redline { Redline, Side, text_of }

const words_a_minute = 160
const unfiltered = "No filters are set."
const only_swapped = "Shown and hidden are swapped, with no other filter."

pub fn counts(split: Split) -> Text {
  shown = split.shown.size.with_commas()
  "{shown} shown and {split.hidden.size.with_commas()} hidden, of {split.total.with_noun("change", "changes")}."
}

// Without this, a result's Before and After would differ in ways that nothing explains.
pub fn hidden_from(group: Group, contract: Contract) -> Text? {
  hidden = contract.changes.count(it => it.sentence == group.sentence) - group.changes.size
  if hidden == 0 { return none }
  "The filters hide {hidden.with_noun("change", "changes")} in this sentence."
}

// `typed` is the search as the person wrote it.
pub fn reasons(filter: Filter, typed: Str, contract: Contract) -> Text {
  // It never says that there's no filter while one could be hiding a change.
  claim (result == unfiltered) == (filter == Filter {})

  var parts = List<Text>()
  if not filter.kinds.is_empty() { parts.push(kinds_named(filter.kinds)) }
  if not filter.authors.is_empty() { parts.push("by {listed(filter.authors, conjunction: "or")}") }
  if filter.clause is some(id) { parts.push("in {contract.clauses[id].name()}") }
  if not filter.search.is_empty() { parts.push("in sentences with “{typed.trim()}”") }
  if filter.sentences is not none { parts.push("flagged") }
  if parts.is_empty() {
    return if filter.is_inverted { only_swapped } else { unfiltered }
  }

  "{if filter.is_inverted { "Everything except" } else { "Narrowed to" }}: {parts.join("; ")}."
}

fn kinds_named(kinds: [Kind]) -> Text {
  if kinds == narrowing.kinds_that_matter() { return "what matters" }
  listed(kinds.map(kind => kind.label.lower_ascii()), conjunction: "or")
}

// Says what the file has that isn't among the changes, or returns "".
pub fn left_out(redline: Redline) -> Text {
  var parts = List<Text>()
  if redline.format_changes > 0 {
    parts.push(redline.format_changes.with_noun("change of formatting", "changes of formatting"))
  }

  if redline.field_changes > 0 {
    parts.push(
      redline.field_changes.with_noun(
        "change to a hidden field code",
        "changes to hidden field codes",
      )
    )
  }

  if redline.html_marks > 0 {
    parts.push(redline.html_marks.with_noun("change marked in HTML", "changes marked in HTML"))
  }

  if redline.comments > 0 {
    parts.push(redline.comments.with_noun("comment", "comments"))
  }

  if parts.is_empty() { "" } else { "It also has {listed(parts)}, which this page doesn’t read." }
}

// Warns of the words that are struck through by hand, or returns "".
pub fn warning(redline: Redline) -> Text {
  claim result.is_empty() == (redline.struck_passages == 0)

  count = redline.struck_passages
  if count == 0 { return "" }
  reading = if count == 1 { "is read as if it stood" } else { "are read as if they stood" }
  passages = count.with_noun("passage is", "passages are")
  "Check this: {passages} struck through without being tracked, and {reading}."
}

// Estimates how long the changes and their sentences take to hear.
pub fn minutes_to_hear(changes: [Change], contract: Contract) -> Int {
  var words = changes.sum(change => {
    word_count(change.description) + change.differences.sum(it => word_count(it.description))
  })

  for group in narrowing.by_sentence(changes) {
    words += Side.all.sum(
      side => word_count(text_of(contract.sentences[group.sentence].pieces, side))
    )
  }

  words.ceil_div(words_a_minute)
}

fn word_count(text: Str) -> Int { text.words().list().size }

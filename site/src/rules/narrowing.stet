// Divides the changes into those that are shown and those that are hidden.
import ./contract { Change, Contract }
import ./kinds { Kind }
import ./promises { changes_running_text }
import ./requests { asks_for, finds }

// A part that's left empty lets every change through.
pub data Filter {
  kinds: List<Kind> = [],
  authors: List<Text> = [],
  // A clause takes in the clauses under it.
  clause: Int? = none,
  // This is in the form that `contract.search_form` gives.
  search: Text = "",
  // If there's a list here, only changes in these sentences are shown.
  sentences: List<Int>? = none,
  // This shows what would have been hidden, and hides the rest.
  is_inverted: Bool = false,
}

// The filters as their controls have them, with the search as it was typed.
pub data Choices {
  kinds: List<Kind> = [],
  authors: List<Text> = [],
  clause: Int? = none,
  search: Text = "",
  only_flagged: Bool = false,
  is_inverted: Bool = false,
}

pub fn kinds_that_matter() -> List<Kind> {
  claim every kind: Kind { result.has(kind) == not kind.is_minor }

  Kind.all.filter(kind => not kind.is_minor)
}

pub fn Filter.shows(self, change: Change) -> Bool {
  claim result == (asks_for(self, change) != @is_inverted)

  matches = (@kinds.is_empty() or change.findings.any(finding => @kinds.has(finding.kind)))
    and (@authors.is_empty() or @authors.has(change.tracked.author))
    and (@clause.map(id => id == change.clause or change.within.has(id)) else true)
    and (@search.is_empty() or change.searchable.contains(@search))
    and (@sentences.map(ids => ids.has(change.sentence)) else true)
  matches != @is_inverted
}

pub type Split {
  pub readonly shown: List<Change>,
  pub readonly hidden: List<Change>,
  pub readonly total: Int,
}
  // The shown and the hidden always add up to the total.
  claim @shown.size + @hidden.size == @total

pub fn narrow(changes: [Change], filter: Filter) -> Split {
  claim result.total == changes.size
  claim result.shown == changes.filter(change => filter.shows(change))
  claim result.hidden == changes.filter(change => not filter.shows(change))

  // What was asked for is shown, in order, and the rest is hidden. A swap exchanges the two.
  claim result.shown == changes.filter(change => asks_for(filter, change) != filter.is_inverted)
  claim result.hidden == changes.filter(change => asks_for(filter, change) == filter.is_inverted)

  var shown = List<Change>(), hidden = List<Change>()
  for change in changes {
    if filter.shows(change) { shown.push(change) } else { hidden.push(change) }
  }

  Split { shown, hidden, total: changes.size }
}

// These are the ways that a filter could lose someone a change that they needed to hear.
pub proof fn hides_only_what_was_asked(change: Change, filter: Filter) {
  // With nothing chosen, nothing is hidden.
  claim Filter {}.shows(change)

  // Whatever is hidden can be had by inverting the filter.
  claim filter.shows(change)
    != Filter { ..filter, is_inverted: not filter.is_inverted }.shows(change)

  // "What matters" hides a change just when all of its kinds are minor.
  claim Filter { kinds: kinds_that_matter() }.shows(change)
    == (any finding in change.findings { not finding.kind.is_minor })
}

// In any contract, "what matters" keeps a change to a digit or a negating word.
pub proof fn what_matters_keeps(contract: Contract, at: Int) {
  require 0 <= at < contract.changes.size

  spec change = contract.changes[at]
  spec is_shown = Filter { kinds: kinds_that_matter() }.shows(change)
  claim if change.piece is some(piece)
      and changes_running_text(contract.sentences, change.sentence, piece) {
    is_shown
  }

  // This is the plainest case. It doesn't rest on where promises.stet takes a change to be.
  claim if any c in change.tracked.removed.bytes + change.tracked.added.bytes { c.is_digit() } {
    is_shown
  }

  if change.piece is some(piece) {
    promises.finds_own_digits(contract.sentences, change.sentence, piece)
  }
}

// Ticking a second kind or author never takes away a change that the first had found.
pub proof fn more_ticks_show_more(change: Change, filter: Filter, more: Filter) {
  require not filter.is_inverted and filter.shows(change)
  require more == Filter { ..filter, kinds: more.kinds, authors: more.authors }
  require if filter.kinds.is_empty() { more.kinds.is_empty() }
  require if filter.authors.is_empty() { more.authors.is_empty() }
  require every kind in filter.kinds { more.kinds.has(kind) }
  require every author in filter.authors { more.authors.has(author) }
  claim more.shows(change)
}

// The changes that share a sentence, which then only has to be read once.
pub data Group { key sentence: Int, changes: List<Change> }

pub fn by_sentence(changes: [Change]) -> List<Group> {
  claim result.flat_map(group => group.changes) == changes

  // No change is read with a sentence that isn't its own, and no result is empty.
  claim every group in result {
    group.changes.size > 0 and every change in group.changes { change.sentence == group.sentence }
  }

  var groups = List<Group>()
  for at, change in changes {
    invariant groups.flat_map(group => group.changes) == changes[..at]

    if groups.last()?.sentence == some(change.sentence) {
      groups[groups.size - 1].changes.push(change)
    } else {
      groups.push(Group { sentence: change.sentence, changes: [change] })
    }
  }

  groups
}

// How many changes a filter matches, whether or not it's inverted.
pub fn Filter.count_in(self, changes: [Change]) -> Int {
  claim result == changes.count(change => asks_for(self, change))

  changes.count(change => @shows(change) != @is_inverted)
}

// Something that can be ticked or picked, and has a count beside it.
pub type Choice = kind(Kind) | author(Text) | clause(Int)

// The filter with `choice` as the only one in its group, and the other groups as they are.
fn Filter.with_only(self, choice: Choice) -> Filter {
  match choice {
    :kind(kind) => Filter { ..self, kinds: [kind] }
    :author(author) => Filter { ..self, authors: [author] }
    :clause(id) => Filter { ..self, clause: id }
  }
}

pub fn Filter.count_for(self, choice: Choice, changes: [Change]) -> Int {
  claim result == changes.count(change => finds(choice, self, change))

  // That's how many are shown once it's chosen, or with a swap, how many are hidden.
  claim if narrow(changes, @with_only(choice)) returns split {
    result == if @is_inverted { split.hidden.size } else { split.shown.size }
  }

  @with_only(choice).count_in(changes)
}

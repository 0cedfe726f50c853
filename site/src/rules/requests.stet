// Says which changes someone has asked for, for the claims. It calls nothing in narrowing.stet, so
// that one slip can't change both.
import ./contract { Change }
import ./narrowing { Choice, Filter }

// A change has to pass every group of controls, and any one tick in a group will do.
pub spec fn asks_for(filter: Filter, change: Change) -> Bool {
  passes_kinds(filter, change)
    and passes_authors(filter, change)
    and passes_clause(filter, change)
    and passes_words(filter, change)
    and passes_flags(filter, change)
}

// A choice finds the changes that fit it and pass the other groups, whatever its own has ticked.
pub spec fn finds(choice: Choice, filter: Filter, change: Change) -> Bool {
  fits = match choice {
    :kind(kind) => any finding in change.findings { finding.kind == kind }
    :author(author) => change.tracked.author == author
    :clause(id) => is_in(id, change)
  }

  fits
    and (choice is :kind(_) or passes_kinds(filter, change))
    and (choice is :author(_) or passes_authors(filter, change))
    and (choice is :clause(_) or passes_clause(filter, change))
    and passes_words(filter, change)
    and passes_flags(filter, change)
}

spec fn passes_kinds(filter: Filter, change: Change) -> Bool {
  filter.kinds.size == 0 or any kind in filter.kinds {
    any finding in change.findings { finding.kind == kind }
  }
}

spec fn passes_authors(filter: Filter, change: Change) -> Bool {
  filter.authors.size == 0 or any author in filter.authors { change.tracked.author == author }
}

spec fn passes_clause(filter: Filter, change: Change) -> Bool {
  if filter.clause is some(id) { is_in(id, change) } else { true }
}

spec fn is_in(clause: Int, change: Change) -> Bool {
  change.clause == clause or any over in change.within { over == clause }
}

spec fn passes_words(filter: Filter, change: Change) -> Bool {
  (text, words) = (change.searchable.bytes, filter.search.bytes)
  any at in 0..=text.size - words.size { text[at..at + words.size] == words }
}

spec fn passes_flags(filter: Filter, change: Change) -> Bool {
  flagged = filter.sentences else return true
  any sentence in flagged { change.sentence == sentence }
}

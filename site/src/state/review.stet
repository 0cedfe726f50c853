// The contract that's open, and how it's narrowed.
import ../rules/contract { Contract, search_form }
import ../rules/kinds { Kind }
import ../rules/narrowing { Choices, Filter, kinds_that_matter }
import ../rules/redline { Redline }
import ../rules/tally
import ./flags

pub data Opened {
  name: Text = "",
  contract: Contract = Contract(Redline {}),
  left_out: Text = "",
  warning: Text = "",
}

pub var opened = Opened {}
pub var is_open = false
pub var chosen = Choices {}

pub live search = @chosen.search
pub live only_flagged = @chosen.only_flagged

pub live filter = Filter {
  kinds: @chosen.kinds,
  authors: @chosen.authors,
  clause: @chosen.clause,
  search: search_form(@search),
  sentences: if @only_flagged { flags.flagged } else { none },
  is_inverted: @chosen.is_inverted,
}

pub live split = narrowing.narrow(@opened.contract.changes, @filter)
pub live groups = narrowing.by_sentence(@split.shown)
pub live counts = tally.counts(@split)
pub live reasons = tally.reasons(@filter, @search, @opened.contract)
pub live shows_what_matters = @chosen.kinds == kinds_that_matter() and not @chosen.is_inverted

pub fn open(name: Str, redline: Redline) {
  (left_out, warning) = (tally.left_out(redline), tally.warning(redline))
  @opened = Opened { name, contract: Contract(redline), left_out, warning }
  @is_open = true
  clear_filters()
}

// A contract that's put aside keeps its filters until another is opened.
pub fn put_aside() { @is_open = false }
pub fn take_up() { @is_open = true }

pub fn choose(choices: Choices) { @chosen = choices }
pub fn clear_filters() { choose(Choices {}) }

pub fn toggle_what_matters() {
  choose_kinds(if @shows_what_matters { [] } else { kinds_that_matter() })
}

pub fn choose_kinds(kinds: List<Kind>) {
  @chosen.kinds = kinds
  @chosen.is_inverted = false
}

pub fn toggle_kind(kind: Kind) {
  @chosen.kinds = Kind.all.filter(it => @chosen.kinds.has(it) != (it == kind))
}

pub fn toggle_author(author: Str) {
  @chosen.authors =
    @opened.contract.authors().filter(it => @chosen.authors.has(it) != (it == author))
}

pub fn toggle_inverted() { @chosen.is_inverted = not @chosen.is_inverted }
pub fn toggle_only_flagged() { @chosen.only_flagged = not @chosen.only_flagged }
pub fn choose_clause(id: Int?) { @chosen.clause = id }
pub fn search_for(text: Str) { @chosen.search = text }

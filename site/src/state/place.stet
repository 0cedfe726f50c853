// The reader's place among the results.
import ../rules/narrowing { Group }
import ./announcer { announce }
import ./review

// The sentence whose result last had the focus, and whether it still does.
pub var current: Int? = none
var has_focus = false

// A result that stays on the page even if it's filtered out, because the focus is in it.
var held: Int? = none

// The result that a shortcut went to, which a screen reader then reads in full.
pub var stepped_to: Int? = none

pub live focused = if @has_focus { @current } else { none }
pub live rows = with_held(review.groups, @held)

fn with_held(take groups: List<Group>, held: Int?) -> List<Group> {
  if held is some(sentence) and not groups.any(group => group.sentence == sentence) {
    groups.insert(groups.count(group => group.sentence < sentence), Group { sentence, changes: [] })
  }

  groups
}

pub fn enter(sentence: Int) {
  @current = sentence
  @has_focus = true
}

pub fn leave() { @has_focus = false }
pub fn hold(sentence: Int?) { @held = sentence }

// A tab in the background has lost the focus, but gives it back to the same result.
pub fn hold_current() { @held = @current }

// For a contract that has just been opened, and so has the focus on its heading.
pub fn start_at(sentence: Int?) {
  @current = sentence
  @has_focus = false
  @held = none
  @stepped_to = none
}

pub fn next() {
  after = @current else -1
  go_to(
    review.groups.first_where(it => it.sentence > after)?.sentence,
    "There are no later results.",
  )
}

pub fn previous() {
  before = @current else 0
  go_to(
    review.groups.last_where(it => it.sentence < before)?.sentence,
    "There are no earlier results.",
  )
}

// Goes back to the result that was being read, or the nearest that's still shown.
pub fn resume() {
  from = @current else 0
  nearest = review.groups.first_where(it => it.sentence >= from) else review.groups.last()
  go_to(nearest?.sentence, "There are no results.")
}

// Goes to the other half of a result's first pair. One that's shown comes before one that's hidden.
pub fn cross_from(sentence: Int) {
  shown = review.split.shown.filter(it => it.sentence == sentence)
  halves = (shown + review.opened.contract.changes_in(sentence)).filter_map(it => it.other_half)
  go_to_half(halves.first() else return announce("This result has no other half."))
}

// `id` is that of the change to go to.
pub fn go_to_half(id: Int) {
  sentence = review.split.shown.first_where(it => it.id == id)?.sentence

  // The focus may be there already, and then a screen reader would say nothing.
  if sentence is not none and sentence == @focused { announce("Both halves are in this result.") }
  name = review.opened.contract.place_of_change(id)
  go_to(sentence, "The other half, in {name}, is hidden by the filters.")
}

fn go_to(sentence: Int?, otherwise: Str) {
  id = sentence else return announce(otherwise)
  @current = id
  @stepped_to = id
  @held = none
  Window.focus("result-{id}")
  Window.scroll_to("result-{id}")
}

import icons { Icon }
import ../rules/narrowing { Group }
import ../rules/reach
import ../rules/tally
import ../state/commands
import ../state/flags
import ../state/place
import ../state/review
import ./reading { BeforeAndAfter, ChangeList }
import ./ripple { Ripple }

pub view Results() {
  if review.groups.is_empty() {
    <p class="sheet-of-paper">"No changes match. Remove a filter, or choose Show all."</p>
  }
  <ol class="results" role="list">
    for group in place.rows { <Result group={group}/> }
  </ol>
}

view Result(group: Group) {
  live sentence = review.opened.contract.sentences[group.sentence]
  live all_changes = review.opened.contract.changes_in(group.sentence)
  live hidden = tally.hidden_from(group, review.opened.contract)

  // A dialog only borrows the focus.
  fn leave() {
    if commands.overlay is none { place.leave() }
  }

  <li class="result sheet-of-paper" on.focusin={place.enter(group.sentence)} on.focusout={leave()}>
    <Heading sentence={group.sentence} name={review.opened.contract.place_of(@sentence)}/>
    <div class="reading" id="reading-{group.sentence}">
      if group.changes.is_empty() {
        <p>"This is no longer a result. It’s only here to keep your place."</p>
      } else {
        <ChangeList changes={group.changes}/>
        <BeforeAndAfter sentence={@sentence} shown={group.changes}/>
      }
    </div>
    for change in @all_changes {
      other = change.other_half else continue
      <OtherHalf id={other} is_wanted={group.changes.any(it => it.id == change.id)}/>
    }
    if @hidden is some(line) { <p class="aside muted">{line}</p> }
    for term in reach.redefined_by(@all_changes) {
      <Ripple term={term} defined_in={group.sentence}/>
    }
  </li>
}

// The button stays once it has had the focus, which a filter would otherwise take away with it.
view OtherHalf(id: Int, is_wanted: Bool) {
  var was_visited = false

  if is_wanted or @was_visited {
    <button class="link other-half" on.focus={@was_visited = true} on.click={place.go_to_half(id)}>
      "Go to the other half, in {review.opened.contract.place_of_change(id)}"
    </button>
  }
}

view Heading(sentence: Int, name: Str) {
  <header>
    <h3
      id="result-{sentence}"
      tabindex="-1"
      aria-describedby={if place.stepped_to == sentence { "reading-{sentence}" } else { none }}
    >
      {name}
    </h3>
    <button
      class="ghost small"
      aria-label="Flag {name}"
      aria-pressed={flags.flagged.has(sentence)}
      on.click={flags.toggle(sentence)}
    >
      <Icon name={icons.flag}/>
      "Flag"
    </button>
  </header>
}

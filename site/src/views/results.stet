import ../rules/narrowing { Group }
import ../rules/reach
import ../state/review
import ./reading { BeforeAndAfter, ChangeList }
import ./ripple { Ripple }

pub view Results() {
  if review.groups.is_empty() {
    <p class="sheet-of-paper">"No changes match. Remove a filter, or choose Show all."</p>
  }
  <ol class="results" role="list">
    for group in review.groups { <Result group={group}/> }
  </ol>
}

view Result(group: Group) {
  live sentence = review.opened.contract.sentences[group.sentence]
  live all_changes = review.opened.contract.changes_in(group.sentence)
  live hidden = @all_changes.size - group.changes.size

  <li class="result sheet-of-paper">
    <header>
      <h3>{review.opened.contract.place_of(@sentence)}</h3>
    </header>
    <ChangeList changes={group.changes}/>
    <BeforeAndAfter sentence={@sentence} shown={group.changes}/>
    // Otherwise the two sentences would differ in ways that nothing explains.
    if @hidden > 0 {
      <p class="aside muted">
        "The filters hide {@hidden.with_noun("change", "changes")} in this sentence."
      </p>
    }
    for term in reach.redefined_by(@all_changes) {
      <Ripple term={term} defined_in={group.sentence}/>
    }
  </li>
}

import ../rules/narrowing { Group }
import ../state/review
import ./reading { BeforeAndAfter, ChangeList }

pub view Results() {
  if review.groups.is_empty() {
    <p class="sheet-of-paper">"No changes match. Remove a filter, or choose Show all."</p>
  }
  <ol class="results" role="list">
    for group in review.groups { <Result group={group}/> }
  </ol>
}

view Result(group: Group) {
  live sentence = review.opened.contract.sentences[group.sentence]

  <li class="result sheet-of-paper">
    <header>
      <h3>{review.opened.contract.place_of(@sentence)}</h3>
    </header>
    <ChangeList changes={group.changes}/>
    <BeforeAndAfter sentence={@sentence} shown={group.changes}/>
  </li>
}

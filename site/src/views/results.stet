import ../rules/narrowing { Group }
import ../state/review
import ./reading { BeforeAndAfter, ChangeList }

pub view Results() {
  <ol class="results" role="list">
    for group in narrowing.by_sentence(review.opened.contract.changes) { <Result group={group}/> }
  </ol>
}

view Result(group: Group) {
  live sentence = review.opened.contract.sentences[group.sentence]

  <li class="result sheet-of-paper">
    <header>
      <h3>{review.opened.contract.place_of(@sentence)}</h3>
    </header>
    <ChangeList changes={group.changes}/>
    <BeforeAndAfter sentence={@sentence} shown={group.changes.map(change => change.piece)}/>
  </li>
}

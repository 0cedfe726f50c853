// Shows the sentences that use a term whose definition has changed.
import ../rules/contract { Sentence }
import ../rules/reach { reach_of }
import ../state/review

// A longer list starts closed, so that it doesn't bury the next result.
const most_to_start_open = 8

pub view Ripple(term: Str, defined_in: Int) {
  live found = reach_of(term, defined_in, review.opened.contract)

  <div class="ripple">
    <h4>"Where “{term}” is used"</h4>
    if @found.untouched.is_empty() {
      <p class="muted">"No untouched sentence uses it."</p>
    } else {
      <details class="untouched" open={@found.untouched.size <= most_to_start_open}>
        <summary>
          {@found.untouched.size.with_noun("untouched sentence", "untouched sentences")}
        </summary>
        <Uses sentences={@found.untouched}/>
      </details>
    }
    if not @found.touched.is_empty() {
      <details class="touched">
        <summary>
          {@found.touched.size.with_noun(
            "sentence with a change that matters",
            "sentences with changes that matter",
          )}
        </summary>
        <Uses sentences={@found.touched}/>
      </details>
    }
  </div>
}

view Uses(sentences: [Sentence]) {
  for sentence in sentences {
    <p class="use">
      <b class="eyebrow">"{review.opened.contract.place_of(sentence)}: "</b>
      <span class="contract-text">{sentence.whole(:after)}</span>
    </p>
  }
}

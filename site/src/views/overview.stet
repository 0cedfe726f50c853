import ../rules/tally
import ../state/review

pub view Overview() {
  live minutes = tally.minutes_to_hear(review.split.shown, review.opened.contract)
  live all_minutes = tally.minutes_to_hear(review.opened.contract.changes, review.opened.contract)

  <div class="overview">
    <p class="counts">{review.counts}</p>
    // Each change has a place along the strip, in the contract's order, and the shown ones are lit.
    // A minor change has a short bar.
    <svg viewBox="0 0 {review.split.total} 4" preserveAspectRatio="none" aria-hidden="true">
      for change in review.split.shown {
        <rect x={change.id} y={if change.is_minor() { 3 } else { 0 }} width="1" height="4"/>
      }
    </svg>
    <p class="reasons">{review.reasons}</p>
    if @minutes > 0 {
      <p class="minutes">
        "About {@minutes.with_noun("minute", "minutes")} to hear"
        if @minutes < @all_minutes { ", down from {@all_minutes}." } else { "." }
      </p>
    }
  </div>
}

// Buttons that take the shown results off the page.
import browser
import icons { Icon }
import widgets/toasts
import ../rules/memo
import ../state/flags
import ../state/review

fn memo_text() -> Text {
  heading = [
    review.opened.name,
    review.counts,
    review.reasons,
    review.opened.left_out,
    review.opened.warning,
  ]
  memo.write(heading, review.groups, flags.flagged, review.opened.contract)
}

action copy_results() {
  skip if running

  if await Clipboard.write(memo_text()) {
    toasts.show("Copied {review.split.shown.size.with_noun("change", "changes")}.", kind: :success)
  } else {
    toasts.show("This browser wouldn’t copy them. Download them instead.", kind: :error)
  }
}

pub view Sharing() {
  <div class="row end">
    <button class="ghost small" on.click={copy_results()}>
      <Icon name={icons.clipboard}/>"Copy results"
    </button>
    <button class="ghost small" on.click={Files.download(File([memo_text()], "changes.txt"))}>
      <Icon name={icons.download}/>
      "Download results"
    </button>
  </div>
}

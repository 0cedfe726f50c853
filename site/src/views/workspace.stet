import icons { Icon }
import ../state/announcer { announce }
import ../state/commands
import ../state/opening
import ../state/review
import ./filters { Filters }
import ./help { KeyHints }
import ./overview { Overview }
import ./results { Results }
import ./sharing { Sharing }

pub view Workspace() {
  // This follows the filter, and not the controls, so no way of changing the count can skip it.
  task announce_count {
    restart on review.filter, review.counts

    // The pause lets a screen reader echo the key first, and skips the counts for half a word.
    await sleep(400ms)

    // A screen reader doesn't hear the page behind a dialog.
    while commands.overlay is not none { await sleep(400ms) }
    news = opening.take_news()
    announce(([review.counts, review.reasons] + news).join(" "))
  }

  <main class="workspace">
    <header>
      <h1 tabindex="-1" autofocus>{review.opened.name}</h1>
      if not review.opened.warning.is_empty() {
        <p class="alert warning"><Icon name={icons.triangle_alert}/>{review.opened.warning}</p>
      }
      if not review.opened.left_out.is_empty() { <p>{review.opened.left_out}</p> }
      <KeyHints/>
    </header>
    <Filters/>
    <section class="found" aria-labelledby="results">
      <div class="row">
        <h2 id="results">"Results"</h2>
        <Sharing/>
      </div>
      <Overview/>
      <Results/>
    </section>
  </main>
}

import ../state/review
import ./results { Results }

pub view Workspace() {
  <main class="workspace">
    <header>
      <h1 id="contract" tabindex="-1" autofocus>{review.opened.name}</h1>
    </header>
    <section class="found" aria-labelledby="results">
      <h2 id="results" tabindex="-1">"Results"</h2>
      <Results/>
    </section>
  </main>
}

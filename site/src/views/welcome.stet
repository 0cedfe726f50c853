import ../readers/marked_text
import ../rules/contract { Contract }
import ../state/opening
import ../state/review
import ./reading { BeforeAndAfter, ChangeList }
import ./ways_in { WaysIn }

const example = analyze(
  `Liability for spoiled goods is no{~~t~>w~~}{>>@Marcus Webb<<} limited to `
    + `$5,000{--,000--}{>>@Marcus Webb<<}.`
)

fn analyze(marked: Str) -> Contract {
  Contract(marked_text.read(marked) catch _ { panic("the example's marks are all closed") })
}

pub view Welcome() {
  live has_one_aside = review.split.total > 0

  <main class="welcome">
    <div class="pitch">
      <h1 tabindex="-1" autofocus={@has_one_aside}>
        "Hundreds of tracked changes. " <em>"Hear the ones that matter."</em>
      </h1>
      <p>
        "Narrow a redline to the changes that touch amounts, dates, obligations or defined terms, "
        "and read each as a whole sentence, before and after. "
        "It’s made for the keyboard and the screen reader."
      </p>
      <div class="row">
        <button class="primary" on.click={opening.open_sample()}>"Try the sample contract"</button>
        if @has_one_aside {
          <button on.click={opening.go_back()}>"Back to my results"</button>
        }
      </div>
    </div>
    <section class="sheet-of-paper example" aria-labelledby="example">
      <h2 id="example" class="eyebrow">"An example: two small changes that are easy to miss"</h2>
      <ChangeList changes={example.changes}/>
      <BeforeAndAfter sentence={example.sentences[0]} shown={example.changes}/>
    </section>
    <WaysIn/>
  </main>
}

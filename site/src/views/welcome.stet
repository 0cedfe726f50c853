import ../readers/marked_text
import ../rules/contract { Contract }
import ../sample/sample
import ../state/review
import ./reading { BeforeAndAfter, ChangeList }

const example = analyze(
  `Liability for spoiled goods is no{~~t~>w~~}{>>@Marcus Webb<<} limited to `
    + `$5,000{--,000--}{>>@Marcus Webb<<}.`
)

fn analyze(marked: Str) -> Contract {
  Contract(marked_text.read(marked) catch _ { panic("the example's marks are all closed") })
}

pub view Welcome() {
  <main class="welcome">
    <div class="pitch">
      <h1>"Hundreds of tracked changes. " <em>"Hear the ones that matter."</em></h1>
      <p>
        "Narrow a redline to the changes that touch amounts, dates, obligations or defined terms, "
        "and read each as a whole sentence, before and after. "
        "It’s made for the keyboard and the screen reader."
      </p>
      <button class="primary" on.click={review.open(sample.name, sample.redline())}>
        "Try the sample contract"
      </button>
    </div>
    <section class="sheet-of-paper example" aria-labelledby="example">
      <h2 id="example" class="eyebrow">"An example: two small changes that are easy to miss"</h2>
      <ChangeList changes={example.changes}/>
      <BeforeAndAfter sentence={example.sentences[0]} shown={example.changes}/>
    </section>
  </main>
}

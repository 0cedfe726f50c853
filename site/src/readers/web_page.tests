import ../rules/contract { Contract }
import ../rules/helpers

test "changes are read with their authors, under their headings" {
  contract = Contract(read("""
    <title>1. Draft</title><style>p \{ color: red }</style><h1>Lease</h1><h2>Rent</h2>
    <p>It is <del data-author="Ann">&euro;<b>9</b></del><ins data-author="Ann">&euro;12</ins> a
    day.<p>It is <INS cite="mailto:Bo%20Li">not </INS>due.<script>alert(1)</script>
    """))
  expect contract.changes.map(it => it.description)
    == ["Ann changed “€9” to “€12”.", "Bo Li inserted “not”."]
  expect contract.clauses.map(it => it.name()) == ["Preamble", "Rent"]
  expect contract.sentences.map(it => redline.text_of(it.pieces, :after))
    == ["Lease", "Rent", "It is €12 a day.", "It is not due."]
}

fn deeds_in_html(source: Str) -> List<Text> { helpers.deeds_in(Contract(read(source))) }

test "a marked break is a change, and one in a number isn't minor" {
  changes = Contract(read("<p>Pay 10<ins><br></ins>000 now.")).changes
  expect changes.map(it => it.tracked.added) == ["\n"] and not changes[0].is_minor()
  expect deeds_in_html("<p>It is<del></p><p></del> due.") == ["deleted a paragraph break."]
}

test "a marked paragraph or row counts once, even if it's empty" {
  expect deeds_in_html("<p>One.</p><ins><div><p>Two.</p></div></ins><p>Three.")
    == ["inserted all of this."]
  expect deeds_in_html("<p>One.</p><ins><p></p></ins>") == ["inserted a paragraph break."]
  expect deeds_in_html("<del><table><tr><td></td><td></td></table></del>")
    == ["deleted a paragraph break."]
  expect deeds_in_html("<p>One.<ins></ins><del><b></b></del></p>") == []
}

test "indentation around a marked paragraph is no change, and a section ends a paragraph" {
  expect deeds_in_html("<p>One.</p>\n<ins>\n  <p>Two.</p>\n</ins>") == ["inserted all of this."]
  contract = Contract(read("<section>It ends</section><section>Bo <ins>ships</ins>.</section>"))
  expect helpers.readings(contract) == ["Bo ships."]
}

table Markup | tags: Str {
  paragraph  | "<p>|It is due.|</p>"
  empty      | "<p>|</p>"
  section    | "<section>|It ends|</section>"
  nested     | "<div>|<!-- note -->|<h2>|Fees|</h2>|<p>|Bo pays.|</p>|</div>"
  list       | "<ol>|<li>|pack;|</li>|<li>|<p>|ship.|</p>|</li>|</ol>"
  row        | "<table>|<tbody>|<tr>|<td>|5|</td>|<td>|</td>|</tr>|</tbody>|</table>"
  picture    | "<p>|<img>|</p>"
}

type Marking = kept | ins | del

fn deeds_with_sentences(source: Str) -> List<(Text, Text)> {
  contract = Contract(read(source))
  contract.changes.map(it => (it.description, contract.sentences[it.sentence].whole(:after)))
}

test "HTML has the same changes however it's indented" (parts: List<(Markup, Marking)>) {
  source = parts
    .map(((it, mark)) => if mark == :kept {
      Text(it.tags)
    } else {
      "<{mark.name}>|{it.tags}|</{mark.name}>"
    })
    .join("|")
  flat = deeds_with_sentences(source.replace("|", ""))
  expect deeds_with_sentences(source.replace("|", each("\n", "\n    ", "\r\n\t"))) == flat
  expect deeds_with_sentences(source.replace("section", "div").replace("|", "")) == flat
}

// A marked space that's inside a paragraph is still a change, and one that's outside isn't.
expect deeds_in_html("<p><ins> </ins>One<del>\n</del>two.<ins> </ins></p>").size == 3
expect deeds_in_html("<p>One.</p><ins> <p>Two.</p> </ins>").size == 1

expect deeds_in_html("<img><ins><p><img></p></ins><del><hr></del>")
  == ["inserted a picture.", "deleted a line across the page."]

// An end tag that closes nothing doesn't end another mark.
expect deeds_in_html("<p>It is <ins>now</del> not</ins> due.") == ["inserted “now not”."]

expect recognizes("a <INS>b</INS>")
expect not recognizes(`Write {++</ins>++} here.`)
expect recognizes(`<style>:root{--ink: red}</style><del>a</del><script>for(;;){++i}</script>`)
expect not recognizes(`<style></style>{--a--} <del>b</del> <style>`)

expect Contract(read("<p>It is <ins data-author=''>not </ins>due.")).authors() == ["Unnamed author"]

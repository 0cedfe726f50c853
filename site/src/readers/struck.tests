import ../rules/contract { Contract }
import ../rules/helpers { Format, Tagged }
import ../rules/redline { Redline }
import ./marked_text
import ./web_page
import ./word_xml { redline_with, run }

// The words go in place of the @. `run` is a Word run's properties.
table Look   | is_struck: Bool | html: Str                        | run: Str {
  plain      | false           | "@"                              | ""
  underlined | false           | "<u style='text-decoration: underline'>@</u>" | "<w:u w:val='single'/>"
  turned_off | false           | "<i class='cut' style='text-decoration: none'>@</i>" | "<w:strike w:val='0'/>"
  overruled  | false           | "<span class='uncut'>@</span>"   | "<w:rStyle w:val='Cut'/><w:strike w:val='false'/>"
  formerly   | false           | "<s></s>@"                       | "<w:rPrChange><w:rPr><w:strike/></w:rPr></w:rPrChange>"
  single     | true            | "<s>@</s>"                       | "<w:strike/>"
  double     | true            | "<STRIKE><b>@</b></STRIKE>"      | "<w:strike w:val='off'/><w:dstrike w:val='1'/>"
  nested     | true            | "<s><s></s>@</s>"                | "<w:strike w:val='true'/><w:rPrChange><w:rPr/></w:rPrChange>"
  inline     | true            | "<span style='TEXT-DECORATION: underline line-through'><span></span>@</span>" | "<w:rStyle w:val='Cut'/>"
  by_class   | true            | "<span class='red cut'>@</span>" | "<w:rStyle w:val='RedCut'/>"
}

table Content | text: Str | is_blank: Bool {
  words       | "not "    | false
  digit       | "1"       | false
  sign        | "-"       | false
  space       | " "       | true
  hard_space  | "\u{a0}"  | true
}

table Mark   | stands: Bool | html: Str                 | word: Str {
  kept       | true         | "@"                       | "@"
  inserted   | true         | "<ins>@</ins>"            | "<w:ins>@</w:ins>"
  moved_here | true         | "<ins><b>@</b></ins>"     | "<w:moveTo>@</w:moveTo>"
  deleted    | false        | "<del>@</del>"            | "<w:del>@</w:del>"
  moved_away | false        | "<del><b>@</b></del>"     | "<w:moveFrom>@</w:moveFrom>"
  both       | false        | "<ins><del>@</del></ins>" | "<w:ins><w:del>@</w:del></w:ins>"
}

data Run { content: Content, look: Look, mark: Mark, is_look_outside: Bool }

fn Run.written(self, format: Format) -> Text {
  text = @content.text
  if format == :docx {
    return @mark.word.replace("@", run(text, properties: @look.run))
  }

  (outer, inner) = if @is_look_outside {
    (@look.html, @mark.html)
  } else {
    (@mark.html, @look.html)
  }

  outer.replace("@", inner.replace("@", text))
}

const styles = """
  <w:styles><w:style w:styleId="RedCut"><w:basedOn w:val="Cut"/></w:style>
  <w:style w:styleId="Cut"><w:rPr><w:strike/></w:rPr></w:style>
  <w:style w:styleId="Loop"><w:basedOn w:val="Loop"/></w:style></w:styles>
  """

fn redline_of(body: Str, format: Format, footnotes: Str = "") -> Redline {
  if format == :html {
    return web_page.read(`<style>.cut { text-decoration-line: line-through }</style>` + body)
  }

  redline_with(body, others: [("styles", styles), ("footnotes", footnotes)])
}

fn drawn(paragraphs: [List<Run>], format: Format) -> Redline {
  tag = if format == :html { "p" } else { "w:p" }
  body = paragraphs.map(runs => "<{tag}>{runs.map(it => it.written(format)).join("")}</{tag}>")
  redline_of(body.join(""), format)
}

test "each passage that's struck outside a deletion is counted, and the changes are as without it" (
  paragraphs: List<List<Run>>,
  format: Tagged,
) {
  // Each run of struck words becomes one word of this sketch.
  sketch = paragraphs.map(runs => {
    standing = runs.filter(it => it.mark.stands and not it.content.is_blank)
    standing.map(it => if it.look.is_struck { "x" } else { " " }).join("")
  })

  redline = drawn(paragraphs, format)
  expect redline.struck_passages == sketch.join(" ").words().list().size

  plain = drawn(paragraphs.map(runs => runs.map(it => Run { ..it, look: :plain })), format)
  expect Contract(redline).changes == Contract(plain).changes
}

fn in_html(body: Str) -> Int { redline_of(body, :html).struck_passages }

test in_html {
  "<p class='cut'>a<br>b<p>c<p class='cut'>d"          => 2
  "<div class='cut'><p>a<p>b</div>c"                   => 2
  "<ol><li class='cut'>a<ol><li>b</ol><li>c</ol>"      => 2
  "<table><tr class='cut'><td>a<td>b<tr><td>c</table>" => 2
  "<p><s>a<p>b"                                        => 2
  "</s></span><p><s>a</s>, <s>b</s>"                   => 2
  "<s><script>a</script></s><img class='cut'>b"        => 0
}

fn in_word(body: Str) -> Int { redline_of(body, :docx).struck_passages }

const struck_run = run("not", properties: "<w:strike/>")
const plain_run = run("pay")

test "Word strikes words by their paragraph's style, and not by its mark" {
  expect in_word("<w:p><w:pPr><w:pStyle w:val='RedCut'/></w:pPr>{plain_run}</w:p>") == 1
  expect in_word("<w:p><w:pPr><w:pStyle w:val='Loop'/></w:pPr>{plain_run}</w:p>") == 0
  expect in_word("<w:p><w:pPr><w:rPr><w:strike/></w:rPr></w:pPr>{plain_run}</w:p>") == 0
}

test "struck words count in a footnote, an equation and a text box, but not in a deleted row" {
  paragraph = "<w:p>{struck_run}</w:p>"
  expect redline_of("", :docx, footnotes: paragraph).struck_passages == 1

  digit = "<w:rPr><w:strike/></w:rPr><m:t>5</m:t>"
  expect in_word("<w:p><m:r>{each(digit, "<w:ins>{digit}</w:ins>")}</m:r></w:p>") == 1

  box = "<w:r><mc:Choice>{paragraph}</mc:Choice><mc:Fallback>{paragraph}</mc:Fallback></w:r>"
  expect in_word("<w:p>{struck_run}{box}{struck_run}</w:p>") == 2
  expect in_word("<w:tr><w:trPr><w:del/></w:trPr><w:tc>{paragraph}</w:tc></w:tr>") == 0
}

fn in_marked_text(source: Str) -> Int { marked_text.read(source).struck_passages }

test in_marked_text {
  `<p>Bo shall <s>not </s>pay {++now++}.</p>` => 1
  `<p>Bo shall {--<s>not </s>--}pay.</p>`     => 0
  `Mark it with <s> {++now++}.`               => 0
}

import ../rules/tally

fn paragraphs_in(source: Str) -> List<List<Piece>> { read(source).paragraphs.map(it => it.pieces) }

test "each mark is read, with its author" {
  expect paragraphs_in(`Pay {~~$5~>$6~~}{>>@Ann<<} {--now--}, {++net++}{>> @Bo Li <<}`) == [
    [
      :kept("Pay "),
      :edited(Edit { author: "Ann", removed: "$5", added: "$6" }),
      :kept(" "),
      :edited(Edit { removed: "now" }),
      :kept(", "),
      :edited(Edit { author: "Bo Li", added: "net" }),
    ],
  ]
}

test "one name signs a deletion and the insertion beside it" {
  expect paragraphs_in(`{--a--}{++b++}{>>@Ann<<}`)
    == [[:edited(Edit { author: "Ann", removed: "a", added: "b" })]]
}

test "a remark is counted, and isn't taken for an author or for the contract's text" {
  redline = read(`{++a++}{>>too low<<} b{++c++}{>>@Ann: agreed<<}`)
  expect redline.comments == 2
  expect redline.paragraphs[0].pieces
    == [:edited(Edit { added: "a" }), :kept(" b"), :edited(Edit { author: "Ann", added: "c" })]
}

test "HTML's marks among these aren't read, but they're mentioned" {
  expect tally.left_out(read(`Pay {++<del>a</del>++} <DEL>$5</DEL><ins>$6</ins>.`))
    == "It also has 2 changes marked in HTML, which this page doesn’t read."
}

test "a change that runs over two lines is one in each, and keeps its line break" {
  expect paragraphs_in("a\r\n\{++b\nc++}")
    == [[:kept("a")], [:edited(Edit { added: "b\n" })], [:edited(Edit { added: "c" })]]
}

test "wrapped lines are joined, but an item or a clause starts a paragraph" {
  line = "The buyer shall pay each invoice in full and"
  expect paragraphs_in("{line}\n30 days later.\nSigned")
    == [[:kept("{line} 30 days later.")], [:kept("Signed")]]
  expect paragraphs_in("{line}\n\{++(b) smile++}").size == 2
  expect read("{line}\nthen \{++") fails BrokenMark { line: 2, .. }
}

expect read("one\ntwo \{++three") fails BrokenMark { line: 2, .. }
expect read(`{--a {--b--}`) fails BrokenMark { line: 1, .. }
expect read(`{~~no arrow~~}`) fails BrokenMark { line: 1, .. }
expect read("Pay \{++now++}.\nIt is \{-not--} due.") fails BrokenMark { line: 2, .. }

test "a mark that has lost any one of its signs is refused, wherever it stands" {
  mark = each(`{++a++}`, `{--a--}`, `{~~a~>b~~}`, `{>>a<<}`)
  at = each(0..mark.size)
  if mark[at] is 'a' | 'b' { return }
  (above, below) = (each("", `{++c++}`, "It is.\n"), each("", `{--d--}`, `{++e++} due.`))
  expect read("{above}{mark[..at]}{mark[at + 1..]}{below}") fails BrokenMark { .. }
}

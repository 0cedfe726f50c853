const definitions = """
  <w:numbering><w:abstractNum w:abstractNumId="7">
  <w:lvl w:ilvl="0"><w:numFmt w:val="upperRoman"/><w:start w:val="4"/><w:lvlText w:val="Article %1"/></w:lvl>
  <w:lvl w:ilvl="1"><w:numFmt w:val="decimalZero"/><w:isLgl/><w:lvlText w:val="%1.%2"/></w:lvl>
  <w:lvl w:ilvl="2"><w:numFmt w:val="lowerLetter"/><w:lvlText w:val="(%3)"/></w:lvl>
  </w:abstractNum>
  <w:num w:numId="1"><w:abstractNumId w:val="7"/></w:num>
  <w:num w:numId="2"><w:abstractNumId w:val="7"/>
  <w:lvlOverride w:ilvl="0"><w:startOverride w:val="1"/></w:lvlOverride></w:num>
  </w:numbering>
  """

const styles = """
  <w:styles>
  <w:style w:styleId="Article"><w:pPr><w:numPr><w:numId w:val="1"/></w:numPr></w:pPr></w:style>
  <w:style w:styleId="Section"><w:basedOn w:val="Article"/>
  <w:pPr><w:numPr><w:ilvl w:val="1"/></w:numPr></w:pPr></w:style>
  <w:style w:styleId="Loop"><w:basedOn w:val="Loop"/></w:style>
  </w:styles>
  """

fn at(depth: Int, list: Int = 1) -> Text {
  "<w:numPr><w:ilvl w:val='{depth}'/><w:numId w:val='{list}'/></w:numPr>"
}

fn styled(name: Str) -> Text { "<w:pStyle w:val='{name}'/>" }

fn labels(paragraphs: [Text], deleted: Int? = none) -> List<Text> {
  var numbering = Numbering(elements.parse(definitions), elements.parse(styles))
  var found = List<Text>()
  for position, inside in paragraphs {
    found.push(numbering.next(elements.parse("<w:pPr>{inside}</w:pPr>"), deleted == position))
  }

  found
}

expect labels([at(0), at(1), at(2), at(2), at(1), at(2), at(0), at(1)])
  == ["Article IV", "4.01", "(a)", "(b)", "4.02", "(a)", "Article V", "5.01"]

expect labels([styled("Article"), styled("Section"), styled("Loop"), ""])
  == ["Article IV", "4.01", "", ""]

expect labels([at(0), at(0, list: 2), at(0, list: 2)]) == ["Article IV", "Article I", "Article II"]
expect labels([at(2), at(2), at(2)], deleted: 1) == ["(a)", "(b)", "(b)"]
expect labels([at(99), at(0, list: 0)]) == ["", ""]

// Each of `restarts` is a level's lvlRestart, if it has one. A list that's
// made from a list style has its levels in another definition, which only the style's name links.
fn labels_in(depths: [Int], restarts: [Int?], is_from_style: Bool) -> List<Text> {
  var levels = ""
  for depth, restart in restarts {
    setting = restart.map(it => "<w:lvlRestart w:val='{it}'/>") else ""
    levels.add("<w:lvl w:ilvl='{depth}'>{setting}<w:lvlText w:val='(%{depth + 1})'/></w:lvl>")
  }

  xml = """
    <w:numbering>
    <w:abstractNum w:abstractNumId="1"><w:numStyleLink w:val="Firm"/></w:abstractNum>
    <w:abstractNum w:abstractNumId="2"><w:styleLink w:val="Firm"/>{levels}</w:abstractNum>
    <w:num w:numId="1"><w:abstractNumId w:val="{if is_from_style { 1 } else { 2 }}"/></w:num>
    </w:numbering>
    """
  var numbering = Numbering(elements.parse(xml), Element {}), found = List<Text>()
  for depth in depths {
    found.push(numbering.next(elements.parse("<w:pPr>{at(depth)}</w:pPr>"), false))
  }

  found
}

expect labels_in([0, 1, 0], [none, none, none], true) == ["(1)", "(1)", "(2)"]
expect labels_in([0, 1, 0, 1], [none, 0, none], false) == ["(1)", "(1)", "(2)", "(2)"]

type Depth = Int where 0 <= it <= 2

// By section 17.9 of ECMA-376, a level starts again after any above it, or with lvlRestart, only
// after that many of the top levels.
test "a paragraph's number counts its level since that last started again" (
  depths: List<Depth>,
  restarts: (Depth?, Depth?),
  is_from_style: Bool,
) {
  settings: List<Int?> = [none, restarts.0.map(it => min(it, 1)), restarts.1.map(it => Int(it))]
  plain = depths.map(it => Int(it))
  expected = List.filled_by(plain.size, position => {
    depth = plain[position]
    start = plain[..position].find_last_where(it => it < (settings[depth] else depth)) else 0
    "({plain[start..=position].count(it => it == depth)})"
  })

  expect labels_in(plain, settings, is_from_style) == expected
}

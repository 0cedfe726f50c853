import ./contract { Contract }
import ./helpers { Format, contract_in, places_in, word_line }
import ./redline { Side }

fn readings(contract: Contract, side: Side = :after) -> List<Text> {
  contract.changes.map(change => contract.sentences[change.sentence].whole(side))
}

// Word's levels are 3.1, (a), (i), (A) and a bullet.
const numbering = """
  <w:numbering><w:abstractNum w:abstractNumId="0">
  <w:lvl w:ilvl="0"><w:start w:val="3"/><w:lvlText w:val="%1.1"/></w:lvl>
  <w:lvl w:ilvl="1"><w:numFmt w:val="lowerLetter"/><w:lvlText w:val="(%2)"/></w:lvl>
  <w:lvl w:ilvl="2"><w:numFmt w:val="lowerRoman"/><w:lvlText w:val="(%3)"/></w:lvl>
  <w:lvl w:ilvl="3"><w:numFmt w:val="upperLetter"/><w:lvlText w:val="(%4)"/></w:lvl>
  <w:lvl w:ilvl="4"><w:numFmt w:val="bullet"/></w:lvl>
  </w:abstractNum><w:num w:numId="1"><w:abstractNumId w:val="0"/></w:num></w:numbering>
  """

fn numbered(depth: Int, marked: Str) -> Text {
  word_line("<w:numPr><w:ilvl w:val='{depth}'/><w:numId w:val='1'/></w:numPr>", marked)
}

test "an inner item is read with the words that open each list, and cited by its path" {
  contract = contract_in(
    [
      `3.1 Limits. Seller shall not:`,
      `(a) subcontract, except to:`,
      `(i) an affiliate; or`,
      `(ii) a {~~listed~>chosen~~} carrier;`,
      `(b) change the {~~design~>color~~}.`,
    ].join("\n")
  )
  expect places_in(contract) == ["3.1(a)(ii) Limits", "3.1(b) Limits"]
  expect readings(contract) == [
    "Seller shall not: (a) subcontract, except to: (ii) a chosen carrier;",
    "Seller shall not: (b) change the color.",
  ]
}

test "so is an inner item that Word numbers" {
  body = numbered(0, `Limits. Seller shall not:`)
    + numbered(1, `subcontract, except to:`)
    + numbered(2, `an affiliate; or`)
    + numbered(2, `a {~~listed~>chosen~~} carrier;`)
    + numbered(1, `change the {~~design~>color~~}.`)
  contract = Format.docx.contract(body, numbering: numbering)
  expect places_in(contract) == ["3.1(a)(ii) Limits", "3.1(b) Limits"]
  expect readings(contract) == [
    "Seller shall not: subcontract, except to: a chosen carrier;",
    "Seller shall not: change the color.",
  ]
}

// Draws nested lists, and reads their items back, for the tests of each sort of list.
import ./helpers { Format, contract_in, places_in, readings, word_line }
import ./redline { Side }

// Each changed sentence, as "place | after".
pub fn cited_readings(lines: [Text], side: Side = :after) -> List<Text> {
  contract = contract_in(lines.join("\n"))
  wholes = readings(contract, side: side)
  List.filled_by(wholes.size, at => "{places_in(contract)[at]} | {wholes[at]}")
}

// Word's levels are 3.1, (a), (i), (A) and a bullet.
pub const numbering = """
  <w:numbering><w:abstractNum w:abstractNumId="0">
  <w:lvl w:ilvl="0"><w:start w:val="3"/><w:lvlText w:val="%1.1"/></w:lvl>
  <w:lvl w:ilvl="1"><w:numFmt w:val="lowerLetter"/><w:lvlText w:val="(%2)"/></w:lvl>
  <w:lvl w:ilvl="2"><w:numFmt w:val="lowerRoman"/><w:lvlText w:val="(%3)"/></w:lvl>
  <w:lvl w:ilvl="3"><w:numFmt w:val="upperLetter"/><w:lvlText w:val="(%4)"/></w:lvl>
  <w:lvl w:ilvl="4"><w:numFmt w:val="bullet"/></w:lvl>
  </w:abstractNum><w:num w:numId="1"><w:abstractNumId w:val="0"/></w:num></w:numbering>
  """

pub fn numbered(depth: Int, marked: Str) -> Text {
  word_line("<w:numPr><w:ilvl w:val='{depth}'/><w:numId w:val='1'/></w:numPr>", marked)
}

// Each step writes one item, a level further in or out or at the same one, with or without
// something else before it.
pub type Move = stay | inward | outward
pub type Interruption = nothing | remark | capitals | cells
pub type Steps = List<(Move, Interruption)> where it.size <= 16

pub const label_styles: List<Text> = [
  "a b c d e f g h i j k l m n o p q",
  "i ii iii iv v vi vii viii ix x xi xii xiii xiv xv xvi xvii",
  "A B C D E F G H I J K L M N O P",
]

pub fn interruption_in(format: Format, interruption: Interruption) -> Text {
  match interruption {
    :nothing => ""
    :remark => format.line("That is so in all cases.")
    :capitals => format.line("READ THIS WITH CARE.")
    :cells => format.grid([[format.line("Name:"), format.line("(1) 99.5")]])
  }
}

// The depth of each item, starting with one at the top.
fn depths_of(steps: Steps, deepest: Int) -> List<Int> {
  var depths: List<Int> = [0]
  for at, (move, _) in steps {
    change = match move {
      :stay => 0
      :inward => 1
      :outward => -1
    }

    depths.push((depths[at] + change).clamp(0, deepest))
  }

  depths
}

// An item of a drawn list, as it's written, cited and read. Each has one change.
pub data DrawnItem {
  depth: Int,
  is_first_in_its_list: Bool,
  marked: Text,
  path: Text,
  // It comes after the words of each item that it's under.
  whole: Text,
}

// `begin` gives an item's first words and its path, from how many items come before it at each
// level.
pub fn draw(steps: Steps, begin: fn([Int]) -> (Text, Text), levels: Int = 3) -> List<DrawnItem> {
  depths = depths_of(steps, levels - 1)
  var items = List<DrawnItem>(), counts = List<Int>(), above = List<Text>()
  for at, depth in depths {
    if depth == counts.size { counts.push(0) } else { counts[depth] += 1 }
    counts.truncate(depth + 1)
    (opening, path) = begin(counts)
    ending = if (depths.get(at + 1) else 0) > depth { ", except:" } else { ";" }
    above.truncate(depth)
    above.push("{opening} lot {at}{ending}")
    items.push(DrawnItem {
      depth,
      is_first_in_its_list: counts[depth] == 0,
      marked: "{opening} \{~~no~>lot~~} {at}{ending}",
      path,
      whole: above.join(" "),
    })
  }

  items
}

// Each level's labels are in one of `styles`. Word and HTML supply those that aren't typed.
pub fn drawn_items(steps: Steps, styles: [Text], is_typed: Bool = true) -> List<DrawnItem> {
  draw(steps, counts => {
    path = List.filled_by(counts.size, level => "({styles[level].words().list()[counts[level]]})")
    (if is_typed { "{path[path.size - 1]} sell" } else { Text("sell") }, path.join(""))
  }, levels: styles.size)
}

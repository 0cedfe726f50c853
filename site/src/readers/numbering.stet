// Works out the numbers that Word puts before paragraphs, since they aren't in the text.
import ../rules/redline { Nesting }
import ./elements { Element }

const level_count = 9

pub type Numbering {
  definitions: Element,
  styles: Element,
  // For each list, the last number that was given at each level.
  counters: Map<Text, List<Int?>> = Map(),
  begun: Set<Text> = Set(),
}

pub fn Numbering.new(take definitions: Element, take styles: Element) -> Numbering {
  Numbering { definitions, styles }
}

// Returns the label of the next paragraph, such as "4.2" or "(a)", or "" if it has none. A deleted
// paragraph doesn't use up its number, so the rest are as they'll be once the changes are accepted.
pub fn Numbering.next(edit self, properties: Element, is_deleted: Bool) -> Text {
  Nesting { list: id, depth } = @nesting_of(properties) else return ""
  list = find(@definitions, "w:num", "w:numid", id) else return ""
  scheme = scheme_of(list, @definitions) else return ""
  scheme_id = scheme.get("w:abstractnumid") else return ""
  levels = List.filled_by(level_count, at => level_of(list, scheme, at))

  var counts = copy @counters.get(scheme_id) else List<Int?>.filled(level_count, none)
  is_restarted = levels[depth].restarts and not @begun.has("{id} {depth}")
  if is_restarted { counts[depth] = none }
  counts[depth] = counts[depth].map(last => last + 1) else levels[depth].start
  for deeper in depth + 1..level_count {
    if depth < levels[deeper].restarted_by { counts[deeper] = none }
  }

  label = label_for(levels, counts, depth)
  if not is_deleted {
    @counters[scheme_id] = counts
    @begun.add("{id} {depth}")
  }

  label
}

// A list that's made from a list style only names the style, and another scheme has its levels.
fn scheme_of(list: Element, definitions: Element) -> read Element? {
  id = try list.property("w:abstractnumid")
  scheme = try find(definitions, "w:abstractnum", "w:abstractnumid", id)
  style = scheme.property("w:numstylelink") else return scheme
  definitions.children.first_where(it => it.property("w:stylelink") == some(style))
}

// A paragraph's list and depth come from itself, its style, or a style that that's based on.
pub fn Numbering.nesting_of(self, properties: Element) -> Nesting? {
  var sources: List<Element> = [properties], style_id = properties.property("w:pstyle")

  // The limit stops styles that are based on each other.
  for _ in 0..20 {
    style = find(@styles, "w:style", "w:styleid", style_id else break) else break
    if style.child("w:ppr") is some(inherited) { sources.push(copy inherited) }
    style_id = style.property("w:basedon")
  }

  depth = first_setting(sources, "w:ilvl")?.to_int() else 0
  list = try first_setting(sources, "w:numid")
  if 0 <= depth < level_count { Nesting { list, depth } } else { none }
}

fn first_setting(sources: [Element], name: Str) -> Text? {
  for source in sources {
    if source.child("w:numpr")?.property(name) is some(value) { return value }
  }

  none
}

fn find(parent: Element, name: Str, attribute: Str, value: Str) -> read Element? {
  parent.children.first_where(child => child.name == name and child.get(attribute) == some(value))
}

// A pattern is like "%1.%2". A legal level shows every part in digits, as "2.01" is in Article II.
data Level {
  start: Int,
  restarts: Bool,
  // Its count starts again after a paragraph in one of this many top levels.
  restarted_by: Int,
  format: Text,
  pattern: Text,
  is_legal: Bool,
}

const blank = Element {}

fn level_of(list: Element, scheme: Element, depth: Int) -> Level {
  name = "{depth}"
  override = find(list, "w:lvloverride", "w:ilvl", name) else blank
  level = override.child("w:lvl") else find(scheme, "w:lvl", "w:ilvl", name) else blank
  restart = override.property("w:startoverride")
  start = (restart else level.property("w:start") else "1").to_int() else 1
  Level {
    start: u16.of(start) else 1,
    restarts: restart is not none,
    restarted_by: level.property("w:lvlrestart")?.to_int() else depth,
    format: level.property("w:numfmt") else "decimal",
    pattern: level.property("w:lvltext") else "",
    is_legal: level.child("w:islgl") is not none,
  }
}

fn label_for(levels: [Level], counts: [Int?], depth: Int) -> Text {
  if levels[depth].format == "bullet" { return "•" }
  var label = levels[depth].pattern
  for at, level in levels {
    format = if levels[depth].is_legal and level.format != "decimalZero" {
      "decimal"
    } else {
      level.format[..]
    }

    label = label.replace("%{at + 1}", numeral(counts[at] else level.start, format))
  }

  // The period tells a clause's number from a sentence that begins with one.
  if label.to_int() is none { label } else { "{label}." }
}

fn numeral(number: Int, format: Str) -> Text {
  match format {
    "lowerLetter" => letters(number)
    "upperLetter" => letters(number).upper_ascii()
    "lowerRoman" => roman(number)
    "upperRoman" => roman(number).upper_ascii()
    "decimalZero" => number.zero_pad(2)
    "none" => ""
    else => "{number}"
  }
}

// After z, Word goes on with aa and bb.
fn letters(number: Int) -> Text {
  at = (number - 1).floor_mod(26)
  "abcdefghijklmnopqrstuvwxyz"[at..at + 1].repeat(number.ceil_div(26))
}

const roman_parts: List<(Int, Str)> = [
  (100, "c"), (90, "xc"), (50, "l"), (40, "xl"), (10, "x"), (9, "ix"), (5, "v"), (4, "iv"),
  (1, "i"),
]

fn roman(number: Int) -> Text {
  var text = "", rest = number
  for (value, part) in roman_parts {
    text.add(part.repeat(rest / value))
    rest %= value
  }

  text
}

// Finds the words that are struck through by formatting, and not by a tracked deletion.
import html { Token }
import unicode
import html/appearance { StyleSheet }
import ../rules/redline { Piece }
import ./elements { Element }

// `is_open` says that the last words in this paragraph were struck.
pub data Passages { count: Int = 0, is_open: Bool = false }

// Spaces and tracked deletions neither start a passage nor end one.
pub fn Passages.add(edit self, piece: Piece, is_struck: Bool) {
  if unicode.trim(piece.on(:after)).is_empty() { return }
  if is_struck and not @is_open { @count += 1 }
  @is_open = is_struck
}

const word_properties = ["w:strike", "w:dstrike"]

// Each of a Word file's styles that strikes words, with the property that it does it by.
pub type WordStyles { striking: Set<(Text, Text)> }

pub fn WordStyles.new(styles: Element) -> WordStyles {
  by_id = Map.of(styles.children, it => (Text(it.get("w:styleid") else ""), it))
  var striking = Set<(Text, Text)>()
  for id, _ in by_id {
    for property in word_properties {
      if inherited(id, property, by_id) == some(true) { striking.add((id, property)) }
    }
  }

  WordStyles { striking }
}

fn inherited(style_id: Str, property: Str, by_id: Map<Text, Element>) -> Bool? {
  var id = style_id

  // The limit stops styles that are based on each other.
  for _ in 0..by_id.size {
    style = try by_id.get(id)
    if setting(style.child("w:rpr"), property) is some(is_on) { return is_on }
    id = try style.property("w:basedon")
  }

  none
}

fn setting(properties: read Element?, property: Str) -> Bool? {
  (try (try properties).child(property)).get("w:val") is not some("0" | "false" | "off")
}

// A run's own properties come before its style and its paragraph's.
pub fn WordStyles.strikes(self, run: read Element?, paragraph_style: Str) -> Bool {
  styles = [run?.property("w:rstyle") else "", paragraph_style].filter(it => not it.is_empty())
  word_properties.any(property => {
    setting(run, property) else styles.any(id => @striking.has((id, property)))
  })
}

// `is_struck` covers the elements around it too.
data OpenElement { name: Text, is_struck: Bool }

// The positions of a web page's texts that are struck through.
pub fn texts_in(tokens: [Token]) -> Set<Int> {
  sheet = sheet_in(tokens)

  // As in a browser, an <s> that's left open outlasts its paragraph.
  var found = Set<Int>(), open = List<OpenElement>(), open_strikes = 0
  for at, token in tokens {
    match token {
      :start(tag) if tag.name is "s" | "strike" => open_strikes += 1
      :end("s" | "strike") => if open_strikes > 0 { open_strikes -= 1 }
      :start(tag) if not html.is_void(tag.name) => {
        while open.last() is some(last) and is_ended_by(last.name, tag.name) { _ = open.pop() }
        from_sheet = sheet.style_for(tag.name, tag.get("class") else "")
        style = appearance.read_style(tag.get("style") else "", none, from_sheet: from_sheet)
        is_struck = style.is_struck or open.last()?.is_struck == some(true)
        open.push(OpenElement { name: tag.name, is_struck })
      }
      :end(name) => open.truncate(open.find_last_where(it => it.name == name) else open.size)
      :text(_) if open_strikes > 0 or open.last()?.is_struck == some(true) => found.add(at)
      else => {}
    }
  }

  found
}

fn sheet_in(tokens: [Token]) -> StyleSheet {
  var sheet = StyleSheet()
  for at, token in tokens {
    if token is :start(tag) and tag.name == "style" and tokens.get(at + 1) is some(:text(css)) {
      sheet.add(css)
    }
  }

  sheet
}

// These may leave out their end tags.
table is_ended_by(open: Str, next: Str) -> Bool {
  "p"                 | "p" or "div" or "section" or "blockquote" or "table" or "ol" or "ul" => true
  "p"                 | "h1" or "h2" or "h3" or "h4" or "h5" or "h6" => true
  "p" or "li"         | "li"                 => true
  "p" or "dt" or "dd" | "dt" or "dd"         => true
  "p" or "td" or "th" | "td" or "th" or "tr" => true
  "tr"                | "tr"                 => true
  _                   | _                    => false
}

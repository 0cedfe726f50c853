// Builds a tree from Word's XML. The HTML tokenizer does the reading, so names are in lower case.
import html

// `text` is what's directly inside the element, since Word never mixes text with children.
pub data Element {
  name: Text = "",
  attributes: List<(Text, Text)> = [],
  children: List<Element> = [],
  text: Text = "",
}

pub data Malformed {}

// The readers walk the tree by recursion. Word's deepest tables come nowhere near this.
const deepest = 200

// Returns the outermost element.
pub fn parse(xml: Str) -> Element {
  var open: List<Element> = [Element {}], source = html.tokenizer(xml)
  while source.next() is some(token) {
    match token {
      :start(tag) => {
        if open.size > deepest { fail Malformed {} }
        open.push(Element { name: tag.name, attributes: tag.attributes })
        if tag.is_self_closing { close(edit open, tag.name) }
      }
      :end(name) => close(edit open, name)
      :text(text) => open[open.size - 1].text.add(text)
      :comment(_) => {}
    }
  }

  if open.size != 1 { fail Malformed {} }
  open[0].children.pop() else Element {}
}

fn close(edit open: List<Element>, name: Str) {
  element = open.pop() else fail Malformed {}
  if open.is_empty() or element.name != name { fail Malformed {} }
  open[open.size - 1].children.push(element)
}

pub fn Element.get(self, attribute: Str) -> Str? {
  for (name, value) in @attributes {
    if name == attribute { return value }
  }

  none
}

pub fn Element.child(self, name: Str) -> read Element? {
  @children.first_where(child => child.name == name)
}

// Word writes a property as a child with a value, as in <w:ilvl w:val="1"/>.
pub fn Element.property(self, name: Str) -> Str? { (try @child(name)).get("w:val") }

// A made-up contract. Its negotiators' changes are written by hand in agreement.txt. They're then
// buried, as they are in life, by a paralegal who applies the house style with Track Changes on.
import ../readers/marked_text
import ../rules/redline { Edit, Paragraph, Piece, Redline }

pub const name = "Sample: Master Services Agreement"

const agreement: Str = embed "agreement.txt"
const paralegal = "Tom Lindqvist"

// Replaces `removed` with `added`, where it comes between `left` and `right`.
data Rule { left: Str = "", removed: Str, added: Str, right: Str = "" }

fn word(removed: Str, added: Str) -> Rule { Rule { left: " ", removed, added, right: " " } }

const house_style: List<Rule> = [
  Rule { left: " ", removed: "\"", added: "“" },
  Rule { left: "(", removed: "\"", added: "“" },
  Rule { removed: "\"", added: "”" },
  Rule { removed: "'", added: "’" },
  Rule { left: ".", removed: " ", added: "", right: " " },
  Rule { left: " e", removed: "-", added: "", right: "mail" },
  Rule { removed: "I", added: "i", right: "nternet" },
  Rule { removed: "W", added: "w", right: "ebsite" },
  word("prior to", "before"),
  word("subsequent to", "after"),
  word("Subsequent to", "After"),
  word("in the event that", "if"),
  word("In the event that", "If"),
  word("pursuant to", "under"),
  word("in order to", "to"),
  word("with respect to", "regarding"),
  word("by reason of", "because of"),
  word("set forth", "stated"),
  word("upon", "on"),
  word("utilize", "use"),
  word("furnish", "provide"),
  word("commence", "begin"),
  word("commences", "begins"),
  word("whilst", "while"),
  word("Whilst", "While"),
  word("amongst", "among"),
]

pub fn redline() -> Redline {
  negotiated = marked_text.read(agreement) catch _ { panic("the sample's marks are all closed") }
  Redline { paragraphs: negotiated.paragraphs.map(restyled) }
}

fn restyled(paragraph: Paragraph) -> Paragraph {
  var styled = Paragraph {}
  for piece in paragraph.pieces {
    if piece is :kept(text) { add_restyled(edit styled, text) } else { styled.add(piece) }
  }

  styled
}

fn add_restyled(edit paragraph: Paragraph, text: Str) {
  var done = 0
  for at in 0..text.size {
    if at < done { continue }
    rule = rule_between(text[..at], text[at..]) else continue
    paragraph.add(:kept(text[done..at]))
    paragraph.add(:edited(Edit { author: paralegal, removed: rule.removed, added: rule.added }))
    done = at + rule.removed.size
  }

  paragraph.add(:kept(text[done..]))
}

fn rule_between(left: Str, right: Str) -> Rule? {
  if needs_serial_comma(left, right) { return Rule { removed: "", added: "," } }
  house_style.first_where(rule => {
    left.ends_with(rule.left)
      and right.strip_prefix(rule.removed) is some(rest)
      and rest.starts_with(rule.right)
  })
}

// The last "and" or "or" of a list comes a word or two after a comma.
fn needs_serial_comma(left: Str, right: Str) -> Bool {
  (right.starts_with(" and ") or right.starts_with(" or "))
    and left.cut_last_text(", ").1 is some(last_item)
    and last_item.count(" ") <= 1
    and not last_item.has('.')
    and not last_item.has(',')
}

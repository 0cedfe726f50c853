// Writes the shown results as plain text, for an e-mail or a braille notetaker.
import ./classify { Finding }
import ./contract { Contract, Sentence }
import ./mismatches
import ./narrowing { Group }
import ./reach
import ./redline { Side, text_of }
import ./tally

pub fn write(heading: [Text], groups: [Group], flagged: [Int], contract: Contract) -> Text {
  entries = groups.map(group => entry(group, flagged.has(group.sentence), contract))
  "{heading.filter(line => not line.is_empty()).join("\n")}\n\n{entries.join("\n\n")}\n"
}

fn entry(group: Group, is_flagged: Bool, contract: Contract) -> Text {
  sentence = contract.sentences[group.sentence]
  var lines: List<Text> = [
    "{contract.place_of(sentence)}{if is_flagged { " (flagged)" } else { "" }}",
  ]
  for change in group.changes {
    lines.push(with_kinds(change.description, change.findings))
    lines += change.differences.map(it => with_kinds(it.description, it.findings))
  }

  lines.push("Before: {whole(sentence, :before)}")
  lines.push("After: {whole(sentence, :after)}")
  lines += mismatches.warnings(text_of(sentence.pieces, :after))
  if tally.hidden_from(group, contract) is some(line) { lines.push(line) }
  for term in reach.redefined_by(contract.changes_in(sentence.id)) {
    for use in reach.reach_of(term, sentence.id, contract).untouched {
      lines.push(
        "“{term}” is used in {contract.place_of(use)}, in an untouched sentence: {whole(use, :after)}"
      )
    }
  }

  lines.join("\n")
}

fn with_kinds(description: Str, findings: [Finding]) -> Text {
  "{description} {findings.map(it => "{it.kind.label}.").join(" ")}"
}

fn whole(sentence: Sentence, side: Side) -> Text {
  text = sentence.whole(side)
  if text.is_empty() { "(nothing)" } else { text }
}

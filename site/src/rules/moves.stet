// Reads a passage that was moved or retyped by what differs in it, and not by all that it holds.
import ./classify { Finding }
import ./comparison { Difference, differences_in }
import ./contract { Change, Sentence }
import ./kinds { Kind }
import ./passages
import ./terms { Glossary }

// What's said of a change that stands for such a passage.
data Retelling { description: Text, differences: List<Difference> }

pub fn retold(changes: [Change], all: [Sentence], glossary: Glossary) -> List<Change> {
  ids = Map.of(changes, it => ((it.sentence, it.piece), it.id))
  var retellings = Map<Int, Retelling>()
  for pair in passages.pairs_in(all) {
    gone = changes[ids[(pair.deleted.sentence, some(pair.deleted.piece))]]
    differences = differences_in(pair, all, glossary)
    description = "{gone.tracked.author} retyped this, {extent(differences.size)}."
    retellings[gone.id] = Retelling { description, differences }
  }

  changes.map(change => if retellings.get(change.id) is some(it) { it.of(change) } else { change })
}

fn extent(differences: Int) -> Text {
  if differences == 0 { return "word for word" }
  "with {differences.with_noun("difference", "differences")}"
}

fn Retelling.of(self, change: Change) -> Change {
  Change {
    ..change,
    description: @description,
    differences: @differences,
    findings: if change.is_minor() { change.findings } else { @findings_for(change) },
  }
}

fn Retelling.findings_for(self, change: Change) -> List<Finding> {
  own = change.findings.filter(it => it.kind == :definition)
  found = own + @differences.flat_map(it => it.findings)
  var findings = List<Finding>()
  for kind in Kind.all {
    if kind.is_minor { continue }
    alike = found.filter(it => it.kind == kind)
    if kind == :moved or not alike.is_empty() {
      findings.push(Finding {
        kind,
        before: alike.flat_map(it => it.before),
        after: alike.flat_map(it => it.after),
      })
    }
  }

  findings
}

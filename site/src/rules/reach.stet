// Finds the clauses whose meaning moves with a changed definition.
import ./contract { Contract, Sentence }
import ./narrowing { Filter, kinds_that_matter }

// The sentences that use a term. Nothing in a redline points to those in untouched clauses.
pub data Reach { untouched: List<Sentence>, touched: List<Sentence> }

// `defined_in` is the sentence with the change, which is left out.
pub fn reach_of(term: Str, defined_in: Int, contract: Contract) -> Reach {
  // No use that was found is left out.
  claim every it in contract.sentences {
    if it.uses.has(term) and it.id != defined_in {
      result.untouched.has(it) or result.touched.has(it)
    }
  }

  // She hears each one, either in the untouched list or as a result of "Only what matters".
  claim every it in contract.sentences {
    if it.uses.has(term) and it.id != defined_in {
      result.untouched.has(it) or any change in contract.changes {
        change.sentence == it.id and Filter { kinds: kinds_that_matter() }.shows(change)
      }
    }
  }

  // A clause is listed as untouched just when none of its sentences has a change.
  claim every it in result.untouched {
    it.uses.has(term) and every change in contract.changes { change.clause != it.clause }
  }

  claim every it in result.touched {
    it.uses.has(term) and any change in contract.changes { change.clause == it.clause }
  }

  var reach = Reach { untouched: [], touched: [] }
  for sentence in contract.sentences {
    if not sentence.uses.has(term) or sentence.id == defined_in { continue }
    if contract.changes.any(change => change.clause == sentence.clause) {
      reach.touched.push(sentence)
    } else {
      reach.untouched.push(sentence)
    }
  }

  reach
}

pub fn clause_count(sentences: [Sentence]) -> Int { Set.of(sentences.map(it => it.clause)).size }

// The terms whose definitions these changes alter.
pub fn redefined_by(changes: [contract.Change]) -> List<Text> {
  findings = changes.flat_map(change => change.findings).filter(it => it.kind == :definition)
  contract.distinct(findings.flat_map(it => it.after))
}

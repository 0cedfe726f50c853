// Finds the sentences whose meaning moves with a changed definition.
import ./contract { Contract, Sentence }
import ./narrowing { Filter, kinds_that_matter }
import ./redline { Side }

// The sentences that use a term. An untouched one has no change that matters, so nothing else
// would bring it up.
pub data Reach { untouched: List<Sentence>, touched: List<Sentence> }

// `defined_in` is the sentence with the change, which is left out with all that opens or names its
// list.
pub fn reach_of(term: Str, defined_in: Int, contract: Contract) -> Reach {
  // No use that was found is left out.
  claim every it in contract.sentences {
    if it.uses.has(term) and not is_own(it, term, defined_in, contract) {
      result.untouched.has(it) or result.touched.has(it)
    }
  }

  // She hears each one, either in the untouched list or as a result of "Only what matters".
  claim every it in contract.sentences {
    if it.uses.has(term) and not is_own(it, term, defined_in, contract) {
      result.untouched.has(it) or any change in contract.changes {
        change.sentence == it.id and Filter { kinds: kinds_that_matter() }.shows(change)
      }
    }
  }

  // A use is listed as untouched just when its own sentence has no change that matters.
  claim every it in result.untouched {
    it.uses.has(term)
      and every change in contract.changes { change.sentence != it.id or change.is_minor() }
  }

  claim every it in result.touched {
    it.uses.has(term)
      and any change in contract.changes { change.sentence == it.id and not change.is_minor() }
  }

  var reach = Reach { untouched: [], touched: [] }
  for sentence in contract.sentences {
    if not sentence.uses.has(term) or is_own(sentence, term, defined_in, contract) { continue }
    if contract.changes.any(change => change.sentence == sentence.id and not change.is_minor()) {
      reach.touched.push(sentence)
    } else {
      reach.untouched.push(sentence)
    }
  }

  reach
}

// Whether it's the result's own sentence, opens that one's list as "“Losses” means:" does, or gives
// that list the name `term`.
fn is_own(sentence: Sentence, term: Str, result_id: Int, contract: Contract) -> Bool {
  if sentence.id == result_id { return true }
  item = contract.sentences[result_id]
  names = item.defines.names_given_in(sentence.id)
  if names.any(name => contract.glossary.name_of(name) == term) { return true }
  sentence.clause == item.clause and Side.all.any(side => {
    opening = sentence.whole(side)
    not opening.is_empty() and item.whole(side).starts_with("{opening} ")
  })
}

// The terms whose definitions these changes alter.
pub fn redefined_by(changes: [contract.Change]) -> List<Text> {
  findings = changes.flat_map(change => change.findings).filter(it => it.kind == :definition)
  contract.distinct(findings.flat_map(it => it.after))
}

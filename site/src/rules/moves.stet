// Reads a passage that was moved or retyped by what differs in it, and not by all that it holds.
import ./classify { Finding }
import ./comparison { Difference, differences_in }
import ./contract { Change, Sentence }
import ./describe { listed }
import ./move_doubts
import ./kinds { Kind }
import ./outline { Clause }
import ./passages { Pair }
import ./prose { single_spaced }
import ./redline { Side }
import ./terms { Glossary }

// What's said of a change that stands for such a passage.
data Retelling {
  description: Text,
  differences: List<Difference>,
  other_half: Int?,
  keeps_own_kinds: Bool,
}

pub fn retold(
  changes: [Change],
  all: [Sentence],
  clauses: [Clause],
  glossary: Glossary,
) -> List<Change> {
  claim result.size == changes.size
  claim every at in 0..changes.size { is_same_change(changes[at], result[at]) }

  retellings = retellings_of(changes, all, clauses, glossary)
  changes.map(change => if retellings.get(change.id) is some(it) { it.of(change) } else { change })
}

// It's the same mark in the same place, and it's no less likely to be shown by what matters.
spec fn is_same_change(earlier: Change, later: Change) -> Bool {
  later.tracked == earlier.tracked
    and (later.id, later.sentence, later.piece) == (earlier.id, earlier.sentence, earlier.piece)
    and (later.clause, later.within) == (earlier.clause, earlier.within)
    and (later.findings == earlier.findings
      or (later.findings.size > 0 and every it in later.findings { not it.kind.is_minor }))
}

// Each is under its change's id.
fn retellings_of(
  changes: [Change],
  all: [Sentence],
  clauses: [Clause],
  glossary: Glossary,
) -> Map<Int, Retelling> {
  ids = Map.of(changes, it => ((it.sentence, it.piece), it.id))
  var retellings = Map<Int, Retelling>()
  for pair in passages.pairs_in(all) {
    gone = changes[ids[(pair.deleted.sentence, some(pair.deleted.piece))]]
    come = changes[ids[(pair.inserted.sentence, some(pair.inserted.piece))]]

    // Words that are moved into a definition or out of one make a Definition of that half alone.
    may_define = not pair.is_moved() or (gone.has(:definition) and come.has(:definition))
    differences = differences_in(pair, all, glossary, may_define)
    for side in Side.all {
      (own, other) = if side == :before { (gone.id, come.id) } else { (come.id, gone.id) }
      elsewhere = all[changes[other].sentence].place_among(clauses)
      var deed = if pair.is_moved() {
        move(pair, side, elsewhere)
      } else {
        Deed { verb: "retyped" }
      }

      if move_doubts.opening_words_differ(pair, all) {
        deed.doubts.push("the lists’ opening words differ")
      }

      retellings[own] = Retelling {
        description: deed.line(gone.tracked.author, come.tracked.author, differences.size),
        differences,
        other_half: if other == own { none } else { other },
        keeps_own_kinds: not deed.doubts.is_empty(),
      }
    }
  }

  retellings
}

// What was done, as it's told at one half.
data Deed {
  verb: Text,
  // The passage, if it's only part of a sentence.
  quoted: Text? = none,
  // For a move, words such as " to 9.1 Costs".
  whither: Text = "",
  // The reasons why the words may now govern something else.
  doubts: List<Text> = [],
}

fn move(pair: Pair, side: Side, elsewhere: Str) -> Deed {
  (own, other) = if side == :before {
    (pair.deleted, pair.inserted)
  } else {
    (pair.inserted, pair.deleted)
  }

  var deed = Deed {
    verb: "moved",
    whither: " {if side == :before { "to" } else { "here from" }} {elsewhere}",
  }

  if not move_doubts.is_whole(own) {
    deed.quoted = "“{single_spaced(own.text())}”"
    deed.doubts.push("it’s only part of a sentence")
  } else if not move_doubts.is_whole(other) {
    deed.doubts.push("it’s only part of a sentence there")
  }

  deed
}

fn Deed.line(self, deleted_by: Str, inserted_by: Str, differences: Int) -> Text {
  rest = "{@whither}, {extent(differences)}."
  done = if deleted_by == inserted_by {
    "{deleted_by} {@verb} {@quoted else "this"}{rest}"
  } else {
    "{@quoted else "This"} was {@verb}{rest} {deleted_by} deleted it, and {inserted_by} inserted it."
  }

  if @doubts.is_empty() {
    done
  } else {
    "{done} It may govern something else now, since {listed(@doubts)}."
  }
}

fn extent(differences: Int) -> Text {
  claim (result == "word for word") == (differences == 0)

  if differences == 0 { return "word for word" }
  "with {differences.with_noun("difference", "differences")}"
}

fn Retelling.of(self, change: Change) -> Change {
  claim result.differences == @differences
  claim if change.is_minor() { result.findings == change.findings }

  // Any other has the new kind, those of its differences that matter, and those that it keeps.
  claim if not change.is_minor() {
    every kind: Kind {
      result.has(kind)
        == (not kind.is_minor
          and (kind == :moved
            or (any it in @differences {
              any finding in it.findings { finding.kind == kind }
            })
            or (change.has(kind) and (kind == :definition or @keeps_own_kinds))))
    }
  }

  Change {
    ..change,
    description: @description,
    differences: @differences,
    other_half: @other_half,
    findings: if change.is_minor() { change.findings } else { @findings_for(change) },
  }
}

fn Retelling.findings_for(self, change: Change) -> List<Finding> {
  own = change.findings.filter(it => @keeps_own_kinds or it.kind == :definition)
  merged([Finding { kind: :moved }].list() + own + @differences.flat_map(it => it.findings))
}

// One finding for each kind that matters among these.
fn merged(all: [Finding]) -> List<Finding> {
  claim every it in result {
    not it.kind.is_minor and any one in all { one.kind == it.kind }
  }

  claim every one in all {
    one.kind.is_minor or any it in result { it.kind == one.kind }
  }

  Kind.all.filter(kind => not kind.is_minor and all.any(it => it.kind == kind)).map(kind => {
    alike = all.filter(it => it.kind == kind)
    Finding { kind, before: alike.flat_map(it => it.before), after: alike.flat_map(it => it.after) }
  })
}

// Finds what differs between two passages, and marks it as a careful author would have.
import diff
import unicode
import ./figures
import ./likeness { has_words }
import ./promises { all_words_of }
import ./redline { Edit, Piece }
import ./sentences { Span, edits_in, ends_in_stop }
import ./tokens { Token }

pub fn marked(before: Str, after: Str) -> List<Piece> {
  // The differences are complete, wherever `gaps_between` puts them.
  claim all_words_of(result, :before) == before.bytes
  claim all_words_of(result, :after) == after.bytes
  claim every it in edits_in(result) { it.removed != it.added }

  var pieces = List<Piece>(), from = 0, to = 0
  for Gap { gone, come } in gaps_between(before, after) {
    pieces.push(piece_of(before[from..gone.start], after[to..come.start]))
    pieces.push(piece_of(before[gone.start..gone.end], after[come.start..come.end]))
    from = gone.end
    to = come.end
  }

  pieces.push(piece_of(before[from..], after[to..]))
  pieces
}

fn piece_of(removed: Str, added: Str) -> Piece {
  if removed == added { :kept(removed) } else { :edited(Edit { removed, added }) }
}

// Where one difference is in each passage.
data Gap { gone: Span, come: Span }

fn gaps_between(before: Str, after: Str) -> List<Gap> {
  var gaps = List<Gap>(), from: Size = 0, to: Size = 0
  for (our, their) in shared_units(before, after) + [(end_of(before), end_of(after))] {
    between = Gap {
      gone: Span { start: from, end: our.start },
      come: Span { start: to, end: their.start },
    }

    from = our.end
    to = their.end
    if between.gone.of(before) == between.come.of(after) { continue }
    gap = between.without_shared_space(before, after)
    if edit gaps.last() is some(last) and last.is_neighbor_of(gap, before, after) {
      last.gone.end = gap.gone.end
      last.come.end = gap.come.end
    } else {
      gaps.push(gap)
    }
  }

  gaps
}

// Where each unit that the passages share is in one and in the other.
fn shared_units(before: Str, after: Str) -> List<(Span, Span)> {
  (ours, theirs) = (units_in(before), units_in(after))
  (our_texts, their_texts) = (ours.map(it => it.of(before)), theirs.map(it => it.of(after)))
  var our_kept = List<Int>(), their_kept = List<Int>()
  for step in diff.items(our_texts, their_texts) {
    :same(our, their) = step else continue
    our_kept.push(our)
    their_kept.push(their)
  }

  tidy(edit our_kept, our_texts, their_kept)
  tidy(edit their_kept, their_texts, our_kept)
  List.filled_by(our_kept.size, at => (ours[our_kept[at]], theirs[their_kept[at]]))
}

// Where words repeat, a diff can put a gap in several places. This picks one that keeps a sentence
// whole, as "not sell. Seller shall" doesn't, or else one that joins the gap to another. `kept` has
// the positions of the units that stay, and `others` has theirs in the other passage.
fn tidy(edit kept: [Int], units: [Str], others: [Int]) {
  for at in 0..=kept.size {
    gap = units[start_of_gap(kept, at)..(kept.get(at) else units.size)]
    if gap.is_empty() or gap.last() == some(".") { continue }
    if gap.find(".") is some(first) and gap.find_last(".") is some(last) {
      _ = slide(edit kept, at, last + 1 - gap.size, units) or slide(edit kept, at, first + 1, units)
    } else if not has_gap(others, at) {
      var earlier = at - 1
      while earlier >= 0 and not has_gap(kept, earlier) and not has_gap(others, earlier) {
        earlier -= 1
      }

      if earlier >= 0 { _ = slide(edit kept, at, earlier - at, units) }
    }
  }
}

// The gap at `at` is what comes just before `kept[at]`.
fn start_of_gap(kept: [Int], at: Int) -> Int {
  if at == 0 { 0 } else { kept[at - 1] + 1 }
}

fn has_gap(kept: [Int], at: Int) -> Bool { at < kept.size and start_of_gap(kept, at) < kept[at] }

// Moves a gap past `by` kept units, to the left if that's negative. Returns false, and leaves it,
// if those would then read differently.
fn slide(edit kept: [Int], at: Int, by: Int, units: [Str]) -> Bool {
  size = (kept.get(at) else units.size) - start_of_gap(kept, at)
  (from, to, shift) = if by < 0 { (at + by, at, size) } else { (at, at + by, -size) }
  if from < 0 or to > kept.size or kept[to - 1] - kept[from] != to - 1 - from { return false }
  if kept[from..to].any(it => units[it] != units[it + shift]) { return false }
  for edit it in kept[from..to] { it += shift }
  true
}

fn end_of(text: Str) -> Span { Span { start: text.size, end: text.size } }

fn Gap.without_shared_space(self, before: Str, after: Str) -> Gap {
  (removed, added) = (@gone.of(before), @come.of(after))
  left = unicode.split_prefix_where(removed.common_prefix(added), c => c.is_space()).0.size
  ending = removed[left..].common_suffix(added[left..])
  right = unicode.split_suffix_where(ending, c => c.is_space()).1.size
  Gap {
    gone: Span { start: @gone.start + left, end: @gone.end - right },
    come: Span { start: @come.start + left, end: @come.end - right },
  }
}

// Both change words, and there's only punctuation between them.
fn Gap.is_neighbor_of(self, next: Gap, before: Str, after: Str) -> Bool {
  not has_words(before[@gone.end..next.gone.start])
    and [self, next].all(it => has_words(it.gone.of(before)) or has_words(it.come.of(after)))
}

// What's compared whole: each word, each figure, and each mark of punctuation around them.
fn units_in(text: Str) -> List<Span> {
  all = tokens.split(text).filter(it => it.text != "\n")
  var is_within = List.filled(text.size, false), units = List<Span>()
  for span in words_among(all, text) + figures.find(all).map(it => it.span) {
    is_within[span.start + 1..span.end].fill(true)
  }

  for token in all {
    if is_within[token.span.start] {
      units[units.size - 1].end = token.span.end
    } else {
      units.push(token.span)
    }
  }

  units
}

// A word is all that's between two spaces, less the punctuation at its ends.
fn words_among(all: [Token], text: Str) -> List<Span> {
  var words = List<Span>(), start = 0
  for at, token in all {
    if all.get(at + 1) is some(next) and next.span.meets(token.span) { continue }
    run = all[start..at + 1]
    start = at + 1
    first = run.first_where(it => not is_outer_mark(it, run, text)) else continue
    last = run.last_where(it => not is_outer_mark(it, run, text)) else continue
    words.push(Span { start: first.span.start, end: last.span.end })
  }

  words
}

// The parentheses of "4.2(a)" and the period of "Inc." are part of their words.
fn is_outer_mark(token: Token, run: [Token], text: Str) -> Bool {
  match token.text {
    "(" => not run.any(it => it.text == ")")
    ")" => not run.any(it => it.text == "(")
    "." => ends_in_stop(text[..token.span.end])
    "," | ";" | ":" | "?" | "!" | "\"" | "'" | "[" | "]" => true
    else => false
  }
}

import random

const yard = "The carrier keeps all crates in the north yard."

expect words_in("  The Buyer’s\u{a0}fee — $5,000.\n(Élan)")
  == ["the", "buyers", "fee", "5000", "élan"]

expect are_alike(yard, "The carrier keeps all crates in its south shed.")
expect not are_alike(yard, "The carrier keeps all crates at its south shed.")
expect are_alike(yard, "THE CARRIER, KEEPS; ALL (CRATES) IN THE NORTH YARD")
expect not are_alike(yard, "yard north the in crates all keeps carrier the")

test "each needs eight words, and the share is of the longer one's" {
  (seven, eight) = ("a b c d e f g", "a b c d e f g h")
  expect are_alike(eight, eight)
  expect not are_alike(seven, eight) and not are_alike(eight, seven)
  expect not are_alike("{seven} —", "{seven} —")
  expect are_alike(eight, "{eight} w x y z") and not are_alike(eight, "{eight} v w x y z")
}

test "the highest share pairs first, and a tie goes to the earliest" {
  shed = "The carrier keeps all crates in its south shed."
  expect pairs([yard], [shed, yard]) == [(0, 1)]
  expect pairs([shed, yard], [yard]) == [(1, 0)]
  expect pairs([yard, yard, yard], [yard, yard]) == [(0, 0), (1, 1)]
  expect pairs([], [yard]) == [] and pairs([yard], []) == []
}

// The usual table, with a cell for each pair of words.
fn slow_shared(one: [Str], other: [Str]) -> Int {
  var cells = List.filled(one.size + 1, List.filled(other.size + 1, 0))
  for i in 0..one.size {
    for j in 0..other.size {
      cells[i + 1][j + 1] = if one[i] == other[j] {
        cells[i][j] + 1
      } else {
        max(cells[i][j + 1], cells[i + 1][j])
      }
    }
  }

  cells[one.size][other.size]
}

// Takes the best of the pairs that are left, until there's none.
fn slow_pairs(deleted: [Text], inserted: [Text]) -> List<(Int, Int)> {
  var found = List<(Int, Int)>()
  loop {
    var best: (Int, Int)? = none, best_share = 0.0
    for i, gone in deleted {
      for j, come in inserted {
        (one, other) = (gone.words().list(), come.words().list())
        if found.any(it => it.0 == i or it.1 == j) or one.size < 8 or other.size < 8 { continue }
        share = F64(slow_shared(one, other)) / F64(max(one.size, other.size))
        if share >= 2.0 / 3.0 and share > best_share {
          best = (i, j)
          best_share = share
        }
      }
    }

    found.push(best else return found)
  }
}

fn drawn(edit dice: random.Rng, size: Int, letters: Int) -> Text {
  List.filled_by(size, _ => "w{dice.below(letters)}").join(" ")
}

test "the count of shared words is the table's, across several blocks" (seed: u32) {
  var dice = random.new(seed), vocabulary = Map<Text, Int>()
  letters = 1 + dice.below(12)
  (one_size, other_size) = (dice.below(125), dice.below(125))
  (one, other) = (drawn(edit dice, one_size, letters), drawn(edit dice, other_size, letters))
  (words, others) = (numbered(one, edit vocabulary), numbered(other, edit vocabulary))
  expect Pattern(words, vocabulary.size).shared_with(others)
    == slow_shared(one.words().list(), other.words().list())
}

// With only two words to draw from, many are alike and many tie.
test "the pairs are those of a plain model" (seed: u32) {
  var dice = random.new(seed)
  all = List.filled_by(10, _ => {
    size = 6 + dice.below(8)
    drawn(edit dice, size, 2)
  })

  cut = dice.below(11)
  expect pairs(all[..cut], all[cut..]) == slow_pairs(all[..cut], all[cut..])
}

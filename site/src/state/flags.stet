// The sentences that are flagged to come back to. Only their positions are saved, under a checksum
// of the contract, so they return when it's opened again and none of its text stays on the device.
import json { Json }
import storage
import ../rules/contract { is_checksum }
import ./announcer { announce }
import ./place
import ./review

type Flags { by_checksum: Map<Text, List<Int>> = Map() }
  claim every name, _ in @by_checksum { is_checksum(name) }

Flags is Json

// Another tab can take the flag from the result that's being read here.
live saved = storage.slot(
  "flags",
  Flags {},
  on.outside_change: if review.only_flagged { place.hold_current() },
)

pub live checksum = review.opened.contract.checksum()

pub live flagged: List<Int> = @saved.value.by_checksum.get(@checksum) else []

fn Flags.set(edit self, contract_checksum: Str, sentence: Int, is_wanted: Bool) {
  proved require is_checksum(contract_checksum)

  edit sentences = @by_checksum.get_or_insert(contract_checksum, [])
  sentences.retain(other => other != sentence)
  if is_wanted { sentences.push(sentence) }
}

fn save(sentence: Int, is_wanted: Bool) {
  name = review.opened.contract.checksum()
  @saved.change(all => all.set(name, sentence, is_wanted))
}

pub fn toggle(sentence: Int) {
  is_wanted = not @flagged.has(sentence)
  place.hold(sentence)
  save(sentence, is_wanted)

  // A screen reader's cursor can be somewhere else than the focus, so this says which was meant.
  name = review.opened.contract.place_of(review.opened.contract.sentences[sentence])
  done = if is_wanted { "Flagged {name}." } else { "Removed the flag from {name}." }
  announce("{done} {@flagged.size.with_noun("sentence is", "sentences are")} flagged.")
}

// The sentences that are flagged to come back to. Only their positions are saved, under a checksum
// of the contract, so they return when it's opened again and none of its text stays on the device.
import json { Json }
import storage
import ./announcer { announce }
import ./place
import ./review

data Flags { by_checksum: Map<Text, List<Int>> = Map() }
Flags is Json

live saved = storage.slot("flags", Flags {})
live checksum = review.opened.contract.checksum()

pub live flagged: List<Int> = @saved.value.by_checksum.get(@checksum) else []

pub fn toggle(sentence: Int) {
  (contract, is_wanted) = (@checksum, not @flagged.has(sentence))
  place.hold(sentence)
  @saved.change(all => {
    edit sentences = all.by_checksum.get_or_insert(contract, [])
    sentences.retain(other => other != sentence)
    if is_wanted { sentences.push(sentence) }
  })

  // A screen reader's cursor can be somewhere else than the focus, so this says which was meant.
  name = review.opened.contract.place_of(review.opened.contract.sentences[sentence])
  done = if is_wanted { "Flagged {name}." } else { "Removed the flag from {name}." }
  announce("{done} {@flagged.size.with_noun("sentence is", "sentences are")} flagged.")
}

// Saves each contract's filters and place as they change, and brings them back when it's opened.
// This doesn't use a slot, which would follow other tabs, and speak up when it couldn't save.
import json
import ../rules/bookmarks { Bookmark, Codebook, Sitting }
import ../rules/narrowing { Filter }
import ./flags
import ./place
import ./review

live codebook = Codebook(review.opened.contract)
live storage_key = "bookmark/{flags.checksum}"
live sitting = Sitting { choices: review.chosen, place: place.current }

// What this tab opened with or last saved. Saving that again could undo another tab's change.
var settled = Sitting {}

// Something came back when the contract was opened.
var was_picked_up = false

// This follows the filters and the place, and not the controls, so no change can skip it.
task save_changes {
  restart on @sitting

  if @sitting == @settled { return }
  @settled = @sitting
  save(if @sitting == Sitting {} { none } else { @codebook.write(@sitting) })
}

fn save(bookmark: Bookmark?) {
  is_saved = Storage.set(:local, @storage_key, bookmark.map(it => json.encode(it)))

  // Otherwise an earlier bookmark would come back, with choices that she has since changed.
  if not is_saved { _ = Storage.set(:local, @storage_key, none) }
}

fn load() -> Sitting? {
  text = try Storage.get(:local, @storage_key)
  @codebook.read(try json.try_decode<Bookmark>(text))
}

pub fn pick_up() {
  @settled = load() else Sitting {}
  review.choose(@settled.choices)
  place.start_at(@settled.place)
  @was_picked_up = review.filter != Filter {} or place.current is not none
}

// The sentences that say what came back. They name the place that she has now.
pub fn news() -> List<Text> {
  if not @was_picked_up { return [] }
  var said: List<Text> = ["Picked up where you left off."]
  if place.current is some(at) {
    said.push(
      "Your place is {review.opened.contract.place_of(review.opened.contract.sentences[at])}."
    )
  }

  said
}

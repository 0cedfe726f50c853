// Saves each contract's filters and place as they change, and brings them back when it's opened.
// This doesn't use a slot, which would follow other tabs, and speak up when it couldn't save.
import json
import ../rules/bookmarks { Bookmark, Codebook, Sitting }
import ../rules/narrowing { Filter }
import ./flags
import ./place
import ./review

live codebook = Codebook(review.opened.contract)
live storage_key = "bookmark/{flags.checksum}"
live sitting = Sitting { choices: review.chosen, place: place.current }

// What this tab opened with or last saved. Saving that again could undo another tab's change.
var settled = Sitting {}

// Something came back, and she hasn't been told yet.
var has_news = false

// This follows the filters and the place, and not the controls, so no change can skip it.
task save_changes {
  restart on @sitting

  if @sitting == @settled { return }
  @settled = @sitting
  save(if @sitting == Sitting {} { none } else { @codebook.write(@sitting) })
}

fn save(bookmark: Bookmark?) {
  is_saved = Storage.set(:local, @storage_key, bookmark.map(it => json.encode(it)))

  // Otherwise an earlier bookmark would come back, with choices that she has since changed.
  if not is_saved { _ = Storage.set(:local, @storage_key, none) }
}

fn load() -> Sitting? {
  text = try Storage.get(:local, @storage_key)
  @codebook.read(try json.try_decode<Bookmark>(text))
}

pub fn pick_up() {
  @settled = load() else Sitting {}
  review.choose(@settled.choices)
  place.start_at(@settled.place)
  @has_news = review.filter != Filter {} or place.current is not none
}

// The sentences that go on the end of a contract's first count, and no later one.
pub fn take_news() -> List<Text> {
  if not @has_news { return [] }
  @has_news = false
  var news: List<Text> = ["Picked up where you left off."]
  if place.current is some(at) {
    news.push(
      "Your place is {review.opened.contract.place_of(review.opened.contract.sentences[at])}."
    )
  }

  news
}

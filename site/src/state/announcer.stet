// Speaks through a screen reader, without moving the focus.
var message = ""
var times_said = 0

pub fn announce(text: Str) {
  @message = text
  @times_said += 1
}

pub view Announcer() {
  <div class="sr-only" id="announcer" role="status">
    // A new key makes a new element, so that the same words can be said twice running.
    <p key={@times_said}>{@message}</p>
  </div>
}

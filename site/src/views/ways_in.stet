// The ways to open a contract of one's own.
import icons { Icon }
import uploads
import ../state/opening

// This outlasts the view, so that pasted text can be corrected after its results have been seen.
var pasted = ""

pub view WaysIn() {
  fn open_first(files: [File]) {
    if files.first() is some(file) { opening.open_file(file) }
  }

  <div class="ways">
    if not opening.problem.is_empty() {
      // A new key has the same problem announced again.
      <p class="alert danger" role="alert" key={opening.attempts}>{opening.problem}</p>
    }
    <uploads.DropZone class="sheet-of-paper way" on.files={open_first(value)}>
      <h2>"Open your own"</h2>
      <p>
        "Choose or drop a Word file (.docx) with tracked changes, a web page that marks its "
        "insertions and deletions, or marked text."
      </p>
      <p class="muted">"It’s read on this device. Its text is never uploaded or saved."</p>
      <uploads.FileButton
        accept=".docx,.html,.htm,.txt,.md"
        multiple={false}
        on.files={open_first(value)}
      >
        <Icon name={icons.folder_open}/>
        "Choose a file"
      </uploads.FileButton>
      if opening.open_file.running { <p>"Reading…"</p> }
    </uploads.DropZone>
    // With autocomplete on, a browser may save what's in a field, to restore or suggest it.
    <form class="sheet-of-paper way" on.submit={opening.open_pasted(@pasted)}>
      <h2 id="paste">"Paste marked text"</h2>
      <p id="marks">
        "Write " <code>`{++inserted++}`</code> " or " <code>`{--deleted--}`</code>
        ", and then " <code>`{>>@Name<<}`</code> " if you know the author."
      </p>
      <textarea
        aria-labelledby="paste"
        aria-describedby="marks"
        spellcheck="false"
        autocomplete="off"
        value={edit @pasted}
      ></textarea>
      <button>"Find its changes"</button>
    </form>
  </div>
}

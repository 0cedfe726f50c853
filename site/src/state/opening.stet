// Opens a contract. One that can't be read leaves the open one as it was.
import ../readers/elements { Malformed }
import ../readers/marked_text
import ../readers/web_page
import ../readers/word
import ../readers/zip
import ../rules/redline { Redline }
import ../rules/tally
import ../sample/sample
import ./announcer { announce }
import ./review
import ./sittings

// Why the last contract couldn't be opened, or "".
pub var problem = ""
pub var attempts = 0

// A contract has been opened, and its count hasn't been announced yet.
var is_news_due = false

pub fn open_sample() {
  open_file.stop()
  accept(sample.name, sample.redline())
}

pub fn open_pasted(text: Str) {
  open_file.stop()
  open_text("Pasted contract", text)
}

pub action open_file(file: File) {
  restart if running

  name = Files.name(file)
  announce("Reading {name}.")
  bytes =
    await Files.read_bytes(file) else return refuse("{name} couldn’t be read. Choose it again.")
  if bytes.starts_with(zip.signature) {
    await open_word(name, bytes)
  } else if bytes.utf8() is some(text)
      and not text.starts_with("%PDF")
      and not text.starts_with(`{\rtf`) {
    open_text(name, text.trim_prefix("\u{feff}"))
  } else {
    refuse(
      "This page can’t read {name}. Save it as a Word .docx file or as UTF-8 text, with no password."
    )
  }
}

fn open_word(name: Str, archive: [u8]) {
  redline = word.read(await zip.unpack(archive, word.needs_part)) catch failure {
    return refuse(match failure {
      zip.TooLarge(_) => "{name} is too large to read here."
      Malformed(_) => "{name} is damaged, or isn’t a Word document."
    })
  }

  accept(name, redline)
}

fn open_text(name: Str, text: Str) {
  if web_page.recognizes(text) { return accept(name, web_page.read(text)) }
  redline = marked_text.read(text) catch broken {
    return refuse(
      "The mark {broken.signs} on line {broken.line} is incomplete, so a change could be missed."
    )
  }

  accept(name, redline)
}

fn accept(name: Str, redline: Redline) {
  if not redline.has_changes() {
    notes = "{tally.left_out(redline)} {tally.warning(redline)}".trim()
    return refuse("{name} has no tracked insertions or deletions. {notes}".trim())
  }

  @problem = ""
  review.open(name, redline)
  sittings.pick_up()
  @is_news_due = true
}

// The sentences that go on the end of a contract's first count, and no later one.
pub fn take_news() -> List<Text> {
  if not replace(edit @is_news_due, false) { return [] }
  (sittings.news() + [review.opened.warning]).filter(it => not it.is_empty())
}

fn refuse(reason: Str) {
  @problem = reason
  @attempts += 1
}

// Returns to the contract that was put aside, and gives up on opening another.
pub fn go_back() {
  open_file.stop()
  @problem = ""
  review.take_up()
}

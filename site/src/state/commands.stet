// One table feeds the shortcuts, the command palette and the help, so they can't disagree.
import json { Json }
import storage
import widgets/shortcuts { Command }
import ./announcer { announce }
import ./flags
import ./place
import ./review

pub table Action | letter: Str | label: Str {
  next           | "j"         | "Next result"
  previous       | "k"         | "Previous result"
  flag           | "f"         | "Flag this result, or remove its flag"
  other_half     | "v"         | "Go to the other half of a moved or retyped passage"
  what_matters   | "m"         | "Only what matters, on or off"
  amounts        | "a"         | "Only amounts"
  dates          | "d"         | "Only dates and deadlines"
  obligations    | "o"         | "Only obligations"
  terms          | "t"         | "Only defined terms"
  negations      | "n"         | "Only negations"
  only_flagged   | "l"         | "Only flagged, on or off"
  show_all       | "e"         | "Show all"
  swap           | "x"         | "Swap shown and hidden"
  count          | "c"         | "Say the count again"
  search         | "s"         | "Go to the search field"
  filters        | "g"         | "Go to the filters"
  resume         | "r"         | "Return to my place in the results"
  help           | "h"         | "Help"
}

// A screen reader in browse mode keeps single letters for itself, and dictation types them by
// accident.
pub table KeyStyle | prefix: Str? | label: Str {
  letters          | ""           | "Single letters"
  chords           | "alt+shift+" | "Alt and Shift with a letter"
  off              | none         | "Off"
}

KeyStyle is Json

pub type Overlay = help | palette

pub var overlay: Overlay? = none
var listener = shortcuts.Listener(alt_in_fields: true)

live saved_style = storage.slot("shortcuts", KeyStyle.letters)
pub live key_style = @saved_style.value
pub live all = Action.all.map(id => command(id, @key_style))
pub live available = @all.filter(it => review.is_open or it.id == :help)

fn command(id: Action, style: KeyStyle) -> Command<Action> {
  Command { id, label: id.label, keys: style.prefix.map(prefix => "{prefix}{id.letter}") else "" }
}

pub fn choose_key_style(style: KeyStyle) { @saved_style.set(style) }
pub fn show(wanted: Overlay?) { @overlay = wanted }

pub fn press(key: KeyEvent) {
  if shortcuts.keys_of(key) == some("mod+k") {
    key.prevent_default()
    show(:palette)
  } else if @listener.press(key, @available) is some(id) {
    run(id)
  }
}

pub fn run(id: Action) {
  place.hold(place.focused)
  match id {
    :next => place.next()
    :previous => place.previous()
    :flag => flags.toggle(place.focused else return announce("Go to a result first."))
    :other_half => place.cross_from(place.focused else return announce("Go to a result first."))
    :what_matters => review.toggle_what_matters()
    :amounts => review.choose_kinds([:amount])
    :dates => review.choose_kinds([:date])
    :obligations => review.choose_kinds([:obligation])
    :terms => review.choose_kinds([:definition, :term])
    :negations => review.choose_kinds([:dropped_negation, :added_negation])
    :only_flagged => review.toggle_only_flagged()
    :show_all => review.clear_filters()
    :swap => review.toggle_inverted()
    :count => announce("{review.counts} {review.reasons}")
    :search => Window.focus("search")
    :filters => Window.focus("filters")
    :resume => place.resume()
    :help => show(:help)
  }
}

import random
import test_tabs { BrowserTab, css, open_tab, wait }
import ../rules/kinds { Kind }
import ../state/commands { Action }
import ./helpers { choice, focus_of, heard, open_pasted }

with test_tabs

const lease: List<Text> = [
  `1. Price`,
  `1.1 "Rent" means {~~$9~>$12~~}{>>@Ann<<} in cash.`,
  `1.2 Payment. Cash is {--not --}{>>@Bo<<}due in {~~June~>July~~}{>>@Ann<<}.`,
  `2. Use`,
  `2.1 Paint. Bo {~~shall~>may~~}{>>@Bo<<} paint{++,++}{>>@Cy<<} and sand.`,
  `2.2 Pets. Bo{~~'~>’~~}{>>@Cy<<}s cat goes {~~prior to~>before~~}{>>@Cy<<} June.`,
  `2.3 Tax. The Rent includes tax.`,
]

table Author | written: Str {
  ann        | "Ann"
  bo         | "Bo"
  cy         | "Cy"
}

table Clause | title: Str    | words: Str {
  price      | "1 Price"     | ""
  rent       | "1.1 Rent"    | "cash"
  payment    | "1.2 Payment" | "cash june july"
  use        | "2 Use"       | ""
  paint      | "2.1 Paint"   | ""
  pets       | "2.2 Pets"    | "june"
}

// The lease's changes, worked out by hand. No clause has more than one sentence with changes.
data Known { deed: Str, author: Author, clause: Clause, article: Clause, kinds: List<Kind> }

fn known(deed: Str, author: Author, clause: Clause, kinds: List<Kind>) -> Known {
  Known {
    deed,
    author,
    clause,
    article: if clause is :rent | :payment { :price } else { :use },
    kinds,
  }
}

const all_known = [
  known("Ann changed “$9” to “$12”.", :ann, :rent, [:amount, :number, :definition]),
  known("Bo deleted “not”.", :bo, :payment, [:dropped_negation]),
  known("Ann changed “June” to “July”.", :ann, :payment, [:date]),
  known("Bo changed “shall” to “may”.", :bo, :paint, [:obligation]),
  known("Cy inserted a comma.", :cy, :paint, [:punctuation]),
  known("Cy changed a straight apostrophe to a curly apostrophe.", :cy, :pets, [:cosmetic]),
  known("Cy changed “prior to” to “before”.", :cy, :pets, [:stock_phrase]),
]

type Word = cash | june | july | zebra

// What has been asked for, kept without any of the page's code.
data Model {
  kinds: List<Kind> = [],
  authors: List<Author> = [],
  clause: Clause? = none,
  word: Word? = none,
  only_flagged: Bool = false,
  is_swapped: Bool = false,
  flags: List<Clause> = [],
}

fn Model.matches(self, it: Known) -> Bool {
  (@kinds.is_empty() or it.kinds.any(kind => @kinds.has(kind)))
    and (@authors.is_empty() or @authors.has(it.author))
    and (@clause is none or @clause == it.clause or @clause == it.article)
    and (@word.map(word => it.clause.words.contains(word.name)) else true)
    and (not @only_flagged or @flags.has(it.clause))
}

fn Model.shown(self) -> List<Known> { all_known.filter(it => @matches(it) != @is_swapped) }
fn Model.found(self) -> Int { all_known.count(it => @matches(it)) }

fn Model.counts(self) -> Text {
  "{@shown().size} shown and {7 - @shown().size} hidden, of 7 changes."
}

fn Model.option(self, clause: Clause) -> Text {
  "{clause.title} ({Model { ..self, clause }.found()})"
}

fn toggle<T: Equal + Copy + Owned>(edit list: List<T>, item: T) {
  from item

  if list.has(item) { list.retain(other => other != item) } else { list.push(item) }
}

fn Model.choose(edit self, kinds: List<Kind>) {
  @kinds = kinds
  @is_swapped = false
}

// `focused` is the result that has the focus.
fn Model.run(edit self, command: Action, focused: Clause?) {
  weighty = Kind.all.filter(it => it is not :stock_phrase | :punctuation | :cosmetic)
  is_on = not @is_swapped and Kind.all.all(it => @kinds.has(it) == weighty.has(it))
  match command {
    :what_matters => @choose(if is_on { [] } else { weighty })
    :amounts => @choose([:amount])
    :dates => @choose([:date])
    :obligations => @choose([:obligation])
    :terms => @choose([:definition, :term])
    :negations => @choose([:dropped_negation, :added_negation])
    :only_flagged => @only_flagged = not @only_flagged
    :show_all => self = Model { flags: @flags }
    :swap => @is_swapped = not @is_swapped
    :flag => if focused is some(clause) { toggle(edit @flags, clause) }
    :next | :previous | :other_half | :count | :search | :filters | :resume | :help => {}
  }
}

table Control  | label: Str               | command: Action {
  what_matters | "Only what matters"      | :what_matters
  show_all     | "Show all"               | :show_all
  only_flagged | "Only flagged sentences" | :only_flagged
  swap         | "Swap shown and hidden"  | :swap
}

type Step =
  | key(Action)
  | key_in_result(Action)
  | palette(Action)
  | control(Control)
  | kind(Kind)
  | author(Author)
  | clause(Clause?)
  | search(Word?)
  | flag(Clause)
  | flag_in_other_tab(Clause)

fn focused_result(tab: BrowserTab) -> Clause? {
  title = try tab.texts(css(".result:focus-within h3")).first()
  Clause.all.first_where(it => it.title == title)
}

// Takes the step by keyboard, and returns where the focus has to stay, unless it's meant to move.
fn take_step(step: Step, tab: BrowserTab, other: BrowserTab, edit model: Model) -> Text? {
  target: Text? = match step {
    :key(_) if focus_of(tab) is "search" | "clause" => "Show all"
    :control(it) => it.label
    :kind(kind) => choice(kind.label)
    :author(author) => choice(author.written)
    :clause(_) => css("#clause")
    :search(_) => css("#search")
    :flag(clause) if tab.is_visible("Flag {clause.title}") => "Flag {clause.title}"
    :key_in_result(_) => "Skip to results"
    else => none
  }

  if target is some(it) { tab.focus(it) }
  if step is :key_in_result(_) { tab.press("enter") }
  (focus, focused) = (focus_of(tab), focused_result(tab))
  match step {
    :key(command) | :key_in_result(command) | :palette(command) => {
      if step is :palette(_) {
        tab.press("ctrl+k")
        tab.paste(css("dialog input"), command.label)
        tab.press("enter")
      } else {
        tab.press(command.letter)
      }

      if command == :help { tab.press("escape") }
      model.run(command, focused)
      if command is :next | :previous | :search | :filters | :resume { return none }
    }
    :control(it) => model.run(it.command, focused)
    :kind(kind) => toggle(edit model.kinds, kind)
    :author(author) => toggle(edit model.authors, author)
    :clause(clause) => {
      tab.type(css("#clause"), clause.map(it => model.option(it)) else "Every clause")
      model.clause = clause
    }
    :search(word) => {
      tab.type(css("#search"), word?.name else "")
      model.word = word
    }
    :flag(clause) => if target is not none { toggle(edit model.flags, clause) }
    :flag_in_other_tab(clause) => {
      other.press_in("Flag {clause.title}", "space")
      toggle(edit model.flags, clause)
    }
  }

  if target is not none and step is :control(_) | :kind(_) | :author(_) | :flag(_) {
    tab.press("space")
  }

  focus
}

fn expect_page_to_match(tab: BrowserTab, model: Model) {
  expect tab.texts(css(".counts")) == [model.counts()]
  expect tab.texts(css(".deed")) == model.shown().map(it => Text(it.deed))
  kinds = Kind.all.map(kind => "{kind.label} {Model { ..model, kinds: [kind] }.found()}")
  authors = Author.all.map(it => "{it.written} {Model { ..model, authors: [it] }.found()}")
  expect tab.texts(css(".choice")) == kinds + authors
  expect tab.texts(css("#clause option"))[1..] == Clause.all.map(it => model.option(it))
}

fn paste_known_lease() -> BrowserTab {
  tab = open_tab("/")
  tab.paste(css("textarea"), lease.join("\n"))
  tab.press_in("Find its changes", "enter")
  wait(1s)
  tab
}

// Returns whether the count changed.
fn check_step(step: Step, tab: BrowserTab, other: BrowserTab, edit model: Model) -> Bool {
  earlier = model.counts()
  focus = take_step(step, tab, other, edit model)
  said = heard(tab)
  if model.counts() != earlier { expect said.starts_with(model.counts()) }
  expect focus_of(tab) != "nothing"
  if focus is some(it) { expect focus_of(tab) == it }
  expect_page_to_match(tab, model)
  model.counts() != earlier
}

fn every_step() -> List<Step> {
  var steps: List<Step> = [:clause(none), :search(none)]
  for it in Action.all { steps.extend([:key(it), :key_in_result(it), :palette(it)]) }
  for it in Control.all { steps.push(:control(it)) }
  for it in Kind.all { steps.push(:kind(it)) }
  for it in Author.all { steps.push(:author(it)) }
  for it in Word.all { steps.push(:search(it)) }
  for it in Clause.all {
    steps.push(:clause(it))
    if it is not :price | :use { steps.extend([:flag(it), :flag_in_other_tab(it)]) }
  }

  steps
}

// A run takes too long for Stet to draw hundreds, so each one shuffles all the steps there are.
test "after each step the counts are right, a new one is announced, and the focus stays" {
  set_time_limit(300s)
  var steps = every_step(), dice = random.new(each(1, 2, 3))
  dice.shuffle(edit steps)
  (other, tab) = (paste_known_lease(), paste_known_lease())
  var model = Model {}, new_counts = 0
  for step in steps {
    if check_step(step, tab, other, edit model) { new_counts += 1 }

    // Otherwise the filters pile up, and most steps would leave the count at 0.
    if model.found() == 0 and dice.below(3) > 0 {
      _ = check_step(:key(:show_all), tab, other, edit model)
    }
  }

  expect new_counts >= 30
}

test "a result keeps the focus when another tab takes its flag away" {
  set_time_limit(120s)
  (other, tab) = (paste_known_lease(), paste_known_lease())
  var model = Model {}
  steps: List<Step> = [
    :flag(:rent), :flag(:pets), :key(:only_flagged), :key(:previous), :flag_in_other_tab(:rent),
  ]
  for step in steps { _ = check_step(step, tab, other, edit model) }
  expect tab.is_focused(css("h3", text: "1.1 Rent"))
}

test "a count that comes while a dialog is open is announced once it closes" {
  set_time_limit(120s)
  tab = paste_known_lease()
  for key in ["m", each("h", "ctrl+k")] { tab.press(key) }
  expect heard(tab).starts_with("7 shown")
  tab.press("escape")
  expect heard(tab).starts_with("4 shown and 3 hidden")
}

// Everything that the filters' controls show.
fn controls_of(tab: BrowserTab) -> List<Text> {
  boxes = Kind.all.map(it => choice(it.label))
    + Author.all.map(it => choice(it.written))
    + [Text(Control.only_flagged.label), Text(Control.swap.label)]
  boxes.filter(it => tab.is_checked(it)) + [tab.value(css("#clause")), tab.value(css("#search"))]
}

test "after any step, the contract opens again with the same filters and place" {
  set_time_limit(300s)
  var steps = every_step().filter(it => it is not :flag_in_other_tab(_) | :palette(_))
  var dice = random.new(4), model = Model {}, last_focused: Clause? = none
  dice.shuffle(edit steps)
  tab = paste_known_lease()
  for step in steps {
    // These skip to the nearest result first, and then take the focus away from it.
    if step is :key_in_result(:search | :filters) {
      shown = model.shown().map(it => it.clause)
      from_here = shown.first_where(it => Int(it) >= Int(last_focused else :price))
      last_focused = from_here else shown.last() else last_focused
    }

    _ = take_step(step, tab, tab, edit model)
    last_focused = focused_result(tab) else last_focused
    controls = controls_of(tab)
    for button in ["Open another", "Find its changes"] { tab.press_in(button, "enter") }
    said = heard(tab)
    expect said.starts_with(model.counts())
    expect said.cut_text("Your place is ").1 == last_focused.map(it => "{it.title}.")
    expect controls_of(tab) == controls
    expect tab.texts(css(".deed")) == model.shown().map(it => Text(it.deed))
    if model.found() == 0 and dice.below(3) > 0 {
      _ = take_step(:key(:show_all), tab, tab, edit model)
    }
  }
}

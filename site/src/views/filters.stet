// No control here is ever removed or disabled by a filter, since that would take the focus away.
import icons { Icon }
import widgets/shortcuts
import ../rules/kinds { Kind }
import ../rules/narrowing { Filter }
import ../state/place
import ../state/review

fn count(choice: narrowing.Choice) -> Int {
  review.filter.count_for(choice, review.opened.contract.changes)
}

pub view Filters() {
  // In a narrow window, most of the filters are folded away so that the results are in sight.
  var is_unfolded = false

  <section class="filters" aria-labelledby="filters" on.focusin={place.hold(none)}>
    <div class="row">
      <h2 id="filters" tabindex="-1">"Filters"</h2>
      <button class="link end" on.click={place.resume()}>"Skip to results"</button>
    </div>
    <div class="row">
      <button
        class="primary"
        aria-pressed={review.shows_what_matters}
        on.click={review.toggle_what_matters()}
      >
        <Icon name={if review.shows_what_matters { icons.check } else { icons.list_filter }}/>
        "Only what matters"
      </button>
      <button on.click={review.clear_filters()}>"Show all"</button>
    </div>
    <label>
      "Words in the sentence"
      <input
        id="search"
        type="search"
        autocomplete="off"
        value={review.search}
        on.input={review.search_for(value)}
      />
    </label>
    <button class="unfold" aria-expanded={@is_unfolded} on.click={@is_unfolded = not @is_unfolded}>
      <Icon name={if @is_unfolded { icons.chevron_up } else { icons.chevron_down }}/>
      "Kind, author and clause"
    </button>
    <div class="fold" class.unfolded={@is_unfolded}>
      <Kinds legend="Kinds that matter" are_minor={false}/>
      <Kinds legend="Minor kinds" are_minor={true}/>
      <Authors/>
      <Clauses/>
      <Switches/>
    </div>
  </section>
}

view Switches() {
  <label>
    <input type="checkbox" checked={review.only_flagged} on.change={review.toggle_only_flagged()}/>
    "Only flagged sentences"
  </label>
  <label>
    <input
      type="checkbox"
      checked={review.filter.is_inverted}
      on.change={review.toggle_inverted()}
    />
    "Swap shown and hidden"
  </label>
}

view Kinds(legend: Str, are_minor: Bool) {
  <fieldset>
    <legend>{legend}</legend>
    for kind in Kind.all.filter(it => it.is_minor == are_minor) {
      <Choice
        label={kind.label}
        total={count(:kind(kind))}
        is_chosen={review.filter.kinds.has(kind)}
        on.toggle={review.toggle_kind(kind)}
      />
    }
  </fieldset>
}

view Authors() {
  <fieldset>
    <legend>"Authors"</legend>
    for author in review.opened.contract.authors() {
      <Choice
        label={author}
        total={count(:author(author))}
        is_chosen={review.filter.authors.has(author)}
        on.toggle={review.toggle_author(author)}
      />
    }
  </fieldset>
}

view Choice(label: Str, total: Int, is_chosen: Bool, on.toggle) {
  <label class="choice">
    <input type="checkbox" data-choice={label} checked={is_chosen} on.change={on.toggle()}/>
    <span>"{label} "</span>
    <span class="total">{total.with_commas()}</span>
  </label>
}

view Clauses() {
  live changed = review.opened.contract.clauses.filter(
    it => Filter { clause: it.id }.count_in(review.opened.contract.changes) > 0
  )
  live chosen = review.filter.clause.map(id => "{id}") else ""

  // Letters that are typed in the list pick a clause, so they mustn't also be shortcuts.
  fn keep_letters(key: KeyEvent) {
    if shortcuts.keys_of(key)?.size == some(1) { key.stop_propagation() }
  }

  <label>
    "Clause"
    <select
      id="clause"
      on.keydown={keep_letters(event)}
      value={@chosen}
      on.change={review.choose_clause(value.to_int())}
    >
      <option value="">"Every clause"</option>
      for clause in @changed {
        <option value="{clause.id}">"{clause.name()} ({count(:clause(clause.id))})"</option>
      }
    </select>
  </label>
}

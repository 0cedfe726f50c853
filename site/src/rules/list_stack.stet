// Keeps the lists that are open, and works out which of them the next item goes on.
import ./counts { Count, counts_of, running_labels, words_before }
import ./definitions { Scope }
import ./labels { bullet }
import ./opening_words { introduces, is_unfinished, opens_list }
import ./prose { begins_with_a_to_z, has_no_lower_case, single_spaced, with_plain_spaces }
import ./redline { Nesting }

// An item's path, such as "(a)(ii)", comes after its clause's number, or else one such as 3.1.2.
pub data Citation { number: Text? = none, path: Text = "" }

// Where a block is on one side. The sentences before `start` are a head's, and not its item's.
pub data Standing {
  citation: Citation = Citation {},
  lead_in: Text = "",
  scope: Scope = Scope(),
  start: Int = 0,
  // If it only finishes a sentence after a list, this is the sentence that does.
  only: Int? = none,
}

pub fn Standing.of_sentence(self, at: Int) -> Standing {
  if @only is none or @only == at { self } else { Standing {} }
}

// The lists that a later item could go on, outermost first. Text doesn't close them, since it may
// only be more of an item.
pub type Stack {
  open: List<OpenList> = [],
  gap: Gap = :nothing,
  opener: Text = "",
  // What the text since the last item hands on to a list.
  scope: Scope = Scope(),
  // The labels that have been in running text since the last item began.
  running: List<Count> = [],
}

// What has come since the last item.
type Gap = nothing | introduction | text

data OpenList {
  // It gets one with its first item, and another if a new sentence opens the rest of it.
  id: Int? = none,
  is_inner: Bool,
  // The text that introduced it, apart from any item that it's under.
  opener: Text,
  // What the text above it handed on.
  scope: Scope,
  // The labels that were in running text just above it.
  running: List<Count>,
  latest: Item,
}

// `words` is the item's last sentence, and `scope` is what it hands on to an inner list.
data Item { label: Text, count: Count, nesting: Nesting?, words: Text, scope: Scope }

pub fn Stack.new() -> Stack { Stack {} }

// The lists that the last item is in, outermost first.
fn Stack.lists(self) -> [OpenList] {
  @open[@open.find_last_where(list => not list.is_inner) else 0..]
}

// The definitions that the last item is under.
fn Stack.scope_above(self) -> Scope {
  var scope = Scope()
  lists = @lists()
  for at, list in lists {
    scope.add(list.scope)
    if at + 1 < lists.size { scope.add(list.latest.scope) }
  }

  scope
}

// The same, if nothing has come since that item.
pub fn Stack.scope_just_above(self) -> Scope {
  if @gap == :nothing { @scope_above() } else { Scope() }
}

// The ids of the lists that the last item is in. One that has none yet takes the next.
pub fn Stack.list_ids(edit self, edit next_id: Int) -> List<Int> {
  for edit list in @open {
    if list.id is not none { continue }
    list.id = next_id
    next_id += 1
  }

  @lists().filter_map(it => it.id)
}

pub fn Stack.standing(self) -> Standing {
  lists = @lists()
  parts = lists.flat_map(list => [list.opener, list.latest.words])
  var citation = Citation {}
  for list in lists { citation.add(list.latest) }
  lead_in = single_spaced(parts[..parts.size - 1].join(" "))
  Standing { citation, lead_in, scope: @scope_above() }
}

// Nothing shows which list the rest of the last item's sentence belongs to, so it's given to the
// outermost that has opening words. This returns those, and what they hand on.
pub fn Stack.outermost_opening(self) -> (Text, Scope)? {
  lists = @lists()
  for at, list in lists {
    if not list.opener.is_empty() { return (single_spaced(list.opener), list.scope) }
    if at + 1 < lists.size and opens_list(list.latest.words, true) {
      return (single_spaced(list.latest.words), list.latest.scope)
    }
  }

  none
}

fn Citation.add(edit self, item: Item) {
  match item.count.style {
    :dotted(_) => self = Citation { number: Text(item.label.trim_suffix(".")) }
    // As it's written, item 2. of clause 3.1 would be taken for clause 3.12.
    :digits if item.count.has_period => @path.add("({item.count.ordinal})")
    else => if item.label != bullet { @path.add(item.label) }
  }
}

// Reads a head as if its item began a paragraph. The head needs no lead-in, being whole already.
pub fn Stack.add_run_in(
  edit self,
  labels: [Text],
  sentences: [Text],
  first: Int,
  scope: Scope,
) -> Standing? {
  label = labels[0]
  all = sentences.map(it => " {single_spaced(with_plain_spaces(it))} ")
  start = all.find_where(it => it.contains(" {label} ")) else return none
  (caption, rest) = all[start].cut_text(" {label} ")
  if not caption.is_blank() {
    @add_text(caption.trim(), true, scope.ending_in(caption, first + start))
  }

  words = all[start + 1..].last_where(it => not it.is_blank()) else "{label} {rest else ""}"
  @add_item(label, none, words.trim(), scope)
  @add_inner(labels[1..])
  Standing { citation: Citation { path: labels.join("") }, start }
}

pub fn Stack.add_text(edit self, words: Str, may_be_caption: Bool, scope: Scope) {
  if introduces(words) {
    @gap = :introduction
    @opener = words
    @scope = scope
  } else if not has_no_lower_case(words) {
    // A line in capitals, or a page number, is passed over.
    @gap = :text
    @opener = if is_unfinished(words, may_be_caption) { words } else { "" }
    @scope = scope
  }
}

// `outside` is the stack as it was when the table began.
pub fn Stack.add_cell_text(edit self, words: Str, scope: Scope, outside: Stack) {
  if introduces(words) or @open == outside.open {
    self = outside
    if introduces(words) { @opener.add(" {words}") }
  } else {
    @gap = :text
  }

  @scope.add(scope)
}

pub fn Stack.add_running_labels(edit self, texts: [Text]) { @running += running_labels(texts) }

// Words that introduced a table don't introduce an item that resumes after it.
pub fn Stack.pass_table(edit self) {
  if @gap == :introduction { @gap = :text }
}

// A head that's only on the other side starts no clause on this one, but still parts two lists.
pub fn Stack.pass_absent_head(edit self) {
  if @gap == :nothing { @gap = :text }
}

// A label can have a cell or a line to itself, but "(1)" alone is likelier to be a figure.
pub fn Stack.add_to_bare_label(edit self, words: Str, scope: Scope) -> Bool {
  if @open.is_empty() or @gap != :nothing { return false }
  edit item = @open[@open.size - 1].latest
  if item.words != item.label or item.count.style == :digits { return false }
  item.words.add(" {words}")
  item.scope.add_words_beside_label(scope)
  true
}

pub fn Stack.add_item(edit self, label: Str, nesting: Nesting?, words: Str, scope: Scope) {
  counts = counts_of(label)
  found = @list_for(counts, nesting)
  @put(Item { label, count: found?.1 else counts[0], nesting, words, scope }, found?.0)
}

// A path such as (a)(ii) says just which lists its item is in.
pub fn Stack.add_path(edit self, path: [Text], words: Str, scope: Scope) {
  var at = @open.size - @lists().size, shared = 0
  while shared < path.size - 1 and @open.get(at)?.latest.label == some(path[shared]) {
    at += 1
    shared += 1
  }

  if shared > 0 and @gap == :text { @gap = :nothing }
  (label, counts) = (path[shared], counts_of(path[shared]))
  count =
    counts.first_where(it => some(it.style) == @open.get(at)?.latest.count.style) else counts[0]
  @put(Item { label, count, nesting: none, words, scope }, if at < @open.size { at } else { none })
  @add_inner(path[shared + 1..])
}

// Puts the item on an open list, or else starts a list with it.
fn Stack.put(edit self, take item: Item, list: Int?) {
  if list is some(at) {
    @open.truncate(at + 1)
    @open[at].latest = item
    if @gap == :introduction {
      @open[at].opener = @opener
      @open[at].scope = @scope
      if not begins_with_a_to_z(@opener) { @open[at].id = none }
    }
  } else {
    @start_list(item)
  }

  self = Stack { open: replace(edit @open, []) }
}

// Each label begins a list inside the last item, and takes over that item's words.
pub fn Stack.add_inner(edit self, labels: [Text]) {
  for label in labels {
    edit outer = @open[@open.size - 1].latest
    (words, scope) = (replace(edit outer.words, ""), replace(edit outer.scope, Scope()))
    @start_list(Item { label, count: counts_of(label)[0], nesting: none, words, scope })
  }
}

pub fn Stack.would_start_afresh(self, label: Str, nesting: Nesting?) -> Bool {
  @gap == :text
    and @opener.is_empty()
    and not @is_item_introducing()
    and @list_for(counts_of(label), nesting) is none
}

// Finds the open list that an item goes on, and how that list would count it.
fn Stack.list_for(self, counts: [Count], nesting: Nesting?) -> (Int, Count)? {
  if nesting is not none {
    for at, list in reverse @open {
      if list.latest.nesting != nesting { continue }
      return (at, counts.first_where(it => it.style == list.latest.count.style) else continue)
    }
  }

  likeliest = counts[0]
  if likeliest.style == :unordered and @gap != :nothing { return none }
  if likeliest.style is :dotted(_) {
    return (try @open.find_where(list => list.latest.count.style == likeliest.style), likeliest)
  }

  if likeliest.ordinal == 1 and (@gap == :introduction or @is_item_introducing()) { return none }
  for at, list in reverse @open {
    next = Count { ..list.latest.count, ordinal: list.latest.count.ordinal + 1 }
    if may_be_level(list.latest.nesting, nesting) and counts.has(next) { return (at, next) }
  }

  // A label may have been skipped.
  if likeliest.ordinal == 1 { return none }
  at = try @open.find_last_where(list => {
    may_be_level(list.latest.nesting, nesting) and list.latest.count.style == likeliest.style
  })

  (at, likeliest)
}

fn Stack.start_list(edit self, take item: Item) {
  // A (c) that takes up from "(a) ... (b) ..." in running text is beside them, and so not under the
  // list that came between.
  previous = Count { ..item.count, ordinal: item.count.ordinal - 1 }
  if @opener.is_empty()
      and not @is_item_introducing()
      and not @running.has(previous)
      and @open.find_last_where(list => list.running.has(previous)) is some(at) {
    @open.truncate(at + 1)
    if @open[at].opener.is_empty() and @open[at].is_inner and at > 0 {
      @open[at - 1].latest.words = words_before(item.count.style, @open[at - 1].latest.words)
    }

    @open[at].opener = words_before(item.count.style, @open[at].opener)
    @open[at].latest = item
    return
  }

  if @open.find_where(list => is_within(list.latest.nesting, item.nesting)) is some(deeper) {
    @open.truncate(deeper)
  }

  is_inner = @gap == :nothing
    or is_within(item.nesting, @open.last()?.latest.nesting)
    or (@opener.is_empty() and @is_item_introducing())

  // A list that stands by itself ends any earlier one in its style.
  alike = @open.find_where(list => list.latest.count.style == item.count.style)
  if not is_inner and alike is some(at) { @open.truncate(at) }
  @open.push(OpenList { is_inner, opener: @opener, scope: @scope, running: @running, latest: item })
}

fn Stack.is_item_introducing(self) -> Bool {
  @open.last() is some(list) and introduces(list.latest.words)
}

fn may_be_level(one: Nesting?, other: Nesting?) -> Bool {
  one is none or other is none or one?.depth == other?.depth
}

fn is_within(inner: Nesting?, outer: Nesting?) -> Bool {
  inner is some(low) and outer is some(high) and low.list == high.list and low.depth > high.depth
}

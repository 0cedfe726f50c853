// Works out which lists an item is in, and so what it's cited as and what's read before it.
import unicode
import ./blocks { Block, Start }
import ./counts { Count, counts_of, running_labels, words_before }
import ./definitions { ListedItem, Scope }
import ./labels { bullet }
import ./opening_words { introduces, is_unfinished, opens_list }
import ./prose {
  begins_in_any_lower_case, begins_with_a_to_z, has_no_lower_case, single_spaced, trimmed,
  with_plain_spaces,
}
import ./redline { Nesting, Paragraph, Piece, Side, is_deleted, text_of }
import ./sentences { ends_in_stop }
import ./terms { closing_of }

// The words that open each list above an item, outermost first.
pub data LeadIn { before: Text = "", after: Text = "" }

pub fn LeadIn.on(self, side: Side) -> Str {
  if side == :before { @before } else { @after }
}

// An item's path, such as "(a)(ii)", comes after its clause's number, or else one such as 3.1.2.
pub data Citation { number: Text? = none, path: Text = "" }

// Outside a list, a sentence has no citation or lead-in, and only its paragraph's scope.
pub data Position { citation: Citation, lead_in: LeadIn, scope: Scope }

// Each side is followed by itself, since a change can add or delete the words that open a list.
pub type Lists { before: Trail = Trail {}, after: Trail = Trail {} }

pub fn Lists.new() -> Lists { Lists {} }

// Takes the contract's next block, along with the sentences that it's cut into, and places each.
// `first` is the id of the first, and `scopes` has what each gets from its paragraph.
pub fn Lists.add(
  edit self,
  block: Block,
  sentences: [List<Piece>],
  first: Int,
  scopes: [Scope],
) -> List<Position> {
  block_before = @before.add(block, Version(sentences, first, scopes, :before))
  block_after = @after.add(block, Version(sentences, first, scopes, :after))
  is_block_deleted = is_deleted(block.paragraph.pieces)
  List.filled_by(sentences.size, at => {
    (before, after) = (block_before.of_sentence(at), block_after.of_sentence(at))
    lead_in = LeadIn { before: before.lead_in, after: after.lead_in }

    // A head can lose its item and keep its caption.
    is_gone = is_block_deleted or (block.role == :head and is_deleted(sentences[at]))
    cited = if is_gone { before } else { after }
    citation = if at < cited.start { Citation {} } else { cited.citation }
    Position { citation, lead_in, scope: scopes[at].within_lists(before.scope, after.scope) }
  })
}

// Each item that has been added on that side.
pub fn Lists.items(self, side: Side) -> [ListedItem] {
  if side == :before { @before.items } else { @after.items }
}

// Where a block is on one side. The sentences before `start` are a head's, and not its item's.
data Standing {
  citation: Citation = Citation {},
  lead_in: Text = "",
  scope: Scope = Scope(),
  start: Int = 0,
  // If it only finishes a sentence after a list, this is the sentence that does.
  only: Int? = none,
}

fn Standing.of_sentence(self, at: Int) -> Standing {
  if @only is none or @only == at { self } else { Standing {} }
}

// A block's sentences as one side has them.
data Version {
  side: Side,
  // The text of each, which is blank if it's only on the other side.
  sentences: List<Text>,
  // Those that aren't empty, trimmed.
  texts: List<Text>,
  // The id of the first sentence, and of the last that has words.
  first: Int,
  last: Int,
  // What it hands on to a list under it, if it's an item.
  scope: Scope,
}

fn Version.new(all: [List<Piece>], first: Int, scopes: [Scope], side: Side) -> Version {
  sentences = all.map(it => text_of(it, side))
  texts = trimmed(sentences)
  last = first + (sentences.find_last_where(it => not it.is_blank()) else 0)
  scope = texts.last().map(words => scopes[scopes.size - 1].ending_in(words, last)) else Scope()
  Version { side, sentences, texts, first, last, scope }
}

// Its last sentence, which is all of it that a later item is read with.
fn Version.words(self) -> Str { @texts[@texts.size - 1] }

// A sentence that its list has left unfinished, and where the last item was.
data Unfinished { lead_in: Text, scope: Scope, tables: List<Int>, is_boxed: Bool }

// The lists so far on one side.
type Trail {
  stack: Stack = Stack(),
  // The tables that lay out the clause. Any other has lists of its own.
  layout: List<Int> = [],
  // In one of those others, this keeps the clause's lists until it ends.
  outside: Stack? = none,
  // The last words on this side have no break after them, since that's on the other side.
  is_mid_line: Bool = false,
  unfinished: Unfinished? = none,
  items: List<ListedItem> = [],
  lists_begun: Int = 0,
}

fn Trail.add(edit self, block: Block, version: Version) -> Standing {
  if block.role == :contents { return Standing {} }
  @follow_tables(block)
  label = @label_of(block, version.side)
  @follow_breaks(block.paragraph, version.side)

  // A head with no words on either side stands for the last line of the paragraph above.
  is_absent = version.texts.is_empty()
  if block.role == :head and (not is_absent or version.sentences.is_empty()) { @begin_clause() }
  if is_absent { return @pass_over(block, label) }

  placed = @place(block, label, version)
  @stack.add_running_labels(version.texts)
  item = placed else return @finish_sentence(block.paragraph, version)
  @remember(item, block.paragraph, version)
  item
}

fn Trail.follow_tables(edit self, block: Block) {
  if block.role == :head { @layout = block.paragraph.tables }
  if block.paragraph.tables.any(id => not @layout.has(id)) {
    if @outside is none { @outside = @stack }
  } else if @outside.take() is some(outside) {
    @stack = outside
    @stack.pass_table()
  }
}

// Returns none if it's no item, and "" for one that has only a level, as an HTML item has.
fn Trail.label_of(self, block: Block, side: Side) -> Text? {
  // Words that a change has made into an item went on from its opening words before that too.
  own = block.start(side).item
  label = if @is_mid_line and own.is_empty() { block.start(:after).item } else { own }
  has_level = block.role != :head and block.paragraph.nesting is not none
  if has_level or not label.is_empty() { label } else { none }
}

fn Trail.follow_breaks(edit self, paragraph: Paragraph, side: Side) {
  written = text_of(paragraph.pieces + paragraph.breaks(), side)
  if not written.is_empty() { @is_mid_line = not written.ends_with("\n") }
}

fn Trail.begin_clause(edit self) {
  @stack = Stack()
  @unfinished = none
}

// What isn't on this side is left out of its lists, though it's told where it would stand.
fn Trail.pass_over(edit self, block: Block, label: Text?) -> Standing {
  if block.role == :head { @stack.pass_absent_head() }
  item_label = label else return Standing {}
  var trial = copy @stack
  trial.add_item(item_label, block.paragraph.nesting, "", Scope())
  Standing { ..trial.standing(), scope: Scope() }
}

// Adds the block to the lists, and returns where it stands if it's an item or has one run in.
fn Trail.place(edit self, block: Block, label: Text?, version: Version) -> Standing? {
  start = block.start(version.side)
  if not start.run_in.is_empty() {
    return @stack.add_run_in(start.run_in, version.sentences, version.first, version.scope)
  }

  if label is some(it) {
    @add_item(it, start, block.paragraph.nesting, version)
  } else if not @stack.add_to_bare_label(version.words(), version.scope) {
    @add_text(version, block.role == :head and version.texts.size == 1)
    return none
  }

  @stack.standing()
}

fn Trail.add_item(edit self, label: Str, start: Start, nesting: Nesting?, version: Version) {
  // A list that starts afresh in a table is still under whatever the table is under.
  if @outside is some(outside) and @stack.would_start_afresh(label, nesting) { @stack = outside }
  if start.path.is_empty() {
    @stack.add_item(label, nesting, version.words(), version.scope)
  } else {
    @stack.add_path(start.path, version.words(), version.scope)
  }

  @stack.add_inner(start.inner)
}

fn Trail.add_text(edit self, version: Version, may_be_caption: Bool) {
  words = version.words()
  opens = opens_list(closing_of(words)?.rest else words, may_be_caption)
  scope =
    definitions.handed_on_by_text(version.scope, @stack.scope_just_above(), version.texts, opens)
  if @outside is some(outside) {
    @stack.add_cell_text(words, scope, outside)
  } else {
    @stack.add_text(words, may_be_caption, scope)
  }
}

// Keeps what later paragraphs may need of an item: its sentence to finish, or its list to name.
fn Trail.remember(edit self, item: Standing, paragraph: Paragraph, version: Version) {
  @unfinished = none
  if not ends_in_stop(version.words()) and @stack.outermost_opening() is some((lead_in, scope)) {
    @unfinished = Unfinished {
      lead_in,
      scope,
      tables: paragraph.tables,
      is_boxed: paragraph.is_boxed,
    }
  }

  ids = List.filled_by(version.sentences.size - item.start, at => version.first + item.start + at)
  lists = @stack.list_ids(edit @lists_begun)
  @items.push(ListedItem(ids, lists, version.words(), version.last))
}

// Takes a paragraph that's no item. If it goes on in lower case from an unfinished one, its first
// sentence gets the list's opening words.
fn Trail.finish_sentence(edit self, paragraph: Paragraph, version: Version) -> Standing {
  Unfinished { lead_in, scope, tables, is_boxed } = copy @unfinished else return Standing {}
  text = text_of(paragraph.pieces, version.side)

  // A text box, a table, a line in capitals or a page number is passed over.
  is_apart = paragraph.is_boxed != is_boxed or paragraph.tables.any(id => not tables.has(id))
  if is_apart or has_no_lower_case(text) { return Standing {} }
  goes_on = begins_in_any_lower_case(unicode.trim(text))
  if not goes_on or version.texts.size > 1 or ends_in_stop(text) { @unfinished = none }
  if not goes_on { return Standing {} }
  Standing { lead_in, scope, only: version.sentences.find_where(it => not it.is_blank()) }
}

// The lists that a later item could go on, outermost first. Text doesn't close them, since it may
// only be more of an item.
pub type Stack {
  open: List<OpenList> = [],
  gap: Gap = :nothing,
  opener: Text = "",
  // What the text since the last item hands on to a list.
  scope: Scope = Scope(),
  // The labels that have been in running text since the last item began.
  running: List<Count> = [],
}

// What has come since the last item.
type Gap = nothing | introduction | text

data OpenList {
  // It gets one with its first item, and another if a new sentence opens the rest of it.
  id: Int? = none,
  is_inner: Bool,
  // The text that introduced it, apart from any item that it's under.
  opener: Text,
  // What the text above it handed on.
  scope: Scope,
  // The labels that were in running text just above it.
  running: List<Count>,
  latest: Item,
}

// `words` is the item's last sentence, and `scope` is what it hands on to an inner list.
data Item { label: Text, count: Count, nesting: Nesting?, words: Text, scope: Scope }

pub fn Stack.new() -> Stack { Stack {} }

// The lists that the last item is in, outermost first.
fn Stack.lists(self) -> [OpenList] {
  @open[@open.find_last_where(list => not list.is_inner) else 0..]
}

// The definitions that the last item is under.
fn Stack.scope_above(self) -> Scope {
  var scope = Scope()
  lists = @lists()
  for at, list in lists {
    scope.add(list.scope)
    if at + 1 < lists.size { scope.add(list.latest.scope) }
  }

  scope
}

// The same, if nothing has come since that item.
fn Stack.scope_just_above(self) -> Scope {
  if @gap == :nothing { @scope_above() } else { Scope() }
}

// The ids of the lists that the last item is in. One that has none yet takes the next.
fn Stack.list_ids(edit self, edit next_id: Int) -> List<Int> {
  for edit list in @open {
    if list.id is not none { continue }
    list.id = next_id
    next_id += 1
  }

  @lists().filter_map(it => it.id)
}

fn Stack.standing(self) -> Standing {
  lists = @lists()
  parts = lists.flat_map(list => [list.opener, list.latest.words])
  var citation = Citation {}
  for list in lists { citation.add(list.latest) }
  lead_in = single_spaced(parts[..parts.size - 1].join(" "))
  Standing { citation, lead_in, scope: @scope_above() }
}

// Nothing shows which list the rest of the last item's sentence belongs to, so it's given to the
// outermost that has opening words. This returns those, and what they hand on.
fn Stack.outermost_opening(self) -> (Text, Scope)? {
  lists = @lists()
  for at, list in lists {
    if not list.opener.is_empty() { return (single_spaced(list.opener), list.scope) }
    if at + 1 < lists.size and opens_list(list.latest.words, true) {
      return (single_spaced(list.latest.words), list.latest.scope)
    }
  }

  none
}

fn Citation.add(edit self, item: Item) {
  match item.count.style {
    :dotted(_) => self = Citation { number: Text(item.label.trim_suffix(".")) }
    // As it's written, item 2. of clause 3.1 would be taken for clause 3.12.
    :digits if item.count.has_period => @path.add("({item.count.ordinal})")
    else => if item.label != bullet { @path.add(item.label) }
  }
}

// Reads a head as if its item began a paragraph. The head needs no lead-in, being whole already.
fn Stack.add_run_in(
  edit self,
  labels: [Text],
  sentences: [Text],
  first: Int,
  scope: Scope,
) -> Standing? {
  label = labels[0]
  all = sentences.map(it => " {single_spaced(with_plain_spaces(it))} ")
  start = all.find_where(it => it.contains(" {label} ")) else return none
  (caption, rest) = all[start].cut_text(" {label} ")
  if not caption.is_blank() {
    @add_text(caption.trim(), true, scope.ending_in(caption, first + start))
  }

  words = all[start + 1..].last_where(it => not it.is_blank()) else "{label} {rest else ""}"
  @add_item(label, none, words.trim(), scope)
  @add_inner(labels[1..])
  Standing { citation: Citation { path: labels.join("") }, start }
}

fn Stack.add_text(edit self, words: Str, may_be_caption: Bool, scope: Scope) {
  if introduces(words) {
    @gap = :introduction
    @opener = words
    @scope = scope
  } else if not has_no_lower_case(words) {
    // A line in capitals, or a page number, is passed over.
    @gap = :text
    @opener = if is_unfinished(words, may_be_caption) { words } else { "" }
    @scope = scope
  }
}

// `outside` is the stack as it was when the table began.
fn Stack.add_cell_text(edit self, words: Str, scope: Scope, outside: Stack) {
  if introduces(words) or @open == outside.open {
    self = outside
    if introduces(words) { @opener.add(" {words}") }
  } else {
    @gap = :text
  }

  @scope.add(scope)
}

fn Stack.add_running_labels(edit self, texts: [Text]) { @running += running_labels(texts) }

// Words that introduced a table don't introduce an item that resumes after it.
fn Stack.pass_table(edit self) {
  if @gap == :introduction { @gap = :text }
}

// A head that's only on the other side starts no clause on this one, but still parts two lists.
fn Stack.pass_absent_head(edit self) {
  if @gap == :nothing { @gap = :text }
}

// A label can have a cell or a line to itself, but "(1)" alone is likelier to be a figure.
fn Stack.add_to_bare_label(edit self, words: Str, scope: Scope) -> Bool {
  if @open.is_empty() or @gap != :nothing { return false }
  edit item = @open[@open.size - 1].latest
  if item.words != item.label or item.count.style == :digits { return false }
  item.words.add(" {words}")
  item.scope.add_words_beside_label(scope)
  true
}

fn Stack.add_item(edit self, label: Str, nesting: Nesting?, words: Str, scope: Scope) {
  counts = counts_of(label)
  found = @list_for(counts, nesting)
  @put(Item { label, count: found?.1 else counts[0], nesting, words, scope }, found?.0)
}

// A path such as (a)(ii) says just which lists its item is in.
fn Stack.add_path(edit self, path: [Text], words: Str, scope: Scope) {
  var at = @open.size - @lists().size, shared = 0
  while shared < path.size - 1 and @open.get(at)?.latest.label == some(path[shared]) {
    at += 1
    shared += 1
  }

  if shared > 0 and @gap == :text { @gap = :nothing }
  (label, counts) = (path[shared], counts_of(path[shared]))
  count =
    counts.first_where(it => some(it.style) == @open.get(at)?.latest.count.style) else counts[0]
  @put(Item { label, count, nesting: none, words, scope }, if at < @open.size { at } else { none })
  @add_inner(path[shared + 1..])
}

// Puts the item on an open list, or else starts a list with it.
fn Stack.put(edit self, take item: Item, list: Int?) {
  if list is some(at) {
    @open.truncate(at + 1)
    @open[at].latest = item
    if @gap == :introduction {
      @open[at].opener = @opener
      @open[at].scope = @scope
      if not begins_with_a_to_z(@opener) { @open[at].id = none }
    }
  } else {
    @start_list(item)
  }

  self = Stack { open: replace(edit @open, []) }
}

// Each label begins a list inside the last item, and takes over that item's words.
fn Stack.add_inner(edit self, labels: [Text]) {
  for label in labels {
    edit outer = @open[@open.size - 1].latest
    (words, scope) = (replace(edit outer.words, ""), replace(edit outer.scope, Scope()))
    @start_list(Item { label, count: counts_of(label)[0], nesting: none, words, scope })
  }
}

fn Stack.would_start_afresh(self, label: Str, nesting: Nesting?) -> Bool {
  @gap == :text
    and @opener.is_empty()
    and not @is_item_introducing()
    and @list_for(counts_of(label), nesting) is none
}

// Finds the open list that an item goes on, and how that list would count it.
fn Stack.list_for(self, counts: [Count], nesting: Nesting?) -> (Int, Count)? {
  if nesting is not none {
    for at, list in reverse @open {
      if list.latest.nesting != nesting { continue }
      return (at, counts.first_where(it => it.style == list.latest.count.style) else continue)
    }
  }

  likeliest = counts[0]
  if likeliest.style == :unordered and @gap != :nothing { return none }
  if likeliest.style is :dotted(_) {
    return (try @open.find_where(list => list.latest.count.style == likeliest.style), likeliest)
  }

  if likeliest.ordinal == 1 and (@gap == :introduction or @is_item_introducing()) { return none }
  for at, list in reverse @open {
    next = Count { ..list.latest.count, ordinal: list.latest.count.ordinal + 1 }
    if may_be_level(list.latest.nesting, nesting) and counts.has(next) { return (at, next) }
  }

  // A label may have been skipped.
  if likeliest.ordinal == 1 { return none }
  at = try @open.find_last_where(list => {
    may_be_level(list.latest.nesting, nesting) and list.latest.count.style == likeliest.style
  })

  (at, likeliest)
}

fn Stack.start_list(edit self, take item: Item) {
  // A (c) that takes up from "(a) ... (b) ..." in running text is beside them, and so not under the
  // list that came between.
  previous = Count { ..item.count, ordinal: item.count.ordinal - 1 }
  if @opener.is_empty()
      and not @is_item_introducing()
      and not @running.has(previous)
      and @open.find_last_where(list => list.running.has(previous)) is some(at) {
    @open.truncate(at + 1)
    if @open[at].opener.is_empty() and @open[at].is_inner and at > 0 {
      @open[at - 1].latest.words = words_before(item.count.style, @open[at - 1].latest.words)
    }

    @open[at].opener = words_before(item.count.style, @open[at].opener)
    @open[at].latest = item
    return
  }

  if @open.find_where(list => is_within(list.latest.nesting, item.nesting)) is some(deeper) {
    @open.truncate(deeper)
  }

  is_inner = @gap == :nothing
    or is_within(item.nesting, @open.last()?.latest.nesting)
    or (@opener.is_empty() and @is_item_introducing())

  // A list that stands by itself ends any earlier one in its style.
  alike = @open.find_where(list => list.latest.count.style == item.count.style)
  if not is_inner and alike is some(at) { @open.truncate(at) }
  @open.push(OpenList { is_inner, opener: @opener, scope: @scope, running: @running, latest: item })
}

fn Stack.is_item_introducing(self) -> Bool {
  @open.last() is some(list) and introduces(list.latest.words)
}

fn may_be_level(one: Nesting?, other: Nesting?) -> Bool {
  one is none or other is none or one?.depth == other?.depth
}

fn is_within(inner: Nesting?, outer: Nesting?) -> Bool {
  inner is some(low) and outer is some(high) and low.list == high.list and low.depth > high.depth
}

// Works out which lists an item is in, and so what it's cited as and what's read before it.
import unicode
import ./blocks { Block, Start }
import ./definitions { ListedItem, Scope }
import ./list_stack { Citation, Stack, Standing }
import ./opening_words { opens_list }
import ./prose { begins_in_any_lower_case, has_no_lower_case, trimmed }
import ./redline { Nesting, Paragraph, Piece, Side, is_deleted, text_of }
import ./sentences { ends_in_stop }
import ./terms { closing_of }

// The words that open each list above an item, outermost first.
pub data LeadIn { before: Text = "", after: Text = "" }

pub fn LeadIn.on(self, side: Side) -> Str {
  if side == :before { @before } else { @after }
}

// Outside a list, a sentence has no citation or lead-in, and only its paragraph's scope.
pub data Position { citation: Citation, lead_in: LeadIn, scope: Scope }

// Each side is followed by itself, since a change can add or delete the words that open a list.
pub type Lists { before: Trail = Trail {}, after: Trail = Trail {} }

pub fn Lists.new() -> Lists { Lists {} }

// Takes the contract's next block, along with the sentences that it's cut into, and places each.
// `first` is the id of the first, and `scopes` has what each gets from its paragraph.
pub fn Lists.add(
  edit self,
  block: Block,
  sentences: [List<Piece>],
  first: Int,
  scopes: [Scope],
) -> List<Position> {
  block_before = @before.add(block, Version(sentences, first, scopes, :before))
  block_after = @after.add(block, Version(sentences, first, scopes, :after))
  is_block_deleted = is_deleted(block.paragraph.pieces)
  List.filled_by(sentences.size, at => {
    (before, after) = (block_before.of_sentence(at), block_after.of_sentence(at))
    lead_in = LeadIn { before: before.lead_in, after: after.lead_in }

    // A head can lose its item and keep its caption.
    is_gone = is_block_deleted or (block.role == :head and is_deleted(sentences[at]))
    cited = if is_gone { before } else { after }
    citation = if at < cited.start { Citation {} } else { cited.citation }
    Position { citation, lead_in, scope: scopes[at].within_lists(before.scope, after.scope) }
  })
}

// Each item that has been added on that side.
pub fn Lists.items(self, side: Side) -> [ListedItem] {
  if side == :before { @before.items } else { @after.items }
}

// A block's sentences as one side has them.
data Version {
  side: Side,
  // The text of each, which is blank if it's only on the other side.
  sentences: List<Text>,
  // Those that aren't empty, trimmed.
  texts: List<Text>,
  // The id of the first sentence, and of the last that has words.
  first: Int,
  last: Int,
  // What it hands on to a list under it, if it's an item.
  scope: Scope,
}

fn Version.new(all: [List<Piece>], first: Int, scopes: [Scope], side: Side) -> Version {
  sentences = all.map(it => text_of(it, side))
  texts = trimmed(sentences)
  last = first + (sentences.find_last_where(it => not it.is_blank()) else 0)
  scope = texts.last().map(words => scopes[scopes.size - 1].ending_in(words, last)) else Scope()
  Version { side, sentences, texts, first, last, scope }
}

// Its last sentence, which is all of it that a later item is read with.
fn Version.words(self) -> Str { @texts[@texts.size - 1] }

// A sentence that its list has left unfinished, and where the last item was.
data Unfinished { lead_in: Text, scope: Scope, tables: List<Int>, is_boxed: Bool }

// The lists so far on one side.
type Trail {
  stack: Stack = Stack(),
  // The tables that lay out the clause. Any other has lists of its own.
  layout: List<Int> = [],
  // In one of those others, this keeps the clause's lists until it ends.
  outside: Stack? = none,
  // The last words on this side have no break after them, since that's on the other side.
  is_mid_line: Bool = false,
  unfinished: Unfinished? = none,
  items: List<ListedItem> = [],
  lists_begun: Int = 0,
}

fn Trail.add(edit self, block: Block, version: Version) -> Standing {
  if block.role == :contents { return Standing {} }
  @follow_tables(block)
  label = @label_of(block, version.side)
  @follow_breaks(block.paragraph, version.side)

  // A head with no words on either side stands for the last line of the paragraph above.
  is_absent = version.texts.is_empty()
  if block.role == :head and (not is_absent or version.sentences.is_empty()) { @begin_clause() }
  if is_absent { return @pass_over(block, label) }

  placed = @place(block, label, version)
  @stack.add_running_labels(version.texts)
  item = placed else return @finish_sentence(block.paragraph, version)
  @remember(item, block.paragraph, version)
  item
}

fn Trail.follow_tables(edit self, block: Block) {
  if block.role == :head { @layout = block.paragraph.tables }
  if block.paragraph.tables.any(id => not @layout.has(id)) {
    if @outside is none { @outside = @stack }
  } else if @outside.take() is some(outside) {
    @stack = outside
    @stack.pass_table()
  }
}

// Returns none if it's no item, and "" for one that has only a level, as an HTML item has.
fn Trail.label_of(self, block: Block, side: Side) -> Text? {
  // Words that a change has made into an item went on from its opening words before that too.
  own = block.start(side).item
  label = if @is_mid_line and own.is_empty() { block.start(:after).item } else { own }
  has_level = block.role != :head and block.paragraph.nesting is not none
  if has_level or not label.is_empty() { label } else { none }
}

fn Trail.follow_breaks(edit self, paragraph: Paragraph, side: Side) {
  written = text_of(paragraph.pieces + paragraph.breaks(), side)
  if not written.is_empty() { @is_mid_line = not written.ends_with("\n") }
}

fn Trail.begin_clause(edit self) {
  @stack = Stack()
  @unfinished = none
}

// What isn't on this side is left out of its lists, though it's told where it would stand.
fn Trail.pass_over(edit self, block: Block, label: Text?) -> Standing {
  if block.role == :head { @stack.pass_absent_head() }
  item_label = label else return Standing {}
  var trial = copy @stack
  trial.add_item(item_label, block.paragraph.nesting, "", Scope())
  Standing { ..trial.standing(), scope: Scope() }
}

// Adds the block to the lists, and returns where it stands if it's an item or has one run in.
fn Trail.place(edit self, block: Block, label: Text?, version: Version) -> Standing? {
  start = block.start(version.side)
  if not start.run_in.is_empty() {
    return @stack.add_run_in(start.run_in, version.sentences, version.first, version.scope)
  }

  if label is some(it) {
    @add_item(it, start, block.paragraph.nesting, version)
  } else if not @stack.add_to_bare_label(version.words(), version.scope) {
    @add_text(version, block.role == :head and version.texts.size == 1)
    return none
  }

  @stack.standing()
}

fn Trail.add_item(edit self, label: Str, start: Start, nesting: Nesting?, version: Version) {
  // A list that starts afresh in a table is still under whatever the table is under.
  if @outside is some(outside) and @stack.would_start_afresh(label, nesting) { @stack = outside }
  if start.path.is_empty() {
    @stack.add_item(label, nesting, version.words(), version.scope)
  } else {
    @stack.add_path(start.path, version.words(), version.scope)
  }

  @stack.add_inner(start.inner)
}

fn Trail.add_text(edit self, version: Version, may_be_caption: Bool) {
  words = version.words()
  opens = opens_list(closing_of(words)?.rest else words, may_be_caption)
  scope =
    definitions.handed_on_by_text(version.scope, @stack.scope_just_above(), version.texts, opens)
  if @outside is some(outside) {
    @stack.add_cell_text(words, scope, outside)
  } else {
    @stack.add_text(words, may_be_caption, scope)
  }
}

// Keeps what later paragraphs may need of an item: its sentence to finish, or its list to name.
fn Trail.remember(edit self, item: Standing, paragraph: Paragraph, version: Version) {
  @unfinished = none
  if not ends_in_stop(version.words()) and @stack.outermost_opening() is some((lead_in, scope)) {
    @unfinished = Unfinished {
      lead_in,
      scope,
      tables: paragraph.tables,
      is_boxed: paragraph.is_boxed,
    }
  }

  ids = List.filled_by(version.sentences.size - item.start, at => version.first + item.start + at)
  lists = @stack.list_ids(edit @lists_begun)
  @items.push(ListedItem(ids, lists, version.words(), version.last))
}

// Takes a paragraph that's no item. If it goes on in lower case from an unfinished one, its first
// sentence gets the list's opening words.
fn Trail.finish_sentence(edit self, paragraph: Paragraph, version: Version) -> Standing {
  Unfinished { lead_in, scope, tables, is_boxed } = copy @unfinished else return Standing {}
  text = text_of(paragraph.pieces, version.side)

  // A text box, a table, a line in capitals or a page number is passed over.
  is_apart = paragraph.is_boxed != is_boxed or paragraph.tables.any(id => not tables.has(id))
  if is_apart or has_no_lower_case(text) { return Standing {} }
  goes_on = begins_in_any_lower_case(unicode.trim(text))
  if not goes_on or version.texts.size > 1 or ends_in_stop(text) { @unfinished = none }
  if not goes_on { return Standing {} }
  Standing { lead_in, scope, only: version.sentences.find_where(it => not it.is_blank()) }
}

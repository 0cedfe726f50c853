// Says which definitions each sentence is part of. Every rule for where one ends is here.
//
// A formal definition, such as “Fees” means rent, lasts to the end of its paragraph, and can go on
// into the next. A name in parentheses, such as (the “Assets”), ends with its sentence. Either one
// also takes in a list that's under it, for which the list keeps a Scope beside its opening words.
import ./blocks { Block }
import ./contract { Sentence, distinct }
import ./lists { LeadIn }
import ./prose { begins_with_a_to_z }
import ./redline { Piece, Side, text_of }
import ./terms { Definition, closing_of }

// The definitions that all of a sentence is part of. A name that covers only some words of its own
// sentence isn't among them, and goes by the span that terms.stet gives it.
pub type Scope { pub readonly formal: List<Text> = [], names: List<Name> = [] }

// `given_in` is the id of the sentence that has it in parentheses.
data Name { term: Text, given_in: Int }

pub fn Scope.new() -> Scope { Scope {} }

pub fn Scope.terms(self) -> List<Text> { @formal + @names.map(it => it.term) }

pub fn Scope.names_given_in(self, sentence: Int) -> List<Text> {
  @names.filter(it => it.given_in == sentence).map(it => it.term)
}

pub fn Scope.add(edit self, other: Scope) {
  @formal.extend(other.formal)
  @names.extend(other.names)
}

// Both sides count, so that a term that's renamed or deleted is still looked for.
pub fn found_in(sentence: [Piece]) -> List<Definition> {
  Side.all.flat_map(side => terms.definitions_in(text_of(sentence, side)))
}

pub fn formal_terms_in(sentence: [Piece]) -> List<Text> {
  found_in(sentence).filter(it => it.is_formal).map(it => it.term)
}

// From one paragraph to the next

// The formal definition that's open, as one clause is read from top to bottom.
pub type OpenDefinition { terms: List<Text> = [] }

pub fn OpenDefinition.new() -> OpenDefinition { OpenDefinition {} }

// A paragraph ends the definition, unless it has an item's label, comes after a colon, or goes on
// in lower case. It can also give the meaning of a term that stands by itself above, and then this
// returns the term, to be read with it.
pub fn OpenDefinition.begin_paragraph(
  edit self,
  block: Block,
  edit earlier: [Sentence],
) -> LeadIn? {
  follows_colon = earlier.last() is some(previous) and ends_in_colon(previous.pieces)
  if not (block.has_item_label() or follows_colon) { @terms = [] }
  edit above = earlier[try earlier.find_last_where(it => can_go_on_in(block, it))]
  term = define_by(block, edit above)
  if term is not none or block.goes_on() { @terms = above.defines.formal }
  term
}

// Returns the scope of each of the paragraph's sentences. A new definition ends the one before it.
pub fn OpenDefinition.add(edit self, sentences: [List<Piece>]) -> List<Scope> {
  var scopes = List<Scope>()
  for sentence in sentences {
    begun = formal_terms_in(sentence)
    if not begun.is_empty() { @terms = begun }
    scopes.push(Scope { formal: @terms })
  }

  scopes
}

fn ends_in_colon(sentence: [Piece]) -> Bool {
  Side.all.any(side => text_of(sentence, side).trim().ends_with(":"))
}

// A blank line or a text box can come between a sentence and the paragraph that carries it on.
fn can_go_on_in(block: Block, above: Sentence) -> Bool {
  above.is_boxed == block.paragraph.is_boxed
    and Side.all.any(side => not text_of(above.pieces, side).is_blank())
}

// If `above` is a term by itself and the block has its meaning, makes it part of that definition.
fn define_by(block: Block, edit above: Sentence) -> LeadIn? {
  own = LeadIn { before: text_of(above.pieces, :before), after: text_of(above.pieces, :after) }
  named = Side.all.flat_map(
    side => terms.explained_below(own.on(side), text_of(block.paragraph.pieces, side))
  )
  if named.is_empty() { return none }
  above.defines.formal = distinct(named + above.defines.formal)
  own
}

// Down into a list

// What some words hand to a list under them, which is the formal definition that they're in and any
// names that they end with. `sentence` is the id of theirs.
pub fn Scope.ending_in(self, words: Str, sentence: Int) -> Scope {
  Scope { formal: @formal, names: given_in(sentence, closing_of(words)?.names else []) }
}

// A paragraph that's no item hands on less. `own` is what it would as an item, and `above` is what
// the item just before it is under, if there is one.
pub fn handed_on_by_text(own: Scope, above: Scope, sentences: [Text], opens_list: Bool) -> Scope {
  // With words such as "but excludes:", the definitions above go on. A name ends with its sentence.
  var scope = if begins_with_a_to_z(sentences[0]) { copy above } else { Scope {} }
  if sentences.size > 1 { scope.names = [] }
  scope.add(own)

  // A name only reaches a list that these words open.
  if not opens_list { scope.names = [] }
  scope
}

// Words in the cell beside a label hand on only their names.
pub fn Scope.add_words_beside_label(edit self, words: Scope) { @names.extend(words.names) }

// A sentence is in its paragraph's definitions, and in those that its lists have on either side.
pub fn Scope.within_lists(self, before: Scope, after: Scope) -> Scope {
  Scope {
    formal: distinct(@formal + before.formal + after.formal),
    names: before.names + after.names,
  }
}

// Back up from a list's end

// An item on one side. `lists` has the ids of those that it's in, outermost first, and `gathering`
// has any names such as (collectively, the “Assets”) that end it.
pub type ListedItem { sentences: List<Int>, lists: List<Int>, gathering: List<Name> }

// `words` are its last sentence's, whose id is `last`.
pub fn ListedItem.new(sentences: [Int], lists: [Int], words: Str, last: Int) -> ListedItem {
  ListedItem { sentences, lists, gathering: given_in(last, closing_of(words)?.gathering else []) }
}

// Gives each such name to every item of the list that it ends. The end of an inner list can be the
// end of the lists around it too, and the name then takes in those.
pub fn gather(items: [ListedItem], edit all: [Sentence]) {
  var members = Map<Int, List<Int>>()
  for at, item in items {
    for list in item.lists { members.get_or_insert(list, []).push(at) }
  }

  for at, item in items {
    if item.gathering.is_empty() { continue }
    ended = item.lists.first_where(list => members[list].last() == some(at)) else continue
    for id in members[ended].flat_map(it => items[it].sentences) {
      all[id].defines.names.extend(item.gathering)
    }
  }
}

fn given_in(sentence: Int, names: [Text]) -> List<Name> {
  names.map(term => Name { term, given_in: sentence })
}

// Turns a redline into clauses, sentences and classified changes.
import crc
import ./blocks { Block }
import ./captions
import ./classify { Finding, Setting }
import ./comparison { Difference }
import ./definitions { OpenDefinition, Scope }
import ./describe { describe, describe_aside }
import ./flow { Flow }
import ./kinds { Kind }
import ./list_stack { Citation }
import ./lists { LeadIn, Lists }
import ./moves
import ./outline { Clause }
import ./phrases
import ./promises { changes_running_text }
import ./prose { single_spaced }
import ./redline { Aside, Edit, Piece, Redline, Side, text_of }
import ./sentences { Located, Site, Span, edits_in }
import ./terms { Definition, Glossary }
import ./tokens

pub data Sentence {
  key id: Int,
  clause: Int,
  // The id of its paragraph's first sentence.
  paragraph: Int,
  pieces: List<Piece>,
  // A paragraph's break that isn't tracked comes after it.
  ends_line: Bool,
  // A text box's words are no part of the running text around them.
  is_boxed: Bool,
  // The changes that are in or after it but not in its text, such as a picture.
  asides: List<Edit>,
  // An item in a list has its citation, and the words that open the lists above it, which make it
  // whole.
  item: Citation,
  lead_in: LeadIn,
  defines: Scope,
  // It's only the number and title of a clause, at the clause's head or in a table of contents.
  is_caption: Bool,
  // On each side, how many of its bytes come before the end of its paragraph's caption.
  caption_sizes: List<Int>,
  // The defined terms that are in it once its changes are accepted.
  uses: List<Text> = [],
}

// The sentence as it's read aloud, or "" if it doesn't exist on that side.
pub fn Sentence.whole(self, side: Side) -> Text {
  text = text_of(@pieces, side)
  if text.is_blank() { "" } else { single_spaced("{@lead_in.on(side)} {text}") }
}

pub data Change {
  key id: Int,
  sentence: Int,
  // Its position among the sentence's pieces, which an aside doesn't have.
  piece: Int?,
  clause: Int,
  // The clauses that its own is under.
  within: List<Int>,
  tracked: Edit,
  findings: List<Finding>,
  description: Text,
  // Both sides of its sentence as they're read, in the form that a search is compared with.
  searchable: Text,
  // If it stands for a passage that was moved or retyped, this is what differs in that.
  differences: List<Difference> = [],
  // The change that stands for that passage on the other side, unless this one does for both.
  other_half: Int? = none,
}

pub fn Change.has(self, kind: Kind) -> Bool { @findings.any(finding => finding.kind == kind) }

pub fn Change.is_minor(self) -> Bool { @findings.all(finding => finding.kind.is_minor) }

// The id of a clause, a sentence or a change is its position in its list.
pub type Contract {
  pub readonly clauses: List<Clause>,
  pub readonly sentences: List<Sentence>,
  pub readonly changes: List<Change>,
  pub readonly glossary: Glossary,
}
  // Every mark in a sentence is listed once, in order, with its words and its author.
  claim @changes.map(it => it.tracked) == @sentences.flat_map(marks_in)
  claim every change in @changes { is_in_place(change, @sentences, @clauses) }
  claim every change in @changes { is_safely_classed(change, @sentences) }

spec fn marks_in(sentence: Sentence) -> [Edit] { sentence.asides + edits_in(sentence.pieces) }

// A change goes by the sentence that it's in, that sentence's clause, and those over that.
spec fn is_in_place(change: Change, all: [Sentence], clauses: [Clause]) -> Bool {
  sentence = all.get(change.sentence) else return false
  clause = clauses.get(sentence.clause) else return false
  is_there = match change.piece {
    some(at) => sentence.pieces.get(at) == some(:edited(change.tracked))
    none => sentence.asides.has(change.tracked)
  }

  is_there and change.clause == sentence.clause and change.within == clause.within
}

// It has a kind. No kind is minor if it's an aside, or if it touches a digit or a negating word,
// even one in the next paragraph.
spec fn is_safely_classed(change: Change, all: [Sentence]) -> Bool {
  sentence = all.get(change.sentence) else return false
  must_matter = match change.piece {
    some(at) => 0 <= at < sentence.pieces.size and changes_running_text(all, change.sentence, at)
    none => true
  }

  change.findings.size > 0
    and if must_matter {
      every it in change.findings { not it.kind.is_minor }
    }
}

pub fn Contract.new(redline: Redline) -> Contract {
  clauses = outline.clauses_of(redline.paragraphs)
  var all = List<Sentence>(), open_lists = Lists()
  for clause in clauses { add_sentences(edit all, edit open_lists, clause) }
  for side in Side.all { definitions.gather(open_lists.items(side), edit all) }

  glossary = Glossary(
    all.flat_map(it => definitions.found_in(it.pieces).map(found => found.term) + it.defines.formal)
  )
  for edit sentence in all { sentence.find_uses(glossary) }
  changes = moves.retold(changes_of(all, clauses, glossary), all, clauses, glossary)
  Contract { changes, clauses, sentences: all, glossary }
}

fn add_sentences(edit all: List<Sentence>, edit open_lists: Lists, clause: Clause) {
  var definition = OpenDefinition()
  for block in clause.blocks {
    parts = sentences.split(block.paragraph.pieces)
    term_above = definition.begin_paragraph(block, edit all)
    positions = open_lists.add(block, parts, all.size, definition.add(parts))
    asides = asides_by_sentence(block.paragraph.asides, parts)
    var caption_sizes = Side.all.map(side => block.caption_size(side))
    for at, pieces in parts {
      breaks = if at == parts.size - 1 { block.paragraph.breaks() } else { [] }
      is_first = all.last()?.clause != some(clause.id)
      is_caption = block.role is :contents | :title or (is_first and is_title(pieces, clause))
      all.push(Sentence {
        id: all.size,
        clause: clause.id,
        paragraph: all.size - at,
        pieces: with_breaks(pieces, breaks),
        ends_line: breaks.last() is some(:kept(_)),
        is_boxed: block.paragraph.is_boxed,
        asides: asides[at],
        item: positions[at].citation,
        lead_in: if at == 0 and term_above is some(it) { it } else { positions[at].lead_in },
        defines: positions[at].scope,
        is_caption,
        caption_sizes,
      })

      for side in Side.all { caption_sizes[Int(side)] -= text_of(pieces, side).size }
    }
  }
}

// A tracked break is read with the sentence that it comes after.
fn with_breaks(pieces: [Piece], breaks: [Piece]) -> List<Piece> {
  var sentence = redline.Paragraph { pieces }
  last = breaks.find_last_where(piece => piece is :edited(_)) else -1
  for piece in breaks[..last + 1] { sentence.add(piece) }
  sentence.pieces
}

// One that's between two sentences goes with the first, as a footnote's mark does.
fn asides_by_sentence(asides: [Aside], parts: [List<Piece>]) -> List<List<Edit>> {
  var dealt = List.filled(parts.size, List<Edit>()), at = 0, passed = 0
  for aside in asides {
    while at + 1 < parts.size and aside.offset > passed + redline.length(parts[at]) {
      passed += redline.length(parts[at])
      at += 1
    }

    dealt[at].push(aside.tracked)
  }

  dealt
}

// A clause that's named by the term that it defines has no caption.
fn is_title(sentence: [Piece], clause: Clause) -> Bool {
  captions.is_only_caption(clause.title)
    and text_of(sentence, :after).trim().trim_suffix(".").ends_with(clause.title)
    and definitions.formal_terms_in(sentence).is_empty()
}

fn Sentence.find_uses(edit self, glossary: Glossary) {
  if @is_caption { return }
  words = tokens.split(text_of(@pieces, :after).replace("\n", " "))
  @uses = glossary.uses_in(words).map(it => it.term)
}

fn changes_of(all: [Sentence], clauses: [Clause], glossary: Glossary) -> List<Change> {
  claim result.map(it => it.tracked) == all.flat_map(marks_in)
  claim every change in result { is_in_place(change, all, clauses) }
  claim every change in result { is_safely_classed(change, all) }

  (body, boxes) = (Flow(all, false), Flow(all, true))
  var changes = List<Change>()
  for id in 0..all.size {
    changes.append(changed_asides(all, id, clauses, changes.size))
    flow = if all[id].is_boxed { boxes } else { body }
    changes.append(changed_pieces(flow, id, clauses, glossary, changes.size))
  }

  changes
}

// These two list one sentence's changes, and number them from `first_id`.
fn changed_asides(all: [Sentence], id: Int, clauses: [Clause], first_id: Int) -> List<Change> {
  require 0 <= id < all.size
  claim result.map(it => it.tracked) == all[id].asides
  claim every it in result { is_in_place(it, all, clauses) and is_safely_classed(it, all) }

  sentence = all[id]
  var changes = List<Change>()
  for tracked in sentence.asides {
    changes.push(Change {
      id: first_id + changes.size,
      sentence: id,
      piece: none,
      clause: sentence.clause,
      within: clauses[sentence.clause].within,
      tracked,
      description: describe_aside(tracked),
      findings: [Finding { kind: :other }],
      searchable: sentence.searchable(),
    })
  }

  changes
}

fn changed_pieces(
  flow: Flow,
  id: Int,
  clauses: [Clause],
  glossary: Glossary,
  first_id: Int,
) -> List<Change> {
  require 0 <= id < flow.sentences.size and flow.sentences[id].is_boxed == flow.is_boxed
  claim result.map(it => it.tracked) == edits_in(flow.sentences[id].pieces)
  claim every it in result { is_in_place(it, flow.sentences, clauses) }
  claim every it in result { is_safely_classed(it, flow.sentences) }

  sentence = flow.sentences[id]
  located = sentences.sites(sentence.pieces)
  if located.is_empty() { return [] }
  is_under_duty = Side.all.any(side => sentence.is_under_duty(side))
  (before, after) =
    (Gist(text_of(sentence.pieces, :before)), Gist(text_of(sentence.pieces, :after)))
  searchable = sentence.searchable()
  var changes = List<Change>()
  for Located { piece, tracked, site } in located {
    // Words that were inserted and then deleted are on neither side.
    is_withdrawn = tracked.proposed_by is not none
    withdrawn = if is_withdrawn { "\n{search_form(site.before.sentence)}" } else { "" }
    earlier = if is_withdrawn { Gist(site.before.sentence) } else { copy before }
    named = earlier.terms_at(site.before.span)
      + after.terms_at(site.after.span)
      + sentence.defines.terms()
    setting = Setting {
      defines: distinct(named.map(term => glossary.name_of(term))),
      is_under_duty,
      binds_before: earlier.is_binding,
      binds_after: after.is_binding,
      is_in_caption: sentence.is_in_caption(site),
      guarded_site: flow.guarded_site(id, piece),
    }

    near = site.close_up()
    findings = classify.classify(near, glossary, setting)
    changes.push(Change {
      id: first_id + changes.size,
      sentence: id,
      piece,
      clause: sentence.clause,
      within: clauses[sentence.clause].within,
      tracked,
      description: describe(tracked, near, setting.guarded_site, findings),
      findings,
      searchable: "{searchable}{withdrawn}",
    })
  }

  changes
}

pub fn Sentence.is_under_duty(self, side: Side) -> Bool {
  phrases.is_binding(tokens.split(@lead_in.on(side)))
}

fn Sentence.is_in_caption(self, site: Site) -> Bool {
  site.before.span.end <= @caption_sizes[Int(Side.before)]
    or site.after.span.end <= @caption_sizes[Int(Side.after)]
}

fn Sentence.searchable(self) -> Text { Side.all.map(side => search_form(@whole(side))).join("\n") }

// What one side of a sentence says as a whole, which is worked out once for all of its changes.
pub data Gist { is_binding: Bool, definitions: List<Definition> }

pub fn Gist.new(text: Str) -> Gist {
  Gist {
    is_binding: phrases.is_binding(tokens.split(text)),
    definitions: terms.definitions_in(text),
  }
}

pub fn Gist.terms_at(self, span: Span) -> List<Text> {
  @definitions.filter(it => it.scope.meets(span)).map(it => it.term)
}

// This ignores case, spacing and the style of quotes.
pub fn search_form(text: Str) -> Text { phrases.joined(tokens.split(text)) }

pub fn distinct(texts: [Text]) -> List<Text> { Map.of(texts, text => (text, true)).keys() }

pub fn Contract.authors(self) -> List<Text> {
  distinct(@changes.map(it => it.tracked.author)).sorted()
}

pub fn Contract.changes_in(self, sentence_id: Int) -> List<Change> {
  @changes.filter(change => change.sentence == sentence_id)
}

// Where a sentence is, such as "4.2(a) Late Payment".
pub fn Contract.place_of(self, sentence: Sentence) -> Text { sentence.place_among(@clauses) }

pub fn Contract.place_of_change(self, id: Int) -> Text {
  @place_of(@sentences[@changes[id].sentence])
}

pub fn Sentence.place_among(self, clauses: [Clause]) -> Text {
  clauses[@clause].name(item: @item.path, item_number: @item.number)
}

// Tells one contract from another without keeping its text. A flag is saved as a sentence's
// position under this, so the sizes make it differ too if the same words are cut in other places.
pub fn Contract.checksum(self) -> Text {
  claim is_checksum(result)

  "{crc.crc32(0, with_sizes(@texts()))}"
}

// Each sentence before and after, which is all that two files need to share to be one contract.
pub fn Contract.texts(self) -> List<Text> {
  @sentences.flat_map(it => Side.all.map(side => text_of(it.pieces, side)))
}

pub fn with_sizes(texts: [Text]) -> Text { texts.map(text => "{text.size}:{text}").join("") }

// Ten digits have no room for any of a contract's words.
pub fn is_checksum(text: Str) -> Bool { text.size <= 10 and text.bytes.all(c => c.is_digit()) }

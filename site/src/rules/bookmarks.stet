// Turns the filters and the place into what can be saved, with no contract text in it, and back.
import json { Json }
import sha256
import ./contract { Contract, with_sizes }
import ./kinds { Kind }
import ./narrowing { Choices, kinds_that_matter }
import ./spelling { Part, Spelling, Word }

// The place is the sentence whose result last had the focus.
pub data Sitting { choices: Choices = Choices {}, place: Int? = none }

// Two files can be one contract and have other authors or clauses, so a position in a list of those
// could come back as another choice. They're saved by fingerprints of their names.
pub data Bookmark {
  // This tells apart two contracts that share a checksum by chance.
  contract: Fingerprint,
  kinds: SavedKinds,
  authors: List<Fingerprint>,
  clause: Fingerprint?,
  search: Spelling,
  only_flagged: Bool,
  is_inverted: Bool,
  place: Int?,
}

pub type Fingerprint = Int

// "What matters" isn't saved as a list, which would hide any kind that the page learns later.
pub type SavedKinds = what_matters | ticked(List<Kind>)

pub Bookmark is Json { is_saved = true }

// What it takes to write or read a contract's bookmark. This is never saved.
pub type Codebook {
  secret: [u8; 32],
  words: List<Word>,
  authors: List<Text>,
  clauses: List<Offered>,
  sentence_count: Int,
}

// A clause with changes in it or under it. Names can repeat, so `identity` also says where it
// starts.
data Offered { id: Int, identity: Text }

pub fn Codebook.new(contract: Contract) -> Codebook {
  texts = contract.texts()
  changed = Set.of(contract.changes.flat_map(it => it.within + [it.clause]))
  Codebook {
    secret: sha256.sha256(with_sizes(texts)),
    words: spelling.words_in(texts),
    authors: contract.authors(),
    clauses: contract.clauses.filter(it => changed.has(it.id)).map(clause => {
      start = contract.sentences.partition_point(it => it.clause < clause.id)
      Offered { id: clause.id, identity: "{start}:{clause.name()}" }
    }),
    sentence_count: contract.sentences.size,
  }
}

// Without the contract, nobody can try likely names against this.
pub fn Codebook.fingerprint(self, name: Str) -> Fingerprint {
  digest = sha256.hmac_bytes(@secret, name)
  Int((digest.be64(0) else panic("a digest has 32 bytes")) >> 16)
}

// A character that's in none of the words can still be the contract's, as in a name that was
// inserted and then deleted. This hides each from anyone who doesn't have the contract.
fn Codebook.masked(self, search: Spelling) -> Spelling {
  parts = List.filled_by(search.parts.size, at => {
    :absent(code) = search.parts[at] else return search.parts[at]
    Part.absent(code ^ u32.wrap(@fingerprint("mask {at}")))
  })

  Spelling { ..search, parts }
}

proof fn masking_twice_undoes_it(book: Codebook, search: Spelling) {
  claim book.masked(book.masked(search)) == search
}

pub fn Codebook.write(self, sitting: Sitting) -> Bookmark {
  choices = sitting.choices
  clause = @clauses.first_where(it => choices.clause == it.id)
  Bookmark {
    contract: @fingerprint(""),
    kinds: if choices.kinds == kinds_that_matter() {
      :what_matters
    } else {
      :ticked(choices.kinds)
    },
    authors: choices.authors.map(name => @fingerprint(name)),
    clause: clause.map(it => @fingerprint(it.identity)),
    search: @masked(spelling.spell(choices.search.char_list(), @words)),
    only_flagged: choices.only_flagged,
    is_inverted: choices.is_inverted,
    place: sitting.place,
  }
}

// Gives none if the bookmark is another contract's, or is damaged.
pub fn Codebook.read(self, saved: Bookmark) -> Sitting? {
  search = @masked(saved.search)
  if saved.contract != @fingerprint("") or not search.fits(@words) { return none }
  if saved.place is some(at) and not (0 <= at < @sentence_count) { return none }
  choices = Choices {
    kinds: if saved.kinds is :ticked(kinds) { kinds } else { kinds_that_matter() },
    authors: @authors.filter(name => saved.authors.has(@fingerprint(name))),
    clause: @clauses.first_where(it => saved.clause == @fingerprint(it.identity))?.id,
    search: Text.from_chars(search.read(@words)),
    only_flagged: saved.only_flagged,
    is_inverted: saved.is_inverted,
  }

  // Leaving a filter off shows more, but under a swap it would hide more.
  has_lost_filter = (choices.authors.is_empty() and not saved.authors.is_empty())
    or (choices.clause is none and saved.clause is not none)
  Sitting {
    choices: if has_lost_filter and saved.is_inverted { Choices {} } else { choices },
    place: saved.place,
  }
}

// What was chosen in one file, `then`, is never read as a different choice in another, `now`.
pub proof fn is_never_another_choice(left: Sitting, then: Codebook, now: Codebook) {
  spec saved = then.write(left)
  spec back = now.read(saved) else Sitting {}
  claim if now.fingerprint("") != then.fingerprint("") { back == Sitting {} }
  claim back.place is none or back.place == left.place

  spec (chosen, got) = (left.choices, back.choices)
  claim got == Choices {}
    or (got.kinds == chosen.kinds
      and got.only_flagged == chosen.only_flagged
      and got.is_inverted == chosen.is_inverted)
  claim if now.words == then.words and now.secret == then.secret and got != Choices {} {
    got.search.char_list() == chosen.search.char_list()
  }

  claim every name in got.authors {
    any other in chosen.authors { now.fingerprint(name) == then.fingerprint(other) }
  }

  claim if got.clause is some(id) {
    any one in now.clauses {
      one.id == id and any other in then.clauses {
        chosen.clause == other.id
          and now.fingerprint(one.identity) == then.fingerprint(other.identity)
      }
    }
  }
}

// In the same file, nothing that the controls offer is lost.
pub proof fn loses_nothing(left: Sitting, book: Codebook) {
  require every name in left.choices.authors { book.authors.has(name) }
  require if left.choices.clause is some(id) {
    any it in book.clauses { it.id == id }
  }

  require if left.place is some(at) { 0 <= at < book.sentence_count }

  spec back = book.read(book.write(left)) else Sitting {}
  spec (chosen, got) = (left.choices, back.choices)
  claim back.place == left.place
  claim got.kinds == chosen.kinds and got.search.char_list() == chosen.search.char_list()
  claim got.only_flagged == chosen.only_flagged and got.is_inverted == chosen.is_inverted
  claim every name in chosen.authors { got.authors.has(name) }
  claim (got.clause is none) == (chosen.clause is none)

  masking_twice_undoes_it(book, spelling.spell(chosen.search.char_list(), book.words))
}

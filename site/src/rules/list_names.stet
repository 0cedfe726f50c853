// Works out which items are covered by a name such as (collectively, the “Assets”), which only
// comes at the end of their list.

// A term that takes in a list. Unless it's defined formally, `named_in` is the sentence that has it
// in parentheses.
pub data Term { name: Text, named_in: Int? = none }

pub fn Term.is_formal(self) -> Bool { @named_in is none }

// An item on one side. `lists` has the ids of those that it's in, outermost first, and `gathering`
// has the names of that sort that end it.
pub data Entry { sentences: List<Int>, lists: List<Int>, gathering: List<Term> }

// Pairs each sentence with each name that gathers it. The end of an inner list can be the end of
// the lists around it too, and the name then takes in those.
pub fn gathered(entries: [Entry]) -> List<(Int, Term)> {
  var members = Map<Int, List<Int>>(), found = List<(Int, Term)>()
  for at, entry in entries {
    for list in entry.lists { members.get_or_insert(list, []).push(at) }
  }

  for at, entry in entries {
    for name in entry.gathering {
      ended = entry.lists.first_where(list => members[list].last() == some(at)) else break
      found.append(members[ended].flat_map(it => entries[it].sentences).map(id => (id, name)))
    }
  }

  found
}

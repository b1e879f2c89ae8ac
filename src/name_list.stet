// The list of names at the back of the book.
import ./family { Family }
import ./register { Register }
import ./tree { Id }

// An entry that the reader is sent to, by a descendant's number or by one such as A6.
pub type Target = descendant(Int) | ancestor(Text)

// `numbers` has a descendant's own entry, or else the entries that name the person. It's empty for
// someone who is only at the front of the book.
pub data Row { text: Text, has_own_entry: Bool, numbers: List<Int> }

// For each person that the book names, the entries that do so.
pub type Mentions { entries: Map<Id, List<Int>> = Map() }

pub fn Mentions.new() -> Mentions { Mentions {} }

// Entries are added in order. With no `number`, the people were named before the first.
pub fn Mentions.add(edit self, people: [Id], number: Int?) {
  for id in people {
    edit numbers = @entries.get_or_insert(id, [])
    if number is some(n) and numbers.last() != n { numbers.push(n) }
  }
}

pub fn Mentions.rows(self, family: Family, register: Register, relations: [Text?]) -> List<Row> {
  var keyed = List<(List<Text>, Int, Row)>()
  for id, named_in in @entries {
    person = family.people[id]
    relation = relations[id].map(phrase => ", {phrase}") else ""
    own = register.number(id)
    row = Row {
      text: "{person.name.surname_first()}{person.lifespan()}{relation}",
      has_own_entry: own is not none,
      numbers: if own is some(number) { [number] } else { named_in },
    }

    keyed.push((person.name.sort_key(), row.numbers.first() else 0, row))
  }

  keyed.sort_with((a, b) => a.0 < b.0 or (a.0 == b.0 and a.1 < b.1))
  keyed.map(((_, _, row)) => row)
}

// Where to look. The numbers follow this.
pub fn Row.pointer(self) -> Str {
  if @has_own_entry { "No." } else if @numbers.is_empty() { "at the front" } else { "under No." }
}

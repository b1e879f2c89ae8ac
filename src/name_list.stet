// The list of names at the back of the book.
import ./ancestry { Ancestry }
import ./family { Family }
import ./register { Register }
import ./tree { Id }

// An entry that the reader is sent to, by a descendant's number or by one such as A6.
pub type Target = descendant(Int) | ancestor(Text)

pub fn Target.label(self) -> Text {
  match self {
    :descendant(number) => "{number}"
    :ancestor(label) => label
  }
}

// Where to look in one part of the book, as in "under No. 2, 3". The numbers follow `lead`.
pub data Place { lead: Text, targets: List<Target> = [] }

pub data Row { text: Text, places: List<Place> }

// For each person that the book names, the entries that do so.
pub type Mentions {
  entries: Map<Id, List<Int>> = Map(),
  ancestors: Map<Id, List<Size>> = Map(),  // By position in the Ancestry.
}

pub fn Mentions.new() -> Mentions { Mentions {} }

// Entries are added in order. With no `number`, the people were named outside the descendants'.
pub fn Mentions.add(edit self, people: [Id], number: Int?) {
  for id in people {
    edit numbers = @entries.get_or_insert(id, [])
    if number is some(n) and numbers.last() != n { numbers.push(n) }
  }
}

// Ancestors' sketches are added in order too.
pub fn Mentions.add_under_ancestor(edit self, people: [Id], position: Size) {
  @add(people, none)
  for id in people {
    edit positions = @ancestors.get_or_insert(id, [])
    if positions.last() != position { positions.push(position) }
  }
}

// `maybe_ancestry` is only given if the book has the ancestors' part.
pub fn Mentions.rows(
  self,
  family: Family,
  register: Register,
  maybe_ancestry: read Ancestry?,
  relations: [Text?],
) -> List<Row> {
  // Namesakes go by their first number, and all the ancestors' come after the descendants'.
  var keyed = List<(List<Text>, Int, Row)>()
  for id, named_in in @entries {
    var places = List<Place>(), first: Int? = none
    own = register.number(id)
    numbers = if own is some(number) { [number] } else { named_in }
    if not numbers.is_empty() {
      lead = if own is none { "under No. " } else { "No. " }
      places.push(Place { lead, targets: numbers.map(number => :descendant(number)) })
      first = numbers[0]
    }

    if maybe_ancestry is some(ancestry) {
      (lead, positions) = @in_ancestors_part(id, register, ancestry)
      if not positions.is_empty() {
        places.push(Place {
          lead,
          targets: positions.map(at => :ancestor(ancestry.entries[at].number.label())),
        })

        first = first else register.entries.size + positions[0]
      }
    }

    if places.is_empty() { places.push(Place { lead: "at the front" }) }
    person = family.people[id]
    relation = relations[id].map(phrase => ", {phrase}") else ""
    text = "{person.name.surname_first()}{person.lifespan()}{relation}"
    keyed.push((person.name.sort_key(), first else 0, Row { text, places }))
  }

  keyed.sort_with((a, b) => a.0 < b.0 or (a.0 == b.0 and a.1 < b.1))

  // The rows are moved, since `map` would copy them all.
  var rows = List<Row>()
  for (_, _, row) in take keyed { rows.push(row) }
  rows
}

// An ancestor's own entry, or the sketches that name someone with no number of either kind.
fn Mentions.in_ancestors_part(
  self,
  id: Id,
  register: Register,
  ancestry: Ancestry,
) -> (Text, List<Size>) {
  match ancestry.position(id) {
    some(0) => ("", [])  // The reader's A1 has no entry.
    some(own) => ("", [own])
    none => if register.number(id) is none and @ancestors.get(id) is some(named_in) {
      ("under ", named_in)
    } else {
      ("", [])
    }
  }
}

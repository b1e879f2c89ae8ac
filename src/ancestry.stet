// Numbers the reader's ancestors, so that the birth parents of number n are 2n and 2n + 1.
import big { Nat }
import ./family { Family, Sex }
import ./tree { Id }

// Series 0 is A, which begins with the reader. Each of the others begins with an adopter. A value
// doubles with each generation, so it soon outgrows an Int.
pub data Number { series: Size, value: Nat }

pub data Entry { person: Id, number: Number }

// Someone who is reached through several lines has several entries, and owns the first.
pub type Ancestry {
  pub readonly entries: List<Entry>,  // In order of number, from the reader's A1.
  positions: Map<Id, Size>,           // Of the entry that each person owns.
}

pub fn Ancestry.new(family: Family, reader: Id) -> Ancestry {
  var ancestry = Ancestry { entries: [], positions: Map() }, series = 0, next = 0
  ancestry.add_series(family, reader, series)
  while next < ancestry.entries.size {
    // Each series has all its birth parents, so only an adopter can be without a number.
    for parent in family.tree.parents[ancestry.entries[next].person] {
      if ancestry.positions.has(parent.id) { continue }
      series += 1
      ancestry.add_series(family, parent.id, series)
    }

    next += 1
  }

  ancestry
}

// Numbers `first`, and their ancestors by birth.
fn Ancestry.add_series(edit self, family: Family, first: Id, series: Size) {
  var next = @entries.size
  @add(Entry { person: first, number: Number { series, value: Nat.from_u64(1) } })
  while next < @entries.size {
    if @position(@entries[next].person) == next { @add_birth_parents(family, next) }
    next += 1
  }
}

fn Ancestry.add_birth_parents(edit self, family: Family, position: Size) {
  Entry { person: child, number: Number { series, value } } = @entries[position]
  (even, odd) = birth_parents(family, child)
  doubled = value.add(value)
  if even is some(person) {
    @add(Entry { person, number: Number { series, value: doubled } })
  }

  if odd is some(person) {
    @add(Entry { person, number: Number { series, value: doubled.add(Nat.from_u64(1)) } })
  }
}

fn Ancestry.add(edit self, take entry: Entry) {
  if not @positions.has(entry.person) { @positions[entry.person] = @entries.size }
  @entries.push(entry)
}

// Who takes the even number, and who takes the odd.
fn birth_parents(family: Family, child: Id) -> (Id?, Id?) {
  match family.tree.parents[child].filter(parent => parent.link is :birth) {
    [] => (none, none)
    [lone] => if family.people[lone.id].sex is :female { (none, lone.id) } else { (lone.id, none) }
    [first, second] => if rank(family.people[second.id].sex) < rank(family.people[first.id].sex) {
      (second.id, first.id)
    } else {
      (first.id, second.id)
    }
    else => panic("a file that gives someone three birth parents is refused")
  }
}

table rank(sex: Sex) -> Int {
  :male     => 0
  :unstated => 1
  :female   => 2
}

// Where the entry that the person owns is, if they're the reader or an ancestor.
pub fn Ancestry.position(self, person: Id) -> Size? { @positions.get(person) }

// The number that the person owns, as it's printed.
pub fn Ancestry.label(self, person: Id) -> Text? { @entries[try @position(person)].number.label() }

// How many generations above the start of its series the number is.
pub fn Number.generations_up(self) -> Int { @value.bit_length() - 1 }

// As in "A6". The series run from A to Z, and then from AA.
pub fn Number.label(self) -> Text {
  var letters = "", rest = @series + 1
  while rest > 0 {
    letters = "{Char('A' + u8((rest - 1) % 26))}{letters}"
    rest = (rest - 1) / 26
  }

  "{letters}{@value}"
}

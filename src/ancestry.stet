// Numbers the reader's ancestors, so that the birth parents of number n are 2n and 2n + 1.
part proofs/ancestry

import big { Nat }
import ./family { Family, Sex }
import ./tree { Id, Parent, Tree, has_parent }

// Series 0 is A, which begins with the reader. Each of the others begins with an adopter. A value
// doubles with each generation, so it soon outgrows an Int.
pub data Number { series: Size, value: Nat }

pub data Entry { person: Id, number: Number }

// Someone who is reached through several lines has several entries, and owns the first.
pub type Ancestry {
  pub readonly entries: List<Entry>,  // In order of number, from the reader's A1.
  positions: Map<Id, Size>,           // Of the entry that each person owns.
}
  // Everyone who has an entry owns just one, which is their first.
  claim every at in 0..@entries.size {
    @positions.get(@entries[at].person) is some(own) and own <= at
  }
  claim every person, at in @positions { at < @entries.size and @entries[at].person == person }

pub fn Ancestry.new(family: Family, reader: Id) -> Ancestry {
  claim result.entries.size > 0 and result.entries[0].person == reader
  claim result.entries[0].number.series == 0 and result.entries[0].number.value.value() == 1

  // No number is given twice, and the one that a person owns is their lowest.
  claim is_in_order(result.entries)

  // No ancestor is left out, since every parent or adopter of someone with a number has one too.
  claim result.has_parents_of_first(family.tree, result.entries.size)

  // The birth parents of whoever owns n are at 2n or 2n + 1.
  claim result.has_doubled_first(family.tree, result.entries.size)

  // Nobody else gets in.
  claim is_in_line(result.entries, family.tree)

  var ancestry = Ancestry { entries: [], positions: Map() }, series = 0, next = 0
  ancestry.add_series(family, reader, series)
  spec start = ancestry.entries[0]
  while next < ancestry.entries.size {
    // Each series has all its birth parents, so only an adopter can be without a number.
    child = ancestry.entries[next].person
    for at, parent in family.tree.parents[child] {
      invariant next < ancestry.entries.size and ancestry.entries[next].person == child
      invariant ancestry.has_parents_of_first(family.tree, next)

      // The entries so far are whole series, and the reader's is still the first.
      invariant ancestry.is_complete_to(family.tree, series) and ancestry.entries[0] == start
      invariant every done in family.tree.parents[child][..at] { ancestry.positions.has(done.id) }

      if ancestry.positions.has(parent.id) { continue }
      series += 1
      ancestry.add_series(family, parent.id, series)
    }

    next += 1
  }

  ancestry
}

// Numbers `first`, and their ancestors by birth.
fn Ancestry.add_series(edit self, family: Family, first: Id, series: Size) {
  proved require @is_complete_to(family.tree, series - 1)
  proved require @entries.size == 0 or is_parent_of_any(@entries, @entries.size, family.tree, first)
  claim @is_complete_to(family.tree, series) and extends(@entries, old @entries)
  claim @entries.size > (old @entries).size
  claim @positions.has(first) and every person, _ in old @positions { @positions.has(person) }
  claim @entries[(old @entries).size] is Entry { person, number }
    and person == first
    and number.series == series
    and number.value.value() == 1

  var next = @entries.size
  @add(Entry { person: first, number: Number { series, value: Nat.from_u64(1) } })
  spec begun = @entries
  while next < @entries.size {
    invariant begun.size - 1 <= next <= @entries.size and extends(@entries, begun)
    invariant is_in_order(@entries) and is_in_line(@entries, family.tree)
    invariant @has_doubled_first(family.tree, next)
    invariant every at in begun.size - 1..@entries.size { @entries[at].number.series == series }
    invariant next == @entries.size or ends_below_parents_of(@entries, next, 0)

    if @position(@entries[next].person) == next { @add_birth_parents(family, next) }
    next += 1
  }
}

fn Ancestry.add_birth_parents(edit self, family: Family, position: Size) {
  proved require ends_below_parents_of(@entries, position, 0)
    and @has_doubled_first(family.tree, position)
  proved require is_in_order(@entries) and is_in_line(@entries, family.tree)
  claim ends_below_parents_of(@entries, position, 2)
    and @has_doubled_first(family.tree, position + 1)
  claim is_in_order(@entries)
    and is_in_line(@entries, family.tree)
    and extends(@entries, old @entries)
  claim every at in (old @entries).size..@entries.size {
    @entries[at].number.series == @entries[position].number.series
  }

  Entry { person: child, number: Number { series, value } } = @entries[position]
  (even, odd) = even_and_odd_parents(family, child)
  doubled = value.add(value)
  if even is some(person) {
    @add(Entry { person, number: Number { series, value: doubled } })
  }

  if odd is some(person) {
    @add(Entry { person, number: Number { series, value: doubled.add(Nat.from_u64(1)) } })
  }
}

fn Ancestry.add(edit self, take entry: Entry) {
  if not @positions.has(entry.person) { @positions[entry.person] = @entries.size }
  @entries.push(entry)
}

// Which birth parent takes the even number, and which takes the odd.
fn even_and_odd_parents(family: Family, child: Id) -> (Id?, Id?) {
  claim child < family.tree.parents.size and every id: Id {
    family.tree.parents[child].has(Parent { id, link: :birth })
      == (result.0 == id or result.1 == id)
  }

  match family.tree.birth_parents(child) {
    [] => (none, none)
    [lone] => if family.people[lone].sex is :female { (none, lone) } else { (lone, none) }
    [first, second] => if rank(family.people[second].sex) < rank(family.people[first].sex) {
      (second, first)
    } else {
      (first, second)
    }
    else => panic("a file that gives someone three birth parents is refused")
  }
}

table rank(sex: Sex) -> Int {
  :male     => 0
  :unstated => 1
  :female   => 2
}

// Where the entry that the person owns is, if they're the reader or an ancestor.
pub fn Ancestry.position(self, person: Id) -> Size? {
  claim if result is some(own) { own < @entries.size and @entries[own].person == person }
  claim every at in 0..@entries.size {
    if @entries[at].person == person { result is some(own) and own <= at }
  }

  @positions.get(person)
}

// The number that the person owns, as it's printed.
pub fn Ancestry.label(self, person: Id) -> Text? { @entries[try @position(person)].number.label() }

// How many generations above the start of its series the number is.
pub fn Number.generations_up(self) -> Int { @value.bit_length() - 1 }

// As in "A6". The series run from A to Z, and then from AA.
pub fn Number.label(self) -> Text {
  var letters = "", rest = @series + 1
  while rest > 0 {
    letters = "{Char('A' + u8((rest - 1) % 26))}{letters}"
    rest = (rest - 1) / 26
  }

  "{letters}{@value}"
}

// What the claims mean

spec fn is_in_order(entries: [Entry]) -> Bool {
  every later in 0..entries.size {
    every at in 0..later { is_lower(entries[at].number, entries[later].number) }
  }
}

spec fn is_lower(one: Number, other: Number) -> Bool {
  one.series < other.series
    or (one.series == other.series and one.value.value() < other.value.value())
}

spec fn Ancestry.has_parents_of_first(self, tree: Tree, count: Int) -> Bool {
  count <= @entries.size and every at in 0..count {
    @entries[at].person < tree.parents.size
      and every parent in tree.parents[@entries[at].person] { @positions.has(parent.id) }
  }
}

spec fn Ancestry.has_doubled_first(self, tree: Tree, count: Int) -> Bool {
  count <= @entries.size and every at in 0..count {
    if @positions.get(@entries[at].person) == at { has_birth_parents(@entries, tree, @entries[at]) }
  }
}

spec fn has_birth_parents(entries: [Entry], tree: Tree, child: Entry) -> Bool {
  child.person < tree.parents.size and every parent in tree.parents[child.person] {
    if parent.link is :birth {
      any entry in entries {
        entry.person == parent.id and is_doubled(entry.number, child.number)
      }
    }
  }
}

spec fn is_doubled(parent: Number, child: Number) -> Bool {
  parent.series == child.series
    and 2 * child.value.value() <= parent.value.value() <= 2 * child.value.value() + 1
}

// Each entry but the reader's is for a parent or an adopter of someone with an earlier entry.
spec fn is_in_line(entries: [Entry], tree: Tree) -> Bool {
  every at in 1..entries.size { is_parent_of_any(entries, at, tree, entries[at].person) }
}

spec fn is_parent_of_any(entries: [Entry], count: Int, tree: Tree, person: Id) -> Bool {
  count <= entries.size and any at in 0..count {
    entries[at].person < tree.parents.size and has_parent(tree.parents[entries[at].person], person)
  }
}

// Numbers the founder's descendants, a generation at a time.
import ./tree { Id, Tree, has_parent }

pub data Entry {
  person: Id,
  generation: Int,  // The founder's is 1.
  under: Id?,       // The parent whose list of children gave this person their number.
}

pub type Register {
  pub readonly entries: List<Entry>,  // An entry's number is its position plus 1.
  positions: Map<Id, Size>,
}
  // Each person's number leads to their own entry, so nobody can have two.
  claim every at in 0..@entries.size { @positions.get(@entries[at].person) == at }
  claim every person, at in @positions { at < @entries.size and @entries[at].person == person }

pub fn Register.new(tree: Tree, founder: Id) -> Register {
  claim result.entries.size > 0 and result.entries[0].person == founder

  // No descendant is left out, since every child of someone who has an entry has one too.
  claim result.has_children_of_first(tree, result.entries.size)

  // The same, from the side of the child, who is the one that the file names the parents of.
  claim every child in 0..tree.parents.size {
    every parent in tree.parents[child] {
      if result.number(parent.id) is not none { result.number(child) is not none }
    }
  }

  // Nobody else gets in, and the generations are in order.
  claim result.is_in_line(tree)

  // Nobody is only cross-referenced. One of their own parents has an entry, and gave them their
  // number.
  claim every entry in result.entries[1..] {
    entry.under is some(parent)
      and result.number(parent) is not none
      and entry.person < tree.parents.size
      and has_parent(tree.parents[entry.person], parent)
  }

  var register = Register { entries: [], positions: Map() }, next = 0
  register.add(Entry { person: founder, generation: 1, under: none })
  while next < register.entries.size {
    invariant 0 <= next <= register.entries.size

    // The entries before `next` have had their children added, and the rest are waiting.
    invariant register.has_children_of_first(tree, next) and register.is_in_line(tree)

    register.add_children(tree, next)
    next += 1
  }

  register
}

fn Register.add_children(edit self, tree: Tree, position: Size) {
  proved require position < @entries.size and @ends_within_a_generation_of(position)
  proved require @has_children_of_first(tree, position) and @is_in_line(tree)
  claim @entries.size >= (old @entries).size and @entries[0] == (old @entries)[0]
  claim @ends_within_a_generation_of(position)
  claim @has_children_of_first(tree, position + 1) and @is_in_line(tree)

  Entry { person: parent, generation, .. } = @entries[position]
  for child in tree.children[parent] {
    invariant @entries[position] == (old @entries)[position]
    invariant @ends_within_a_generation_of(position)
    invariant @has_children_of_first(tree, position) and @is_in_line(tree)

    if not @positions.has(child) {
      @add(Entry { person: child, generation: generation + 1, under: parent })
    }
  }
}

fn Register.add(edit self, entry: Entry) {
  proved require not @positions.has(entry.person)

  @positions[entry.person] = @entries.size
  @entries.push(entry)
}

spec fn Register.has_children_of_first(self, tree: Tree, count: Int) -> Bool {
  count <= @entries.size and every at in 0..count {
    @entries[at].person < tree.children.size
      and every child in tree.children[@entries[at].person] { @positions.has(child) }
  }
}

// Each entry but the founder's is for a child of someone with an earlier entry, in the generation
// before, and no entry comes after one of a later generation.
spec fn Register.is_in_line(self, tree: Tree) -> Bool {
  every at in 1..@entries.size {
    @entries[at - 1].generation <= @entries[at].generation
      and @entries[at].under is some(parent)
      and @positions.get(parent) is some(above)
      and above < at
      and parent < tree.children.size
      and tree.children[parent].has(@entries[at].person)
      and @entries[at].generation == @entries[above].generation + 1
  }
}

spec fn Register.ends_within_a_generation_of(self, position: Int) -> Bool {
  0 <= position < @entries.size
    and @entries[@entries.size - 1].generation <= @entries[position].generation + 1
}

pub fn Register.number(self, person: Id) -> Int? {
  // A cross-reference leads to the right entry, and whoever has an entry has a number.
  claim if result is some(number) {
    1 <= number <= @entries.size and @entries[number - 1].person == person
  } else {
    every at in 0..@entries.size { @entries[at].person != person }
  }

  1 + try @positions.get(person)
}

// If the child of `parent` was numbered through another line, returns that line's parent.
pub fn Register.other_line(self, child: Id, parent: Id) -> Id? {
  under = try @entries[try @positions.get(child)].under
  if under == parent { none } else { under }
}

import ./sample_trees { Member, Tangle, tree_of }

fn born(up: Size, down: Size, is_half: Bool = false) -> Kinship {
  Kinship { by_birth: Kin { up, down, is_half }, by_adoption: none }
}

test "half is only said when the other parents are known to differ" {
  found = to_reader(tree_of([[], [], [], [0, 1], [1, 0], [0, 2], [0], [5]]), 3)
  expect found[2] == Kinship { by_birth: none, by_adoption: none }
  expect found[3..] == [born(0, 0), born(1, 1), born(1, 1, true), born(1, 1), born(1, 2, true)]
}

test "a child adopted by a grandmother is related to her both ways" {
  found = to_reader(tree_of([[], [0], [1]], [(2, 0)]), 2)
  expect found[0]
    == Kinship { by_birth: Kin { up: 2, down: 0 }, by_adoption: Kin { up: 1, down: 0 } }
  expect found[1] == born(1, 0)
}

test "a remote ancestor's other child may be a near cousin" {
  found = to_reader(tree_of([[], [0], [0], [2], [3], [4], [1, 5], [2]]), 6)
  expect found[2] == born(4, 0)
  expect found[7] == born(2, 2)
}

// The model lists every line of ancestors from each of the two, and tries every pair of lines that
// meet only at the top.

fn parents_of(tree: Tree, person: Id, with_adoptions: Bool) -> List<Id> {
  tree.parents[person].filter(each => with_adoptions or each.link == :birth).map(each => each.id)
}

fn lines_up(tree: Tree, person: Id, with_adoptions: Bool) -> List<List<Id>> {
  var lines: List<List<Id>> = [[person]]
  for parent in parents_of(tree, person, with_adoptions) {
    for line in lines_up(tree, parent, with_adoptions) { lines.push(lines[0] + line) }
  }

  lines
}

fn adopters_of(adoptions: [(Id, Id)], person: Id) -> Set<Id> {
  Set.of(adoptions.filter(((child, _)) => child == person).map(((_, parent)) => parent))
}

// With no `adoptions`, it goes by birth alone.
fn every_relationship(tree: Tree, reader: Id, person: Id, adoptions: [(Id, Id)]) -> List<Kin> {
  with_adoptions = not adoptions.is_empty()
  var all = List<Kin>()
  their_lines = lines_up(tree, person, with_adoptions)
  for mine in lines_up(tree, reader, with_adoptions) {
    for theirs in their_lines {
      if mine.last() != theirs.last() or mine.count(id => theirs.has(id)) != 1 { continue }
      var is_half = false
      if mine.size > 1 and theirs.size > 1 {
        (top, pair) = (mine[mine.size - 1], [mine[mine.size - 2], theirs[theirs.size - 2]])
        a = Set.of(parents_of(tree, pair[0], with_adoptions))
        b = Set.of(parents_of(tree, pair[1], with_adoptions))
        is_by_birth = pair.all(child => parents_of(tree, child, false).has(top))
        is_half = a.intersection(b).size == 1
          and a.size > 1
          and b.size > 1
          and (is_by_birth or adopters_of(adoptions, pair[0]) != adopters_of(adoptions, pair[1]))
      }

      all.push(Kin { up: mine.size - 1, down: theirs.size - 1, is_half })
    }
  }

  all
}

fn nearest(all: [Kin]) -> Kin? {
  direct = all.filter(kin => kin.up == 0 or kin.down == 0)
  choices = if direct.is_empty() { copy all } else { direct }
  choices.min_by(kin => (kin.up + kin.down, kin.up, kin.is_half))
}

fn expect_as_model(tree: Tree, adoptions: [(Id, Id)], reader: Id) {
  for person, found in to_reader(tree, reader) {
    birth_ties = every_relationship(tree, reader, person, [])
    by_birth = nearest(birth_ties)
    expect found.by_birth == by_birth

    best = nearest(birth_ties + every_relationship(tree, reader, person, adoptions))
    expect found.by_adoption == if best == by_birth { none } else { best }
  }
}

test "agrees with trying every pair of lines" (tangle: Tangle, reader: Member) {
  expect_as_model(tangle.tree(), tangle.adopted(), reader)
}

// 3 and 4 have any birth parents and any adopters among 0, 1 and 2, and have a child each.
test "agrees with the model for every way that two people can share parents and adopters" {
  groups: List<List<Id>> = [[], [0], [1], [2], [0, 1], [2, 0], [1, 2], [2, 1, 0]]
  births: List<List<Id>> = [[], [], [], groups[each(0..7)], groups[each(0..7)], [3], [4]]
  for mine in groups {
    for theirs in groups {
      adoptions = mine.map(id => (Id(3), id)) + theirs.reversed().map(id => (Id(4), id))
      for reader in [3, 5] {
        expect_as_model(tree_of(births, adoptions), adoptions, Id(reader))
      }
    }
  }
}

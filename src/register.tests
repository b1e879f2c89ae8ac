import ./sample_trees { Member, Tangle, tree_of }

test "the child of two cousins is numbered once, under the first" {
  tree = tree_of([[], [0], [0], [2], [1], [3, 4], []])
  register = Register.new(tree, 0)
  expect register.entries.map(entry => entry.person) == [0, 1, 2, 4, 3, 5]
  expect register.entries.map(entry => entry.generation) == [1, 2, 2, 3, 3, 4]
  expect register.number(5) == 6 and register.number(6) is none
  expect register.other_line(5, 4) is none and register.other_line(5, 3) == 4
}

test "a child adopted by a grandparent is in the earlier generation" {
  register = Register.new(tree_of([[], [0], [1]], [(2, 0)]), 0)
  expect register.entries[2] == Entry { person: 2, generation: 2, under: 0 }
  expect register.other_line(2, 1) == 0
}

// The generation of each line of descent from the founder.
fn generations(tree: Tree, founder: Id, person: Id) -> List<Int> {
  if person == founder { return [1] }
  tree.parents[person].flat_map(parent => generations(tree, founder, parent.id).map(n => n + 1))
}

test "each descendant has one entry, in the generation of their shortest line" (
  tangle: Tangle,
  founder: Member,
) {
  tree = tangle.tree()
  register = Register.new(tree, founder)
  for person in 0..tree.parents.size {
    expect register.entries.filter(entry => entry.person == person).map(entry => entry.generation)
      == generations(tree, founder, person).sorted().first_items(1)
  }
}

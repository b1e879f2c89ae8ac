import ./sample_trees { Tangle, tree_of }

test "children are listed eldest first" {
  parent = Parent { id: 0, link: :birth }
  expect Tree.new([[], [parent], [parent]], [2, 0, 1]).children[0] == [2, 1]
}

test "a birth parent who joins in an adoption is still one parent, by birth" {
  tree = tree_of([[], [], [], [0, 1]], [(3, 0), (3, 2)])
  expect tree.children[0] == [3]
  expect not tree.is_adopted_by(3, 0) and tree.is_adopted_by(3, 2)
  expect tree.co_parents(3, 0) == [1] and tree.co_parents(3, 2).is_empty()
}

test "nobody is their own ancestor, by birth or adoption" {
  expect tree_of([[0]]) fails OwnAncestor { .. }
  expect tree_of([[], [0], [1]], [(0, 2)]) fails OwnAncestor { .. }
}

test "a grandchild through two lines is listed once" {
  expect tree_of([[], [0], [], [1, 2]], [(2, 0)]).grandchildren(0) == [3]
}

test "the chief ancestor has the most descendants, and isn't always the most distant" {
  tree = tree_of([[], [0], [], [1, 2], [2], [2], []])
  expect tree.chief_ancestor(3) == 2
  expect tree.chief_ancestor(6) == 6
  expect tree_of([[], [], [1, 0]]).chief_ancestor(2) == 0
}

test "parents and children agree, and parents come first" (tangle: Tangle) {
  tree = tangle.tree()
  for child, parents in tree.parents {
    for other, children in tree.children {
      expect children.count(id => id == child) == parents.count(parent => parent.id == other)
    }

    for parent in parents {
      expect tree.parents_first.find(parent.id) is some(above)
        and tree.parents_first.find(child) is some(below)
        and above < below
    }
  }
}

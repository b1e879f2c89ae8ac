// Trees for the tests of several modules.
import ./tree { Id, Link, Parent, Tree }

// Each row has a person's birth parents. `adoptions` has (child, parent) pairs.
pub fn tree_of(rows: [List<Id>], adoptions: [(Id, Id)] = []) -> Tree {
  var parents = rows.map(row => row.map(id => Parent { id, link: :birth }))
  for (child, id) in adoptions { parents[child].push(Parent { id, link: :adoption }) }
  Tree.new(parents, List.filled_by(rows.size, id => Id(id)))
}

// There are few people, so that lines of descent often meet.
pub const tangle_size = 9
pub type Member = Int where 0 <= it < tangle_size
pub data Tangle { births: [(Member, Member); 9], adoptions: List<(Member, Member)> }

// A parent is only kept if they come before their child, which rules out loops.
pub fn Tangle.tree(self) -> Tree {
  var rows = List<List<Id>>()
  for child, (first, second) in @births {
    rows.push([Id(first % (child + 1)), Id(second % (child + 1))].filter(id => id < child))
  }

  tree_of(rows, @adopted())
}

pub fn Tangle.adopted(self) -> List<(Id, Id)> {
  @adoptions.first_items(3)
    .filter(((child, parent)) => parent < child)
    .map(((child, parent)) => (Id(child), Id(parent)))
}

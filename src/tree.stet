// Who is whose child. A Tree holds no names or dates, so every edition can use the same one.
import graph

// A person's position in the family file.
pub type Id = Size

pub type Link = birth | adoption
pub data Parent { id: Id, link: Link }

pub type Tree {
  pub readonly parents: List<List<Parent>>,  // Nobody is listed twice as one person's parent.
  pub readonly children: List<List<Id>>,     // By birth or adoption, eldest first.
  pub readonly parents_first: List<Id>,      // Everyone, each after all of their parents.
  pub readonly adopters: List<Set<Id>>,      // With any birth parent who also adopted them.
}
  claim agree(@parents, @children)

// Each person's children are just those who have them as a parent, and each is listed once.
spec fn agree(parents: [List<Parent>], children: [List<Id>]) -> Bool {
  parents.size == children.size
    and (every child in 0..parents.size {
      every parent in parents[child] {
        parent.id < children.size and children[parent.id].has(child)
      }
    })
    and every parent in 0..children.size {
      children[parent].all_distinct(child => child) and every child in children[parent] {
        child < parents.size and has_parent(parents[child], parent)
      }
    }
}

pub spec fn has_parent(parents: [Parent], id: Int) -> Bool {
  any parent in parents { parent.id == id }
}

// No parent that was given is lost, and none is made up.
pub spec fn are_as_given(kept: [Parent], given: [Parent]) -> Bool {
  (every parent in given { has_parent(kept, parent.id) })
    and every parent in kept { given.has(parent) }
}

// Each of these people is a child of the next, and the last is a child of the first.
pub data OwnAncestor { people: List<Id> }

// `eldest_first` lists everyone once. A parent who is given twice keeps the first link.
pub fn Tree.new(given_parents: [List<Parent>], eldest_first: [Id]) -> Tree {
  claim if succeeds {
    result.parents.size == given_parents.size and every child in eldest_first {
      child < given_parents.size and are_as_given(result.parents[child], given_parents[child])
    }
  }

  var parents = List.filled(given_parents.size, List<Parent>())
  var children = List.filled(given_parents.size, List<Id>())
  for child in eldest_first {
    link(edit parents, edit children, child, given_parents[child])
  }

  upward = graph.Graph.of(parents, (edges, own) => {
    for parent in own { edges.add(parent.id) }
  })

  order = upward.reverse_toposort() catch cycle {
    fail OwnAncestor { people: cycle.nodes.map(node => Id(node)) }
  }

  adopters = given_parents.map(given => {
    Set.of(given.filter(parent => parent.link is :adoption).map(parent => parent.id))
  })

  Tree { parents, children, parents_first: order.map(node => Id(node)), adopters }
}

fn link(
  edit parents: List<List<Parent>>,
  edit children: List<List<Id>>,
  child: Id,
  given: [Parent],
) {
  proved require agree(parents, children) and child < parents.size
  proved require every parent in parents[child] { given.has(parent) }
  claim agree(parents, children) and parents.size == (old parents).size
  claim are_as_given(parents[child], given)
  claim every other in 0..parents.size { other == child or parents[other] == (old parents)[other] }

  for parent in given {
    if parents[child].any(known => known.id == parent.id) { continue }
    parents[child].push(parent)
    children[parent.id].push(child)
  }
}

// They're in the order of the child's `parents:`.
pub fn Tree.birth_parents(self, child: Id) -> List<Id> {
  claim child < @parents.size and every id: Id {
    result.has(id) == @parents[child].has(Parent { id, link: :birth })
  }

  @parents[child].filter_map(parent => if parent.link is :birth { parent.id } else { none })
}

pub fn Tree.is_adopted_by(self, child: Id, parent: Id) -> Bool {
  @parents[child].has(Parent { id: parent, link: :adoption })
}

// Those who are the child's parents together with `parent`: the other birth parent of a birth
// parent, or the other adoptive parents of an adoptive one.
pub fn Tree.co_parents(self, child: Id, parent: Id) -> List<Id> {
  link: Link = if @is_adopted_by(child, parent) { :adoption } else { :birth }
  @parents[child].filter(other => other.link == link and other.id != parent).map(other => other.id)
}

// Each grandchild once, however many lines lead to them.
pub fn Tree.grandchildren(self, person: Id) -> List<Id> {
  Set.of(@children[person].flat_map(child => copy @children[child])).keys()
}

// The ancestor who has the most descendants, or the person if no parent is known. A tie goes to
// whoever is first in the file.
pub fn Tree.chief_ancestor(self, person: Id) -> Id {
  ancestors = graph.reachable([person], id => @parents[id].map(parent => parent.id))

  // A parent always has more descendants than their child, so only the top of each line can win.
  tops = ancestors.keys().filter(id => @parents[id].is_empty()).sorted()
  tops.min_by(top => -graph.reachable([top], id => copy @children[id]).size)
    else panic("nobody is their own ancestor, so each line has a top")
}

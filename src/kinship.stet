// Finds how everyone is related to the reader through an ancestor that they share.
import ./tree { Id, Tree }

// The shared ancestor is `up` generations above the reader, and `down` above the relative. So a
// grandmother is 2 up and 0 down, and a first cousin 2 up and 2 down.
pub data Kin { up: Size, down: Size, is_half: Bool = false }

// `by_adoption` is only given if an adoption makes the two closer than they are by birth.
pub data Kinship { by_birth: Kin?, by_adoption: Kin? }

// Returns a Kinship for each person in the tree.
pub fn to_reader(tree: Tree, reader: Id) -> List<Kinship> {
  by_birth = closest(tree, reader, with_adoptions: false)
  by_any_link = closest(tree, reader, with_adoptions: true)
  List.filled_by(by_birth.size, id => {
    is_adoptive = by_any_link[id] is some(kin) and is_closer(kin, by_birth[id])
    Kinship {
      by_birth: by_birth[id],
      by_adoption: if is_adoptive { by_any_link[id] } else { none },
    }
  })
}

// An ancestor or a descendant is always called that, even if they're a cousin too. Otherwise the
// fewest steps win, then the nearer shared ancestor, and then a full relationship over a half one.
fn is_closer(kin: Kin, other: Kin?) -> Bool { other is not some(rival) or rank(kin) < rank(rival) }

fn rank(kin: Kin) -> (Bool, Int, Int, Bool) {
  (kin.up > 0 and kin.down > 0, kin.up + kin.down, kin.up, kin.is_half)
}

fn closest(tree: Tree, reader: Id, with_adoptions: Bool) -> List<Kin?> {
  parents = List.filled_by(tree.parents.size, id => {
    if with_adoptions { tree.parents[id].map(parent => parent.id) } else { tree.birth_parents(id) }
  })

  ancestors = find_ancestors(parents, reader)

  // The best way to reach each person by going up and then down at least one generation. It's kept
  // apart from the direct line, since a remote ancestor may also be a much nearer uncle, and his
  // other children are then cousins by that nearer way.
  var from_above = List<Kin?>.filled(parents.size, none)
  for person in tree.parents_first {
    var best: Kin? = none
    for parent in parents[person] {
      if from_above[parent] is some(kin) {
        keep_closer(edit best, Kin { ..kin, down: kin.down + 1 })
      }

      if ancestors.get(parent) is some(ancestor) and not ancestor.through.has(person) {
        is_half = ancestor.up > 0 and ancestor.through.all(sibling => {
          are_half_siblings(parents[sibling], parents[person])
            and not are_adopted_alike(tree, sibling, person, parent)
        })

        keep_closer(edit best, Kin { up: ancestor.up, down: 1, is_half })
      }
    }

    from_above[person] = best
  }

  List.filled_by(parents.size, id => {
    if ancestors.get(id) is some(ancestor) {
      Kin { up: ancestor.up, down: 0 }
    } else {
      from_above[id]
    }
  })
}

fn keep_closer(edit best: Kin?, kin: Kin) {
  if is_closer(kin, best) { best = kin }
}

// Someone whose second parent isn't known may be a full brother or sister, so isn't called half.
fn are_half_siblings(parents: [Id], others: [Id]) -> Bool {
  parents.size >= 2 and others.size >= 2 and parents.count(id => others.has(id)) == 1
}

// Whether the two have just the same adopters, and their tie through `parent` isn't one by birth.
fn are_adopted_alike(tree: Tree, one: Id, other: Id, parent: Id) -> Bool {
  (tree.is_adopted_by(one, parent) or tree.is_adopted_by(other, parent))
    and tree.adopters[one] == tree.adopters[other]
}

// `through` has the ancestor's children who are on a shortest line down to the reader.
data Ancestor { up: Size, through: List<Id> = [] }

// The reader is included, at 0 generations up.
fn find_ancestors(parents: [List<Id>], reader: Id) -> Map<Id, Ancestor> {
  var found = Map.of_pairs([(reader, Ancestor { up: 0 })]), waiting = Deque<(Id, Size)>()
  waiting.push_back((reader, 0))
  while waiting.pop_front() is some((child, up)) {
    for parent in parents[child] {
      if not found.has(parent) { waiting.push_back((parent, up + 1)) }
      edit ancestor = found.get_or_insert(parent, Ancestor { up: up + 1 })
      if ancestor.up == up + 1 { ancestor.through.push(child) }
    }
  }

  found
}

// A search up the tree from those who took part in an early event finds just the right people.
part of living

proof fn finds_no_fewer(family: Family, found: Set<Id>, year: Int, id: Id, generations: Int) {
  require every other: Id {
    if took_part_before(family, other, year) { found.has(other) }
  }

  require every child in found {
    every parent: Id {
      if is_birth_child(family, child, parent) { found.has(parent) }
    }
  }

  claim if has_early_line(family, id, year, generations) { found.has(id) }
  decreases generations

  if generations > 0 {
    prove every child in 0..family.tree.parents.size {
      if has_early_line(family, child, year, generations - 1) { found.has(child) }
    } by {
      finds_no_fewer(family, found, year, child, generations - 1)
    }
  }
}

proof fn finds_no_more(family: Family, found: [Id], year: Int, at: Int, down: Generations) {
  require 0 <= at < found.size and at <= down.count
  require every later in 0..found.size {
    took_part_before(family, found[later], year)
      or any earlier in 0..later { is_birth_child(family, found[earlier], found[later]) }
  }

  claim has_early_line(family, found[at], year, down.count)
  decreases at

  prove every earlier in 0..at { has_early_line(family, found[earlier], year, down.count - 1) } by {
    finds_no_more(family, found, year, earlier, Generations { count: down.count - 1 })
  }
}

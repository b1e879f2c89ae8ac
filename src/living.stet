// Decides who is known to be dead. Anyone else may be living.
part proofs/living

import graph
import ./family { Event, Family, Person, all_events, has_event, longest_life_years }
import ./tree { Id, Parent }

// A flag for each person.
pub fn known_dead(family: Family, this_year: Int) -> List<Bool> {
  claim result.size == family.people.size
  claim every id in 0..family.people.size { result[id] == is_known_dead(family, id, this_year) }

  cutoff_year = this_year - longest_life_years
  early = born_before(family, cutoff_year)

  // A child may be born in the year after a parent's death.
  List.filled_by(family.people.size, id => {
    has_died(family.people[id]) or early.has(id) or lost_parent_before(family, id, cutoff_year - 1)
  })
}

fn has_died(person: Person) -> Bool {
  person.death is some(death) and death.date?.is_open_ended() != true
}

fn lost_parent_before(family: Family, child: Id, year: Int) -> Bool {
  claim result == has_early_parent(family, child, year)

  family.tree.birth_parents(child)
    .any(parent => family.people[parent].death is some(death) and is_before(death, year))
}

// Those who took part in an event before the year, and all their ancestors by birth.
fn born_before(family: Family, year: Int) -> Set<Id> {
  claim every id: Id { result.has(id) == has_any_early_line(family, id, year) }

  found = graph.reachable(present_before(family, year), id => family.tree.birth_parents(id))
  prove every id: Id {
    every down: Generations {
      if has_early_line(family, id, year, down.count) { found.has(id) }
    }
  } by {
    finds_no_fewer(family, found, year, id, down.count)
  }

  prove every at in 0..found.size { has_any_early_line(family, found.keys()[at], year) } by {
    finds_no_more(family, found.keys(), year, at, Generations { count: at })
  }

  found
}

fn present_before(family: Family, year: Int) -> List<Id> {
  claim every id: Id { result.has(id) == took_part_before(family, id, year) }

  everyone = List.filled_by(family.people.size, id => Id(id))
  everyone.filter(id => all_events(family.people[id]).any(event => is_before(event, year)))
    + family.people.flat_map(child => early_adopters(child, year))
}

fn early_adopters(child: Person, year: Int) -> List<Id> {
  claim every id: Id { result.has(id) == is_early_adopter(child, id, year) }

  child.adoptions
    .filter(adoption => is_before(adoption.event, year))
    .flat_map(adoption => copy adoption.parents)
}

fn is_before(event: Event, year: Int) -> Bool { event.date?.is_certainly_before_year(year) == true }

// What the claims mean

// Their death is recorded, or one of these was certainly over 125 years ago: an event in their life
// or in that of a descendant by birth, or the year after a birth parent's death.
pub spec fn is_known_dead(family: Family, id: Id, this_year: Int) -> Bool {
  opaque
  (family.people.get(id)?.death is some(death)
      and not (death.date is some(died) and died.is_open_ended()))
    or has_any_early_line(family, id, this_year - 125)
    or has_early_parent(family, id, this_year - 125 - 1)
}

spec fn has_early_parent(family: Family, child: Id, year: Int) -> Bool {
  any parent in 0..family.people.size {
    is_birth_child(family, child, parent)
      and family.people[parent].death is some(death)
      and is_early(death, year)
  }
}

spec data Generations { count: Int }

spec fn has_any_early_line(family: Family, id: Id, year: Int) -> Bool {
  any down: Generations { has_early_line(family, id, year, down.count) }
}

// The person took part in an event before the year, or a descendant by birth did, at most this many
// generations down.
spec fn has_early_line(family: Family, id: Id, year: Int, generations: Int) -> Bool {
  took_part_before(family, id, year)
    or (generations > 0 and any child in 0..family.tree.parents.size {
      is_birth_child(family, child, id) and has_early_line(family, child, year, generations - 1)
    })
}

spec fn took_part_before(family: Family, id: Id, year: Int) -> Bool {
  (id < family.people.size and any event: Event {
    has_event(family.people[id], event) and is_early(event, year)
  }) or any child in family.people { is_early_adopter(child, id, year) }
}

spec fn is_early_adopter(child: Person, id: Id, year: Int) -> Bool {
  any adoption in child.adoptions { adoption.parents.has(id) and is_early(adoption.event, year) }
}

spec fn is_birth_child(family: Family, child: Id, parent: Id) -> Bool {
  child < family.tree.parents.size
    and family.tree.parents[child].has(Parent { id: parent, link: :birth })
}

spec fn is_early(event: Event, year: Int) -> Bool {
  event.date is some(date) and date.ends_before_year(year)
}

// Decides what an edition may say. A book is written from an Edition alone, so a fact that's taken
// out here can't turn up in a sketch, a chart, the name list or an age.
part edition/trimming, edition/relatives, edition/left_out, edition/specs

import time
import ./birth_talk
import ./clues { Clue }
import ./dates { Date }
import ./family { Adoption, Event, Family, Note, Partnership, Person, longest_life_years }
import ./living { is_known_dead }
import ./tree { Id, Parent, Tree, has_parent }

pub type Edition { pub readonly family: Family, pub readonly is_for_sharing: Bool }

pub fn for_family(take whole: Family) -> Edition {
  Edition { family: whole, is_for_sharing: false }
}

pub fn for_sharing(whole: Family, this_year: Int) -> Edition {
  claim result.is_for_sharing and result.family.people.size == whole.people.size
  claim every id in 0..whole.people.size {
    is_safe_to_share(
      result.family.people[id],
      whole.people[id],
      is_known_dead(whole, id, this_year),
    )
  }

  // No free text has a clue to the birth of anyone who may be living, whoever the text is about.
  claim every id in 0..whole.people.size {
    if birth_date_if_living(whole, id, this_year) is some(born)
        and clues.to_date(born) returns its_clues {
      every clue in its_clues { lacks_everywhere(result.family, clue) }
    }
  }

  // Nor is any date of a parent, brother or sister in that year, as a twin's birth or a mother's
  // death may be.
  claim every child in 0..whole.people.size {
    every id in 0..whole.people.size {
      if birth_date_if_living(whole, child, this_year) is some(born)
          and is_in_household(whole.tree, child, id) {
        avoids_year(result.family.people[id], born.first_period().year)
      }
    }
  }

  secrets = Secrets.of(whole, this_year)
  people = List.filled_by(whole.people.size, id => secrets.trim_person(whole, id))

  prove every id in 0..people.size { secrets.are_kept_by(people[id], whole.tree, id) }
  prove every child in 0..people.size {
    every id in 0..people.size {
      if birth_date_if_living(whole, child, this_year) is some(born)
          and is_in_household(whole.tree, child, id) {
        secrets.is_family_birth(whole.tree, id, born)
      }
    }
  }

  // This step shortens the search for the proof.
  prove every shared in people {
    every clue in secrets.clues { life_lacks(shared, clue) }
  }

  title = if whole.title is some(note) and secrets.rules_out_unmarked_text(note.text) {
    none
  } else {
    whole.title
  }

  Edition { family: Family { ..whole, title, people }, is_for_sharing: true }
}

// Who is known to be dead, and the births of everyone else.
type Secrets {
  cutoff_year: Int,  // Anyone who was born in this year or later may be living.
  is_dead: List<Bool>,
  clues: Set<Clue> = Set(),
  years_by_parent: Set<(Id, time.Year)> = Set(),  // When their living children were born.
}

fn Secrets.of(whole: Family, this_year: Int) -> Secrets {
  claim result.cutoff_year == this_year - 125
  claim result.is_dead.size == whole.people.size and every id in 0..whole.people.size {
    result.is_dead[id] == is_known_dead(whole, id, this_year)
  }

  claim every id in 0..whole.people.size {
    if birth_date_if_living(whole, id, this_year) is some(born)
        and clues.to_date(born) returns its_clues {
      every clue in its_clues { result.clues.has(clue) }
    }
  }

  claim every child in 0..whole.people.size { result.has_birth_of(whole, child, this_year) }

  var secrets = Secrets {
    cutoff_year: this_year - longest_life_years,
    is_dead: living.known_dead(whole, this_year),
  }

  for id, person in whole.people {
    born = person.birth.date else continue
    if secrets.is_dead[id] { continue }
    secrets.add(born, whole.tree.parents[id])
  }

  secrets
}

fn Secrets.add(edit self, born: Date, parents: [Parent]) {
  claim every clue in old @clues { @clues.has(clue) }
  claim every clue in clues.to_date(born) { @clues.has(clue) }
  claim every birth in old @years_by_parent { @years_by_parent.has(birth) }
  claim every parent in parents { @knows(parent.id, born) }

  @clues.extend(clues.to_date(born))
  for at, parent in parents {
    invariant every done in parents[..at] { @knows(done.id, born) }

    @years_by_parent.extend(born.periods().map(period => (parent.id, period.year)))
  }
}

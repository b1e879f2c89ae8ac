// What the edition's claims mean.
part of edition

// The living

// Unless someone is known to be dead, nothing is left that would date their birth, and only public
// notes that keep off the subject are. Nobody's private notes are left.
spec fn is_safe_to_share(shared: Person, known: Person, is_dead: Bool) -> Bool {
  (every note in shared.notes { note.mark is not :private })
    and (is_dead
      or (shared.birth.date is none
        and shared.birth.place is none
        and shared.death is none
        and (every note in shared.notes {
          note.mark is :public
            and not birth_talk.is_too_much_for_public_note_of_living(note.text, known.birth.date)
        })
        and every adoption in shared.adoptions { adoption.event == Event {} }))
}

spec fn birth_date_if_living(whole: Family, id: Id, this_year: Int) -> Date? {
  if is_known_dead(whole, id, this_year) { none } else { whole.people.get(id)?.birth.date }
}

// Free text

spec fn lacks_everywhere(shared: Family, clue: Clue) -> Bool {
  (if shared.title is some(title) { lacks(title.text, clue) })
    and every person in shared.people { life_lacks(person, clue) }
}

spec fn life_lacks(person: Person, clue: Clue) -> Bool {
  opaque
  (every note in person.notes { lacks(note.text, clue) })
    and (every job in person.occupations { lacks(job.text, clue) })
    and place_lacks(person.birth, clue)
    and (if person.death is some(death) { place_lacks(death, clue) })
    and (every adoption in person.adoptions { place_lacks(adoption.event, clue) })
    and every partnership in person.partnerships {
      place_lacks(partnership.start, clue)
        and (if partnership.end is some(end) { place_lacks(end, clue) })
    }
}

spec fn place_lacks(event: Event, clue: Clue) -> Bool {
  if event.place is some(place) { lacks(place, clue) } else { true }
}

spec fn lacks(text: Str, clue: Clue) -> Bool { not clues.in_text(text).has(clue) }

// The place has no clue, and doesn't speak of a birth unless the event was before the cutoff.
spec fn Secrets.is_place_harmless(self, event: Event) -> Bool {
  place = event.place else return true
  (every clue in @clues { lacks(place, clue) })
    and ((event.date is some(date) and date.is_certainly_before_year(@cutoff_year))
      or not birth_talk.is_too_much_for_unmarked_text(place, @cutoff_year))
}

// The text has no clue, and if it speaks of a birth, has no recent date but its own person's.
spec fn Secrets.dates_no_birth(self, text: Str, born: Date?) -> Bool {
  (every clue in @clues { lacks(text, clue) })
    and not birth_talk.is_too_much_for_public_note(text, @cutoff_year, born)
    and birth_talk.named_birthdays(text).size == 0
}

// Relatives' dates

// Whether `id` is one of the child's parents, or a child of one.
spec fn is_in_household(tree: Tree, child: Int, id: Int) -> Bool {
  0 <= child < tree.parents.size
    and 0 <= id < tree.parents.size
    and any parent in tree.parents[child] {
      parent.id == id or has_parent(tree.parents[id], parent.id)
    }
}

spec fn avoids_year(person: Person, year: Int) -> Bool {
  every date: Date {
    if has_date(person, date) { date.first_period().year != year }
  }
}

spec fn has_date(person: Person, date: Date) -> Bool {
  person.birth.date == date
    or person.death?.date == date
    or any adoption in person.adoptions { adoption.event.date == date }
}

spec fn Secrets.has_birth_of(self, whole: Family, child: Int, this_year: Int) -> Bool {
  if not (0 <= child < whole.people.size and child < whole.tree.parents.size) { return true }
  born = birth_date_if_living(whole, child, this_year) else return true
  every parent in whole.tree.parents[child] { @knows(parent.id, born) }
}

spec fn Secrets.knows(self, parent: Id, born: Date) -> Bool {
  @years_by_parent.has((parent, born.first_period().year))
}

spec fn Secrets.is_family_birth(self, tree: Tree, id: Id, date: Date) -> Bool {
  id < tree.parents.size
    and (@knows(id, date) or any parent in tree.parents[id] { @knows(parent.id, date) })
}

// None of the person's dates is in the birth year of a child, brother or sister who may be living.
spec fn Secrets.are_kept_by(self, shared: Person, tree: Tree, id: Id) -> Bool {
  every date: Date {
    if has_date(shared, date) { not @is_family_birth(tree, id, date) }
  }
}

// The lines that are left out

// Each fact of a life, other than a private note, is shared whole or has its line in `lines`.
spec fn is_kept_or_listed(known: Person, shared: Person, lines: [Int]) -> Bool {
  (every event: Event {
    if family.has_event(known, event) { family.has_event(shared, event) or lines.has(event.line) }
  }) and are_notes_kept_or_listed(known, shared, lines)
}

spec fn are_notes_kept_or_listed(known: Person, shared: Person, lines: [Int]) -> Bool {
  every note in known.occupations + known.notes {
    note.mark is :private or (shared.occupations + shared.notes).has(note) or lines.has(note.line)
  }
}

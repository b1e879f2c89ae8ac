// Takes out of one person's facts what a sharing edition mustn't say.
part of edition

fn Secrets.trim_person(self, whole: Family, id: Id) -> Person {
  claim id < whole.people.size and id < @is_dead.size
  claim is_safe_to_share(result, whole.people[id], @is_dead[id])
  claim every clue in @clues { life_lacks(result, clue) }
  claim @are_kept_by(result, whole.tree, id)

  // No date is made up or moved, and none is kept that a relative rules out.
  claim result.birth.date is none or result.birth.date == whole.people[id].birth.date
  claim result.death?.date is none or result.death?.date == whole.people[id].death?.date
  claim every date: Date {
    if has_date(result, date) {
      has_date(whole.people[id], date) and not @names_relatives_birth_year(whole.tree, id, date)
    }
  }

  // The dead keep their birth date, unless it would give a living relative's away.
  claim if @is_dead[id] and whole.people[id].birth.date is some(born) {
    result.birth.date == born or @names_relatives_birth_year(whole.tree, id, born)
  }

  // They keep their birthplace too, unless it might date a living person's birth.
  claim if @is_dead[id] and @is_place_harmless(whole.people[id].birth) {
    result.birth.place == whole.people[id].birth.place
  }

  // The living and the dead keep a public note, unless it might date a living person's birth.
  claim every note in whole.people[id].notes {
    if note.mark is :public
        and not @points_to_printed_date(whole, id, note.text)
        and @dates_no_birth(note.text, result.birth.date)
        and (@is_dead[id]
          or not birth_talk.is_too_much_for_public_note_of_living(
            note.text,
            whole.people[id].birth.date,
          )) {
      result.notes.has(note)
    }
  }

  // No note is made up, and no public one is kept that a relative rules out.
  claim every note in result.notes {
    whole.people[id].notes.has(note)
      and not (note.mark is :public and @points_to_printed_date(whole, id, note.text))
  }

  person = whole.people[id]
  Vitals { birth, death, adoptions } = if @is_dead[id] {
    @vitals_of_dead(whole, id)
  } else {
    vitals_of_living(person)
  }

  notes = person.notes.filter(note => not @rules_out_note(whole, id, note, birth.date))
  occupations = person.occupations.filter(job => not @rules_out_unmarked_text(job.text))
  partnerships = person.partnerships.map(partnership => Partnership {
    ..partnership,
    start: @trim_place(partnership.start),
    end: partnership.end.map(end => @trim_place(end)),
  })

  Person { ..person, birth, death, adoptions, partnerships, occupations, notes }
}

// The events whose dates may be withheld. A partnership's never are.
data Vitals { birth: Event, death: Event?, adoptions: List<Adoption> }

// An adoption is often within weeks of the birth. The only death that the living can have is
// "after" they were last heard of, which may be the day that they, or their child, were born.
fn vitals_of_living(person: Person) -> Vitals {
  Vitals {
    birth: Event {},
    death: none,
    adoptions: person.adoptions.map(adoption => Adoption { ..adoption, event: Event {} }),
  }
}

fn Secrets.vitals_of_dead(self, whole: Family, id: Id) -> Vitals {
  person = whole.people[id]
  Vitals {
    birth: @trim_date_and_place(whole.tree, id, person.birth),
    death: person.death.map(death => @trim_date_and_place(whole.tree, id, death)),
    adoptions: person.adoptions.map(adoption => Adoption {
      ..adoption,
      event: @trim_date_and_place(whole.tree, id, adoption.event),
    }),
  }
}

fn Secrets.trim_date_and_place(self, tree: Tree, id: Id, event: Event) -> Event {
  var trimmed = @trim_place(event)
  if event.date is some(date) and @names_relatives_birth_year(tree, id, date) {
    trimmed.date = none
  }

  trimmed
}

fn Secrets.trim_place(self, event: Event) -> Event {
  if @rules_out_place(event) { Event { ..event, place: none } } else { event }
}

// The rules for free text

fn Secrets.rules_out_place(self, event: Event) -> Bool {
  place = event.place else return false

  // A place can't have a year, so the event's date says whether "in childbirth" was long ago.
  is_long_ago = event.date?.is_certainly_before_year(@cutoff_year) == true
  if is_long_ago { @has_clue_in(place) } else { @rules_out_unmarked_text(place) }
}

// `printed_birth` is the birth date that the edition prints for the note's own person.
fn Secrets.rules_out_note(self, whole: Family, id: Id, note: Note, printed_birth: Date?) -> Bool {
  match note.mark {
    :private => true
    :unmarked => not @is_dead[id] or @rules_out_unmarked_text(note.text)
    :public => @rules_out_public_note(whole, id, note.text, printed_birth)
  }
}

// This is for the title, an unmarked note, an occupation or a place. They can tell of a recent
// birth even if no `born:` does.
fn Secrets.rules_out_unmarked_text(self, text: Str) -> Bool {
  @has_clue_in(text) or birth_talk.is_too_much_for_unmarked_text(text, @cutoff_year)
}

// A public note may speak of a birth, so long as it doesn't date that of anyone who may be living.
fn Secrets.rules_out_public_note(
  self,
  whole: Family,
  id: Id,
  text: Str,
  printed_birth: Date?,
) -> Bool {
  @points_to_printed_date(whole, id, text)
    or (not @is_dead[id]
      and birth_talk.is_too_much_for_public_note_of_living(text, whole.people[id].birth.date))
    or @has_clue_in(text)
    or birth_talk.is_too_much_for_public_note(text, @cutoff_year, printed_birth)
    or birth_talk.named_birthdays(text).any(day => not @is_dead[id] or @clues.has(day))
}

fn Secrets.has_clue_in(self, text: Str) -> Bool {
  claim result == any clue in @clues { not lacks(text, clue) }

  clues.in_text(text).any(clue => @clues.has(clue))
}

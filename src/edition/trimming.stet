// Takes out of one person's facts what a sharing edition mustn't say.
part of edition

fn Secrets.share(self, whole: Family, id: Id, this_year: Int) -> Person {
  claim id < whole.people.size and id < @is_dead.size
  claim is_safe_to_share(result, whole.people[id], @is_dead[id])
  claim every clue in @clues { life_lacks(result, clue) }
  claim @are_kept_by(result, whole.tree, id)

  tied = whole.people[id].notes.filter(
    note => note.mark is :public and @ties_birth_to_date(whole, id, note.text, this_year)
  )

  giveaways = @dates_in_family_of(whole, id)
  shared_facts(whole.people[id], @is_dead[id], this_year, @clues, giveaways, tied)
}

// `giveaways` and `tied` are the dates and the public notes that the person's relatives rule out.
fn shared_facts(
  person: Person,
  is_dead: Bool,
  this_year: Int,
  secret: Set<Clue>,
  giveaways: [Date],
  tied: [Note],
) -> Person {
  claim is_safe_to_share(result, person, is_dead)
  claim every clue in secret { life_lacks(result, clue) }
  claim result.birth.date is none or result.birth.date == person.birth.date
  claim result.death?.date is none or result.death?.date == person.death?.date
  claim every date: Date {
    if has_date(result, date) { has_date(person, date) and not giveaways.has(date) }
  }

  // The dead keep their birth date, unless it would give a living relative's away.
  claim if is_dead and person.birth.date is some(born) and not giveaways.has(born) {
    result.birth.date == born
  }

  // They keep their birthplace too, unless it might date a living person's birth.
  claim if is_dead and is_place_harmless(person.birth, secret, this_year) {
    result.birth.place == person.birth.place
  }

  // The living and the dead keep a public note, unless it might date a living person's birth.
  claim every note in person.notes {
    if note.mark is :public
        and not tied.has(note)
        and dates_no_birth(note.text, result.birth.date, secret, this_year)
        and (is_dead or not clues.may_give_own_birthday(note.text, person.birth.date)) {
      result.notes.has(note)
    }
  }

  // No note is made up, and none is kept that a relative rules out.
  claim every note in result.notes { person.notes.has(note) and not tied.has(note) }

  since = this_year - longest_life_years
  occupations = person.occupations.filter(note => not is_telling(note.text, secret, since))
  partnerships = person.partnerships.map(partnership => Partnership {
    ..partnership,
    start: without(partnership.start, secret, since, []),
    end: partnership.end.map(end => without(end, secret, since, [])),
  })

  notes = person.notes.filter(note => not tied.has(note))
  if not is_dead {
    // An adoption is often within weeks of the birth. The only death that they can have is "after"
    // they were last heard of, which may be the day that they, or their child, were born.
    adoptions = person.adoptions.map(adoption => Adoption { ..adoption, event: Event {} })
    return Person {
      ..person,
      birth: Event {},
      death: none,
      adoptions,
      partnerships,
      occupations,
      notes: notes.filter(note => {
        note.mark is :public
          and not clues.may_give_own_birthday(note.text, person.birth.date)
          and not may_give_birth_date(note, none, true, secret, since)
      }),
    }
  }

  birth = without(person.birth, secret, since, giveaways)
  Person {
    ..person,
    birth,
    death: person.death.map(death => without(death, secret, since, giveaways)),
    adoptions: person.adoptions.map(adoption => Adoption {
      ..adoption,
      event: without(adoption.event, secret, since, giveaways),
    }),
    partnerships,
    occupations,
    notes: notes.filter(note => match note.mark {
      :private => false
      :unmarked => not is_telling(note.text, secret, since)
      :public => not may_give_birth_date(note, birth.date, false, secret, since)
    }),
  }
}

// Anyone who was born in the year `since` or later may be living. Text can tell of such a birth
// even if no `born:` does.
fn is_telling(text: Str, secret: Set<Clue>, since: Int) -> Bool {
  mentions_any(text, secret) or clues.may_tell_of_birth_since(text, since)
}

// A public note may speak of a birth, so long as it doesn't date that of anyone who may be living.
// `born` is the birth date that the edition prints for the note's own person.
fn may_give_birth_date(
  note: Note,
  born: Date?,
  is_living: Bool,
  secret: Set<Clue>,
  since: Int,
) -> Bool {
  mentions_any(note.text, secret)
    or clues.may_date_birth_since(note.text, since, born)
    or clues.named_birthdays(note.text).any(day => is_living or secret.has(day))
}

fn mentions_any(text: Str, secret: Set<Clue>) -> Bool {
  claim result == any clue in secret { not lacks(text, clue) }

  clues.in_text(text).any(clue => secret.has(clue))
}

fn without(event: Event, secret: Set<Clue>, since: Int, giveaways: [Date]) -> Event {
  date: Date? = if event.date is some(own) and giveaways.has(own) { none } else { event.date }
  place = event.place else return Event { ..event, date }

  // A place can't have a year, so the event's date says whether "in childbirth" was long ago.
  is_withheld = if event.date?.is_certainly_before_year(since) == true {
    mentions_any(place, secret)
  } else {
    is_telling(place, secret, since)
  }

  if is_withheld { Event { ..event, date, place: none } } else { Event { ..event, date } }
}

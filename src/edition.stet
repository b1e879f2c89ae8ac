// Decides what an edition may say. A book is written from an Edition alone, so a fact that's taken
// out here can't turn up in a sketch, a chart, the name list or an age.
import time
import ./clues { Clue }
import ./dates { Date }
import ./family { Adoption, Event, Family, Note, Partnership, Person, longest_life_years }
import ./living { is_known_dead }
import ./tree { Id, Parent, Tree, has_parent }

pub type Edition { pub readonly family: Family, pub readonly is_for_sharing: Bool }

pub fn for_family(take whole: Family) -> Edition {
  Edition { family: whole, is_for_sharing: false }
}

pub fn for_sharing(whole: Family, this_year: Int) -> Edition {
  claim result.is_for_sharing and result.family.people.size == whole.people.size
  claim every id in 0..whole.people.size {
    is_safe_to_share(
      result.family.people[id],
      whole.people[id],
      is_known_dead(whole, id, this_year),
    )
  }

  // No free text has a clue to the birth of anyone who may be living, whoever the text is about.
  claim every id in 0..whole.people.size {
    if secret_birth(whole, id, this_year) is some(born) and clues.to_date(born) returns secret {
      every clue in secret { lacks_everywhere(result.family, clue) }
    }
  }

  // Nor is any date of a parent, brother or sister in that year, as a twin's birth or a mother's
  // death may be.
  claim every child in 0..whole.people.size {
    every id in 0..whole.people.size {
      if secret_birth(whole, child, this_year) is some(born)
          and is_in_household(whole.tree, child, id) {
        avoids_year(result.family.people[id], born.first_period().year)
      }
    }
  }

  secrets = Secrets.of(whole, this_year)
  people = List.filled_by(whole.people.size, id => secrets.share(whole, id, this_year))

  prove every id in 0..people.size { secrets.are_kept_by(people[id], whole.tree, id) }
  prove every child in 0..people.size {
    every id in 0..people.size {
      if secret_birth(whole, child, this_year) is some(born)
          and is_in_household(whole.tree, child, id) {
        secrets.is_family_birth(whole.tree, id, born)
      }
    }
  }

  // This step shortens the search for the proof.
  prove every shared in people {
    every clue in secrets.clues { life_lacks(shared, clue) }
  }

  since = this_year - longest_life_years
  title = if whole.title is some(note) and is_telling(note.text, secrets.clues, since) {
    none
  } else {
    whole.title
  }

  Edition { family: Family { ..whole, title, people }, is_for_sharing: true }
}

// Unless someone is known to be dead, nothing is left that would date their birth, and only public
// notes that keep off the subject are. Nobody's private notes are left.
spec fn is_safe_to_share(shared: Person, known: Person, is_dead: Bool) -> Bool {
  (every note in shared.notes { note.mark is not :private })
    and (is_dead
      or (shared.birth.date is none
        and shared.birth.place is none
        and shared.death is none
        and (every note in shared.notes {
          note.mark is :public and not clues.may_give_own_birthday(note.text, known.birth.date)
        })
        and every adoption in shared.adoptions { adoption.event == Event {} }))
}

spec fn secret_birth(whole: Family, id: Id, this_year: Int) -> Date? {
  if is_known_dead(whole, id, this_year) { none } else { whole.people.get(id)?.birth.date }
}

// Whether `id` is one of the child's parents, or a child of one.
spec fn is_in_household(tree: Tree, child: Int, id: Int) -> Bool {
  0 <= child < tree.parents.size
    and 0 <= id < tree.parents.size
    and any parent in tree.parents[child] {
      parent.id == id or has_parent(tree.parents[id], parent.id)
    }
}

spec fn avoids_year(person: Person, year: Int) -> Bool {
  every date: Date {
    if has_date(person, date) { date.first_period().year != year }
  }
}

spec fn has_date(person: Person, date: Date) -> Bool {
  person.birth.date == date
    or person.death?.date == date
    or any adoption in person.adoptions { adoption.event.date == date }
}

spec fn Secrets.has_birth_of(self, whole: Family, child: Int, this_year: Int) -> Bool {
  if not (0 <= child < whole.people.size and child < whole.tree.parents.size) { return true }
  born = secret_birth(whole, child, this_year) else return true
  every parent in whole.tree.parents[child] { @knows(parent.id, born) }
}

spec fn lacks_everywhere(shared: Family, clue: Clue) -> Bool {
  (if shared.title is some(title) { lacks(title.text, clue) })
    and every person in shared.people { life_lacks(person, clue) }
}

spec fn life_lacks(person: Person, clue: Clue) -> Bool {
  opaque
  (every note in person.notes { lacks(note.text, clue) })
    and (every job in person.occupations { lacks(job.text, clue) })
    and place_lacks(person.birth, clue)
    and (if person.death is some(death) { place_lacks(death, clue) })
    and (every adoption in person.adoptions { place_lacks(adoption.event, clue) })
    and every partnership in person.partnerships {
      place_lacks(partnership.start, clue)
        and (if partnership.end is some(end) { place_lacks(end, clue) })
    }
}

spec fn place_lacks(event: Event, clue: Clue) -> Bool {
  if event.place is some(place) { lacks(place, clue) } else { true }
}

spec fn lacks(text: Str, clue: Clue) -> Bool { not clues.in_text(text).has(clue) }

fn Secrets.share(self, whole: Family, id: Id, this_year: Int) -> Person {
  claim id < whole.people.size and id < @is_dead.size
  claim is_safe_to_share(result, whole.people[id], @is_dead[id])
  claim every clue in @clues { life_lacks(result, clue) }
  claim @are_kept_by(result, whole.tree, id)

  tied = whole.people[id].notes.filter(
    note => note.mark is :public and @ties_birth_to_date(whole, id, note.text, this_year)
  )

  giveaways = @dates_in_family_of(whole, id)
  shared_facts(whole.people[id], @is_dead[id], this_year, @clues, giveaways, tied)
}

// `giveaways` and `tied` are the dates and the public notes that the person's relatives rule out.
fn shared_facts(
  person: Person,
  is_dead: Bool,
  this_year: Int,
  secret: Set<Clue>,
  giveaways: [Date],
  tied: [Note],
) -> Person {
  claim is_safe_to_share(result, person, is_dead)
  claim every clue in secret { life_lacks(result, clue) }
  claim result.birth.date is none or result.birth.date == person.birth.date
  claim result.death?.date is none or result.death?.date == person.death?.date
  claim every date: Date {
    if has_date(result, date) { has_date(person, date) and not giveaways.has(date) }
  }

  // The dead keep their birth date, unless it would give a living relative's away.
  claim if is_dead and person.birth.date is some(born) and not giveaways.has(born) {
    result.birth.date == born
  }

  // They keep their birthplace too, unless it might date a living person's birth.
  claim if is_dead and is_place_harmless(person.birth, secret, this_year) {
    result.birth.place == person.birth.place
  }

  // The living and the dead keep a public note, unless it might date a living person's birth.
  claim every note in person.notes {
    if note.mark is :public
        and not tied.has(note)
        and dates_no_birth(note.text, result.birth.date, secret, this_year)
        and (is_dead or not clues.may_give_own_birthday(note.text, person.birth.date)) {
      result.notes.has(note)
    }
  }

  // No note is made up, and none is kept that a relative rules out.
  claim every note in result.notes { person.notes.has(note) and not tied.has(note) }

  since = this_year - longest_life_years
  occupations = person.occupations.filter(note => not is_telling(note.text, secret, since))
  partnerships = person.partnerships.map(partnership => Partnership {
    ..partnership,
    start: without(partnership.start, secret, since, []),
    end: partnership.end.map(end => without(end, secret, since, [])),
  })

  notes = person.notes.filter(note => not tied.has(note))
  if not is_dead {
    // An adoption is often within weeks of the birth. The only death that they can have is "after"
    // they were last heard of, which may be the day that they, or their child, were born.
    adoptions = person.adoptions.map(adoption => Adoption { ..adoption, event: Event {} })
    return Person {
      ..person,
      birth: Event {},
      death: none,
      adoptions,
      partnerships,
      occupations,
      notes: notes.filter(note => {
        note.mark is :public
          and not clues.may_give_own_birthday(note.text, person.birth.date)
          and not may_give_birth_date(note, none, true, secret, since)
      }),
    }
  }

  birth = without(person.birth, secret, since, giveaways)
  Person {
    ..person,
    birth,
    death: person.death.map(death => without(death, secret, since, giveaways)),
    adoptions: person.adoptions.map(adoption => Adoption {
      ..adoption,
      event: without(adoption.event, secret, since, giveaways),
    }),
    partnerships,
    occupations,
    notes: notes.filter(note => match note.mark {
      :private => false
      :unmarked => not is_telling(note.text, secret, since)
      :public => not may_give_birth_date(note, birth.date, false, secret, since)
    }),
  }
}

// The place has no clue, and doesn't speak of a birth unless the event was over 125 years ago.
spec fn is_place_harmless(event: Event, secret: Set<Clue>, this_year: Int) -> Bool {
  place = event.place else return true
  (every clue in secret { lacks(place, clue) })
    and ((event.date is some(date) and date.is_certainly_before_year(this_year - 125))
      or not clues.may_tell_of_birth_since(place, this_year - 125))
}

// The text has no clue, and if it speaks of a birth, has no recent date but its own person's.
spec fn dates_no_birth(text: Str, born: Date?, secret: Set<Clue>, this_year: Int) -> Bool {
  (every clue in secret { lacks(text, clue) })
    and not clues.may_date_birth_since(text, this_year - 125, born)
    and clues.named_birthdays(text).size == 0
}

// Anyone who was born in the year `since` or later may be living. Text can tell of such a birth
// even if no `born:` does.
fn is_telling(text: Str, secret: Set<Clue>, since: Int) -> Bool {
  mentions_any(text, secret) or clues.may_tell_of_birth_since(text, since)
}

// A public note may speak of a birth, so long as it doesn't date that of anyone who may be living.
// `born` is the birth date that the edition prints for the note's own person.
fn may_give_birth_date(
  note: Note,
  born: Date?,
  is_living: Bool,
  secret: Set<Clue>,
  since: Int,
) -> Bool {
  mentions_any(note.text, secret)
    or clues.may_date_birth_since(note.text, since, born)
    or clues.named_birthdays(note.text).any(day => is_living or secret.has(day))
}

fn mentions_any(text: Str, secret: Set<Clue>) -> Bool {
  claim result == any clue in secret { not lacks(text, clue) }

  clues.in_text(text).any(clue => secret.has(clue))
}

fn without(event: Event, secret: Set<Clue>, since: Int, giveaways: [Date]) -> Event {
  date: Date? = if event.date is some(own) and giveaways.has(own) { none } else { event.date }
  place = event.place else return Event { ..event, date }

  // A place can't have a year, so the event's date says whether "in childbirth" was long ago.
  is_withheld = if event.date?.is_certainly_before_year(since) == true {
    mentions_any(place, secret)
  } else {
    is_telling(place, secret, since)
  }

  if is_withheld { Event { ..event, date, place: none } } else { Event { ..event, date } }
}

// Who is known to be dead, and the births of everyone else.
type Secrets {
  is_dead: List<Bool>,
  clues: Set<Clue> = Set(),
  years_by_parent: Set<(Id, time.Year)> = Set(),
}

fn Secrets.of(whole: Family, this_year: Int) -> Secrets {
  claim result.is_dead.size == whole.people.size and every id in 0..whole.people.size {
    result.is_dead[id] == is_known_dead(whole, id, this_year)
  }

  claim every id in 0..whole.people.size {
    if secret_birth(whole, id, this_year) is some(born) and clues.to_date(born) returns secret {
      every clue in secret { result.clues.has(clue) }
    }
  }

  claim every child in 0..whole.people.size { result.has_birth_of(whole, child, this_year) }

  var secrets = Secrets { is_dead: living.known_dead(whole, this_year) }
  for id, person in whole.people {
    born = person.birth.date else continue
    if secrets.is_dead[id] { continue }
    secrets.add(born, whole.tree.parents[id])
  }

  secrets
}

fn Secrets.add(edit self, born: Date, parents: [Parent]) {
  claim every clue in old @clues { @clues.has(clue) }
  claim every clue in clues.to_date(born) { @clues.has(clue) }
  claim every birth in old @years_by_parent { @years_by_parent.has(birth) }
  claim every parent in parents { @knows(parent.id, born) }

  @clues.extend(clues.to_date(born))
  for at, parent in parents {
    invariant every done in parents[..at] { @knows(done.id, born) }

    @years_by_parent.extend(born.periods().map(period => (parent.id, period.year)))
  }
}

spec fn Secrets.knows(self, parent: Id, born: Date) -> Bool {
  @years_by_parent.has((parent, born.first_period().year))
}

// Those of a person's own dates that name the birth year of a child, brother or sister who may be
// living. They may belong to a twin, or to a mother who died of childbirth.
fn Secrets.dates_in_family_of(self, whole: Family, id: Id) -> List<Date> {
  claim every date: Date {
    if has_date(whole.people[id], date) and @is_family_birth(whole.tree, id, date) {
      result.has(date)
    }
  }

  person = whole.people[id]
  household = whole.tree.parents[id].map(parent => parent.id) + [id]
  var own = person.adoptions.filter_map(adoption => adoption.event.date)
  if person.birth.date is some(born) { own.push(born) }
  if person.death?.date is some(died) { own.push(died) }
  own.filter(
    date => date.periods()
      .any(period => household.any(parent => @years_by_parent.has((parent, period.year))))
  )
}

// Whether a note about `id` may say that someone living was born on a date that's printed, as their
// twin's birth or their mother's death. That date stays, since a note mustn't change anything else.
fn Secrets.ties_birth_to_date(self, whole: Family, id: Id, text: Str, this_year: Int) -> Bool {
  parents = whole.tree.parents[id].map(parent => parent.id)
  if clues.speaks_of_twin(text) {
    for other in parents.flat_map(parent => copy whole.tree.children[parent]) {
      for (child, twin) in [(id, other), (other, id)] {
        born = whole.people[twin].birth.date else continue
        if @may_show_birth(whole, child, twin, born, this_year) { return true }
      }
    }
  }

  if not clues.speaks_of_childbirth(text) { return false }
  pairs = parents.map(parent => (id, parent)) + whole.tree.children[id].map(child => (child, id))
  pairs.any(((child, parent)) => {
    whole.people[parent].sex is not :male
      and whole.people[parent].death?.date is some(died)
      and @may_show_birth(whole, child, parent, died, this_year)
  })
}

// Whether the child may be living, and may have been born on this date of a relative's, which the
// edition prints.
fn Secrets.may_show_birth(
  self,
  whole: Family,
  child: Id,
  relative: Id,
  date: Date,
  this_year: Int,
) -> Bool {
  if whole.people[child].birth.date is some(born)
      and (born.is_certainly_before(date) or date.is_certainly_before(born)) {
    return false
  }

  not @is_dead[child]
    and not date.is_certainly_before_year(this_year - longest_life_years)
    and @is_dead[relative]
    and not @dates_in_family_of(whole, relative).has(date)
}

spec fn Secrets.is_family_birth(self, tree: Tree, id: Id, date: Date) -> Bool {
  id < tree.parents.size
    and (@knows(id, date) or any parent in tree.parents[id] { @knows(parent.id, date) })
}

// None of the person's dates is in the birth year of a child, brother or sister who may be living.
spec fn Secrets.are_kept_by(self, shared: Person, tree: Tree, id: Id) -> Bool {
  every date: Date {
    if has_date(shared, date) { not @is_family_birth(tree, id, date) }
  }
}

// The lines that lost something, once each and in order. Private notes aren't among them, and nor
// are the births, deaths and adoptions of those who may be living.
pub fn Edition.lines_left_out(self, whole: Family, this_year: Int) -> List<Int> {
  claim every id in 0..whole.people.size {
    if is_known_dead(whole, id, this_year) {
      id < @family.people.size and is_kept_or_listed(whole.people[id], @family.people[id], result)
    }
  }

  // Nobody's note goes in silence, whether they're living or dead, unless it's a private one.
  claim every id in 0..whole.people.size {
    id < @family.people.size
      and are_notes_kept_or_listed(whole.people[id], @family.people[id], result)
  }

  is_dead = living.known_dead(whole, this_year)
  var lines = List<Int>()
  if whole.title is some(title) and @family.title is none { lines.push(title.line) }
  for id, person in whole.people {
    invariant every done in 0..id {
      if is_known_dead(whole, done, this_year) {
        done < @family.people.size
          and is_kept_or_listed(whole.people[done], @family.people[done], lines)
      }
    }

    invariant every done in 0..id {
      done < @family.people.size
        and are_notes_kept_or_listed(whole.people[done], @family.people[done], lines)
    }

    lines.append(lines_lost(person, @family.people[id], is_dead[id]))
  }

  // Both partners have a marriage's lines.
  Set.of(lines).keys().sorted()
}

// Each fact of a life, other than a private note, is shared whole or has its line in `lines`.
spec fn is_kept_or_listed(known: Person, shared: Person, lines: [Int]) -> Bool {
  (every event: Event {
    if family.has_event(known, event) { family.has_event(shared, event) or lines.has(event.line) }
  }) and are_notes_kept_or_listed(known, shared, lines)
}

spec fn are_notes_kept_or_listed(known: Person, shared: Person, lines: [Int]) -> Bool {
  every note in known.occupations + known.notes {
    note.mark is :private or (shared.occupations + shared.notes).has(note) or lines.has(note.line)
  }
}

fn lines_lost(known: Person, shared: Person, is_dead: Bool) -> List<Int> {
  claim if is_dead { is_kept_or_listed(known, shared, result) }
  claim are_notes_kept_or_listed(known, shared, result)

  kept_notes = Set.of(shared.occupations + shared.notes)
  kept_events = Set.of(family.all_events(shared))
  notes = (known.occupations + known.notes).filter(note => note.mark is not :private)
  events = if is_dead { family.all_events(known) } else { family.partnership_events(known) }

  notes.filter(note => not kept_notes.has(note)).map(note => note.line)
    + events.filter(event => not kept_events.has(event)).map(event => event.line)
}

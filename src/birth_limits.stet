// Finds people whom no day of birth fits. Each rule in chronology compares two dates, so facts that
// pass one at a time may still disagree about a birth that's missing or vague.
part of chronology

// A dated event in someone's life.
data Fact { whose: Id, what: Occasion, line: Int, date: Date }

type Occasion = birth | death | adoption | marriage | divorce | partnership | separation

fn fact(whose: Id, what: Occasion, event: Event) -> Fact? {
  Fact { whose, what, line: event.line, date: try event.date }
}

fn birth_of(family: Family, id: Id) -> Fact? { fact(id, :birth, family.people[id].birth) }

fn death_of(family: Family, id: Id) -> Fact? { fact(id, :death, try family.people[id].death) }

// The person's death and adoptions, and the starts of their partnerships.
fn milestones(family: Family, id: Id) -> List<Fact> {
  person = family.people[id]
  var facts = person.adoptions.filter_map(adoption => fact(id, :adoption, adoption.event))
  for link in person.partnerships {
    what: Occasion = if link.is_marriage { :marriage } else { :partnership }
    if fact(id, what, link.start) is some(start) { facts.push(start) }
  }

  if death_of(family, id) is some(death) { facts.push(death) }
  facts
}

// The first or the last day that a birth can be on, which is `years` after the fact.
data Limit { day: Stamp, fact: Fact, years: Years }

// The days that are left for a birth.
type Window { first: Limit? = none, last: Limit? = none }

fn Window.not_before(edit self, known: Fact?, years: Years = 0) {
  fact = known else return
  day = fact.date.first_day(years) else return
  if @first is not some(limit) or limit.day < day { @first = Limit { day, fact, years } }
}

fn Window.not_after(edit self, known: Fact?, years: Years = 0) {
  fact = known else return
  day = fact.date.last_day(years) else return
  if @last is not some(limit) or day < limit.day { @last = Limit { day, fact, years } }
}

fn Window.alive_at(edit self, known: Fact?) {
  @not_before(known, -longest_life_years)
  @not_after(known)
}

// The person was alive at some time when `other` was.
fn Window.overlaps(edit self, family: Family, other: Id) {
  @not_before(birth_of(family, other), -longest_life_years)
  @not_after(birth_of(family, other), longest_life_years)
  @not_after(death_of(family, other))
}

// The limits that the person's own life sets, with their parents, children, partners and adopters.
fn Window.of(family: Family, id: Id) -> Window {
  person = family.people[id]
  var window = Window {}
  window.not_before(birth_of(family, id))
  window.not_after(birth_of(family, id))
  for milestone in milestones(family, id) { window.alive_at(milestone) }
  for link in person.partnerships {
    if link.end is some(end) {
      window.alive_at(fact(id, if link.is_marriage { :divorce } else { :separation }, end))
    }

    window.overlaps(family, link.partner)
  }

  for adoption in person.adoptions {
    for adopter in adoption.parents { window.overlaps(family, adopter) }
  }

  for parent in family.tree.birth_parents(id) {
    sex = family.people[parent].sex
    window.not_before(birth_of(family, parent), youngest_parent_years)
    window.not_after(birth_of(family, parent), oldest_years(sex))
    window.not_after(death_of(family, parent), years_of_grace(sex))
  }

  for child in family.tree.children[id] {
    if not family.tree.is_adopted_by(child, id) {
      window.not_before(birth_of(family, child), -oldest_years(person.sex))
      window.not_after(birth_of(family, child), -youngest_parent_years)
    }

    for adoption in family.people[child].adoptions {
      if not adoption.parents.has(id) { continue }
      window.alive_at(fact(child, :adoption, adoption.event))
      window.overlaps(family, child)
    }
  }

  window
}

// For each person, the fact about a descendant by birth that sets the earliest limit on their own.
fn first_among_descendants(family: Family) -> List<Fact?> {
  var facts = List<Fact?>.filled(family.people.size, none)
  for id in reverse family.tree.parents_first {
    var window = Window {}
    for child in family.tree.children[id] {
      if family.tree.is_adopted_by(child, id) { continue }
      window.not_after(facts[child])
      window.not_after(birth_of(family, child))
      for milestone in milestones(family, child) { window.not_after(milestone) }
    }

    facts[id] = window.last?.fact
  }

  facts
}

fn unfit_births(family: Family, today: time.Date) -> List<Mistake> {
  (ancestors, descendants) = (last_born_ancestors(family), first_among_descendants(family))
  var found = List<Mistake>()
  for id, person in family.people {
    var window = Window.of(family, id)
    if ancestors[id] is some(ancestor) { window.not_before(birth_of(family, ancestor)) }
    window.not_after(descendants[id])

    first = window.first else continue
    too_late = if window.last is some(last) and last.day < first.day {
      "{last.as_latest()} {last.fact.words(family)}"
    } else if dates.stamp_of(today) < first.day {
      "no later than today"
    } else {
      continue
    }

    too_early = "{first.as_earliest()} {first.fact.words(family)}"
    found.push(Mistake {
      line: person.line,
      message: "no day fits {person.key}'s birth. It would have to be {too_early}, but {too_late}",
    })
  }

  found
}

fn Fact.words(self, family: Family) -> Text {
  "{family.people[@whose].key}'s {@what.name} {@date.phrase()} (line {@line})"
}

fn Limit.as_earliest(self) -> Text {
  if @years == 0 { return "no earlier than" }
  span = @years.abs().with_noun("year", "years")
  if @years < 0 { "at most {span} before" } else { "at least {span} after" }
}

fn Limit.as_latest(self) -> Text {
  if @years == 0 { return "no later than" }
  span = @years.abs().with_noun("year", "years")
  if @years < 0 { "at least {span} before" } else { "at most {span} after" }
}

// Finds dates that can't be right. A slip of a century could make a living person look long dead.
part birth_limits

import time
import ./dates { Date, Stamp, Years }
import ./family { Event, Family, Person, Sex, longest_life_years }
import ./outline { Mistake }
import ./tree { Id, Parent }

// A birth parent's age. Adopters have no such limits.
const youngest_parent_years = 10
const oldest_mother_years = 70
const oldest_parent_years = 100

fn oldest_years(parent: Sex) -> Years {
  if parent is :female { oldest_mother_years } else { oldest_parent_years }
}

// A father may die before his child is born.
fn years_of_grace(parent: Sex) -> Years {
  if parent is :female { 0 } else { 1 }
}

pub fn mistakes(family: Family, today: time.Date) -> List<Mistake> {
  claim if result.is_empty() { is_possible(family) }

  // Two dates that clash would only be reported again, for each birth that they bear on.
  found = clashes_as_typed(family, today)
  if found.is_empty() { unfit_births(family, today) } else { found }
}

// A rule here that reads a date of birth has a matching limit in birth_limits.
fn clashes_as_typed(family: Family, today: time.Date) -> List<Mistake> {
  claim if result.is_empty() { is_possible(family) }

  ancestors = last_born_ancestors(family)
  var found = List<Mistake>()
  for id, person in family.people {
    var report = Report { person, today }
    report.check_life()
    parents = family.tree.birth_parents(id)
    for at, parent in parents {
      invariant if report.found.is_empty() {
        dies_in_order(person) and every done in parents[..at] {
          is_possible_birth(family, person, Parent { id: done, link: :birth })
        }
      }

      report.check_birth_parent(family.people[parent])
    }

    for adoption in person.adoptions {
      for parent in adoption.parents {
        report.check_adopter(adoption.line, family.people[parent], adoption.event)
      }
    }

    // These would only repeat a clash that has been found.
    if report.found.is_empty() {
      if ancestors[id] is some(ancestor) { report.check_ancestor(family.people[ancestor]) }
      report.check_lives_overlap(family)
    }

    found.append(report.found)
  }

  found
}

// For each person, the ancestor by birth whose date of birth sets the latest limit on their own.
fn last_born_ancestors(family: Family) -> List<Id?> {
  var ancestors = List<Id?>.filled(family.people.size, none)
  for id in family.tree.parents_first {
    var last: Id? = none
    for parent in family.tree.birth_parents(id) {
      for candidate in [some(parent), ancestors[parent]] {
        above = candidate else continue
        born = family.people[above].birth.date else continue
        rival = if last is some(other) { family.people[other].birth.date } else { none }
        if rival is not some(date) or born.starts_after(date) { last = above }
      }
    }

    ancestors[id] = last
  }

  ancestors
}

// Nobody dies before they're born, or is born to a parent who is too young or too old, after their
// mother's death or over a year after their father's.
pub spec fn is_possible(family: Family) -> Bool {
  every id in 0..family.people.size { is_possible_life(family, id) }
}

spec fn is_possible_life(family: Family, id: Int) -> Bool {
  0 <= id < family.people.size
    and id < family.tree.parents.size
    and dies_in_order(family.people[id])
    and every parent in family.tree.parents[id] {
      is_possible_birth(family, family.people[id], parent)
    }
}

spec fn dies_in_order(person: Person) -> Bool {
  not (person.birth.date is some(born)
    and person.death?.date is some(died)
    and died.is_certainly_before(born))
}

spec fn is_possible_birth(family: Family, child: Person, link: Parent) -> Bool {
  if link.link is :adoption { return true }
  born = child.birth.date else return true
  parent = family.people.get(link.id) else return false
  if parent.birth.date is some(own)
      and (born.is_certainly_before(own, -10)
        or own.is_certainly_before(born, 100)
        or (parent.sex is :female and own.is_certainly_before(born, 70))) {
    return false
  }

  died = parent.death?.date else return true
  not died.is_certainly_before(born, 1)
    and not (parent.sex is :female and died.is_certainly_before(born))
}

type Report { person: read Person, today: time.Date, found: List<Mistake> = [] }

fn Report.add(edit self, line: Int, problem: Str) {
  @found.push(Mistake { line, message: "{@person.key}'s {problem}" })
}

fn Report.check_life(edit self) {
  person = @person
  if @is_future(person.birth) { @add(person.line, "birth is in the future") }
  if person.death is some(death) { @check_event(person.line, "death", death) }
  for adoption in person.adoptions { @check_event(adoption.line, "adoption", adoption.event) }
  for partnership in person.partnerships {
    what = if partnership.is_marriage { "marriage" } else { "partnership" }
    @check_event(partnership.line, what, partnership.start)
    if partnership.end is some(end) {
      @check_event(partnership.line, "parting", end)
      if end.is_certainly_before(partnership.start) {
        @add(partnership.line, "{what} ends before it begins")
      }
    }
  }
}

fn Report.check_event(edit self, line: Int, what: Str, event: Event) {
  if @is_future(event) { return @add(line, "{what} is in the future") }
  found = clash(@person, event) else return
  match found {
    :before_birth => @add(line, "{what} is before their birth")
    :after_death => @add(line, "{what} is after their death")
    :after_longest_life => @add(line, "{what} is over {longest_life_years} years after their birth")
  }
}

fn Report.check_birth_parent(edit self, parent: Person) {
  birth = @person.birth
  (youngest, oldest) = (youngest_parent_years, oldest_years(parent.sex))
  when = match clash(parent, birth, years_of_grace(parent.sex)) {
    some(:before_birth) => "before that"
    some(:after_death) => "after the death"
    _ if was_older_than(parent, oldest, birth) => "over {oldest} years after that"
    _ if was_younger_than(parent, youngest, birth) => "under {youngest} years after that"
    else => return
  }

  @add(@person.line, "birth is {when} of their parent {parent.key}")
}

fn Report.check_adopter(edit self, line: Int, adopter: Person, adoption: Event) {
  if clash(adopter, adoption) is not none {
    @add(line, "adoption isn't in the lifetime of {adopter.key}")
  }
}

fn Report.check_ancestor(edit self, ancestor: Person) {
  var events = List<(Int, Text, Event)>()
  events.push((@person.line, "birth", @person.birth))
  if @person.death is some(death) { events.push((@person.line, "death", death)) }
  for adoption in @person.adoptions { events.push((adoption.line, "adoption", adoption.event)) }
  for link in @person.partnerships { events.push((link.line, "partnership", link.start)) }

  (line, what, _) =
    events.first_where(((_, _, event)) => event.is_certainly_before(ancestor.birth)) else return
  @add(line, "{what} is before the birth of their ancestor {ancestor.key}")
}

// A marriage or an adoption needs both people alive at once, even if it has no date.
fn Report.check_lives_overlap(edit self, family: Family) {
  person = @person
  for link in person.partnerships {
    // The other way round is found from the partner's own list.
    partner = family.people[link.partner]
    if is_gone_before(partner, person) {
      @add(link.line, "partner {partner.key} can't have been alive when they were")
    }
  }

  for adoption in person.adoptions {
    for id in adoption.parents {
      adopter = family.people[id]
      if is_gone_before(adopter, person) or is_gone_before(person, adopter) {
        @add(adoption.line, "adopter {adopter.key} can't have been alive when they were")
      }
    }
  }
}

fn is_gone_before(person: Person, other: Person) -> Bool {
  clash(person, other.birth) is some(:after_death | :after_longest_life)
}

fn Report.is_future(self, event: Event) -> Bool {
  event.date is some(date) and date.names_future(@today)
}

type Clash = before_birth | after_death | after_longest_life

// Why the event can't have been in the person's lifetime, or within `grace_years` after it.
fn clash(person: Person, event: Event, grace_years: Years = 0) -> Clash? {
  if event.is_certainly_before(person.birth) { return :before_birth }
  if person.death is some(death) and death.is_certainly_before(event, by_years: grace_years) {
    return :after_death
  }

  if was_older_than(person, longest_life_years, event) { return :after_longest_life }
  none
}

// Whether the person was certainly over that age at the event.
fn was_older_than(person: Person, age: Years, event: Event) -> Bool {
  person.birth.is_certainly_before(event, by_years: age)
}

// Whether they were certainly under it. The negative margin moves the limit from their birth to
// that many years after it.
fn was_younger_than(person: Person, age: Years, event: Event) -> Bool {
  event.is_certainly_before(person.birth, by_years: -age)
}

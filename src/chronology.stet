// Finds dates that can't be right. A slip of a century could make a living person look long dead.
import ./family { Event, Family, Person }
import ./outline { Mistake }

pub fn mistakes(family: Family, this_year: Int) -> List<Mistake> {
  var found = List<Mistake>()
  for id, person in family.people {
    var report = Report { person, this_year }
    report.check_life()
    for parent in family.tree.parents[id] {
      other = family.people[parent.id]
      if parent.link is :birth and is_out_of_order(other.birth, person.birth) {
        report.add(person.line, "birth is before that of their parent {other.key}")
      }
    }

    found.append(report.found)
  }

  found
}

type Report { person: read Person, this_year: Int, found: List<Mistake> = [] }

fn Report.add(edit self, line: Int, problem: Str) {
  @found.push(Mistake { line, message: "{@person.key}'s {problem}" })
}

fn Report.check_life(edit self) {
  person = @person
  if @is_future(person.birth) { @add(person.line, "birth is in the future") }
  if person.death is some(death) { @check_event(person.line, "death", death) }
  for adoption in person.adoptions { @check_event(adoption.line, "adoption", adoption.event) }
  for partnership in person.partnerships {
    what = if partnership.is_marriage { "marriage" } else { "partnership" }
    @check_event(partnership.line, what, partnership.start)
    if partnership.end is some(end) {
      @check_event(partnership.line, "parting", end)
      if is_out_of_order(partnership.start, end) {
        @add(partnership.line, "{what} ends before it begins")
      }
    }
  }
}

fn Report.check_event(edit self, line: Int, what: Str, event: Event) {
  if @is_future(event) {
    @add(line, "{what} is in the future")
  } else if is_out_of_order(@person.birth, event) {
    @add(line, "{what} is before their birth")
  } else if @person.death is some(death) and is_out_of_order(event, death) {
    @add(line, "{what} is after their death")
  }
}

fn Report.is_future(self, event: Event) -> Bool {
  event.date is some(date) and date.is_certainly_after_year(@this_year)
}

// Vague dates get the benefit of the doubt.
fn is_out_of_order(first: Event, second: Event) -> Bool {
  first.date is some(a) and second.date is some(b) and b.is_certainly_before(a)
}

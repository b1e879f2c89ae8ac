import random
import ./family { Adoption, Partnership, Sex }
import ./names { Name }
import ./sample_families { today }
import ./tree { Tree }

// Families here are built directly, since a file with a mistake can't be read into one.
const people_count = 5

type Change =
  | born(Id, Event)
  | died(Id, Event)
  | child_of(Id, Id)
  | adopted(Id, Id, Event)
  | married(Id, Id, Event, Event)

// Dates are a multiple of five years from this day, so that they often just meet a limit.
fn on_day(year: Int) -> Event { event_of("3 May {year}") }

fn event_of(text: Str) -> Event {
  Event { date: dates.parse(text) else panic("{text} is a date") }
}

// A date that may really be `on_day(year)`, or none.
fn blurred(edit rng: random.Rng, year: Int) -> Event {
  (earlier, later) = (year - 5 * rng.below(8), min(year + 5 * rng.below(8), 2025))
  match rng.below(8) {
    0 | 1 => Event {}
    2 => event_of("{year}")
    3 => event_of("about 3 May {min(year + 5 * rng.between(-2, 2), 2025)}")
    4 => event_of("before 3 May {later}")
    5 => event_of("after 3 May {earlier}")
    6 => event_of("between 3 May {earlier} and 3 May {later}")
    else => on_day(year)
  }
}

fn any_year(edit rng: random.Rng) -> Int { 2025 - 5 * rng.below(45) }

// A parent comes before their child, which rules out loops.
fn any_change(edit rng: random.Rng, dated: fn(edit random.Rng) -> Event) -> Change {
  (who, later) = (Id(rng.below(people_count)), Id(rng.between(1, people_count - 1)))
  earlier = Id(rng.below(later))
  (first, second) = (dated(edit rng), dated(edit rng))
  match rng.below(8) {
    0 | 1 => :born(who, first)
    2 => :died(who, first)
    3 => :adopted(later, earlier, first)
    4 => :married(later, earlier, first, second)
    else => :child_of(later, earlier)
  }
}

fn family_after(changes: [Change]) -> Family {
  var people = List.filled_by(people_count, id => {
    Person { line: id + 1, key: "p{id}", name: Name {}, sex: Sex.all[id % 3] }
  })

  var by_birth = List.filled(people_count, List<Parent>()), by_adoption = copy by_birth
  for change in changes {
    match change {
      :born(id, event) => people[id].birth = event
      :died(id, event) => people[id].death = event
      :child_of(child, id) => by_birth[child].push(Parent { id, link: :birth })
      :adopted(child, id, event) => {
        by_adoption[child].push(Parent { id, link: :adoption })
        people[child].adoptions.push(Adoption { line: 0, parents: [id], event })
      }
      :married(one, other, start, end) => for (id, partner) in [(one, other), (other, one)] {
        people[id].partnerships.push(Partnership {
          line: 0,
          partner,
          is_marriage: true,
          start,
          end,
        })
      }
    }
  }

  parents = List.filled_by(people_count, id => by_birth[id].first_items(2) + by_adoption[id])
  Family {
    title: none,
    people,
    tree: Tree.new(parents, List.filled_by(people_count, id => Id(id))),
  }
}

fn passes_as_typed(family: Family) -> Bool { clashes_as_typed(family, today).is_empty() }

// Keeps each drawn change that passes the rules which compare two dates.
fn grown(
  edit rng: random.Rng,
  take changes: List<Change>,
  tries: Int,
  dated: fn(edit random.Rng) -> Event,
) -> List<Change> {
  for _ in 0..tries {
    changes.push(any_change(edit rng, dated))
    if not passes_as_typed(family_after(changes)) { _ = changes.pop() }
  }

  changes
}

// The slow way, which types in each day that could matter. The first day that passes, if any does,
// is a 1 January or a 3 May in a year that ends in 0 or 5.
fn has_possible_birthday(family: Family, id: Id) -> Bool {
  var tried = copy family
  for year in 1550..=2025 by 5 {
    for birth in [event_of("1 January {year}"), on_day(year)] {
      typed = family.people[id].birth
      if birth.is_certainly_before(typed) or typed.is_certainly_before(birth) { continue }
      tried.people[id].birth = birth
      if passes_as_typed(tried) { return true }
    }
  }

  false
}

test "a person is reported just if no day of birth would pass, with the other dates as typed" (
  seed: u64,
) {
  var rng = random.new(seed)
  family =
    family_after(grown(edit rng, [], 20, (edit own) => blurred(edit own, any_year(edit own))))
  unfit =
    List.filled_by(people_count, id => Id(id)).filter(id => not has_possible_birthday(family, id))
  expect mistakes(family, today).map(mistake => mistake.line) == unfit.map(id => id + 1)
}

test "a history that's true isn't refused, however many of its dates are vague or lost" (
  seed: u64,
) {
  var rng = random.new(seed)
  births = List.filled_by(people_count, id => Change.born(Id(id), on_day(1825 + id * 35)))
  history = grown(edit rng, births, 60, (edit own) => on_day(any_year(edit own)))
  var remembered = List<Change>()
  for change in history {
    remembered.push(match change {
      :born(id, event) => :born(id, recalled(edit rng, event))
      :died(id, event) => :died(id, recalled(edit rng, event))
      :child_of(_, _) => change
      :adopted(child, id, event) => :adopted(child, id, recalled(edit rng, event))
      :married(one, other, start, end) =>
        :married(one, other, recalled(edit rng, start), recalled(edit rng, end))
    })
  }

  expect mistakes(family_after(remembered), today).is_empty()
}

fn recalled(edit rng: random.Rng, event: Event) -> Event {
  blurred(edit rng, event.sort_key() / 10_000)
}

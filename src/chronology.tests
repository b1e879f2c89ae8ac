import random
import ./family { Adoption, Partnership, Sex }
import ./names { Name }
import ./sample_families { Details, file_of, mistakes_in, rows_of_tangle, today }
import ./sample_trees { Member, Tangle }
import ./tree { Tree }

test "dates that can't be right are refused" {
  (lines, expected) = each(
    ("born: 2028", "5: b's birth is in the future"),
    ("died: 2099", "5: b's death is in the future"),
    ("died: before 2099", "5: b's death is in the future"),
    ("died: between 2020 and 2099", "5: b's death is in the future"),
    ("died: about 2030", "5: b's death is in the future"),
    ("born: 2022\nparents: a", "5: b's birth is after the death of their parent a"),
    ("born: 1890\ndied: 2016", "5: b's death is over 125 years after their birth"),
    (
      "born: 1880\nmarriage a b\nmarried: 2015",
      "8: b's marriage is over 125 years after their birth",
    ),
    ("adoption b by a\nadopted: 1959", "7: b's adoption isn't in the lifetime of a"),
    ("adoption b by a\nadopted: 2021", "7: b's adoption isn't in the lifetime of a"),
    ("born: 1950\ndied: 1949", "5: b's death is before their birth"),
    ("born: 1890\nparents: a", "5: b's birth is before that of their parent a"),
    ("marriage a b\nmarried: 1959", "7: a's marriage is before their birth"),
    ("partnership a b\nbegan: 2021", "7: a's partnership is after their death"),
    ("marriage a b\nmarried: 1990\ndivorced: 1989", "7: a's marriage ends before it begins"),
    ("adoption a by b\nadopted: 1950", "7: a's adoption is before their birth"),
  )
  expect mistakes_in("person a\nname: A\nborn: 1960\ndied: 2020\nperson b\nname: B\n{lines}")
      .first()
    == expected
}

test "dates that could be right are accepted" {
  lines = each(
    "born: 2027",
    "born: about 1952\ndied: 1950",
    "born: 3 May 1950\ndied: 1950",
    "born: 2021\nparents: a",
    "born: 1959\nadoption b by a",
    "adoption b by a\nadopted: 2020",
    "born: 1890\ndied: 2015",
    "died: before 2027",
  )
  expect mistakes_in("person a\nname: A\nborn: 1960\ndied: 2020\nperson b\nname: B\n{lines}")
    .is_empty()
}

test "a child is born in their mother's lifetime, and within a year of their father's" {
  after_death = "1: c's birth is after the death of their parent p"
  (parent, born, expected): (Str, Str, List<Text>) = each(
    ("sex: f\ndied: 1650", "1790", [after_death]),
    ("sex: f\ndied: 3 May 1650", "4 May 1650", [after_death]),
    ("sex: f\ndied: before 1650", "about 1661", [after_death]),
    ("sex: m\ndied: 3 May 1650", "4 May 1651", [after_death]),
    ("born: 1620", "1790", ["1: c's birth is over 100 years after that of their parent p"]),
    ("sex: f\ndied: 3 May 1650", "3 May 1650", []),
    ("sex: f\ndied: about 1650", "1660", []),
    ("sex: f\ndied: after 1650", "1690", []),
    ("sex: f\ndied: yes", "1790", []),
    ("sex: m\ndied: 3 May 1650", "3 May 1651", []),
  )
  expect mistakes_in("person c\nname: C\nborn: {born}\nparents: p\nperson p\nname: P\n{parent}")
    == expected
}

type Doubt = exact | about | before | after | between

// A date in May as it's typed, and how many years earlier and later it may really be.
fn Doubt.of(self, day: Int, year: Int) -> (Text, Int, Int) {
  date = "{day} May {year}"
  match self {
    :exact => (date, 0, 0)
    :about => ("about {date}", 10, 10)
    :before => ("before {date}", 999, 0)
    :after => ("after {date}", 0, 999)
    :between => ("between {date} and {day} May {year + 3}", 0, 3)
  }
}

test "a birth is refused just if its parent can't have been from 10 to 100, or 70 for a mother" {
  (sex, oldest) = each(("female", 70), ("male", 100), ("", 100))
  (own, own_earlier, own_later) = each(Doubt.all).of(3, 1800)
  (doubt, day) = (each(Doubt.all), each(2, 3, 4))
  for years in [-30, 0, 40, 126]
      + [10, oldest].flat_map(age => [0, 3, 10, 13, 20].flat_map(slack => [
        age - slack,
        age + slack,
      ])) {
    (born, earlier, later) = doubt.of(day, 1800 + years)

    // The least and the most that the parent's age can be, in years and days.
    least = (years - earlier - own_later, day - 3)
    most = (years + later + own_earlier, day - 3)
    found = mistakes_in(
      "person c\nname: C\nborn: {born}\nparents: o p\nperson o\nname: O\nperson p\nname: P\nsex: {sex}\nborn: {own}"
    )
    expect found.size == if most < (10, 0) or least > (oldest, 0) { 1 } else { 0 }
    expect found.all(text => text.starts_with("1: c's birth is ") and text.ends_with(" parent p"))
  }
}

test "an adopter may be any age" {
  adopter = "person a\nname: A\nsex: female\nborn: {each(1830, 1949, 1955)}"
  expect mistakes_in("{adopter}\nperson b\nname: B\nborn: 1950\nadoption b by a").is_empty()
}

test "dates are compared across a person or an event that has none" {
  (lines, expected) = each(
    (
      "parents: a\nperson c\nname: C\nborn: 3 May 1890\nparents: b",
      "7: c's birth is before the birth of their ancestor a",
    ),
    ("parents: a\ndied: 1850", "4: b's death is before the birth of their ancestor a"),
    ("died: 1850\nmarriage a b", "7: a's partner b can't have been alive when they were"),
    ("born: 1700\nadoption a by b", "7: a's adopter b can't have been alive when they were"),
  )
  expect mistakes_in("person a\nname: A\nborn: 1930\nperson b\nname: B\n{lines}") == [expected]
}

test "a birth that's missing or vague is refused just if no day is left for it" {
  (lines, reason): (Str, Str) = each(
    ("died: 1990\nmarriage a b\nmarried: 1865", ""),
    ("died: 1990\nmarriage a b\nmarried: 1864", "no later than a's marriage in 1864 (line 7)"),
    ("born: about 1850\ndied: 1970\nadoption b by a\nadopted: 1845", ""),
    (
      "born: about 1850\ndied: 1970\nadoption b by a\nadopted: 1844",
      "no later than b's adoption in 1844 (line 8)",
    ),
    ("parents: c\nperson c\nname: C\nborn: 7 January 2017", ""),
    ("parents: c\nperson c\nname: C\nborn: 8 January 2017", "no later than today"),
    ("parents: c\ndied: 1926\nperson c\nname: C\ndied: 1800", ""),
    (
      "parents: c\ndied: 1927\nperson c\nname: C\ndied: 1800",
      "at most 1 year after c's death in 1800 (line 9)",
    ),
    ("died: 1950\nmarriage a c\nperson c\nname: C\nborn: 1700", ""),
    (
      "died: 1951\nmarriage a c\nperson c\nname: C\nborn: 1700",
      "at most 125 years after c's birth in 1700 (line 9)",
    ),

    // 1899 had no 29 February.
    ("born: February 1899\ndied: 28 February 2024", ""),
    (
      "born: February 1899\ndied: 29 February 2024",
      "no later than a's birth in February 1899 (line 5)",
    ),
  )
  found = mistakes_in("person b\nname: B\nperson a\nname: A\n{lines}")
  expect found.size == if reason.is_empty() { 0 } else { 1 }
  expect found.all(text => text.starts_with("3: no day fits a's birth.") and text.ends_with(reason))
}

// Which dates are in the file. Everyone's life overlaps, so without a slip the file can be true.
data Life { has_birth: Bool, has_death: Bool }

fn is_ancestor(tree: Tree, above: Id, id: Id) -> Bool {
  tree.parents[id].any(
    parent => parent.link is :birth and (parent.id == above or is_ancestor(tree, above, parent.id))
  )
}

test "a slip of centuries is noticed if any ancestor, partner or adopter shows it" (
  tangle: Tangle,
  lives: [Life; 9],
  couple: (Member, Member),
  who: Member,
  has_slip: Bool,
) {
  tree = tangle.tree()
  var rows = rows_of_tangle(tangle, id => {
    year = 1800 + id * 10 - if has_slip and id == who { 300 } else { 0 }
    born = if lives[id].has_birth { "{year}" } else { "" }
    died = if lives[id].has_death { "{year + 90}" } else { "" }
    Details { fields: "born: {born}; died: {died}" }
  })

  var linked = tangle.adopted()
  if couple.0 != couple.1 {
    rows.push("marriage p{couple.0} p{couple.1}")
    linked.push((couple.0, couple.1))
  }

  file = file_of(rows)
  if not has_slip {
    expect mistakes_in(file).is_empty()
    return
  }

  for other, life in lives {
    is_linked =
      is_ancestor(tree, other, who) or linked.has((other, who)) or linked.has((who, other))
    if is_linked and life.has_birth and (lives[who].has_birth or lives[who].has_death) {
      expect not mistakes_in(file).is_empty()
    }
  }
}

// The rest checks birth_limits against `clashes_as_typed`. Its families are built directly, since a
// file with a mistake can't be read into one.
const people_count = 5

type Change =
  | born(Id, Event)
  | died(Id, Event)
  | child_of(Id, Id)
  | adopted(Id, Id, Event)
  | married(Id, Id, Event, Event)

// Dates are a multiple of five years from this day, so that they often just meet a limit.
fn on_day(year: Int) -> Event { event_of("3 May {year}") }

fn event_of(text: Str) -> Event {
  Event { date: dates.parse(text) else panic("{text} is a date") }
}

// A date that may really be `on_day(year)`, or none.
fn blurred(edit rng: random.Rng, year: Int) -> Event {
  (earlier, later) = (year - 5 * rng.below(8), min(year + 5 * rng.below(8), 2025))
  match rng.below(8) {
    0 | 1 => Event {}
    2 => event_of("{year}")
    3 => event_of("about 3 May {min(year + 5 * rng.between(-2, 2), 2025)}")
    4 => event_of("before 3 May {later}")
    5 => event_of("after 3 May {earlier}")
    6 => event_of("between 3 May {earlier} and 3 May {later}")
    else => on_day(year)
  }
}

fn any_year(edit rng: random.Rng) -> Int { 2025 - 5 * rng.below(45) }

// A parent comes before their child, which rules out loops.
fn any_change(edit rng: random.Rng, dated: fn(edit random.Rng) -> Event) -> Change {
  (who, later) = (Id(rng.below(people_count)), Id(rng.between(1, people_count - 1)))
  earlier = Id(rng.below(later))
  (first, second) = (dated(edit rng), dated(edit rng))
  match rng.below(8) {
    0 | 1 => :born(who, first)
    2 => :died(who, first)
    3 => :adopted(later, earlier, first)
    4 => :married(later, earlier, first, second)
    else => :child_of(later, earlier)
  }
}

fn family_after(changes: [Change]) -> Family {
  var people = List.filled_by(people_count, id => {
    Person { line: id + 1, key: "p{id}", name: Name {}, sex: Sex.all[id % 3] }
  })

  var by_birth = List.filled(people_count, List<Parent>()), by_adoption = copy by_birth
  for change in changes {
    match change {
      :born(id, event) => people[id].birth = event
      :died(id, event) => people[id].death = event
      :child_of(child, id) => by_birth[child].push(Parent { id, link: :birth })
      :adopted(child, id, event) => {
        by_adoption[child].push(Parent { id, link: :adoption })
        people[child].adoptions.push(Adoption { line: 0, parents: [id], event })
      }
      :married(one, other, start, end) => for (id, partner) in [(one, other), (other, one)] {
        people[id].partnerships.push(Partnership {
          line: 0,
          partner,
          is_marriage: true,
          start,
          end,
        })
      }
    }
  }

  parents = List.filled_by(people_count, id => by_birth[id].first_items(2) + by_adoption[id])
  Family {
    title: none,
    people,
    tree: Tree.new(parents, List.filled_by(people_count, id => Id(id))),
  }
}

fn passes_as_typed(family: Family) -> Bool { clashes_as_typed(family, today).is_empty() }

// Keeps each drawn change that passes the rules which compare two dates.
fn grown(
  edit rng: random.Rng,
  take changes: List<Change>,
  tries: Int,
  dated: fn(edit random.Rng) -> Event,
) -> List<Change> {
  for _ in 0..tries {
    changes.push(any_change(edit rng, dated))
    if not passes_as_typed(family_after(changes)) { _ = changes.pop() }
  }

  changes
}

// The slow way, which types in each day that could matter. The first day that passes, if any does,
// is a 1 January or a 3 May in a year that ends in 0 or 5.
fn has_possible_birthday(family: Family, id: Id) -> Bool {
  var tried = copy family
  for year in 1550..=2025 by 5 {
    for birth in [event_of("1 January {year}"), on_day(year)] {
      typed = family.people[id].birth
      if birth.is_certainly_before(typed) or typed.is_certainly_before(birth) { continue }
      tried.people[id].birth = birth
      if passes_as_typed(tried) { return true }
    }
  }

  false
}

test "a person is reported just if no day of birth would pass, with the other dates as typed" (
  seed: u64,
) {
  var rng = random.new(seed)
  family =
    family_after(grown(edit rng, [], 20, (edit own) => blurred(edit own, any_year(edit own))))
  unfit =
    List.filled_by(people_count, id => Id(id)).filter(id => not has_possible_birthday(family, id))
  expect mistakes(family, today).map(mistake => mistake.line) == unfit.map(id => id + 1)
}

test "a history that's true isn't refused, however many of its dates are vague or lost" (
  seed: u64,
) {
  var rng = random.new(seed)
  births = List.filled_by(people_count, id => Change.born(Id(id), on_day(1825 + id * 35)))
  history = grown(edit rng, births, 60, (edit own) => on_day(any_year(edit own)))
  var remembered = List<Change>()
  for change in history {
    remembered.push(match change {
      :born(id, event) => :born(id, recalled(edit rng, event))
      :died(id, event) => :died(id, recalled(edit rng, event))
      :child_of(_, _) => change
      :adopted(child, id, event) => :adopted(child, id, recalled(edit rng, event))
      :married(one, other, start, end) =>
        :married(one, other, recalled(edit rng, start), recalled(edit rng, end))
    })
  }

  expect mistakes(family_after(remembered), today).is_empty()
}

fn recalled(edit rng: random.Rng, event: Event) -> Event {
  blurred(edit rng, event.sort_key() / 10_000)
}

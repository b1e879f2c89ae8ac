// What's known about each person in the family file.
import unicode
import ./dates { Date, Years }
import ./names { Name }
import ./tree { Id, Tree }

// Nobody is known to have lived past 122.
pub const longest_life_years = 125

pub type Sex = female | male | unstated

// A place keeps its preposition, as in "in Leeds" or "at sea". The line is that of the event's own
// field, such as "born:", or 0 if there's none.
pub data Event { line: Int = 0, date: Date? = none, place: Text? = none }

pub data Adoption { line: Int, parents: List<Id>, event: Event }

pub data Partnership { line: Int, partner: Id, is_marriage: Bool, start: Event, end: Event? }

// Only a sharing edition tells these apart.
pub type Mark = unmarked | private | public

pub data Note { line: Int, text: Text, mark: Mark = :unmarked }

pub data Person {
  line: Int,
  key: Text,  // The short ID that the file and the command line use.
  name: Name,
  sex: Sex = :unstated,
  birth: Event = Event {},
  death: Event? = none,
  adoptions: List<Adoption> = [],
  partnerships: List<Partnership> = [],  // Each is on both partners' lists.
  occupations: List<Note> = [],
  notes: List<Note> = [],
}

pub data Family { title: Note?, people: List<Person>, tree: Tree }

pub fn Family.find(self, key: Str) -> Id? {
  wanted = unicode.name_key(key)
  @people.find_where(person => person.key == wanted)
}

// Whether this is more than `by_years` before `other`. A date that's vague or missing gets the
// benefit of the doubt.
pub fn Event.is_certainly_before(self, other: Event, by_years: Years = 0) -> Bool {
  @date is some(own) and other.date is some(date) and own.is_certainly_before(date, by_years)
}

// Things with no date come last, since a sort is stable and leaves them in the file's order.
pub fn Event.sort_key(self) -> Int {
  if @date is some(date) { date.sort_key() } else { Int.max_value() }
}

pub fn Partnership.sort_key(self) -> Int {
  if @start.date is none and @end is some(end) { end.sort_key() } else { @start.sort_key() }
}

// As in " (b. about 1850, d. 1921)", to follow a name. It's empty if neither date is given.
pub fn Person.lifespan(self) -> Text {
  claim if @birth.date is some(born) { result.starts_with(" (b. {born.brief()}") }
  claim if @death?.date is some(died) { result.ends_with("d. {died.brief()})") }

  var parts = List<Text>()
  if @birth.date is some(born) { parts.push("b. {born.brief()}") }
  if @death?.date is some(died) { parts.push("d. {died.brief()}") }
  if parts.is_empty() { "" } else { " ({parts.join(", ")})" }
}

pub spec fn has_event(person: Person, event: Event) -> Bool {
  person.birth == event
    or person.death == event
    or (any adoption in person.adoptions { adoption.event == event })
    or any link in person.partnerships { link.start == event or link.end == event }
}

pub fn all_events(person: Person) -> List<Event> {
  claim every event: Event { result.has(event) == has_event(person, event) }

  var events = partnership_events(person) + person.adoptions.map(adoption => adoption.event)
  events.push(person.birth)
  if person.death is some(death) { events.push(death) }
  events
}

pub fn partnership_events(person: Person) -> List<Event> {
  person.partnerships.map(link => link.start) + person.partnerships.filter_map(link => link.end)
}

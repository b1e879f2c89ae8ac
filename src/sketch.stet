// Writes a person's life as a paragraph.
import unicode
import ./ancestry { Ancestry }
import ./dates
import ./family { Event, Family, Partnership, Person }
import ./register { Register }
import ./terms
import ./tree { Id }

// `named` has everyone that the text names, for the name list.
pub data Sketch { text: Text = "", named: List<Id> = [] }

// Where a sketch stands in the book.
pub type Placement =
  | descendant               // It begins their own entry.
  | partner                  // It's in a descendant's entry.
  | ancestor(read Ancestry)  // It's in the ancestors' part, where names have numbers such as A6.

// Someone who married into the family has their partnerships told in their partners' sketches.
pub fn Placement.tells_partnerships(self) -> Bool {
  match self {
    :descendant | :ancestor(_) => true
    :partner => false
  }
}

pub fn write(
  family: Family,
  register: Register,
  id: Id,
  relation: Text?,
  placement: Placement,
) -> Sketch {
  person = family.people[id]
  var writer = Writer { family, register, person }
  if placement is :ancestor(ancestry) { writer.ancestry = ancestry }
  writer.introduce(id, relation)
  writer.tell_birth(id)
  for adoption in person.adoptions {
    adopters = writer.mention_all(adoption.parents)
    writer.say("{writer.subject()} was adopted by {adopters}{when_and_where(adoption.event)}")
  }

  if not person.occupations.is_empty() {
    jobs = person.occupations.map(job => with_article(job.text))
    writer.say("{writer.subject()} worked as {join_with_and(jobs)}")
  }

  if placement.tells_partnerships() {
    for partnership in person.partnerships { writer.tell_partnership(partnership) }
  }

  for note in person.notes { writer.say(note.text) }
  if person.death is some(death) { writer.tell_death(death) }
  writer.sketch
}

// Just these of a person's partnerships, as an ancestor's sketch would tell them.
pub fn write_partnerships(
  family: Family,
  register: Register,
  ancestry: Ancestry,
  id: Id,
  partnerships: [Partnership],
) -> Sketch {
  var writer = Writer { family, register, ancestry, person: family.people[id] }
  for partnership in partnerships { writer.tell_partnership(partnership) }
  writer.sketch
}

pub fn introduction(person: Person, relation: Text?) -> Text {
  name = person.name.full()
  if relation is some(phrase) { "{name} is {phrase}" } else { "{name} has no known tie to you" }
}

// A name, with the number of that person's entry if they have one.
pub fn reference(family: Family, register: Register, id: Id) -> Text {
  name = family.people[id].name.full()
  if register.number(id) is some(number) { "{name} (No. {number})" } else { name }
}

pub fn join_with_and(items: [Text]) -> Text {
  if items.size < 2 { return items.join("") }
  "{items[..items.size - 1].join(", ")} and {items[items.size - 1]}"
}

type Writer {
  family: read Family,
  register: read Register,
  ancestry: read Ancestry? = none,
  person: read Person,
  sketch: Sketch = Sketch {},
}

fn Writer.say(edit self, sentence: Str) {
  if not @sketch.text.is_empty() { @sketch.text.push(' ') }
  @sketch.text.add(sentence)
  unquoted = unicode.trim_where(sentence, c => c is '"' | '\'' | '”' | '’')
  if not [".", "!", "?"].any(stop => unquoted.ends_with(stop)) { @sketch.text.push('.') }
}

fn Writer.subject(self) -> Text {
  terms.by_sex(@person.sex, "She", "He", @person.name.familiar())
}

fn Writer.mention_all(edit self, ids: [Id]) -> Text {
  @sketch.named.extend(ids)
  join_with_and(ids.map(id => @reference(id)))
}

fn Writer.reference(self, id: Id) -> Text {
  if @register.number(id) is none and @ancestry?.label(id) is some(label) {
    return "{@family.people[id].name.full()} ({label})"
  }

  reference(@family, @register, id)
}

fn Writer.introduce(edit self, id: Id, relation: Text?) {
  @sketch.named.push(id)
  @say(introduction(@person, relation))
}

fn Writer.tell_birth(edit self, id: Id) {
  parents = @family.tree.birth_parents(id)
  names = @mention_all(parents)
  birth = when_and_where(@person.birth)
  match (birth.is_empty(), parents.is_empty()) {
    (true, true) => {}
    (true, false) => @say("{@subject()} was born to {names}")
    (false, true) => @say("{@subject()} was born{birth}")
    (false, false) =>
      @say("{@subject()} was born{birth}, the {terms.child_word(@person.sex)} of {names}")
  }
}

fn Writer.tell_partnership(edit self, partnership: Partnership) {
  own = @person.name.familiar()
  partner = @mention_all([partnership.partner])
  start = when_and_where(partnership.start)
  @say(
    if partnership.is_marriage {
      "{own} married {partner}{start}"
    } else {
      "{own} and {partner} became partners{start}"
    }
  )

  end = when_and_where(partnership.end else return)
  verb = if partnership.is_marriage { "divorced" } else { "separated" }
  @say(if end.is_empty() { "They later {verb}" } else { "They {verb}{end}" })
}

fn Writer.tell_death(edit self, death: Event) {
  // The name is used here, because a partner or a note may have come between.
  own = @person.name.familiar()
  details = when_and_where(death)
  if details.is_empty() { return @say("{own} is no longer living") }
  @say("{own} died{details}{age_at(@person.birth, death) else ""}")
}

fn age_at(birth: Event, death: Event) -> Text? {
  // An age has its "about" unless `dates.age` is sure of it.
  claim if result is some(text) {
    text.starts_with(", aged about ")
      or (birth.date is some(born)
        and death.date is some(died)
        and dates.age(born, died) is some(:exactly(_)))
  }

  match try dates.age(try birth.date, try death.date) {
    :exactly(0) => ", in infancy"
    :exactly(years) => ", aged {years}"
    :roughly(0) => none
    :roughly(years) => ", aged about {years}"
  }
}

// Empty, or else begins with a space.
fn when_and_where(event: Event) -> Text {
  claim if event.date is some(date) { result.starts_with(" {date.phrase()}") }

  [event.date?.phrase(), event.place].filter_map(part => part.map(words => " {words}")).join("")
}

// The guess goes by spelling, so the file can give its own article, as in "an MP" or "the mayor".
fn with_article(job: Str) -> Text {
  lower = job.lower_ascii()
  if ["a ", "an ", "the "].any(article => lower.starts_with(article)) { return job }
  has_vowel_sound = lower.bytes.first() is some('a' | 'e' | 'i' | 'o' | 'u')
    and not ["uni", "uro", "uti", "eu"].any(start => lower.starts_with(start))
  if has_vowel_sound { "an {job}" } else { "a {job}" }
}

// Turns a family file into a Family, or into a list of all the mistakes in it.
import time
import unicode
import ./chronology
import ./clues
import ./dates
import ./doubts
import ./events
import ./family { Adoption, Event, Family, Mark, Note, Partnership, Person, Sex }
import ./names { Name }
import ./outline { Label, Mistake, Record }
import ./tree { Id, Parent, Tree }

pub data Mistakes { list: List<Mistake> }

type Loader {
  mistakes: List<Mistake> = [],
  ids: Map<Text, Id> = Map(),
  people: List<Person> = [],
  parents: List<List<Parent>> = [],
}

pub fn read(file: [u8], today: time.Date) -> Family {
  // A mistake that was noticed always stops the book.
  claim if succeeds {
    Loader.report never called and outline.Outline.add_line never failed
  }

  claim if succeeds { chronology.is_possible(result) }

  var loader = Loader {}
  typed = outline.read(file, edit loader.mistakes)

  // A record may name people who come later in the file, so everyone is added before any link.
  person_records = typed.records.filter(record => record.kind is :person)
  for record in person_records { loader.add_person(record) }
  for id, record in person_records { loader.add_birth_parents(id, record) }
  for record in typed.records {
    // Whatever was reported is still on the list.
    invariant if Loader.report called or not (outline.Outline.add_line never failed) {
      loader.mistakes.size > 0
    }

    match record.kind {
      :person => {}
      :marriage => loader.add_partnership(record, :married, :divorced)
      :partnership => loader.add_partnership(record, :began, :separated)
      :adoption => loader.add_adoption(record)
    }
  }

  refuse_if_any(loader.mistakes)
  for edit person in loader.people { person.partnerships.sort_by(each => each.sort_key()) }
  loaded = Family {
    title: typed.title.map(field => Note { line: field.line, text: field.value }),
    tree: build_tree(loader.people, loader.parents),
    people: loader.people,
  }

  refuse_if_any(chronology.mistakes(loaded, today))
  loaded
}

fn refuse_if_any(mistakes: [Mistake]) {
  if not mistakes.is_empty() {
    fail Mistakes { list: mistakes.sorted_by(mistake => mistake.line) }
  }
}

fn build_tree(people: [Person], parents: [List<Parent>]) -> Tree {
  claim if succeeds {
    result.parents.size == parents.size and every id in 0..people.size {
      id < parents.size and tree.are_as_given(result.parents[id], parents[id])
    }
  }

  everyone = List.filled_by(people.size, id => Id(id))
  Tree.new(parents, everyone.sorted_by(id => people[id].birth.sort_key())) catch cycle {
    first = people[cycle.people[0]]
    chain = cycle.people.map(id => people[id].key).join(", child of ")
    message = "{first.key} is their own ancestor: {chain}, child of {first.key}"
    fail Mistakes { list: [Mistake { line: first.line, message }] }
  }
}

fn Loader.report(edit self, line: Int, take message: Text) {
  @mistakes.push(Mistake { line, message })
}

// A person with a mistake is still added, so that the lines that name them aren't reported too.
fn Loader.add_person(edit self, record: Record) {
  key = unicode.name_key(record.subject)
  if not outline.is_id(key) {
    @report(record.line, "a person needs an ID of letters, digits, - and _, as in \"person ann2\"")
  } else if @ids.get(key) is some(other) {
    @report(record.line, "the ID {key} is already used on line {@people[other].line}")
  } else {
    @ids[key] = @people.size
  }

  birth = @event(record, :born) else Event {}
  person = Person {
    line: record.line,
    key,
    name: @name(record, birth) else Name {},
    sex: @sex(record),
    birth,
    death: @death(record),
    occupations: notes_under(record, [:occupation]),
    notes: notes_under(record, [:note, :private_note, :public_note]),
  }

  @people.push(person)
  @parents.push([])
}

fn notes_under(record: Record, labels: [Label]) -> List<Note> {
  record.fields
    .filter(field => labels.has(field.label) and not field.value.is_empty())
    .map(field => Note { line: field.line, text: field.value, mark: mark_of(field.label) })
}

table mark_of(label: Label) -> Mark {
  :private_note => :private
  :public_note  => :public
  else          => :unmarked
}

fn Loader.name(edit self, record: Record, birth: Event) -> Name? {
  field = record.field(:name) else {
    @report(record.line, "this person has no name. If it isn't known, write \"name: Unknown\"")
    return none
  }

  // A name is printed in every edition, so "John Lee (b. 1990)" would give away a birth date.
  if not dates.years_in(field.value).is_empty() {
    @report(field.line, "a name can't have a year in it")
  } else if clues.has_short_date(field.value)
      or (birth.date is some(born) and clues.hints_at(field.value, born)) {
    @report(field.line, "a name can't have a date in it")
  }

  name = names.parse(field.value)
  if name is none {
    @report(field.line, "expected a name such as Ann Lee or Anna /van der Berg/")
  }

  name
}

fn Loader.sex(edit self, record: Record) -> Sex {
  field = record.field(:sex) else return :unstated
  match field.value.lower_ascii() {
    "female" | "f" => :female
    "male" | "m" => :male
    "other" | "unknown" => :unstated
    else => {
      @report(field.line, "expected female, male, other or unknown")
      :unstated
    }
  }
}

fn Loader.event(edit self, record: Record, label: Label) -> Event? {
  field = try record.field(label)
  event = events.parse(field.value)
  if event is none {
    advice = if doubts.is_in(field.value) {
      "Write an unsure date as \"about 1850\" or \"before 1850\", and put other doubts in a note"
    } else {
      "Write a date and then a place, as in \"3 May 1850 in Leeds\" or \"about 1850\""
    }

    @report(field.line, "can't read \"{field.value}\". {advice}")
  }

  Event { ..try event, line: field.line }
}

// "died: unknown" may be about when or about whether. If it's taken as saying nothing, the book is
// right either way.
fn Loader.death(edit self, record: Record) -> Event? {
  if (try record.field(:died)).value.lower_ascii() == "unknown" { return none }
  @ending(record, :died)
}

// A death, a divorce or a separation. The book takes it that one happened just from its field.
fn Loader.ending(edit self, record: Record, label: Label) -> Event? {
  field = try record.field(label)
  event = try @event(record, label)
  if events.may_not_have_happened(field.value, event) {
    advice = "Write \"yes\", a date or a place if it did, or else leave it blank"
    @report(field.line, "\"{field.value}\" doesn't say whether this happened. {advice}")
    return none
  }

  event
}

// Reads "ann", "ann and tom" or "ann, tom".
fn Loader.people_named(edit self, line: Int, text: Str) -> List<Id>? {
  claim @mistakes.size >= (old @mistakes).size
  claim if result is none or Loader.report called { @mistakes.size > 0 }

  keys = unicode.name_key(text).replace(",", " ")
  var found = List<Id>(), are_all_good = true
  for key in keys.words().filter(word => word != "and") {
    if @ids.get(key) is some(id) and not found.has(id) {
      found.push(id)
    } else {
      @report(line, if @ids.has(key) { "{key} is named twice" } else { "nobody has the ID {key}" })
      are_all_good = false
    }
  }

  if are_all_good { found } else { none }
}

fn Loader.add_birth_parents(edit self, child: Id, record: Record) {
  field = record.field(:parents) else return
  parents = @people_named(field.line, field.value) else return
  if parents.size > 2 {
    return @report(
      field.line,
      "\"parents\" is for one or two birth parents. Add an adoption for others",
    )
  }

  for id in parents { @parents[child].push(Parent { id, link: :birth }) }
}

fn Loader.add_partnership(edit self, record: Record, start_label: Label, end_label: Label) {
  start = @event(record, start_label) else Event {}
  end = @ending(record, end_label)
  couple = @people_named(record.line, record.subject) else return
  [first, second] = couple else return @report(
    record.line,
    "expected two people, as in \"{record.kind.name} ann and tom\"",
  )

  is_marriage = record.kind is :marriage
  for (own, partner) in [(first, second), (second, first)] {
    @people[own].partnerships.push(Partnership {
      line: record.line,
      partner,
      is_marriage,
      start,
      end,
    })
  }
}

fn Loader.add_adoption(edit self, record: Record) {
  event = @event(record, :adopted) else Event {}
  subject = record.subject.lower_ascii()
  (before, after) = subject.cut_text(" by ")
  form = "expected a child and who adopted them, as in \"adoption lucy by ann and tom\""
  adopters = after else return @report(record.line, form)
  children = @people_named(record.line, before) else return
  parents = @people_named(record.line, adopters) else return
  if children.size != 1 or parents.is_empty() { return @report(record.line, form) }

  child = children[0]
  for id in parents { @parents[child].push(Parent { id, link: :adoption }) }
  @people[child].adoptions.push(Adoption { line: record.line, parents, event })
}

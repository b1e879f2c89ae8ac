import time
import ./sample_families { Details, family_of, rows_of_tangle, this_year }
import ./sample_trees { Member, Tangle }

// Events lose their lines here, so that a test can compare just what they say.
fn shared_people(rows: [Text]) -> List<Person> {
  var people = copy for_sharing(family_of(rows), this_year).family.people
  for edit person in people {
    person.birth.line = 0
    if edit person.death is some(death) { death.line = 0 }
    for edit adoption in person.adoptions { adoption.event.line = 0 }
    for edit partnership in person.partnerships {
      partnership.start.line = 0
      if edit partnership.end is some(end) { end.line = 0 }
    }
  }

  people
}

test "a birth date is withheld unless the person is known to be dead" {
  facts = each(
    "born: 3 May 1990 in Leeds",
    "born: 1902",
    "born: about 1892",
    "born: after 1700",
    "born: before 1950",
    "born: between 1850 and 1902",
    "born: 1950; died:",
    "born: 3 May 1990; died: unknown",
    "born: 3 May 1990; died: Unknown",
    "born: 1950; died: after 1990",
  )
  expect shared_people(["Ann; {facts}"])[0].birth == Event {}
}

test "the dead keep all their facts" {
  facts = each(
    "born: 31 December 1901",
    "born: 3 May 1850 in Leeds",
    "born: 3 May 1850 in Twin Falls",
    "born: about 1891",
    "born: 1990 in Leeds; died: yes",
    "born: 1990; died: before 2020",
    "born: 1990; died: in York",
    "born: 1990; died: 2001 in an unknown place",
    "born: 1850; died: unknown",
    "born: 1850; died: after 1900",
  )
  family = family_of(["Ann; {facts}; note: Sang in 1990.; occupation: cook"])
  expect for_sharing(family, this_year).family.people == family.people
}

type Dated = born | died | married | divorced | began | separated | adopted

// The person, and everyone above them by birth.
fn birth_line(tree: Tree, id: Id) -> List<Id> {
  by_birth = tree.parents[id].filter(parent => parent.link is :birth)
  by_birth.flat_map(parent => birth_line(tree, parent.id)) + [id]
}

test "one early date makes just those people dead whom it shows to be too old" (
  tangle: Tangle,
  pair: (Member, Member),
) {
  (elder, who) = (Id(min(pair.0, pair.1)), Id(max(pair.0, pair.1)))
  if elder == who { return }
  field = each(Dated.all)
  (date, last_year): (Str, Int?) = each(
    ("1900", 1900),
    ("31 December 1901", 1901),
    ("1 January 1902", 1902),
    ("about 1890", 1900),
    ("about 1891", 1901),
    ("about 1892", 1902),
    ("before 1901", 1901),
    ("between 1700 and 1902", 1902),
    ("after 1700", none),
  )

  tree = tangle.tree()
  var rows = rows_of_tangle(tangle, id => {
    born = if id == who and field is :born { date } else { "" }
    died = if id == who and field is :died { date } else { "after 1700" }
    Details { fields: "born: {born} in Ely; died: {died}; note: Sang." }
  })

  record = match field {
    :born | :died => ""
    :married | :divorced => "marriage p{who} p{elder}"
    :began | :separated => "partnership p{who} p{elder}"
    :adopted => "adoption p{who} by p{elder}"
  }

  if record != "" { rows.push("{record}; {field.name}: {date}") }

  var dead = List<Id>()
  if field is :died and last_year is not none { dead.push(who) }
  if last_year is some(year) and this_year - year > 125 {
    dead += birth_line(tree, who)
    if record != "" { dead += birth_line(tree, elder) }
  }

  if field is :died and last_year is some(year) and this_year - (year + 1) > 125 {
    dead += tree.children[who].filter(child => not tree.is_adopted_by(child, who))
  }

  whole = family_of(rows)
  shared = for_sharing(whole, this_year)
  reports = shared.lines_left_out(whole, this_year)
  for id, person in shared.family.people {
    known = whole.people[id]
    if dead.has(id) {
      expect person.birth.place == "in Ely" and person.notes == known.notes
      expect person.death is not none
      expect reports.has(known.birth.line) == (person.birth != known.birth)
    } else {
      expect person.birth == Event {} and person.death is none and person.notes.is_empty()
      expect not reports.has(known.birth.line)
    }
  }
}

test "someone who married long ago has their losses reported, and no birth to keep secret" {
  whole = family_of([
    "Al; born: after 1720 in Twin Falls; note: Had twins.; public note: Born in a barn.",
    "Bo; died: 1790; note: Sailed in 1720.",
    "marriage al bo; married: 1750",
  ])
  shared = for_sharing(whole, this_year)
  expect shared.lines_left_out(whole, this_year) == [3, 4]
  expect shared.family.people[0].birth.date == whole.people[0].birth.date
  expect shared.family.people[1] == whole.people[1]
}

test "a dead twin, and a mother who died in childbirth, don't give a birth date away" {
  people = shared_people([
    "Mum; born: 1960; died: 3 May 1990 in York",
    "Ann; born: 3 May 1990; parents: mum",
    "Twin; born: 3 May 1990; died: 2001; parents: mum",
    "Other; born: 3 May 1990; died: 2001",
  ])
  expect people[0].death == Event { place: "in York" } and people[0].birth.date is not none
  expect people[2].birth.date is none and people[2].death?.date is not none
  expect people[3].birth.date is not none
}

test "a twin's or a mother's date is withheld even if it's in more or less detail, or days apart" {
  (living, dead) =
    each(("1990", "3 May 1990"), ("3 May 1990", "May 1990"), ("3 May 1990", "5 May 1990"))
  people = shared_people([
    "Mum; born: 1960; died: {dead}",
    "Ann; born: {living}; parents: mum",
    "Twin; born: {dead}; died: 2001; parents: mum",
  ])
  expect people[0].death == Event {} and people[2].birth == Event {}
}

test "a dead twin who was adopted along with the living doesn't give their birth date away" {
  twin = shared_people([
    "Twin; born: 3 May 1990; died: 2001",
    "Ann; born: 3 May 1990",
    "Mum",
    "adoption ann by mum; adopted: 10 May 1990",
    "adoption twin by mum; adopted: 10 May 1990",
  ])[0]
  expect twin.birth == Event {} and twin.adoptions[0].event == Event {}
  expect twin.death?.date == dates.parse("2001")
}

test "a note, an occupation or an adoption doesn't give a birth date away" {
  whole = family_of([
    "Gran; died: 2000; note: Held Ann on 3/5/1990.; note: Retired in 1985.; private note: Drank.",
    "Ann; born: 3 May 1990; note: A May baby.; occupation: model since 1990; occupation: cook",
    "adoption ann by gran; adopted: 10 May 1990",
  ])
  shared = for_sharing(whole, this_year)
  [gran, ann] = shared.family.people else panic("there are two")
  expect gran.notes.map(note => note.text) == ["Retired in 1985."]
  expect ann.notes.is_empty() and ann.occupations.map(note => note.text) == ["cook"]
  expect ann.adoptions[0].event == Event {}
  expect shared.lines_left_out(whole, this_year) == [4, 10, 11]
}

test "a note that has a living person's birth date in short is left out" {
  date = each("3/5/90", "3 May", "May '90")
  people = shared_people([
    "Gran; died: 2000; note: Held Ann on {date}.; note: Sailed on 4/6/51.",
    "Ann; born: 3 May 1990",
  ])
  expect people[0].notes.map(note => note.text) == ["Sailed on 4/6/51."]
}

test "a birth date doesn't show as the day that someone was last heard of, or behind a doubt" {
  people = shared_people([
    "Mum; born: 1960; died: after 3 May 1990",
    "Dad; born: 1900; died: after 3 May 1990",
    "Ann; born: 3 May 1990; died: after 3 May 1990; parents: mum dad",
    "Twin; born: 3 May 1990?; died: between 3 May 1990 and 1991; parents: mum",
  ])

  // An empty death would be printed as "is no longer living".
  expect people.map(person => person.death) == [none, Event {}, none, Event {}]
  expect people[1].birth.date is not none and people[3].birth.date is none
}

test "a place that has a living person's birth date is left out" {
  there = "in York, with Ann (b. 3/5/90)"
  [gran, ann, ..] = shared_people([
    "Gran; born: 1930 in Hull; died: 2000 {there}",
    "Ann; born: 3 May 1990",
    "Al",
    "marriage ann al; married: 2015 {there}; divorced: {there}",
    "adoption gran by al; adopted: {there}",
  ]) else panic("there are three")
  expect gran.birth.place == "in Hull" and gran.death == Event { date: dates.parse("2000") }
  expect gran.adoptions[0].event == Event {}
  expect ann.partnerships[0].start == Event { date: dates.parse("2015") }
  expect ann.partnerships[0].end == Event {}
}

test "a note is left out if it has a birth in other words, or a date that the file doesn't" {
  (note, born) = each(
    ("Ann was born on Christmas Day.", "25 December 1990"),
    ("Had Ann on the 25th day of December.", "25 December 1990"),
    ("Ann had her 30th birthday in 2020.", "25 December 1990"),
    ("Ann was born on 4 June 1992.", "about 1990"),
    ("Ann was born on 4 June 1992.", ""),
  )
  expect shared_people(["Mum; died: 2021; note: {note}", "Ann; born: {born}"])[0].notes.is_empty()
}

test "a recent death isn't said to be in childbirth, even if the child has no date" {
  people = shared_people(["Mum; died: 3 May 1990 in childbirth", "Ann; parents: mum"])
  expect people[0].death?.place is none
}

test "what's said of births long ago is kept" {
  family = family_of([
    "Ann; died: 3 May 1850 in childbirth; note: Her twins were born on 3 May 1850.",
    "Bo; born: 1950 in Holborn; died: 2000; note: Stubborn, and kept to Plan B.",
    "Cy; born: 1990",
  ])
  expect for_sharing(family, this_year).family.people[..2] == family.people[..2]
}

type Fate = shared | left_out

// What becomes of the first person's public note. It has to be reported just if it's left out.
fn fate_of_public(note: Str, rows: [Text]) -> Fate {
  var noted = copy rows
  noted[0].add("; public note: {note}")
  whole = family_of(noted)
  shared = for_sharing(whole, this_year)
  is_shared = shared.family.people[0].notes == whole.people[0].notes
  expect shared.lines_left_out(whole, this_year).has(whole.people[0].notes[0].line) != is_shared
  if is_shared { :shared } else { :left_out }
}

fn shares_public(note: Str, rows: [Text]) -> Bool { fate_of_public(note, rows) is :shared }

const living_men: [Str; 2] = ["Al", "Al; born: 1962"]
const dead_men: [Str; 2] = ["Al; died: 1920", "Al; born: 3 June 1930; died: 2000"]

test "a public note that dates no birth is shared, for the living and the dead" {
  note = each(
    "He may have had a twin sister.",
    "He married on 4 June 1985.",
    "He swims on Christmas Day.",
  )
  for al in living_men[..] + dead_men { expect shares_public(note, [al, "Ann; born: 3 May 1990"]) }
}

test "only the public notes of the dead may say born or birthday" {
  note = each(
    "He was born in a taxi.",
    "He never forgets a birthday.",
    "His grandmother was born in 1850.",
  )
  for al in dead_men { expect shares_public(note, [al, "Ann; born: 3 May 1990"]) }
  for al in living_men {
    expect not shares_public(note, [al, "Ann; born: 3 May 1990"])
  }
}

test "a public note with a clue to a living person's birth is left out, whoever it's about" {
  note =
    each("Came on 3 May 1990.", "Came on 3/5/90.", "Cake on May 3rd.", "New in '90.", "19900503")
  expect not shares_public(note, ["Ann; born: 3 May 1990"])
  expect not shares_public(note, [each("Al", "Al; born: 1850"), "Ann; born: 3 May 1990"])
}

test "a public note is left out if it dates a birth which the file doesn't" {
  note = each("Ann was born on 4 June 1992.", "Ann (b. 4/6/92) sings.", "Ann's birthday is 4 June.")
  ann = each("Ann", "Ann; born: about 1990")
  expect not shares_public(note, [ann])
  expect not shares_public(note, [each("Al", "Al; born: 3 May 1930; died: 2000"), ann])
}

test "a public note may repeat the birth date that's printed for the dead, but not for a twin" {
  al = "Al; born: 3 May 1930; died: 2000"
  expect shares_public(each("Born in the flood of 1930.", "His birthday was 3 May."), [al])
  expect not shares_public("He and his twin were born in 1930.", [al])
  expect shares_public("He and his twin were born on 3 May.", ["Al; born: 3 May 1850"])

  // His own date is withheld here, for his sister's sake.
  expect not shares_public("Born on 3 May.", [
    "{al}; parents: ma",
    "Ma",
    "Bo; born: 1930; parents: ma",
  ])
}

test "a word for a birth takes out a living person's public note, however it goes on" {
  word = each("born", "birth", "birthday", "birthdate", "dob")
  typed = each("{word}", word.upper_ascii(), "{word[..1].upper_ascii()}{word[1..]}")
  date = each("17.iii.94", "in March, on the 17th", "on St Patrick's Day", "17 March 0630 hrs")
  note = each("{typed} {date}", "Her ({typed}): {date}", "“{typed}”—{date}", "A new-{typed}'s")
  expect not shares_public(note, [each("Ann", "Ann; born: 17 March 1994")])
  expect shares_public(note, ["Al; died: yes", "Ann; born: 17 March 1994"])
}

test "a living person's public note may have a word for a birth as part of another word" {
  note = each("She is stubborn.", "She lives in Bornéo.", "She was in Dobšiná.", "Her newborn.")
  expect shares_public(note, ["Ann; born: 17 March 1994"])
}

fn ways_to_write(day: Int, month: time.Month, year: Int) -> List<Text> {
  name = time.month_names[month - 1]
  (dd, mm, yy) = (day.zero_pad(2), month.zero_pad(2), (year % 100).zero_pad(2))
  [
    "{day} {name} {year}",
    "{name} {day}, {year}",
    "the {day}th day of {name}, {year}",
    "{dd}{name[..3]}{year}",
    "{day} {name} '{yy}",
    "{day}/{month}/{year}",
    "{mm}.{dd}.{year}",
    "{year}-{mm}-{dd}",
    "{dd}{mm}{yy}",
    "{mm}{dd}{yy}",
    "{yy}{mm}{dd}",
    "{dd}{mm}{year}",
    "{mm}{dd}{year}",
    "{year}{mm}{dd}",
  ]
}

test "a living person's public note can't have their day and month, whatever year is with it" (
  month: time.Month,
  any_day: u8,
  any_year: u16,
) {
  day = 1 + Int(any_day) % time.days_in_month(1992, month)
  born = "{each("", "about ")}{day} {time.month_names[month - 1]} 1992"
  for written in ways_to_write(day, month, 1000 + Int(any_year) % 9000) {
    expect not shares_public("She had a party on {written}.", ["Ann; born: {born}"])
  }
}

test "a living person's public note can't have their birthday's name, or its number in words" {
  (note, born) = each(
    ("She turned 21 on Christmas Day 2015.", "25 December 1994"),
    ("She turned 21 on the twenty-third of May 2015.", "23 May 1994"),
  )
  expect not shares_public(note, ["Ann; born: {born}"])
}

test "a public note can have a day that's nobody's birthday, or someone else's in another year" {
  ann = "Ann; born: 17 March 1994"
  for written in ways_to_write(18, 3, 2015) { expect shares_public("Wed on {written}.", [ann]) }
  other = each("Al", "Al; born: 4 June 1990", "Al; born: 17 March 1930; died: 2020")
  expect shares_public("Wed on 17 March 2015.", [other, ann])
}

test "a public note can't give a living person's birthday by the day's name" {
  (day, date) = each(("Christmas Day", "25 December"), ("New Year’s Eve", "31 December"))
  note = "The baby came on {day}."
  expect not shares_public(note, [each("Ann", "Ann; born: 1990")])
  expect not shares_public(note, ["Al; died: 2000", "Ann; born: {date} 1990"])
  expect shares_public(note, ["Al; born: 1850", "Ann; born: 3 May 1990"])
}

test "a public note can't tie a living person to the birth date that's printed for their twin" {
  (al, ann, twin_note, born_note): (Str, Str, Fate, Fate) = each(
    ("born: 3 May 1950; died: 2000", "born:", :left_out, :shared),
    ("born: 3 May 1950; died: 2000", "born: about 1952", :left_out, :shared),
    ("born: 3 May 1950; died: 2000", "born: 1952", :shared, :shared),
    ("born: 3 May 1950; died: 2000", "died: yes", :shared, :shared),
    ("born: 3 May 1850; died: 1920", "born:", :shared, :shared),

    // His date is withheld instead.
    ("born: 3 May 1950; died: 2000", "born: 3 May 1950", :shared, :shared),

    // He may be living, so his date isn't printed, and his note can't say "born".
    ("born: 3 May 1950", "born:", :shared, :left_out),
  )
  (brother, sister) = ("Al; parents: ma; {al}", "Ann; parents: ma; {ann}")
  expect fate_of_public("He had a twin sister.", [brother, sister, "Ma"]) == twin_note
  expect fate_of_public("She is Al's twin.", [sister, brother, "Ma"]) == twin_note
  expect fate_of_public("He was born in a taxi.", [brother, sister, "Ma"]) == born_note
}

test "a public note can't tie a living person to the date that's printed for their mother's death" {
  (ma, born, childbirth_note, own_birth_note): (Str, Str, Fate, Fate) = each(
    ("Ma f; died: 3 May 1990", "", :left_out, :left_out),
    ("Ma; died: 3 May 1990", "about 1988", :left_out, :left_out),
    ("Ma f; died: 3 May 1990", "1980", :shared, :left_out),
    ("Ma m; died: 3 May 1990", "", :shared, :left_out),

    // Her date is withheld instead.
    ("Ma f; died: 3 May 1990", "3 May 1990", :shared, :left_out),

    // Only here does Ann count as dead, so that her own note may say "birth".
    ("Ma f; died: 3 May 1890", "", :shared, :shared),
  )
  ann = "Ann; parents: ma; born: {born}"
  expect fate_of_public("She died in childbirth.", [ma, ann]) == childbirth_note
  expect fate_of_public("She died giving birth.", [ma, ann]) == childbirth_note
  expect fate_of_public("Her mother died in childbirth.", [ann, ma]) == childbirth_note
  expect fate_of_public("Her mother died giving birth to her.", [ann, ma]) == own_birth_note
  expect shares_public("She had a twin sister.", [ma, ann])
}

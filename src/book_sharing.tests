// What reaches the pages of a sharing edition.
import time
import ./book { compose }
import ./dates
import ./edition { Edition }
import ./family { Family, Mark }
import ./family_file
import ./page_text { single_spaced }
import ./plain_text
import ./sample_families { Details, family_of, rows_of_tangle, tangled_family, this_year, today }
import ./sample_trees { Member, Tangle }
import ./tree { Id }
import ./web_page

fn shared_text(family: Family, reader: Id) -> Text {
  plain_text.render(compose(edition.for_sharing(family, this_year), 0, reader))
}

test "a sharing edition reads the same whenever and wherever the living were born" (
  tangle: Tangle,
  first_living: Member,
  reader: Member,
) {
  expect shared_text(tangled_family(tangle, first_living, 1923), reader)
    == shared_text(tangled_family(tangle, first_living, 1938), reader)
}

type Style = in_full | iso | day_first | month_first | birthday | short_year
data Birth { day: Int, month: Int, year: Int }

fn Birth.written(self, style: Style) -> Text {
  name = time.month_names[@month - 1]
  short = (@year % 100).zero_pad(2)
  match style {
    :in_full => "{@day} {name} {@year}"
    :iso => "{@year}-{@month}-{@day}"
    :day_first => "{@day}/{@month}/{short}"
    :month_first => "{@month}.{@day}.{short}"
    :birthday => "{name} {@day}"
    :short_year => "'{short}"
  }
}

fn Birth.of_member(self, id: Int) -> Birth {
  Birth { ..self, day: @day + id, year: @year + id * 10 }
}

// Every kind of fact is filled in, and the last person's birth is typed wherever free text can go.
// The living were born ten years and a day apart from `first`, so they're in the same order
// whatever it is.
data Gossip { tangle: Tangle, couples: [(Member, Member); 3], first_living: Member, style: Style }

fn Gossip.family(self, first: Birth) -> Family {
  secret = first.of_member(8).written(@style)
  place = if @style is :in_full | :iso { "in York" } else { "in York ({secret})" }
  var rows: List<Text> = ["title: For P8, born {secret}"]
  rows += rows_of_tangle(@tangle, id => {
    born = first.of_member(id).written(:in_full)
    (life, adopted) = if id < @first_living {
      ("born: {1920 + id * 10} in Hull; died: 2020 {place}; note: Kept bees.", "2010 {place}")
    } else {
      last_heard = if id == 8 { "after {born}" } else { "" }
      (
        "born: {born} in Ur{first.month}; died: {last_heard}; note: Aged {this_year - first.year}.",
        born,
      )
    }

    jobs = "occupation: cook; occupation: nurse from {secret}"
    notes = "note: Met P8 on {secret}.; private note: P8 is {this_year - first.year}."
    public = "public note: Saw P8 on {secret}.; public note: Sold baby linen."
    Details { fields: "{life}; {jobs}; {notes}; {public}", adopted }
  })

  for at, (a, b) in @couples {
    if a == b { continue }
    rows.push(
      if at == 0 {
        "partnership p{a} p{b}; began: 2018 {place}; separated: 2019 {place}"
      } else {
        "marriage p{a} p{b}; married: 2018 {place}; divorced: 2019 {place}"
      }
    )
  }

  family_of(rows)
}

test "the births of the living don't show through any other fact, as text or as HTML" (
  gossip: Gossip,
  founder: Member,
  reader: Member,
) {
  with_ancestors = each(false, true)
  [one, other] = [
    Birth { day: 1, month: 5, year: 1923 },
    Birth { day: 14, month: 11, year: 1937 },
  ].map(
    first => compose(
      edition.for_sharing(gossip.family(first), this_year),
      founder,
      reader,
      with_ancestors,
    )
  ) else panic("there are two")
  expect plain_text.render(one) == plain_text.render(other)

  html = web_page.render(one)
  expect html == web_page.render(other)

  // What's harmless is still there.
  expect html.contains("worked as a cook.") and html.contains("Sold baby linen.")
  if founder < gossip.first_living {
    expect html.contains("born in {1920 + founder * 10} in Hull") and html.contains("Kept bees.")
  }
}

test "a recent birth that's told of in free text isn't shared, whatever the file says of it" (
  style: Style,
  day: Member,
  years_ago: u8,
) {
  birth = Birth { day: day + 1, month: 6, year: this_year - Int(years_ago) % 126 }
  lead = each("born", "(b.", "DOB", "birthday", "gave birth", "a twin,", "born 1750, and then")
  text = "Zed {lead} {birth.written(style)}"
  in_place = if dates.years_in(text).is_empty() { "at sea with {text}" } else { "" }
  family = family_of([
    "title: {text}",
    "Top; born: {in_place}; died: 2020 {in_place}; note: {text}; occupation: nurse of {text}",
    "Ann; parents: top; born: {each("", "about 2000")}; occupation: nurse of {text}",
    "Bo; parents: top; public note: {text}",
    "Cy; parents: top; died: yes; public note: {text}",
    "adoption top by al; adopted: {in_place}",
    "marriage top al; married: {in_place}; divorced: {in_place}",
    "Al",
  ])
  expect not shared_text(family, 1).lower_ascii().contains("zed")
}

type Wording = blank | harmless | speaks_of_birth | has_birthday
data Fact { has_date: Bool, is_late: Bool, wording: Wording }
data Life { is_dead: Bool, birth: Fact, death: Fact, job: Fact, note: Fact }

// `printed` has the words that the line puts in a book, which no other line does.
data Line { text: Text, printed: List<Text> = [], is_owed_report: Bool = false }

// The line's own number is its day, and is in its place's name.
fn add_fact(
  edit lines: List<Line>,
  label: Str,
  fact: Fact,
  months: (Str, Str),
  is_owed_report: Bool,
) {
  number = lines.size + 1
  var printed = List<Text>()
  if fact.has_date {
    printed.push("on {number % 28 + 1} {if fact.is_late { months.1 } else { months.0 }}")
  }

  match fact.wording {
    :blank => {}
    :harmless => printed.push("in Ur{number}x")
    :speaks_of_birth => printed.push("in Ur{number}x Twin Falls")
    :has_birthday => printed.push("in Ur{number}x by 3 May Street")
  }

  lines.push(Line { text: "{label}: {printed.join(" ")}", printed, is_owed_report })
}

test "a line is reported just if the page lacks some of it, apart from the lives of the living" (
  lives: [Life; 3],
  links: [Fact; 5],
) {
  var lines: List<Line> = [Line { text: "marriage p0 p1" }]
  add_fact(edit lines, "divorced", links[0], ("April 1975", "April 1990"), true)
  add_fact(edit lines, "married", links[1], ("March 1970", "March 1974"), true)
  for id, life in lives {
    parents = if id == 2 { "p0" } else { "" }
    for text in ["person p{id}", "name: P{id}", "parents: {parents}"] { lines.push(Line { text }) }
    births: (Str, Str) = if id == 2 {
      ("January 1985", "January 1990")
    } else {
      ("June 1940", "June 1950")
    }

    add_fact(edit lines, "born", life.birth, births, life.is_dead)
    add_fact(edit lines, "note", Fact { ..life.note, has_date: false }, births, true)
    add_fact(edit lines, "occupation", Fact { ..life.job, has_date: false }, births, true)
    if life.is_dead {
      death = Fact { ..life.death, has_date: life.death.has_date or life.death.wording is :blank }
      add_fact(edit lines, "died", death, ("December 1990", "December 2001"), true)
    }
  }

  lines.push(Line { text: "adoption p2 by p1" })
  add_fact(edit lines, "adopted", links[2], ("February 1990", "July 1990"), lives[2].is_dead)
  lines.push(Line { text: "partnership p0 p1" })
  add_fact(edit lines, "began", links[3], ("August 1965", "August 1966"), true)
  add_fact(edit lines, "separated", links[4], ("October 1967", "October 1968"), true)

  ann = "person ann\nname: Ann\nborn: 3 May 1990\nparents: p0 p1"
  family = family_file.read("{lines.map(line => line.text).join("\n")}\n{ann}", today)
  page = single_spaced(shared_text(family, 0))
  var lost = List<Int>()
  for at, line in lines {
    if line.is_owed_report and not line.printed.all(words => page.contains(words)) {
      lost.push(at + 1)
    }
  }

  expect edition.for_sharing(family, this_year).lines_left_out(family, this_year) == lost
}

type Saying = plain | twin | childbirth | birth_year

// Someone's dates and notes. Each note's words are in no other.
data Noted { is_dead: Bool, has_birth: Bool, notes: [(Mark, Saying); 2] }

fn note_text(id: Int, at: Int, saying: Saying) -> Text {
  words = match saying {
    :plain => "Sang"
    :twin => "A twin"
    :childbirth => "In childbirth"
    :birth_year => "Came in 2000"
  }

  "{words} for N{id}x{at}."
}

fn noted_family(tangle: Tangle, lives: [Noted]) -> Family {
  family_of(rows_of_tangle(tangle, id => {
    life = lives[id]
    var fields = List<Text>()
    if life.has_birth { fields.push("born: {1920 + id * 10}") }
    if life.is_dead { fields.push("died: 2020") }
    for at, (mark, saying) in life.notes {
      label = if mark is :unmarked { "note" } else { "{mark.name} note" }
      fields.push("{label}: {note_text(id, at, saying)}")
    }

    Details { fields: fields.join("; ") }
  }))
}

// Both formats, with each run of spaces and line breaks as one space.
fn pages(facts: Edition, founder: Id, reader: Id) -> Text {
  composed = compose(facts, founder, reader, true)
  single_spaced(plain_text.render(composed) + web_page.render(composed))
}

test "a family edition is the same however the notes are marked" (
  tangle: Tangle,
  lives: [Noted; 9],
  founder: Member,
  reader: Member,
) {
  var unmarked = copy lives
  for edit life in unmarked {
    for edit note in life.notes { note.0 = :unmarked }
  }

  expect compose(edition.for_family(noted_family(tangle, lives)), founder, reader, true)
    == compose(edition.for_family(noted_family(tangle, unmarked)), founder, reader, true)
}

test "marking a note public changes only that note in a sharing edition, and its report" (
  tangle: Tangle,
  lives: [Noted; 9],
  founder: Member,
  reader: Member,
  who: Member,
  is_first: Bool,
) {
  at = if is_first { 0 } else { 1 }
  var marked = copy lives, other = copy lives
  marked[who].notes[at].0 = :public
  other[who].notes[at].0 = each(Mark.unmarked, Mark.private)
  (whole, other_whole) = (noted_family(tangle, marked), noted_family(tangle, other))
  shared = edition.for_sharing(whole, this_year)
  other_shared = edition.for_sharing(other_whole, this_year)
  note = whole.people[who].notes[at]
  page = pages(shared, founder, reader)
  expect page.replace(" {note.text}", "")
    == pages(other_shared, founder, reader).replace(" {note.text}", "")

  reports = shared.lines_left_out(whole, this_year)
  expect reports.filter(line => line != note.line)
    == other_shared.lines_left_out(other_whole, this_year).filter(line => line != note.line)

  // Unless it's reported, it's in each sketch that has it in a family edition.
  is_reported = reports.has(note.line)
  in_full = pages(edition.for_family(whole), founder, reader).count(note.text)
  expect page.count(note.text) == if is_reported { 0 } else { in_full }
  if marked[who].notes[at].1 is :plain { expect not is_reported }
}

test "what a \"see under\" tells keeps a sharing edition's secrets" {
  whole = family_of([
    "Top",
    "Ma",
    "Me; parents: top ma; born: 3 May 1990",
    "Al; born: 1961",
    "marriage ma al; married: 1985 at 3 May Street",
  ])
  page = pages(edition.for_sharing(whole, this_year), 0, 2)
  expect page.count("Ma married Al Lee in 1985.") == 2
  expect not page.contains("3 May") and not page.contains("1961")
}

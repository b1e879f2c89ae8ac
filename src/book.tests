import time
import ./dates
import ./family { Mark }
import ./family_file
import ./page_text { single_spaced }
import ./plain_text
import ./sample_families { Clan, Details, family_of, id_of, rows_of_tangle, this_year, today }
import ./sample_trees { Member, Tangle }
import ./web_page

const cousins_marry: List<Text> = [
  "Top m; born: about 1800; died: 1870",
  "Al m; parents: top",
  "Bea f; parents: top",
  "Cy m; parents: al",
  "Di f; parents: bea",
  "marriage cy di",
  "Eve f; parents: di cy; born: 1890",
]

fn book_of(rows: [Text], reader: Str) -> Book {
  family = family_of(rows)
  compose(edition.for_family(family), 0, id_of(family, reader))
}

test "the child of two cousins has one entry, and a cross-reference from the other line" {
  blocks = book_of(cousins_marry, "eve").blocks
  expect blocks.count(block => block is :entry(_, text) and text.starts_with("Eve Lee")) == 1
  expect blocks.has(:children("Child of Cy Lee and Di Lee (No. 5):", [
    Child { number: 6, text: "Eve Lee (b. 1890)", is_cross_reference: false },
  ]))
  expect blocks.has(:children("Child of Di Lee and Cy Lee (No. 4):", [
    Child {
      number: 6,
      text: "Eve Lee (b. 1890): see No. 6, listed under Cy Lee (No. 4)",
      is_cross_reference: true,
    },
  ]))
  expect not blocks.any(block => block is :partner(_))
}

test "the reader's ancestors are charted, and so is each family with grandchildren" {
  expect book_of(cousins_marry, "eve").blocks.filter_map(block => {
    if block is :chart(_, rows) { rows[0].label.first_bytes(5) } else { none }
  }) == ["6. Ev", "1. To", "2. Al", "3. Be"]
}

test "the name list is in order, and says who each person is and where to look" {
  rows: List<Text> = [
    "Top m; born: about 1800",
    "Zed m; parents: top",
    "Émile m; parents: top",
    "Fay f; parents: pa",
    "Pa m",
    "marriage fay zed",
    "marriage fay émile",
    "Me; parents: zed out",
    "Out f; parents: gran",
    "Gran f; parents: old",
    "Old m",
    "Stranger",
  ]
  page = plain_text.render(book_of(rows, "me"))
  expect page.cut_text("not of pages.\n\n").1 == """
    Lee, Émile, your uncle: No. 3
    Lee, Fay, the wife of your father: under No. 2, 3
    Lee, Gran, your grandmother: under No. 2
    Lee, Me, you: No. 4
    Lee, Old, your great-grandfather: at the front
    Lee, Out, your mother: under No. 2, 4
    Lee, Pa, the father of the wife of your father: under No. 2, 3
    Lee, Top (b. about 1800), your grandfather: No. 1
    Lee, Zed, your father: No. 2

    """
}

// Everyone is born in the decade after the one before. Those from `first_living` on may be living.
fn tangled_family(tangle: Tangle, first_living: Int = 9, year: Int = 1923) -> Family {
  family_of(rows_of_tangle(tangle, id => {
    if id < first_living {
      Details { fields: "born: {1920 + id * 10}; died: 2020", adopted: "2010" }
    } else {
      born = "{id + 1} May {year + id * 10} in Ur{year % 100}"
      Details { fields: "born: {born}", adopted: "{year + 81}" }
    }
  }))
}

test "each descendant is in the book once, and under each parent who is" (
  tangle: Tangle,
  founder: Member,
) {
  family = tangled_family(tangle)
  blocks = compose(edition.for_family(family), founder, 8).blocks
  rows = blocks.flat_map(block => if block is :children(_, children) { copy children } else { [] })

  var descendants: List<Id> = [founder]
  for id, parents in family.tree.parents {
    lines = parents.count(parent => descendants.has(parent.id))
    if lines > 0 { descendants.push(id) }

    name = "P{id} Lee"
    numbers = blocks.filter_map(block => if block is :entry(n, text) and text.starts_with(name) {
      n
    } else {
      none
    })

    own_rows = rows.filter(row => row.text.starts_with(name))
    expect numbers.size == if descendants.has(id) { 1 } else { 0 }
    expect own_rows.size == lines and own_rows.all(row => row.number == numbers[0])
    expect own_rows.count(row => not row.is_cross_reference) == min(lines, 1)
  }
}

// The claims begin at the loader's lists of parents, and end at the blocks.
test "the file's lines of descent reach the page, as text and as HTML" (
  tangle: Tangle,
  founder: Member,
) {
  family = tangled_family(tangle)
  expect family.tree.parents == tangle.tree().parents

  composed = compose(edition.for_family(family), founder, 8)
  text = single_spaced(plain_text.render(composed))
  html = web_page.render(composed)
  numbered = Register.new(family.tree, founder)
  for at, entry in numbered.entries {
    (number, name) = (at + 1, "P{entry.person} Lee")
    expect html.count("<b>{number}.</b>{name} ") == 1
    expect text.count(" {number}. {name} is ") + text.count(" {number}. {name} has ") == 1

    under = entry.under else continue
    lines =
      family.tree.parents[entry.person].count(parent => numbered.number(parent.id) is not none)
    pointer = ": see No. {number}, listed under P{under} Lee"
    expect text.count(pointer) == lines - 1 and html.count(pointer) == lines - 1
  }
}

test "the name list has just the people that the book names" (
  tangle: Tangle,
  founder: Member,
  reader: Member,
) {
  facts = edition.for_family(tangled_family(tangle))
  page = plain_text.render(compose(facts, founder, reader, with_ancestors: each(false, true)))
  text = single_spaced(page)
  (body, some(list)) = text.cut_text("LIST OF NAMES") else panic("there's a name list")
  for id in 0..9 {
    expect list.count("Lee, P{id}") == min(body.count("P{id} Lee"), 1)
  }
}

fn shared_text(family: Family, reader: Id) -> Text {
  plain_text.render(compose(edition.for_sharing(family, this_year), 0, reader))
}

test "a sharing edition reads the same whenever and wherever the living were born" (
  tangle: Tangle,
  first_living: Member,
  reader: Member,
) {
  expect shared_text(tangled_family(tangle, first_living, 1923), reader)
    == shared_text(tangled_family(tangle, first_living, 1938), reader)
}

type Style = in_full | iso | day_first | month_first | birthday | short_year
data Birth { day: Int, month: Int, year: Int }

fn Birth.written(self, style: Style) -> Text {
  name = time.month_names[@month - 1]
  short = (@year % 100).zero_pad(2)
  match style {
    :in_full => "{@day} {name} {@year}"
    :iso => "{@year}-{@month}-{@day}"
    :day_first => "{@day}/{@month}/{short}"
    :month_first => "{@month}.{@day}.{short}"
    :birthday => "{name} {@day}"
    :short_year => "'{short}"
  }
}

fn Birth.of_member(self, id: Int) -> Birth {
  Birth { ..self, day: @day + id, year: @year + id * 10 }
}

// Every kind of fact is filled in, and the last person's birth is typed wherever free text can go.
// The living were born ten years and a day apart from `first`, so they're in the same order
// whatever it is.
data Gossip { tangle: Tangle, couples: [(Member, Member); 3], first_living: Member, style: Style }

fn Gossip.family(self, first: Birth) -> Family {
  secret = first.of_member(8).written(@style)
  place = if @style is :in_full | :iso { "in York" } else { "in York ({secret})" }
  var rows: List<Text> = ["title: For P8, born {secret}"]
  rows += rows_of_tangle(@tangle, id => {
    born = first.of_member(id).written(:in_full)
    (life, adopted) = if id < @first_living {
      ("born: {1920 + id * 10} in Hull; died: 2020 {place}; note: Kept bees.", "2010 {place}")
    } else {
      last_heard = if id == 8 { "after {born}" } else { "" }
      (
        "born: {born} in Ur{first.month}; died: {last_heard}; note: Aged {this_year - first.year}.",
        born,
      )
    }

    jobs = "occupation: cook; occupation: nurse from {secret}"
    notes = "note: Met P8 on {secret}.; private note: P8 is {this_year - first.year}."
    public = "public note: Saw P8 on {secret}.; public note: Sold baby linen."
    Details { fields: "{life}; {jobs}; {notes}; {public}", adopted }
  })

  for at, (a, b) in @couples {
    if a == b { continue }
    rows.push(
      if at == 0 {
        "partnership p{a} p{b}; began: 2018 {place}; separated: 2019 {place}"
      } else {
        "marriage p{a} p{b}; married: 2018 {place}; divorced: 2019 {place}"
      }
    )
  }

  family_of(rows)
}

test "nor do the births of the living show through any other fact, as text or as HTML" (
  gossip: Gossip,
  founder: Member,
  reader: Member,
) {
  with_ancestors = each(false, true)
  [one, other] = [
    Birth { day: 1, month: 5, year: 1923 },
    Birth { day: 14, month: 11, year: 1937 },
  ].map(
    first => compose(
      edition.for_sharing(gossip.family(first), this_year),
      founder,
      reader,
      with_ancestors,
    )
  ) else panic("there are two")
  expect plain_text.render(one) == plain_text.render(other)

  html = web_page.render(one)
  expect html == web_page.render(other)

  // What's harmless is still there.
  expect html.contains("worked as a cook.") and html.contains("Sold baby linen.")
  if founder < gossip.first_living {
    expect html.contains("born in {1920 + founder * 10} in Hull") and html.contains("Kept bees.")
  }
}

test "a recent birth that's told of in free text isn't shared, whatever the file says of it" (
  style: Style,
  day: Member,
  years_ago: u8,
) {
  birth = Birth { day: day + 1, month: 6, year: this_year - Int(years_ago) % 126 }
  lead = each("born", "(b.", "DOB", "birthday", "gave birth", "a twin,", "born 1750, and then")
  text = "Zed {lead} {birth.written(style)}"
  in_place = if dates.years_in(text).is_empty() { "at sea with {text}" } else { "" }
  family = family_of([
    "title: {text}",
    "Top; born: {in_place}; died: 2020 {in_place}; note: {text}; occupation: nurse of {text}",
    "Ann; parents: top; born: {each("", "about 2000")}; occupation: nurse of {text}",
    "Bo; parents: top; public note: {text}",
    "Cy; parents: top; died: yes; public note: {text}",
    "adoption top by al; adopted: {in_place}",
    "marriage top al; married: {in_place}; divorced: {in_place}",
    "Al",
  ])
  expect not shared_text(family, 1).lower_ascii().contains("zed")
}

type Wording = blank | harmless | speaks_of_birth | has_birthday
data Fact { has_date: Bool, is_late: Bool, wording: Wording }
data Life { is_dead: Bool, birth: Fact, death: Fact, job: Fact, note: Fact }

// `printed` has the words that the line puts in a book, which no other line does.
data Line { text: Text, printed: List<Text> = [], is_owed_report: Bool = false }

// The line's own number is its day, and is in its place's name.
fn add_fact(
  edit lines: List<Line>,
  label: Str,
  fact: Fact,
  months: (Str, Str),
  is_owed_report: Bool,
) {
  number = lines.size + 1
  var printed = List<Text>()
  if fact.has_date {
    printed.push("on {number % 28 + 1} {if fact.is_late { months.1 } else { months.0 }}")
  }

  match fact.wording {
    :blank => {}
    :harmless => printed.push("in Ur{number}x")
    :speaks_of_birth => printed.push("in Ur{number}x Twin Falls")
    :has_birthday => printed.push("in Ur{number}x by 3 May Street")
  }

  lines.push(Line { text: "{label}: {printed.join(" ")}", printed, is_owed_report })
}

test "a line is reported just if the page lacks some of it, apart from the lives of the living" (
  lives: [Life; 3],
  links: [Fact; 5],
) {
  var lines: List<Line> = [Line { text: "marriage p0 p1" }]
  add_fact(edit lines, "divorced", links[0], ("April 1975", "April 1990"), true)
  add_fact(edit lines, "married", links[1], ("March 1970", "March 1974"), true)
  for id, life in lives {
    parents = if id == 2 { "p0" } else { "" }
    for text in ["person p{id}", "name: P{id}", "parents: {parents}"] { lines.push(Line { text }) }
    births: (Str, Str) = if id == 2 {
      ("January 1985", "January 1990")
    } else {
      ("June 1940", "June 1950")
    }

    add_fact(edit lines, "born", life.birth, births, life.is_dead)
    add_fact(edit lines, "note", Fact { ..life.note, has_date: false }, births, true)
    add_fact(edit lines, "occupation", Fact { ..life.job, has_date: false }, births, true)
    if life.is_dead {
      death = Fact { ..life.death, has_date: life.death.has_date or life.death.wording is :blank }
      add_fact(edit lines, "died", death, ("December 1990", "December 2001"), true)
    }
  }

  lines.push(Line { text: "adoption p2 by p1" })
  add_fact(edit lines, "adopted", links[2], ("February 1990", "July 1990"), lives[2].is_dead)
  lines.push(Line { text: "partnership p0 p1" })
  add_fact(edit lines, "began", links[3], ("August 1965", "August 1966"), true)
  add_fact(edit lines, "separated", links[4], ("October 1967", "October 1968"), true)

  ann = "person ann\nname: Ann\nborn: 3 May 1990\nparents: p0 p1"
  family = family_file.read("{lines.map(line => line.text).join("\n")}\n{ann}", today)
  page = single_spaced(shared_text(family, 0))
  var lost = List<Int>()
  for at, line in lines {
    if line.is_owed_report and not line.printed.all(words => page.contains(words)) {
      lost.push(at + 1)
    }
  }

  expect edition.for_sharing(family, this_year).lines_left_out(family, this_year) == lost
}

type Saying = plain | twin | childbirth | birth_year

// Someone's dates and notes. Each note's words are in no other.
data Noted { is_dead: Bool, has_birth: Bool, notes: [(Mark, Saying); 2] }

fn note_text(id: Int, at: Int, saying: Saying) -> Text {
  words = match saying {
    :plain => "Sang"
    :twin => "A twin"
    :childbirth => "In childbirth"
    :birth_year => "Came in 2000"
  }

  "{words} for N{id}x{at}."
}

fn noted_family(tangle: Tangle, lives: [Noted]) -> Family {
  family_of(rows_of_tangle(tangle, id => {
    life = lives[id]
    var fields = List<Text>()
    if life.has_birth { fields.push("born: {1920 + id * 10}") }
    if life.is_dead { fields.push("died: 2020") }
    for at, (mark, saying) in life.notes {
      label = if mark is :unmarked { "note" } else { "{mark.name} note" }
      fields.push("{label}: {note_text(id, at, saying)}")
    }

    Details { fields: fields.join("; ") }
  }))
}

// Both formats, with each run of spaces and line breaks as one space.
fn pages(facts: Edition, founder: Id, reader: Id) -> Text {
  composed = compose(facts, founder, reader, true)
  single_spaced(plain_text.render(composed) + web_page.render(composed))
}

test "a family edition is the same however the notes are marked" (
  tangle: Tangle,
  lives: [Noted; 9],
  founder: Member,
  reader: Member,
) {
  var unmarked = copy lives
  for edit life in unmarked {
    for edit note in life.notes { note.0 = :unmarked }
  }

  expect compose(edition.for_family(noted_family(tangle, lives)), founder, reader, true)
    == compose(edition.for_family(noted_family(tangle, unmarked)), founder, reader, true)
}

test "marking a note public changes only that note in a sharing edition, and its report" (
  tangle: Tangle,
  lives: [Noted; 9],
  founder: Member,
  reader: Member,
  who: Member,
  is_first: Bool,
) {
  at = if is_first { 0 } else { 1 }
  var marked = copy lives, other = copy lives
  marked[who].notes[at].0 = :public
  other[who].notes[at].0 = each(Mark.unmarked, Mark.private)
  (whole, other_whole) = (noted_family(tangle, marked), noted_family(tangle, other))
  shared = edition.for_sharing(whole, this_year)
  other_shared = edition.for_sharing(other_whole, this_year)
  note = whole.people[who].notes[at]
  page = pages(shared, founder, reader)
  expect page.replace(" {note.text}", "")
    == pages(other_shared, founder, reader).replace(" {note.text}", "")

  reports = shared.lines_left_out(whole, this_year)
  expect reports.filter(line => line != note.line)
    == other_shared.lines_left_out(other_whole, this_year).filter(line => line != note.line)

  // Unless it's reported, it's in each sketch that has it in a family edition.
  is_reported = reports.has(note.line)
  in_full = pages(edition.for_family(whole), founder, reader).count(note.text)
  expect page.count(note.text) == if is_reported { 0 } else { in_full }
  if marked[who].notes[at].1 is :plain { expect not is_reported }
}

test "an approximate year is never printed without its doubt" {
  doubt = each("about", "before", "after", "between 1700 and")
  family = family_of([
    "Top; born: {doubt} 1801; died: {doubt} 1871",
    "Al; parents: top; born: {doubt} 1831; died: {doubt} 1891",
    "Bo; born: {doubt} 1833",
    "marriage al bo; married: {doubt} 1851; divorced: {doubt} 1861",
    "Cy; born: {doubt} 1853",
    "adoption cy by al bo; adopted: {doubt} 1855",
  ])

  // A date may be wrapped, and in a chart the next row begins with the tree's stems.
  // With Cy as the founder, the others are only told of as ancestors.
  (founder, with_ancestors) = each((Id(0), false), (Id(0), true), (Id(3), true))
  composed = compose(edition.for_family(family), founder, 3, with_ancestors)
  page = if each(false, true) { web_page.render(composed) } else { plain_text.render(composed) }
  text = single_spaced(page.replace("│", " "))
  expect text.count("{doubt} 18") >= 9
  expect text.count(" 18") == text.count("{doubt} 18")
  expect text.count("aged ") == text.count("aged about ")
}

// The founder is the first row. The part is returned without its blank lines and underlines.
fn ancestors_part(rows: [Text], reader: Str) -> List<Text> {
  family = family_of(rows)
  page = plain_text.render(compose(edition.for_family(family), 0, id_of(family, reader), true))
  body =
    page.cut_text("LIST OF NAMES").0.cut_text("THE FIRST GENERATION").1 else panic("it's a book")
  lines = body.lines().filter(line => not line.is_empty() and not line.starts_with("-"))
  start = lines.find_where(line => line.starts_with("YOUR ")) else panic("there's a part")
  lines[start..].map(line => "{line}")
}

test "an ancestor gets a pointer to a sketch that they have, or else a sketch" {
  rows: List<Text> = [
    "Top m; parents: old",
    "Al m; parents: top",
    "Bo m; parents: top",
    "Cy m; parents: top",
    "Di f; parents: old gran",
    "marriage al gran",
    "marriage bo di",
    "Me; parents: cy di",
    "Old m; died: 1900",
    "Gran f",
    "Una f",
    "marriage old una",
    "marriage old gran",
    "adoption old by ed",
    "Ed m",
    "partnership ed top",
  ]
  expect ancestors_part(rows, "me") == [
    "YOUR PARENTS",
    "A2.   Cy Lee is your father: see No. 4.",
    "A3.   Di Lee is your mother: see under No. 3.",
    "YOUR GRANDPARENTS",
    "A4.   Top Lee is your grandfather: see No. 1.",
    "A6.   Old Lee is your grandfather. He was adopted by Ed Lee (B1). Old",
    "      married Una Lee. Old married Gran Lee (A7). Old died in 1900.",
    "A7.   Gran Lee is your grandmother: see under No. 2.",
    "YOUR GREAT-GRANDPARENTS",
    "A8.   Old Lee: see A6.",
    "YOUR ANCESTORS BY ADOPTION",
    "B1.   Ed Lee is your great-grandfather by adoption: see under No. 1.",
  ]
}

test "a \"see under\" goes on to the partnerships that no sketch tells, in order of date" {
  rows: List<Text> = [
    "Top m",
    "Ma f",
    "Pa m",
    "Me; parents: pa ma",
    "Al m",
    "marriage ma top",
    "marriage pa top",
    "partnership ma al; began: 1990; separated: yes",
    "marriage ma pa; married: about 1980",
  ]
  expect ancestors_part(rows, "me") == [
    "YOUR PARENTS",
    "A2.   Pa Lee is your father: see under No. 1. Pa married Ma Lee (A3)",
    "      about 1980.",
    "A3.   Ma Lee is your mother: see under No. 1. Ma married Pa Lee (A2)",
    "      about 1980. Ma and Al Lee became partners in 1990. They later",
    "      separated.",
  ]
}

test "what a \"see under\" tells keeps a sharing edition's secrets" {
  whole = family_of([
    "Top",
    "Ma",
    "Me; parents: top ma; born: 3 May 1990",
    "Al; born: 1961",
    "marriage ma al; married: 1985 at 3 May Street",
  ])
  page = pages(edition.for_sharing(whole, this_year), 0, 2)
  expect page.count("Ma married Al Lee in 1985.") == 2
  expect not page.contains("3 May") and not page.contains("1961")
}

test "each generation has its heading, and a reader with only adopters has just one" {
  rows = List.filled_by(7, id => "P{id}; parents: p{id + 1}") + ["P7"]
  expect ancestors_part(rows, "p0").filter(line => line.starts_with("YOUR")) == [
    "YOUR PARENTS",
    "YOUR GRANDPARENTS",
    "YOUR GREAT-GRANDPARENTS",
    "YOUR GREAT-GREAT-GRANDPARENTS",
    "YOUR GREAT-GREAT-GREAT-GRANDPARENTS",
    "YOUR 4-TIMES-GREAT-GRANDPARENTS",
    "YOUR 5-TIMES-GREAT-GRANDPARENTS",
  ]
  expect ancestors_part(["Me", "Al", "Bo", "adoption me by al bo"], "me") == [
    "YOUR ANCESTORS BY ADOPTION",
    "B1.   Al Lee is your parent by adoption.",
    "C1.   Bo Lee is your parent by adoption.",
  ]
}

// Everyone is called Jo, so the rows are in order of number alone.
test "the name list gives the ancestors' numbers, and puts namesakes with no No. last" {
  people = [
    ("me", "pa ma"),
    ("pa", "top"),
    ("ma", "gran"),
    ("gran", "old"),
    ("old", ""),
    ("top", ""),
    ("aunt", "top"),
    ("both", ""),
    ("second", ""),
    ("ad", ""),
    ("stranger", ""),
  ]
  records = people.map(((id, parents)) => "person {id}\nname: Jo\nparents: {parents}\n")
  links = [
    "marriage aunt both",
    "marriage gran both",
    "marriage old second",
    "marriage gran second",
    "marriage gran second",
    "adoption old by ad",
  ]
  family = family_file.read(records.join("") + links.join("\n"), today)
  (founder, expected) = each(
    (
      "top",
      "No. 1; A4|No. 2; A2|under No. 2, 4; A3|under No. 2; A6|No. 3|under No. 3; under A6|No. 4|under A6, A12|A12|B1",
    ),
    ("stranger", "at the front|No. 1|A2|A3|A4|A6|under A6|under A6, A12|A12|B1"),
  )
  page = plain_text.render(compose(edition.for_family(family), id_of(family, founder), 0, true))
  list = page.cut_text("not of pages.\n\n").1 else panic("there's a name list")
  expect list.replace("\n      ", " ").lines().filter_map(row => row.cut_text(": ").1).join("|")
    == expected
}

// The reader and all their ancestors, by birth or adoption.
fn forebears(tree: Tree, id: Id) -> List<Id> {
  tree.parents[id].flat_map(parent => forebears(tree, parent.id)) + [id]
}

// Each sketch in a book, with the entry that it's in and whether it's that entry's own.
data Told { target: Target, is_own: Bool, sketch: Text }

fn sketches(blocks: [Block]) -> List<Told> {
  var told = List<Told>(), last = 0
  for block in blocks {
    match block {
      :entry(number, sketch) => {
        told.push(Told { target: :descendant(number), is_own: true, sketch })
        last = number
      }
      :partner(sketch) => told.push(Told { target: :descendant(last), is_own: false, sketch })
      :ancestor(label, sketch) => told.push(Told { target: :ancestor(label), is_own: true, sketch })
      else => {}
    }
  }

  told
}

test "every ancestor's life is told, never again in their part, and where their entry says" (
  clan: Clan,
  founder: Member,
  reader: Member,
) {
  family = clan.family()
  before = sketches(compose(edition.for_family(family), founder, reader).blocks)
  composed = compose(edition.for_family(family), founder, reader, true)
  page = single_spaced(plain_text.render(composed))
  numbered = Ancestry.new(family, reader)
  for id in 0..family.people.size {
    life = "Life of P{id}."
    earlier = before.filter(told => told.sketch.contains(life))
    is_ancestor = id != reader and forebears(family.tree, reader).has(id)
    expect page.count(life) == max(earlier.size, if is_ancestor { 1 } else { 0 })
    if not is_ancestor { continue }

    own = numbered.label(id) else panic("an ancestor has a number")
    expect page.count(" {own}. P{id} Lee is your ") == 1
    pointers = composed.blocks.filter_map(block => {
      if block is :pointer(label, pointer) and label == own { pointer } else { none }
    })

    expect pointers.map(pointer => (pointer.target, pointer.see))
      == earlier.first_items(1).map(told => {
        (told.target, "see {if told.is_own { "" } else { "under " }}No. {told.target.label()}")
      })

    for entry in numbered.entries.filter(entry => entry.person == id)[1..] {
      expect page.count(" {entry.number.label()}. P{id} Lee: see {own}. ") == 1
    }
  }
}

test "every ancestor's marriage is told, and by a pointer just if no sketch tells it" (
  clan: Clan,
  founder: Member,
  reader: Member,
) {
  family = clan.family()
  blocks = compose(edition.for_family(family), founder, reader, true).blocks
  in_sketches = sketches(blocks).map(told => told.sketch).join(" ")
  numbered = Ancestry.new(family, reader)
  for block in blocks {
    :pointer(label, pointer) = block else continue
    id = numbered.entries.first_where(entry => entry.number.label() == label)?.person
      else panic("a pointer has a number")
    var expected = "."
    for other in family.people[id].partnerships.map(link => link.partner) {
      is_told =
        [(id, other), (other, id)].any(((a, b)) => in_sketches.contains("P{a} married P{b} "))
      if pointer.see.starts_with("see No.") { expect is_told }
      if is_told or not pointer.see.starts_with("see under") { continue }
      number = numbered.label(other).map(own => " ({own})") else ""
      expected.add(" P{id} married P{other} Lee{number}.")
    }

    expect pointer.ending() == expected
  }
}

test "the ancestors' part has every number but A1 in order, and leaves the rest word for word" (
  clan: Clan,
  founder: Member,
  reader: Member,
) {
  family = clan.family()
  plain = compose(edition.for_family(family), founder, reader)
  full = compose(edition.for_family(family), founder, reader, true)
  if family.tree.parents[reader].is_empty() {
    expect full == plain
    return
  }

  // The name list is the last three blocks, and the new paragraph is the third.
  end = plain.blocks.size - 3
  expect full.blocks[..2] == plain.blocks[..2] and full.blocks[3..end + 1] == plain.blocks[2..end]
  labels = full.blocks[end + 1..full.blocks.size - 3].filter_map(block => match block {
    :heading(_) => none
    :ancestor(label, _) | :pointer(label, _) => copy label
    else => panic("the part has only headings and entries")
  })

  expect labels == Ancestry.new(family, reader).entries[1..].map(entry => entry.number.label())
}

test "with the ancestors, each name's row leads to the right entries, and each link to just one" (
  clan: Clan,
  founder: Member,
  reader: Member,
) {
  family = clan.family()
  composed = compose(edition.for_family(family), founder, reader, true)
  some(:names(rows)) = composed.blocks.last() else panic("the name list is last")

  // What follows a pointer counts as a sketch.
  blocks = composed.blocks.map(block => {
    if block is :pointer(label, pointer) { Block.ancestor(label, pointer.more) } else { block }
  })

  register = Register.new(family.tree, founder)
  numbered = Ancestry.new(family, reader)
  for id in 0..family.people.size {
    naming = sketches(blocks).filter(told => told.sketch.contains("P{id} Lee"))
    var expected = naming.map(told => told.target)
    expected.dedup()
    if register.number(id) is some(number) { expected = [:descendant(number)] }
    if numbered.label(id) is some(own) {
      expected.retain(target => target is :descendant(_))
      if id != reader { expected.push(:ancestor(own)) }
    }

    own_rows = rows.filter(row => row.text.starts_with("Lee, P{id}"))
    expect own_rows.flat_map(row => row.places.flat_map(place => copy place.targets)) == expected
  }

  html = web_page.render(composed)
  for rest in html.split_text("href='#")[1..] { expect html.count("id='{rest.cut('\'').0}'") == 1 }
}

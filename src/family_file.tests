import ./sample_families { Details, file_of, rows_of_tangle, today }
import ./sample_trees { Member, Tangle }

fn mistakes_in(file: [u8]) -> List<Text> {
  _ = read(file, today) catch mistakes {
    return mistakes.list.map(mistake => "{mistake.line}: {mistake.message}")
  }

  []
}

const sample = """
  adoption bo by Ann and tom
    adopted: 1880 in York
  person bo
    name: Bo Lee
    born: 1879
  person cy
    name: Cy Lee
    parents: ann
  person di
    name: Di Lee
    sex: F
    born: about 1876 in Leeds
    died: yes
    parents: tom, ann
    occupation: weaver
    private note: Snored.
  person ann
    name: Ann Lee
  person tom
    name: Tom Lee
  marriage ann and tom
    married: 1875
    divorced: yes
  partnership cy, bo
  """

test "people are linked wherever they are in the file, with undated children last" {
  family = read(sample, today)
  expect family.find("ANN") == 3 and family.find("zed") is none
  expect family.tree.children[3] == [2, 0, 1]
  expect family.tree.is_adopted_by(0, 4)
  expect family.people[0].adoptions[0].event.place == "in York"

  di = family.people[2]
  expect di.sex is :female
    and di.birth.date == dates.parse("about 1876")
    and di.death == Event { line: 13 }
  expect di.notes == [Note { line: 16, text: "Snored.", mark: :private }]
  expect family.people[4].partnerships
    is [Partnership { partner: 3, is_marriage: true, end: some(_), .. }]
  expect family.people[0].partnerships
    is [Partnership { partner: 1, is_marriage: false, end: none, .. }]
}

test "all three kinds of note keep the file's order, and a blank one isn't given" {
  notes =
    "public note: A\n  b.\nprivate note: C.\npublic note:\nnote: D.\nPublic Note:\n  E #1 # f."
  expect read("person a\nname: A\n{notes}", today).people[0].notes == [
    Note { line: 3, text: "A b.", mark: :public },
    Note { line: 5, text: "C.", mark: :private },
    Note { line: 7, text: "D." },
    Note { line: 8, text: "E #1 # f.", mark: :public },
  ]
}

test "a public note is a mistake just where a note would be" {
  (file, line) = each(
    ("_: Sang.\nperson a\nname: A", 1),
    ("person a\nname: A\nperson b\nname: B\nmarriage a b\n_: It rained.", 6),
    ("person a\nname: A\nperson b\nname: B\npartnership a b\n_:", 6),
    ("person a\nname: A\nperson b\nname: B\nadoption a by b\n_: It rained.", 6),
    ("person a\nname: A\nprivate note: Snored.\n  _: Sang.", 4),
    ("person a\nname: A\n_: Sang.\n  private note: Snored.", 4),
    ("person a\nname: A\n_: Lived at\n  #12 Mill Lane", 4),
  )
  found = mistakes_in(file.replace("_", "public note"))
  expect found.size == 1 and found[0].starts_with("{line}: ")
  expect [found[0].replace("public note", "note")] == mistakes_in(file.replace("_", "note"))
}

test "each kind of mistake is reported on its own line" {
  (lines, expected) = each(
    ("person A\nname: B", "3: the ID a is already used on line 1"),
    ("person ../b\nname: B", "3: a person needs an ID of"),
    ("person b", "3: this person has no name"),
    ("person b\nname: B (b. 1990)", "4: a name can't have a year in it"),
    ("person b\nname: B (b. 3/5/90)", "4: a name can't have a date in it"),
    ("person b\nname: B (3 May)", "4: a name can't have a date in it"),
    ("person b\nname: B /C", "4: expected a name such as"),
    ("person b\nname: B Lee  # check", "4: a comment needs a line of its own"),
    ("sex: boy", "3: expected female, male"),
    ("born: 3/4/1990", "3: can't read \"3/4/1990\""),
    ("born: 1850 at a guess", "3: can't read \"1850 at a guess\". Write an unsure date as"),
    ("died: no", "3: can't read \"no\""),
    ("died: in all likelihood", "3: \"in all likelihood\" doesn't say whether this happened"),
    ("died: yes, in theory", "3: \"yes, in theory\" doesn't say whether"),
    ("died: unknown, in Peru", "3: \"unknown, in Peru\" doesn't say whether"),
    ("died: unknown,", "3: \"unknown,\" doesn't say whether"),
    ("person b\nname: B\nmarriage a b\ndivorced: unknown", "6: \"unknown\" doesn't say whether"),
    ("person b\nname: B\npartnership a b\nseparated: unknown", "6: \"unknown\" doesn't say"),
    ("parents: b", "3: nobody has the ID b"),
    ("parents: a", "1: a is their own ancestor: a, child of a"),
    (
      "parents: b c d\nperson b\nname: B\nperson c\nname: C\nperson d\nname: D",
      "3: \"parents\" is for",
    ),
    ("marriage a and a", "3: a is named twice"),
    ("marriage a", "3: expected two people"),
    ("adoption a", "3: expected a child and who adopted them"),
    ("adoption a by and", "3: expected a child and who adopted them"),
  )
  found = mistakes_in("person a\nname: A\n{lines}")
  expect found.size == 1
  expect found[0].starts_with(expected)
}

test "a name can't have the person's birth date in it, run together or in words" {
  name = each("Ann Lee 19900503", "Ann (third of May) Lee")
  expect mistakes_in("person a\nname: {name}\nborn: 3 May 1990")
    == ["2: a name can't have a date in it"]
}

test "a name may have a month or a number in it" {
  name = each("April May Lee", "John Lee 3rd", "Ann O'Neil", "Baby 2 Lee")
  expect mistakes_in("person a\nname: {name}").is_empty()
}

test "a loop is spelled out, and mistakes come in the file's order" {
  expect mistakes_in("person a\nname: A\nperson b\nname: B\nparents: a\nadoption a by b")
    == ["1: a is their own ancestor: a, child of b, child of a"]
  expect mistakes_in("marriage x and y\nperson x\nname: X\nbron: 1")
    == ["1: nobody has the ID y", "4: there's no field called \"bron\""]
}

test "dates that can't be right are refused" {
  (lines, expected) = each(
    ("born: 2028", "5: b's birth is in the future"),
    ("died: 2099", "5: b's death is in the future"),
    ("died: before 2099", "5: b's death is in the future"),
    ("died: between 2020 and 2099", "5: b's death is in the future"),
    ("died: about 2030", "5: b's death is in the future"),
    ("born: 2022\nparents: a", "5: b's birth is after the death of their parent a"),
    ("born: 1890\ndied: 2016", "5: b's death is over 125 years after their birth"),
    (
      "born: 1880\nmarriage a b\nmarried: 2015",
      "8: b's marriage is over 125 years after their birth",
    ),
    ("adoption b by a\nadopted: 1959", "7: b's adoption isn't in the lifetime of a"),
    ("adoption b by a\nadopted: 2021", "7: b's adoption isn't in the lifetime of a"),
    ("born: 1950\ndied: 1949", "5: b's death is before their birth"),
    ("born: 1890\nparents: a", "5: b's birth is before that of their parent a"),
    ("marriage a b\nmarried: 1959", "7: a's marriage is before their birth"),
    ("partnership a b\nbegan: 2021", "7: a's partnership is after their death"),
    ("marriage a b\nmarried: 1990\ndivorced: 1989", "7: a's marriage ends before it begins"),
    ("adoption a by b\nadopted: 1950", "7: a's adoption is before their birth"),
  )
  expect mistakes_in("person a\nname: A\nborn: 1960\ndied: 2020\nperson b\nname: B\n{lines}")
      .first()
    == expected
}

test "dates that could be right are accepted" {
  lines = each(
    "born: 2027",
    "born: about 1952\ndied: 1950",
    "born: 3 May 1950\ndied: 1950",
    "born: 2021\nparents: a",
    "born: 1959\nadoption b by a",
    "adoption b by a\nadopted: 2020",
    "born: 1890\ndied: 2015",
    "died: before 2027",
  )
  expect mistakes_in("person a\nname: A\nborn: 1960\ndied: 2020\nperson b\nname: B\n{lines}")
    .is_empty()
}

test "a child is born in their mother's lifetime, and within a year of their father's" {
  after_death = "1: c's birth is after the death of their parent p"
  (parent, born, expected): (Str, Str, List<Text>) = each(
    ("sex: f\ndied: 1650", "1790", [after_death]),
    ("sex: f\ndied: 3 May 1650", "4 May 1650", [after_death]),
    ("sex: f\ndied: before 1650", "about 1661", [after_death]),
    ("sex: m\ndied: 3 May 1650", "4 May 1651", [after_death]),
    ("born: 1620", "1790", ["1: c's birth is over 100 years after that of their parent p"]),
    ("sex: f\ndied: 3 May 1650", "3 May 1650", []),
    ("sex: f\ndied: about 1650", "1660", []),
    ("sex: f\ndied: after 1650", "1690", []),
    ("sex: f\ndied: yes", "1790", []),
    ("sex: m\ndied: 3 May 1650", "3 May 1651", []),
  )
  expect mistakes_in("person c\nname: C\nborn: {born}\nparents: p\nperson p\nname: P\n{parent}")
    == expected
}

type Doubt = exact | about | before | after | between

// A date in May as it's typed, and how many years earlier and later it may really be.
fn Doubt.of(self, day: Int, year: Int) -> (Text, Int, Int) {
  date = "{day} May {year}"
  match self {
    :exact => (date, 0, 0)
    :about => ("about {date}", 10, 10)
    :before => ("before {date}", 999, 0)
    :after => ("after {date}", 0, 999)
    :between => ("between {date} and {day} May {year + 3}", 0, 3)
  }
}

test "a birth is refused just if its parent can't have been from 10 to 100, or 70 for a mother" {
  (sex, oldest) = each(("female", 70), ("male", 100), ("", 100))
  (own, own_earlier, own_later) = each(Doubt.all).of(3, 1800)
  (doubt, day) = (each(Doubt.all), each(2, 3, 4))
  for years in [-30, 0, 40, 126]
      + [10, oldest].flat_map(age => [0, 3, 10, 13, 20].flat_map(slack => [
        age - slack,
        age + slack,
      ])) {
    (born, earlier, later) = doubt.of(day, 1800 + years)

    // The least and the most that the parent's age can be, in years and days.
    least = (years - earlier - own_later, day - 3)
    most = (years + later + own_earlier, day - 3)
    found = mistakes_in(
      "person c\nname: C\nborn: {born}\nparents: o p\nperson o\nname: O\nperson p\nname: P\nsex: {sex}\nborn: {own}"
    )
    expect found.size == if most < (10, 0) or least > (oldest, 0) { 1 } else { 0 }
    expect found.all(text => text.starts_with("1: c's birth is ") and text.ends_with(" parent p"))
  }
}

test "an adopter may be any age" {
  adopter = "person a\nname: A\nsex: female\nborn: {each(1830, 1949, 1955)}"
  expect mistakes_in("{adopter}\nperson b\nname: B\nborn: 1950\nadoption b by a").is_empty()
}

test "dates are compared across a person or an event that has none" {
  (lines, expected) = each(
    (
      "parents: a\nperson c\nname: C\nborn: 3 May 1890\nparents: b",
      "7: c's birth is before the birth of their ancestor a",
    ),
    ("parents: a\ndied: 1850", "4: b's death is before the birth of their ancestor a"),
    ("died: 1850\nmarriage a b", "7: a's partner b can't have been alive when they were"),
    ("born: 1700\nadoption a by b", "7: a's adopter b can't have been alive when they were"),
  )
  expect mistakes_in("person a\nname: A\nborn: 1930\nperson b\nname: B\n{lines}") == [expected]
}

test "a birth that's missing or vague is refused just if no day is left for it" {
  (lines, reason): (Str, Str) = each(
    ("died: 1990\nmarriage a b\nmarried: 1865", ""),
    ("died: 1990\nmarriage a b\nmarried: 1864", "no later than a's marriage in 1864 (line 7)"),
    ("born: about 1850\ndied: 1970\nadoption b by a\nadopted: 1845", ""),
    (
      "born: about 1850\ndied: 1970\nadoption b by a\nadopted: 1844",
      "no later than b's adoption in 1844 (line 8)",
    ),
    ("parents: c\nperson c\nname: C\nborn: 7 January 2017", ""),
    ("parents: c\nperson c\nname: C\nborn: 8 January 2017", "no later than today"),
    ("parents: c\ndied: 1926\nperson c\nname: C\ndied: 1800", ""),
    (
      "parents: c\ndied: 1927\nperson c\nname: C\ndied: 1800",
      "at most 1 year after c's death in 1800 (line 9)",
    ),
    ("died: 1950\nmarriage a c\nperson c\nname: C\nborn: 1700", ""),
    (
      "died: 1951\nmarriage a c\nperson c\nname: C\nborn: 1700",
      "at most 125 years after c's birth in 1700 (line 9)",
    ),

    // 1899 had no 29 February.
    ("born: February 1899\ndied: 28 February 2024", ""),
    (
      "born: February 1899\ndied: 29 February 2024",
      "no later than a's birth in February 1899 (line 5)",
    ),
  )
  found = mistakes_in("person b\nname: B\nperson a\nname: A\n{lines}")
  expect found.size == if reason.is_empty() { 0 } else { 1 }
  expect found.all(text => text.starts_with("3: no day fits a's birth.") and text.ends_with(reason))
}

// Which dates are in the file. Everyone's life overlaps, so without a slip the file can be true.
data Life { has_birth: Bool, has_death: Bool }

fn is_ancestor(tree: Tree, above: Id, id: Id) -> Bool {
  tree.parents[id].any(
    parent => parent.link is :birth and (parent.id == above or is_ancestor(tree, above, parent.id))
  )
}

test "a slip of centuries is noticed if any ancestor, partner or adopter shows it" (
  tangle: Tangle,
  lives: [Life; 9],
  couple: (Member, Member),
  who: Member,
  has_slip: Bool,
) {
  tree = tangle.tree()
  var rows = rows_of_tangle(tangle, id => {
    year = 1800 + id * 10 - if has_slip and id == who { 300 } else { 0 }
    born = if lives[id].has_birth { "{year}" } else { "" }
    died = if lives[id].has_death { "{year + 90}" } else { "" }
    Details { fields: "born: {born}; died: {died}" }
  })

  var linked = tangle.adopted()
  if couple.0 != couple.1 {
    rows.push("marriage p{couple.0} p{couple.1}")
    linked.push((couple.0, couple.1))
  }

  file = file_of(rows)
  if not has_slip {
    expect mistakes_in(file).is_empty()
    return
  }

  for other, life in lives {
    is_linked =
      is_ancestor(tree, other, who) or linked.has((other, who)) or linked.has((who, other))
    if is_linked and life.has_birth and (lives[who].has_birth or lives[who].has_death) {
      expect not mistakes_in(file).is_empty()
    }
  }
}

test "a damaged file is read or refused" (position: u16, new_byte: u8?) {
  var file = copy sample.bytes
  index = Int(position) % file.size
  if new_byte is some(byte) { file[index] = byte } else { file.truncate(index) }
  _ = mistakes_in(file)
}

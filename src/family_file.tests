import ./sample_families { mistakes_in, today }

const sample = """
  adoption bo by Ann and tom
    adopted: 1880 in York
  person bo
    name: Bo Lee
    born: 1879
  person cy
    name: Cy Lee
    parents: ann
  person di
    name: Di Lee
    sex: F
    born: about 1876 in Leeds
    died: yes
    parents: tom, ann
    occupation: weaver
    private note: Snored.
  person ann
    name: Ann Lee
  person tom
    name: Tom Lee
  marriage ann and tom
    married: 1875
    divorced: yes
  partnership cy, bo
  """

test "people are linked wherever they are in the file, with undated children last" {
  family = read(sample, today)
  expect family.find("ANN") == 3 and family.find("zed") is none
  expect family.tree.children[3] == [2, 0, 1]
  expect family.tree.is_adopted_by(0, 4)
  expect family.people[0].adoptions[0].event.place == "in York"

  di = family.people[2]
  expect di.sex is :female
    and di.birth.date == dates.parse("about 1876")
    and di.death == Event { line: 13 }
  expect di.notes == [Note { line: 16, text: "Snored.", mark: :private }]
  expect family.people[4].partnerships
    is [Partnership { partner: 3, is_marriage: true, end: some(_), .. }]
  expect family.people[0].partnerships
    is [Partnership { partner: 1, is_marriage: false, end: none, .. }]
}

test "all three kinds of note keep the file's order, and a blank one isn't given" {
  notes =
    "public note: A\n  b.\nprivate note: C.\npublic note:\nnote: D.\nPublic Note:\n  E #1 # f."
  expect read("person a\nname: A\n{notes}", today).people[0].notes == [
    Note { line: 3, text: "A b.", mark: :public },
    Note { line: 5, text: "C.", mark: :private },
    Note { line: 7, text: "D." },
    Note { line: 8, text: "E #1 # f.", mark: :public },
  ]
}

test "a public note is a mistake just where a note would be" {
  (file, line) = each(
    ("_: Sang.\nperson a\nname: A", 1),
    ("person a\nname: A\nperson b\nname: B\nmarriage a b\n_: It rained.", 6),
    ("person a\nname: A\nperson b\nname: B\npartnership a b\n_:", 6),
    ("person a\nname: A\nperson b\nname: B\nadoption a by b\n_: It rained.", 6),
    ("person a\nname: A\nprivate note: Snored.\n  _: Sang.", 4),
    ("person a\nname: A\n_: Sang.\n  private note: Snored.", 4),
    ("person a\nname: A\n_: Lived at\n  #12 Mill Lane", 4),
  )
  found = mistakes_in(file.replace("_", "public note"))
  expect found.size == 1 and found[0].starts_with("{line}: ")
  expect [found[0].replace("public note", "note")] == mistakes_in(file.replace("_", "note"))
}

test "each kind of mistake is reported on its own line" {
  (lines, expected) = each(
    ("person A\nname: B", "3: the ID a is already used on line 1"),
    ("person ../b\nname: B", "3: a person needs an ID of"),
    ("person b", "3: this person has no name"),
    ("person b\nname: B (b. 1990)", "4: a name can't have a year in it"),
    ("person b\nname: B (b. 3/5/90)", "4: a name can't have a date in it"),
    ("person b\nname: B (3 May)", "4: a name can't have a date in it"),
    ("person b\nname: B /C", "4: expected a name such as"),
    ("person b\nname: B Lee  # check", "4: a comment needs a line of its own"),
    ("sex: boy", "3: expected female, male"),
    ("born: 3/4/1990", "3: can't read \"3/4/1990\""),
    ("born: 1850 at a guess", "3: can't read \"1850 at a guess\". Write an unsure date as"),
    ("died: no", "3: can't read \"no\""),
    ("died: in all likelihood", "3: \"in all likelihood\" doesn't say whether this happened"),
    ("died: yes, in theory", "3: \"yes, in theory\" doesn't say whether"),
    ("died: unknown, in Peru", "3: \"unknown, in Peru\" doesn't say whether"),
    ("died: unknown,", "3: \"unknown,\" doesn't say whether"),
    ("person b\nname: B\nmarriage a b\ndivorced: unknown", "6: \"unknown\" doesn't say whether"),
    ("person b\nname: B\npartnership a b\nseparated: unknown", "6: \"unknown\" doesn't say"),
    ("parents: b", "3: nobody has the ID b"),
    ("parents: a", "1: a is their own ancestor: a, child of a"),
    (
      "parents: b c d\nperson b\nname: B\nperson c\nname: C\nperson d\nname: D",
      "3: \"parents\" is for",
    ),
    ("marriage a and a", "3: a is named twice"),
    ("marriage a", "3: expected two people"),
    ("adoption a", "3: expected a child and who adopted them"),
    ("adoption a by and", "3: expected a child and who adopted them"),
  )
  found = mistakes_in("person a\nname: A\n{lines}")
  expect found.size == 1
  expect found[0].starts_with(expected)
}

test "a name can't have the person's birth date in it, run together or in words" {
  name = each("Ann Lee 19900503", "Ann (third of May) Lee")
  expect mistakes_in("person a\nname: {name}\nborn: 3 May 1990")
    == ["2: a name can't have a date in it"]
}

test "a name may have a month or a number in it" {
  name = each("April May Lee", "John Lee 3rd", "Ann O'Neil", "Baby 2 Lee")
  expect mistakes_in("person a\nname: {name}").is_empty()
}

test "a loop is spelled out, and mistakes come in the file's order" {
  expect mistakes_in("person a\nname: A\nperson b\nname: B\nparents: a\nadoption a by b")
    == ["1: a is their own ancestor: a, child of b, child of a"]
  expect mistakes_in("marriage x and y\nperson x\nname: X\nbron: 1")
    == ["1: nobody has the ID y", "4: there's no field called \"bron\""]
}

test "a damaged file is read or refused" (position: u16, new_byte: u8?) {
  var file = copy sample.bytes
  index = Int(position) % file.size
  if new_byte is some(byte) { file[index] = byte } else { file.truncate(index) }
  _ = mistakes_in(file)
}

import ./sample_families { family_of, id_of }

fn relation(rows: [Str], reader: Str, person: Str) -> Text? {
  family = family_of(rows)
  to_reader(family, id_of(family, reader))[id_of(family, person)]
}

test "relatives, their partners and their children's other parents are all described" {
  rows: List<Str> = [
    "Gran f",
    "Dad m; parents: gran",
    "Aunt f; parents: gran",
    "Me; parents: dad",
    "Ex m",
    "marriage aunt ex; divorced: yes",
    "Exma f",
    "adoption ex by exma",
    "Pal",
    "partnership pal aunt",
    "Fling m",
    "Coz; parents: aunt fling",
    "Kid m; parents: giver",
    "Giver f",
    "adoption kid by dad",
    "Wife f; parents: inlaw",
    "Inlaw m",
    "marriage me wife",
    "Stranger",
  ]
  (person, expected) = each(
    ("me", "you"),
    ("gran", "your grandmother"),
    ("coz", "your first cousin"),
    ("ex", "the former husband of your aunt"),
    ("exma", "the adoptive mother of the former husband of your aunt"),
    ("pal", "the partner of your aunt"),
    ("fling", "the father of your first cousin"),
    ("kid", "your brother by adoption"),
    ("giver", "the birth mother of your brother by adoption"),
    ("wife", "your wife"),
    ("inlaw", "your wife's father"),
  )
  expect relation(rows, "me", person) == expected
  expect relation(rows, "me", "stranger") is none
}

test "someone with two ties is given both" {
  rows: List<Str> = ["Gran f", "Mum f; parents: gran", "Me; parents: mum", "adoption me by gran"]
  expect relation(rows, "me", "gran") == "your mother by adoption, and your grandmother by birth"
  expect relation(rows, "me", "mum") == "your mother"
  expect relation(
    [
      "Top", "A; parents: top", "B; parents: top", "Me; parents: a", "Coz m; parents: b",
      "marriage me coz",
    ],
    "me",
    "coz",
  ) == "your husband, and your first cousin"
}

test "a couple who married again aren't former" {
  rows: List<Str> = [
    "Me",
    "Al m",
    "marriage me al; married: 1990",
    each("marriage me al; married: 1970; divorced: 1980", "marriage me al; divorced: 1980"),
  ]
  expect relation(rows, "me", "al") == "your husband"
}

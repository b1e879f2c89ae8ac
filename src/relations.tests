import ./sample_families { Details, family_of, id_of, rows_of_tangle }
import ./sample_trees { Member, Tangle }

fn relation(rows: [Text], reader: Str, person: Str) -> Text? {
  family = family_of(rows)
  to_reader(family, id_of(family, reader))[id_of(family, person)]
}

test "relatives, their partners and their children's other parents are all described" {
  rows: List<Text> = [
    "Gran f",
    "Dad m; parents: gran",
    "Aunt f; parents: gran",
    "Me; parents: dad",
    "Ex m",
    "marriage aunt ex; divorced: yes",
    "Exma f",
    "adoption ex by exma",
    "Pal",
    "partnership pal aunt",
    "Fling m",
    "Coz; parents: aunt fling",
    "Kid m; parents: giver",
    "Giver f",
    "adoption kid by dad",
    "Wife f; parents: inlaw",
    "Inlaw m",
    "marriage me wife",
    "Stranger",
  ]
  (person, expected) = each(
    ("me", "you"),
    ("gran", "your grandmother"),
    ("coz", "your first cousin"),
    ("ex", "the former husband of your aunt"),
    ("exma", "the adoptive mother of the former husband of your aunt"),
    ("pal", "the partner of your aunt"),
    ("fling", "the father of your first cousin"),
    ("kid", "your brother by adoption"),
    ("giver", "the birth mother of your brother by adoption"),
    ("wife", "your wife"),
    ("inlaw", "your wife's father"),
  )
  expect relation(rows, "me", person) == expected
  expect relation(rows, "me", "stranger") is none
}

test "a stepbrother and a wife's brother-in-law aren't strangers" {
  rows: List<Text> = [
    "Me; parents: dad",
    "Dad m",
    "Step f",
    "marriage dad step",
    "Bro m; parents: step",
    "Kid; parents: bro",
    "Pa m",
    "Wife f; parents: pa",
    "marriage me wife",
    "Sis f; parents: pa",
    "Hub m",
    "marriage sis hub",
  ]
  expect relation(rows, "me", "bro") == "the son of the wife of your father"
  expect relation(rows, "me", "hub") == "the husband of your wife's sister"
  expect relation(rows, "me", "kid") == "a more distant connection of yours"
}

test "someone with two ties is given both" {
  rows: List<Text> = ["Gran f", "Mum f; parents: gran", "Me; parents: mum", "adoption me by gran"]
  expect relation(rows, "me", "gran") == "your mother by adoption, and your grandmother by birth"
  expect relation(rows, "me", "mum") == "your mother"
  expect relation(
    [
      "Top", "A; parents: top", "B; parents: top", "Me; parents: a", "Coz m; parents: b",
      "marriage me coz",
    ],
    "me",
    "coz",
  ) == "your husband, and your first cousin"
}

test "two children who were adopted by one person aren't half-siblings" {
  rows: List<Text> = [
    "Al m",
    "Xi",
    "Yo",
    "Kim f; parents: xi",
    "Jo m; parents: yo",
    "adoption kim by al",
    "adoption jo by al",
    "Kit; parents: kim",
    "Joy f; parents: jo",
  ]
  expect relation(rows, "kim", "jo") == "your brother by adoption"
  expect relation(rows, "kim", "yo") == "the birth parent of your brother by adoption"
  expect relation(rows, "kim", "joy") == "your niece by adoption"
  expect relation(rows, "kit", "jo") == "your uncle by adoption"
  expect relation(rows, "kit", "joy") == "your first cousin by adoption"

  // Their adopters differ if Kim's birth parent adopted her too, as in a step-parent's adoption.
  rows_with_xi = rows + ["adoption kim by xi"]
  expect relation(rows_with_xi, "kim", "jo") == "your half-brother by adoption"
}

test "a couple who married again aren't former" {
  rows: List<Text> = [
    "Me",
    "Al m",
    "marriage me al; married: 1990",
    each("marriage me al; married: 1970; divorced: 1980", "marriage me al; divorced: 1980"),
  ]
  expect relation(rows, "me", "al") == "your husband"
}

test "a husband isn't called a partner, or former, for want of a date" {
  other = each(
    "partnership me al",
    "partnership me al; began: March 1990",
    "marriage me al; divorced: yes",
  )
  expect relation(["Me", "Al m", other, "marriage me al; married: 1990"], "me", "al")
    == "your husband"
}

test "a partnership that became a marriage doesn't outlast what came after it" {
  rows: List<Text> = [
    "Me",
    "Al m",
    "partnership me al",
    "marriage me al; married: 1950; divorced: 1955",
    "partnership me al; began: 1960; separated: 1965",
  ]
  expect relation(rows, "me", "al") == "your former partner"
}

type Detail = month | year | no_date

fn Detail.of(self, month: Str, year: Int) -> Text {
  match self {
    :month => "{month} {year}"
    :year => "{year}"
    :no_date => "yes"
  }
}

// A partnership that becomes a marriage isn't recorded as ending.
type Way = unmarried | married | married_later
data Spell { way: Way, began: Detail, wed: Detail, ended: Detail }

test "what a couple are called is true, whatever their history and however it's dated" (
  earlier: List<Spell>,
  last: Spell,
  is_together: Bool,
  is_newest_first: Bool,
) {
  spells = copy earlier.first_items(2)
  var rows = List<Text>()
  for at, spell in spells + [last] {
    year = 1950 + at * 10
    end = if at == spells.size and is_together { "" } else { spell.ended.of("May", year + 5) }
    if spell.way is not :married {
      parted = if spell.way is :unmarried { end } else { "" }
      rows.push("partnership me al; began: {spell.began.of("March", year)}; separated: {parted}")
    }

    if spell.way is not :unmarried {
      rows.push("marriage me al; married: {spell.wed.of("June", year)}; divorced: {end}")
    }
  }

  if is_newest_first { rows.reverse() }
  rows.extend(["Me", "Al m"])
  said = relation(rows, "me", "al") else panic("they're a couple")
  expect (said == "your husband") == (is_together and last.way is not :unmarried)
  expect is_together or said.starts_with("your former ")
  if spells.all(spell => spell.way is :unmarried) and last.way is :unmarried {
    expect said == if is_together { "your partner" } else { "your former partner" }
  }
}

data Couple { first: Member, second: Member, is_married: Bool, has_parted: Bool }

// Everyone with an even number is a woman. A couple who are drawn twice keep their first record.
fn family_with(tangle: Tangle, couples: [Couple]) -> Family {
  var rows = rows_of_tangle(tangle, id => {
    Details { fields: if id % 2 == 0 { "sex: f" } else { "sex: m" } }
  })

  var paired = Set<(Int, Int)>()
  for couple in couples {
    pair = (min(couple.first, couple.second), max(couple.first, couple.second))
    if pair.0 == pair.1 or paired.has(pair) { continue }
    paired.add(pair)
    (kind, end) = if couple.is_married {
      ("marriage", "divorced")
    } else {
      ("partnership", "separated")
    }

    rows.push("{kind} p{pair.0} p{pair.1}; {end}: {if couple.has_parted { "yes" } else { "" }}")
  }

  family_of(rows)
}

// What `id` is to `other`, as a partner, a parent or a child.
fn roles(family: Family, id: Id, other: Id) -> List<Text> {
  (spouse, parent) = if id % 2 == 0 { ("wife", "mother") } else { ("husband", "father") }
  var found = List<Text>()
  for link in family.people[other].partnerships.filter(link => link.partner == id) {
    former = if link.end is none { "" } else { "former " }
    found.push("{former}{if link.is_marriage { spouse } else { "partner" }}")
  }

  for link in family.tree.parents[other].filter(link => link.id == id) {
    found.extend(
      if link.link is :birth { [parent, "birth {parent}"] } else { ["adoptive {parent}"] }
    )
  }

  child = if id % 2 == 0 { "daughter" } else { "son" }
  for link in family.tree.parents[id].filter(link => link.id == other) {
    found.push(if link.link is :birth { child } else { "adopted {child}" })
  }

  found
}

// Follows a phrase from its far end, as a reader would. Kinship has a model of its own.
fn is_true(phrase: Str, family: Family, reader: Id, id: Id) -> Bool {
  everyone = List.filled_by(family.people.size, other => Id(other))
  if phrase == "you" { return id == reader }
  if phrase == "a more distant connection of yours" {
    is_near = not roles(family, id, reader).is_empty()
    return not is_near
      and kinship.to_reader(family.tree, reader)[id]
        == Kinship { by_birth: none, by_adoption: none }
  }

  if phrase.strip_prefix("the ") is some(rest) and rest.cut_text(" of ") is (role, some(whom)) {
    return everyone.any(
      other => roles(family, id, other).has(role) and is_true(whom, family, reader, other)
    )
  }

  word = phrase.strip_prefix("your ") else return false
  if word.cut_text("'s ") is (role, some(term)) {
    return everyone.any(
      other => roles(family, other, reader).has(role) and is_kin(term, family, other, id)
    )
  }

  roles(family, id, reader).has(word) or is_kin(word, family, reader, id)
}

fn is_kin(term: Str, family: Family, center: Id, id: Id) -> Bool {
  found = kinship.to_reader(family.tree, center)[id]
  (kin, word) = if term.strip_suffix(" by adoption") is some(start) {
    (found.by_adoption, start)
  } else {
    (found.by_birth, term.trim_suffix(" by birth"))
  }

  kin is some(tie) and terms.words(tie, if id % 2 == 0 { :female } else { :male }) == word
}

test "all that's said of anyone is true, and every relative and their partner is described" (
  tangle: Tangle,
  couples: [Couple; 4],
  reader: Member,
) {
  family = family_with(tangle, couples)
  phrases = to_reader(family, reader)
  for id, phrase in phrases {
    if phrase is some(text) {
      expect text.split_text(", and ").all(part => is_true(part, family, reader, id))
    }
  }

  for id, found in kinship.to_reader(family.tree, reader) {
    if found.by_birth is none and found.by_adoption is none { continue }
    expect phrases[id] is not none
    expect family.people[id].partnerships.all(link => phrases[link.partner] is not none)
  }
}

test "someone has no tie only if no chain of parents, children and partners leads to them" (
  tangle: Tangle,
  couples: [Couple; 4],
  reader: Member,
) {
  family = family_with(tangle, couples)
  var linked: List<Id> = [reader]
  for _ in family.people {
    for id in 0..family.people.size {
      is_next = linked.any(other => not roles(family, id, other).is_empty())
      if is_next { linked.push_unique(id) }
    }
  }

  for id, phrase in to_reader(family, reader) { expect (phrase is not none) == linked.has(id) }
}

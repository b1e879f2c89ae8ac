import ./sample_families { Clan, family_of }
import ./sample_trees { Member }

// The first row is the reader.
fn numbered(rows: [Text]) -> List<Text> {
  family = family_of(rows)
  listed(family, Ancestry.new(family, 0))
}

fn listed(family: Family, ancestry: Ancestry) -> List<Text> {
  ancestry.entries.map(entry => "{entry.number.label()} {family.people[entry.person].key}")
}

test "two parents go male, sex not given, female, and otherwise as in the file" {
  (first, second, expected) = each(
    ("m", "m", "A2 al, A3 bo"),
    ("m", "other", "A2 al, A3 bo"),
    ("m", "f", "A2 al, A3 bo"),
    ("other", "m", "A2 bo, A3 al"),
    ("other", "other", "A2 al, A3 bo"),
    ("other", "f", "A2 al, A3 bo"),
    ("f", "m", "A2 bo, A3 al"),
    ("f", "other", "A2 bo, A3 al"),
    ("f", "f", "A2 al, A3 bo"),
  )
  expect numbered(["Me; parents: al bo", "Bo {second}", "Al {first}"])[1..].join(", ") == expected
}

test "a lone parent is odd if female, and else even" {
  (sex, expected) = each(("m", "A2 al"), ("other", "A2 al"), ("f", "A3 al"))
  expect numbered(["Me; parents: al", "Al {sex}"]) == ["A1 me", expected]
}

test "someone on two lines has their parents numbered from the lower" {
  expect numbered(["Me; parents: al bo", "Al; parents: bo", "Bo f; parents: cy", "Cy"])
    == ["A1 me", "A2 al", "A3 bo", "A5 bo", "A6 cy"]
}

test "adopters go by the adopted person's number, and then by the file and not by date" {
  expect numbered([
    "Me; parents: al",
    "Al",
    "Ed",
    "Di",
    "Cy",
    "Bo; parents: gus",
    "Fay",
    "Gus",
    "adoption bo by fay",
    "adoption al by ed gus",
    "adoption me by bo al cy; adopted: 2005",
    "adoption me by di; adopted: 2001",
  ]) == ["A1 me", "A2 al", "B1 bo", "B2 gus", "C1 cy", "D1 di", "E1 ed", "F1 fay"]
}

test "after Z comes AA" {
  rows =
    List.filled_by(704, id => "P{id}") + List.filled_by(703, id => "adoption p{id} by p{id + 1}")
  all = numbered(rows)
  expect [25, 26, 27, 51, 52, 701, 702].map(at => all[at])
    == ["Z1 p25", "AA1 p26", "AB1 p27", "AZ1 p51", "BA1 p52", "ZZ1 p701", "AAA1 p702"]
}

test "numbers are exact a hundred generations back" {
  (sex, expected) =
    each(("m", "A1267650600228229401496703205376"), ("f", "A2535301200456458802993406410751"))
  rows = List.filled_by(100, id => "P{id} {sex}; parents: p{id + 1}") + ["P100 {sex}"]
  expect numbered(rows).last() == "{expected} p100"
}

// The model gives each series a number for every line, and then drops those that pass through a
// number that its person doesn't own.
data Line { series: Int, number: Int, person: Id }

fn every_line(family: Family, line: Line) -> List<Line> {
  var parents = List<Id>(), lines: List<Line> = [line]
  for sex in [Sex.male, :unstated, :female] {
    for parent in family.tree.parents[line.person] {
      if parent.link is :birth and family.people[parent.id].sex == sex { parents.push(parent.id) }
    }
  }

  for at, person in parents {
    is_odd = at == 1 or (parents.size == 1 and family.people[person].sex is :female)
    number = line.number * 2 + if is_odd { 1 } else { 0 }
    lines.append(every_line(family, Line { ..line, number, person }))
  }

  lines
}

fn owned(lines: [Line], person: Id) -> Line? {
  lines.filter(line => line.person == person).min_by(line => (line.series, line.number))
}

fn model(family: Family, reader: Id) -> List<Line> {
  var kept = List<Line>(), first = reader, series = 0
  loop {
    lines = every_line(family, Line { series, number: 1, person: first })
    for line in lines.sorted_by(line => line.number) {
      is_from_owner = kept.any(child => {
        child.series == series
          and child.number == line.number / 2
          and owned(kept, child.person) == child
      })

      if line.number == 1 or is_from_owner { kept.push(line) }
    }

    adopters = kept
      .flat_map(line => copy family.people[line.person].adoptions)
      .flat_map(adoption => copy adoption.parents)
    first = adopters.first_where(id => owned(kept, id) is none) else return kept
    series += 1
  }
}

test "the numbers are those of a model that follows every line" (clan: Clan, reader: Member) {
  family = clan.family()
  ancestry = Ancestry.new(family, reader)
  lines = model(family, reader)
  label = ["A", "B", "C", "D"]
  expect listed(family, ancestry)
    == lines.map(line => "{label[line.series]}{line.number} p{line.person}")
  for id in 0..family.people.size {
    expect ancestry.label(id) == owned(lines, id).map(line => "{label[line.series]}{line.number}")
  }
}

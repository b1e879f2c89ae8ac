// Families for the tests of several modules.
import time
import ./family { Family, Sex }
import ./family_file
import ./sample_trees { Member, Tangle }
import ./tree { Id }

pub const this_year = 2027
pub const today = time.Date { year: this_year, month: 1, day: 7 }

// Each row is a record, with "; " between its lines. A row such as "Ann f; born: 1900" is short for
// the person ann, who is female and is named Ann Lee.
pub fn family_of(rows: [Text]) -> Family {
  var file = ""
  for row in rows {
    lines = row.split_text("; ").map(line => "{line}\n")
    file.add(match lines[0].words().list() {
      [name] => "person {name}\nname: {name} Lee\n"
      [name, sex] => "person {name}\nname: {name} Lee\nsex: {sex}\n"
      else => lines[0]
    })

    file.add(lines[1..].join(""))
  }

  family_file.read(file, today) catch mistakes { panic("{mistakes.list}") }
}

pub fn id_of(family: Family, key: Str) -> Id { family.find(key) else panic("no {key}") }

// A tangle of people who are named after their positions, as in "P0 Lee", and have no dates.
pub data Clan { tangle: Tangle, sexes: [Sex; 9], couples: [(Member, Member); 3] }

pub fn Clan.family(self) -> Family {
  var rows = List<Text>()
  for id, parents in @tangle.tree().parents {
    sex = if @sexes[id] is :unstated { "other" } else { @sexes[id].name }
    by_birth = parents.filter(parent => parent.link is :birth).map(parent => "p{parent.id}")
    rows.push("P{id} {sex}; parents: {by_birth.join(" ")}; note: Life of P{id}.")
  }

  for (child, parent) in @tangle.adopted() { rows.push("adoption p{child} by p{parent}") }
  for (a, b) in @couples {
    if a != b { rows.push("marriage p{a} p{b}") }
  }

  family_of(rows)
}

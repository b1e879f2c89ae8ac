// Families for the tests of several modules.
import time
import ./family { Family, Sex }
import ./family_file
import ./sample_trees { Member, Tangle }
import ./tree { Id }

pub const this_year = 2027
pub const today = time.Date { year: this_year, month: 1, day: 7 }

// Each row is a record, with "; " between its lines. A row such as "Ann f; born: 1900" is short for
// the person ann, who is female and is named Ann Lee.
pub fn file_of(rows: [Text]) -> Text {
  var file = ""
  for row in rows {
    lines = row.split_text("; ").map(line => "{line}\n")
    file.add(match lines[0].words().list() {
      [name] => "person {name}\nname: {name} Lee\n"
      [name, sex] => "person {name}\nname: {name} Lee\nsex: {sex}\n"
      else => lines[0]
    })

    file.add(lines[1..].join(""))
  }

  file
}

pub fn family_of(rows: [Text]) -> Family {
  family_file.read(file_of(rows), today) catch mistakes { panic("{mistakes.list}") }
}

// Each mistake begins with its line, as in "3: nobody has the ID b".
pub fn mistakes_in(file: [u8]) -> List<Text> {
  _ = family_file.read(file, today) catch mistakes {
    return mistakes.list.map(mistake => "{mistake.line}: {mistake.message}")
  }

  []
}

pub fn id_of(family: Family, key: Str) -> Id { family.find(key) else panic("no {key}") }

// What's typed about one member of a tangle, apart from their name and parents. `fields` has "; "
// between its lines, and `adopted` is when and where any adoption of them was.
pub data Details { fields: Text, adopted: Text = "" }

// A row for each member and each adoption. People are named after their positions, as in "P0 Lee".
pub fn rows_of_tangle(tangle: Tangle, details_of: fn(Id) -> Details) -> List<Text> {
  var rows = List<Text>()
  for id, parents in tangle.tree().parents {
    by_birth = parents.filter(parent => parent.link is :birth).map(parent => "p{parent.id}")
    rows.push("P{id}; parents: {by_birth.join(" ")}; {details_of(id).fields}")
  }

  for (child, parent) in tangle.adopted() {
    rows.push("adoption p{child} by p{parent}; adopted: {details_of(child).adopted}")
  }

  rows
}

// A tangle of people with sexes and marriages, but no dates.
pub data Clan { tangle: Tangle, sexes: [Sex; 9], couples: [(Member, Member); 3] }

pub fn Clan.family(self) -> Family {
  var rows = rows_of_tangle(@tangle, id => {
    sex = if @sexes[id] is :unstated { "other" } else { @sexes[id].name }
    Details { fields: "sex: {sex}; note: Life of P{id}." }
  })

  for (a, b) in @couples {
    if a != b { rows.push("marriage p{a} p{b}") }
  }

  family_of(rows)
}

// Everyone is born in the decade after the one before. Those from `first_living` on may be living.
pub fn tangled_family(tangle: Tangle, first_living: Int = 9, year: Int = 1923) -> Family {
  family_of(rows_of_tangle(tangle, id => {
    if id < first_living {
      Details { fields: "born: {1920 + id * 10}; died: 2020", adopted: "2010" }
    } else {
      born = "{id + 1} May {year + id * 10} in Ur{year % 100}"
      Details { fields: "born: {born}", adopted: "{year + 81}" }
    }
  }))
}

// Families for the tests of several modules.
import time
import ./family { Family }
import ./family_file
import ./tree { Id }

pub const this_year = 2027
pub const today = time.Date { year: this_year, month: 1, day: 7 }

// Each row is a record, with "; " between its lines. A row such as "Ann f; born: 1900" is short for
// the person ann, who is female and is named Ann Lee.
pub fn family_of(rows: [Str]) -> Family {
  var file = ""
  for row in rows {
    lines = row.split_text("; ").map(line => "{line}\n")
    file.add(match lines[0].words().list() {
      [name] => "person {name}\nname: {name} Lee\n"
      [name, sex] => "person {name}\nname: {name} Lee\nsex: {sex}\n"
      else => lines[0]
    })

    file.add(lines[1..].join(""))
  }

  family_file.read(file, today) catch mistakes { panic("{mistakes.list}") }
}

pub fn id_of(family: Family, key: Str) -> Id { family.find(key) else panic("no {key}") }

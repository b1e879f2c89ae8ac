// The ancestors' part of a book.
import ./ancestry { Ancestry }
import ./book { Block, compose }
import ./edition
import ./family_file
import ./name_list { Target }
import ./page_text { single_spaced }
import ./plain_text
import ./register { Register }
import ./sample_families { Clan, family_of, id_of, today }
import ./sample_trees { Member }
import ./tree { Id, Tree }
import ./web_page

// The founder is the first row. The part is returned without its blank lines and underlines.
fn ancestors_part(rows: [Text], reader: Str) -> List<Text> {
  family = family_of(rows)
  page = plain_text.render(compose(edition.for_family(family), 0, id_of(family, reader), true))
  body =
    page.cut_text("LIST OF NAMES").0.cut_text("THE FIRST GENERATION").1 else panic("it's a book")
  lines = body.lines().filter(line => not line.is_empty() and not line.starts_with("-"))
  start = lines.find_where(line => line.starts_with("YOUR ")) else panic("there's a part")
  lines[start..].map(line => "{line}")
}

test "an ancestor gets a pointer to a sketch that they have, or else a sketch" {
  rows: List<Text> = [
    "Top m; parents: old",
    "Al m; parents: top",
    "Bo m; parents: top",
    "Cy m; parents: top",
    "Di f; parents: old gran",
    "marriage al gran",
    "marriage bo di",
    "Me; parents: cy di",
    "Old m; died: 1900",
    "Gran f",
    "Una f",
    "marriage old una",
    "marriage old gran",
    "adoption old by ed",
    "Ed m",
    "partnership ed top",
  ]
  expect ancestors_part(rows, "me") == [
    "YOUR PARENTS",
    "A2.   Cy Lee is your father: see No. 4.",
    "A3.   Di Lee is your mother: see under No. 3.",
    "YOUR GRANDPARENTS",
    "A4.   Top Lee is your grandfather: see No. 1.",
    "A6.   Old Lee is your grandfather. He was adopted by Ed Lee (B1). Old",
    "      married Una Lee. Old married Gran Lee (A7). Old died in 1900.",
    "A7.   Gran Lee is your grandmother: see under No. 2.",
    "YOUR GREAT-GRANDPARENTS",
    "A8.   Old Lee: see A6.",
    "YOUR ANCESTORS BY ADOPTION",
    "B1.   Ed Lee is your great-grandfather by adoption: see under No. 1.",
  ]
}

test "a \"see under\" goes on to the partnerships that no sketch tells, in order of date" {
  rows: List<Text> = [
    "Top m",
    "Ma f",
    "Pa m",
    "Me; parents: pa ma",
    "Al m",
    "marriage ma top",
    "marriage pa top",
    "partnership ma al; began: 1990; separated: yes",
    "marriage ma pa; married: about 1980",
  ]
  expect ancestors_part(rows, "me") == [
    "YOUR PARENTS",
    "A2.   Pa Lee is your father: see under No. 1. Pa married Ma Lee (A3)",
    "      about 1980.",
    "A3.   Ma Lee is your mother: see under No. 1. Ma married Pa Lee (A2)",
    "      about 1980. Ma and Al Lee became partners in 1990. They later",
    "      separated.",
  ]
}

test "each generation has its heading, and a reader with only adopters has just one" {
  rows = List.filled_by(7, id => "P{id}; parents: p{id + 1}") + ["P7"]
  expect ancestors_part(rows, "p0").filter(line => line.starts_with("YOUR")) == [
    "YOUR PARENTS",
    "YOUR GRANDPARENTS",
    "YOUR GREAT-GRANDPARENTS",
    "YOUR GREAT-GREAT-GRANDPARENTS",
    "YOUR GREAT-GREAT-GREAT-GRANDPARENTS",
    "YOUR 4-TIMES-GREAT-GRANDPARENTS",
    "YOUR 5-TIMES-GREAT-GRANDPARENTS",
  ]
  expect ancestors_part(["Me", "Al", "Bo", "adoption me by al bo"], "me") == [
    "YOUR ANCESTORS BY ADOPTION",
    "B1.   Al Lee is your parent by adoption.",
    "C1.   Bo Lee is your parent by adoption.",
  ]
}

// Everyone is called Jo, so the rows are in order of number alone.
test "the name list gives the ancestors' numbers, and puts namesakes with no No. last" {
  people = [
    ("me", "pa ma"),
    ("pa", "top"),
    ("ma", "gran"),
    ("gran", "old"),
    ("old", ""),
    ("top", ""),
    ("aunt", "top"),
    ("both", ""),
    ("second", ""),
    ("ad", ""),
    ("stranger", ""),
  ]
  records = people.map(((id, parents)) => "person {id}\nname: Jo\nparents: {parents}\n")
  links = [
    "marriage aunt both",
    "marriage gran both",
    "marriage old second",
    "marriage gran second",
    "marriage gran second",
    "adoption old by ad",
  ]
  family = family_file.read(records.join("") + links.join("\n"), today)
  (founder, expected) = each(
    (
      "top",
      "No. 1; A4|No. 2; A2|under No. 2, 4; A3|under No. 2; A6|No. 3|under No. 3; under A6|No. 4|under A6, A12|A12|B1",
    ),
    ("stranger", "at the front|No. 1|A2|A3|A4|A6|under A6|under A6, A12|A12|B1"),
  )
  page = plain_text.render(compose(edition.for_family(family), id_of(family, founder), 0, true))
  list = page.cut_text("not of pages.\n\n").1 else panic("there's a name list")
  expect list.replace("\n      ", " ").lines().filter_map(row => row.cut_text(": ").1).join("|")
    == expected
}

// The reader and all their ancestors, by birth or adoption.
fn forebears(tree: Tree, id: Id) -> List<Id> {
  tree.parents[id].flat_map(parent => forebears(tree, parent.id)) + [id]
}

// Each sketch in a book, with the entry that it's in and whether it's that entry's own.
data Told { target: Target, is_own: Bool, sketch: Text }

fn sketches(blocks: [Block]) -> List<Told> {
  var told = List<Told>(), last = 0
  for block in blocks {
    match block {
      :entry(number, sketch) => {
        told.push(Told { target: :descendant(number), is_own: true, sketch })
        last = number
      }
      :partner(sketch) => told.push(Told { target: :descendant(last), is_own: false, sketch })
      :ancestor(label, sketch) => told.push(Told { target: :ancestor(label), is_own: true, sketch })
      else => {}
    }
  }

  told
}

test "every ancestor's life is told, never again in their part, and where their entry says" (
  clan: Clan,
  founder: Member,
  reader: Member,
) {
  family = clan.family()
  before = sketches(compose(edition.for_family(family), founder, reader).blocks)
  composed = compose(edition.for_family(family), founder, reader, true)
  page = single_spaced(plain_text.render(composed))
  ancestry = Ancestry.new(family, reader)
  for id in 0..family.people.size {
    life = "Life of P{id}."
    earlier = before.filter(told => told.sketch.contains(life))
    is_ancestor = id != reader and forebears(family.tree, reader).has(id)
    expect page.count(life) == max(earlier.size, if is_ancestor { 1 } else { 0 })
    if not is_ancestor { continue }

    own = ancestry.label(id) else panic("an ancestor has a number")
    expect page.count(" {own}. P{id} Lee is your ") == 1
    pointers = composed.blocks.filter_map(block => {
      if block is :pointer(label, pointer) and label == own { pointer } else { none }
    })

    expect pointers.map(pointer => (pointer.target, pointer.see))
      == earlier.first_items(1).map(told => {
        (told.target, "see {if told.is_own { "" } else { "under " }}No. {told.target.label()}")
      })

    for entry in ancestry.entries.filter(entry => entry.person == id)[1..] {
      expect page.count(" {entry.number.label()}. P{id} Lee: see {own}. ") == 1
    }
  }
}

test "every ancestor's marriage is told, and by a pointer just if no sketch tells it" (
  clan: Clan,
  founder: Member,
  reader: Member,
) {
  family = clan.family()
  blocks = compose(edition.for_family(family), founder, reader, true).blocks
  in_sketches = sketches(blocks).map(told => told.sketch).join(" ")
  ancestry = Ancestry.new(family, reader)
  for block in blocks {
    :pointer(label, pointer) = block else continue
    id = ancestry.entries.first_where(entry => entry.number.label() == label)?.person
      else panic("a pointer has a number")
    var expected = "."
    for other in family.people[id].partnerships.map(link => link.partner) {
      is_told =
        [(id, other), (other, id)].any(((a, b)) => in_sketches.contains("P{a} married P{b} "))
      if pointer.see.starts_with("see No.") { expect is_told }
      if is_told or not pointer.see.starts_with("see under") { continue }
      number = ancestry.label(other).map(own => " ({own})") else ""
      expected.add(" P{id} married P{other} Lee{number}.")
    }

    expect pointer.ending() == expected
  }
}

test "the ancestors' part has every number but A1 in order, and leaves the rest word for word" (
  clan: Clan,
  founder: Member,
  reader: Member,
) {
  family = clan.family()
  plain = compose(edition.for_family(family), founder, reader)
  full = compose(edition.for_family(family), founder, reader, true)
  if family.tree.parents[reader].is_empty() {
    expect full == plain
    return
  }

  // The name list is the last three blocks, and the new paragraph is the third.
  end = plain.blocks.size - 3
  expect full.blocks[..2] == plain.blocks[..2] and full.blocks[3..end + 1] == plain.blocks[2..end]
  labels = full.blocks[end + 1..full.blocks.size - 3].filter_map(block => match block {
    :heading(_) => none
    :ancestor(label, _) | :pointer(label, _) => copy label
    else => panic("the part has only headings and entries")
  })

  expect labels == Ancestry.new(family, reader).entries[1..].map(entry => entry.number.label())
}

test "with the ancestors, each name's row leads to the right entries, and each link to just one" (
  clan: Clan,
  founder: Member,
  reader: Member,
) {
  family = clan.family()
  composed = compose(edition.for_family(family), founder, reader, true)
  some(:names(rows)) = composed.blocks.last() else panic("the name list is last")

  // What follows a pointer counts as a sketch.
  blocks = composed.blocks.map(block => {
    if block is :pointer(label, pointer) { Block.ancestor(label, pointer.more) } else { block }
  })

  register = Register.new(family.tree, founder)
  ancestry = Ancestry.new(family, reader)
  for id in 0..family.people.size {
    naming = sketches(blocks).filter(told => told.sketch.contains("P{id} Lee"))
    var expected = naming.map(told => told.target)
    expected.dedup()
    if register.number(id) is some(number) { expected = [:descendant(number)] }
    if ancestry.label(id) is some(own) {
      expected.retain(target => target is :descendant(_))
      if id != reader { expected.push(:ancestor(own)) }
    }

    own_rows = rows.filter(row => row.text.starts_with("Lee, P{id}"))
    expect own_rows.flat_map(row => row.places.flat_map(place => copy place.targets)) == expected
  }

  html = web_page.render(composed)
  for rest in html.split_text("href='#")[1..] { expect html.count("id='{rest.cut('\'').0}'") == 1 }
}

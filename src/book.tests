// The descendants' entries, and what holds of a whole book. There are more tests in
// book_ancestors.tests and book_sharing.tests.
import ./page_text { single_spaced }
import ./plain_text
import ./sample_families { family_of, id_of, tangled_family }
import ./sample_trees { Member, Tangle }
import ./web_page

const cousins_marry: List<Text> = [
  "Top m; born: about 1800; died: 1870",
  "Al m; parents: top",
  "Bea f; parents: top",
  "Cy m; parents: al",
  "Di f; parents: bea",
  "marriage cy di",
  "Eve f; parents: di cy; born: 1890",
]

fn book_of(rows: [Text], reader: Str) -> Book {
  family = family_of(rows)
  compose(edition.for_family(family), 0, id_of(family, reader))
}

test "the child of two cousins has one entry, and a cross-reference from the other line" {
  blocks = book_of(cousins_marry, "eve").blocks
  expect blocks.count(block => block is :entry(_, text) and text.starts_with("Eve Lee")) == 1
  expect blocks.has(:children("Child of Cy Lee and Di Lee (No. 5):", [
    Child { number: 6, text: "Eve Lee (b. 1890)", is_cross_reference: false },
  ]))
  expect blocks.has(:children("Child of Di Lee and Cy Lee (No. 4):", [
    Child {
      number: 6,
      text: "Eve Lee (b. 1890): see No. 6, listed under Cy Lee (No. 4)",
      is_cross_reference: true,
    },
  ]))
  expect not blocks.any(block => block is :partner(_))
}

test "the reader's ancestors are charted, and so is each family with grandchildren" {
  expect book_of(cousins_marry, "eve").blocks.filter_map(block => {
    if block is :chart(_, rows) { rows[0].label.first_bytes(5) } else { none }
  }) == ["6. Ev", "1. To", "2. Al", "3. Be"]
}

test "the name list is in order, and says who each person is and where to look" {
  rows: List<Text> = [
    "Top m; born: about 1800",
    "Zed m; parents: top",
    "Émile m; parents: top",
    "Fay f; parents: pa",
    "Pa m",
    "marriage fay zed",
    "marriage fay émile",
    "Me; parents: zed out",
    "Out f; parents: gran",
    "Gran f; parents: old",
    "Old m",
    "Stranger",
  ]
  page = plain_text.render(book_of(rows, "me"))
  expect page.cut_text("not of pages.\n\n").1 == """
    Lee, Émile, your uncle: No. 3
    Lee, Fay, the wife of your father: under No. 2, 3
    Lee, Gran, your grandmother: under No. 2
    Lee, Me, you: No. 4
    Lee, Old, your great-grandfather: at the front
    Lee, Out, your mother: under No. 2, 4
    Lee, Pa, the father of the wife of your father: under No. 2, 3
    Lee, Top (b. about 1800), your grandfather: No. 1
    Lee, Zed, your father: No. 2

    """
}

test "each descendant is in the book once, and under each parent who is" (
  tangle: Tangle,
  founder: Member,
) {
  family = tangled_family(tangle)
  blocks = compose(edition.for_family(family), founder, 8).blocks
  rows = blocks.flat_map(block => if block is :children(_, children) { copy children } else { [] })

  var descendants: List<Id> = [founder]
  for id, parents in family.tree.parents {
    lines = parents.count(parent => descendants.has(parent.id))
    if lines > 0 { descendants.push(id) }

    name = "P{id} Lee"
    numbers = blocks.filter_map(block => if block is :entry(n, text) and text.starts_with(name) {
      n
    } else {
      none
    })

    own_rows = rows.filter(row => row.text.starts_with(name))
    expect numbers.size == if descendants.has(id) { 1 } else { 0 }
    expect own_rows.size == lines and own_rows.all(row => row.number == numbers[0])
    expect own_rows.count(row => not row.is_cross_reference) == min(lines, 1)
  }
}

// The claims begin at the loader's lists of parents, and end at the blocks.
test "the file's lines of descent reach the page, as text and as HTML" (
  tangle: Tangle,
  founder: Member,
) {
  family = tangled_family(tangle)
  expect family.tree.parents == tangle.tree().parents

  composed = compose(edition.for_family(family), founder, 8)
  text = single_spaced(plain_text.render(composed))
  html = web_page.render(composed)
  register = Register.new(family.tree, founder)
  for at, entry in register.entries {
    (number, name) = (at + 1, "P{entry.person} Lee")
    expect html.count("<b>{number}.</b>{name} ") == 1
    expect text.count(" {number}. {name} is ") + text.count(" {number}. {name} has ") == 1

    under = entry.under else continue
    lines =
      family.tree.parents[entry.person].count(parent => register.number(parent.id) is not none)
    pointer = ": see No. {number}, listed under P{under} Lee"
    expect text.count(pointer) == lines - 1 and html.count(pointer) == lines - 1
  }
}

test "the name list has just the people that the book names" (
  tangle: Tangle,
  founder: Member,
  reader: Member,
) {
  facts = edition.for_family(tangled_family(tangle))
  page = plain_text.render(compose(facts, founder, reader, with_ancestors: each(false, true)))
  text = single_spaced(page)
  (body, some(list)) = text.cut_text("LIST OF NAMES") else panic("there's a name list")
  for id in 0..9 {
    expect list.count("Lee, P{id}") == min(body.count("P{id} Lee"), 1)
  }
}

test "an approximate year is never printed without its doubt" {
  doubt = each("about", "before", "after", "between 1700 and")
  family = family_of([
    "Top; born: {doubt} 1801; died: {doubt} 1871",
    "Al; parents: top; born: {doubt} 1831; died: {doubt} 1891",
    "Bo; born: {doubt} 1833",
    "marriage al bo; married: {doubt} 1851; divorced: {doubt} 1861",
    "Cy; born: {doubt} 1853",
    "adoption cy by al bo; adopted: {doubt} 1855",
  ])

  // A date may be wrapped, and in a chart the next row begins with the tree's stems.
  // With Cy as the founder, the others are only told of as ancestors.
  (founder, with_ancestors) = each((Id(0), false), (Id(0), true), (Id(3), true))
  composed = compose(edition.for_family(family), founder, 3, with_ancestors)
  page = if each(false, true) { web_page.render(composed) } else { plain_text.render(composed) }
  text = single_spaced(page.replace("│", " "))
  expect text.count("{doubt} 18") >= 9
  expect text.count(" 18") == text.count("{doubt} 18")
  expect text.count("aged ") == text.count("aged about ")
}

import ./family_file
import ./sample_families { family_of, id_of, today }

// The first row is the founder, and anyone who isn't a descendant is taken for a partner.
fn sketch_of(rows: [Text], key: Str, relation: Text? = "your cousin") -> Text {
  family = family_of(rows)
  (register, id) = (Register.new(family.tree, 0), id_of(family, key))
  placement: Placement = if register.number(id) is none { :partner } else { :descendant }
  write(family, register, id, relation, placement).text
}

test "a full life is told in order" {
  rows: List<Text> = [
    "Top m",
    "Ma f",
    "Ann f; parents: top ma; born: 3 May 1850 in Leeds; died: 2 May 1921 at sea; note: She sang",
    "Bo",
    "Cy",
    "Di",
    "adoption ann by di; adopted: about 1855",
    "partnership ann cy; began: after 1890; separated: yes",
    "marriage bo ann; married: June 1870 in York; divorced: 1880",
  ]
  expect sketch_of(rows, "ann")
    == [
      "Ann Lee is your cousin.",
      "She was born on 3 May 1850 in Leeds, the daughter of Top Lee (No. 1) and Ma Lee.",
      "She was adopted by Di Lee about 1855.",
      "Ann married Bo Lee in June 1870 in York. They divorced in 1880.",
      "Ann and Cy Lee became partners after 1890. They later separated.",
      "She sang. Ann died on 2 May 1921 at sea, aged 70.",
    ].join(" ")
  expect sketch_of(rows, "bo", none) == "Bo Lee has no known tie to you."
}

test "a sketch says only what's known" {
  (facts, expected) = each(
    ("parents: top", "Al was born to Top Lee (No. 1)."),
    ("born: 1990; died: unknown", "Al was born in 1990."),
    ("died: yes", "Al is no longer living."),
    (
      "born: about 1850; died: 3 May 1921",
      "Al was born about 1850. Al died on 3 May 1921, aged about 71.",
    ),
    ("born: before 1850; died: 1921", "Al was born before 1850. Al died in 1921."),
    ("born: 1850; died: 1850", "Al was born in 1850. Al died in 1850."),
    (
      "born: 1 May 1850; died: 2 May 1850",
      "Al was born on 1 May 1850. Al died on 2 May 1850, in infancy.",
    ),
    (
      "occupation: engineer; occupation: union clerk; occupation: an MP",
      "Al worked as an engineer, a union clerk and an MP.",
    ),
    ("note: Al said \"Never!\"", "Al said \"Never!\""),
  )
  expect sketch_of(["Top", "Al; {facts}"], "al") == "Al Lee is your cousin. {expected}"
}

test "a maiden name doesn't garble a sketch" {
  family = family_file.read("person a\nname: Ann Lee (née Smith)\ndied: 1990", today)
  expect write(family, Register.new(family.tree, 0), 0, "you", :descendant).text
    == "Ann Lee (née Smith) is you. Ann died in 1990."
}

test "an ancestor's sketch has their partnerships, and gives a No. before any other number" {
  family = family_of([
    "Top", "Al; parents: top", "Bo", "Cy", "Me; parents: al bo", "marriage bo cy", "marriage bo al",
  ])
  ancestry = Ancestry.new(family, 4)
  expect write(family, Register.new(family.tree, 3), 2, "yours", :ancestor(ancestry)).text
    == "Bo Lee is yours. Bo married Cy Lee (No. 1). Bo married Al Lee (A2)."
  expect write(family, Register.new(family.tree, 0), 2, "yours", :ancestor(ancestry)).text
    == "Bo Lee is yours. Bo married Cy Lee. Bo married Al Lee (No. 2)."
}

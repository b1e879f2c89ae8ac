import ./sample_families { family_of, id_of }

fn sample() -> Family {
  family_of([
    "Top; born: about 1800",
    "Al; parents: top",
    "Bo; parents: al out",
    "Out",
    "Cy; parents: bo",
    "Di",
    "adoption di by top",
    "Ed; parents: cy",
    "adoption ed by di",
  ])
}

fn drawn(chart: Chart) -> Text { chart.rows.map(row => row.branches + row.label).join("\n") }

test "a chart of descendants stops at the grandchildren" {
  family = sample()
  expect drawn(descendants(family, Register.new(family.tree, 0), 0)) == """
    1. Top Lee (b. about 1800)
    ├─ 2. Al Lee
    │  └─ 4. Bo Lee
    └─ 3. Di Lee, adopted
       └─ 5. Ed Lee, adopted
    """
}

test "a chart of ancestors stops at the great-grandparents, and has those with no number" {
  family = sample()
  expect drawn(ancestors(family, Register.new(family.tree, 0), id_of(family, "ed"))) == """
    5. Ed Lee
    ├─ 6. Cy Lee
    │  └─ 4. Bo Lee
    │     ├─ 2. Al Lee
    │     └─ Out Lee
    └─ 3. Di Lee, by adoption
       └─ 1. Top Lee (b. about 1800), by adoption
    """
}

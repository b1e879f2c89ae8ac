test "a woman's terms, by generations up from the reader and then down" {
  expected: List<List<Text>> = [
    ["self", "daughter", "granddaughter", "great-granddaughter"],
    ["mother", "sister", "niece", "great-niece"],
    ["grandmother", "aunt", "first cousin", "first cousin once removed"],
    ["great-grandmother", "great-aunt", "first cousin once removed", "second cousin"],
    [
      "great-great-grandmother",
      "great-great-aunt",
      "first cousin twice removed",
      "second cousin once removed",
    ],
  ]
  for up, row in expected {
    for down, text in row { expect words(Kin { up, down }, :female) == text }
  }
}

expect words(Kin { up: 5, down: 0 }, :male) == "great-great-great-grandfather"
expect words(Kin { up: 6, down: 0 }, :unstated) == "4-times-great-grandparent"
expect words(Kin { up: 0, down: 2 }, :male) == "grandson"
expect words(Kin { up: 1, down: 1, is_half: true }, :male) == "half-brother"
expect words(Kin { up: 1, down: 2, is_half: true }, :male) == "half-nephew"
expect words(Kin { up: 3, down: 1 }, :unstated) == "great-aunt or great-uncle"

expect words(Kin { up: 2, down: 5, is_half: true }, :male)
  == "half first cousin three times removed"

expect words(Kin { up: 24, down: 14 }, :male) == "13th cousin ten times removed"
expect words(Kin { up: 22, down: 33 }, :male) == "21st cousin 11 times removed"
expect [12, 22, 23, 111].map(n => ordinal(n)).join(" ") == "twelfth 22nd 23rd 111th"

import ./dates

test "Bornéo speaks of a birth in unmarked text, but not in a living person's public note" {
  expect is_too_much_for_unmarked_text("He lives in Bornéo.", 1902)
  expect not is_too_much_for_public_note_of_living("He lives in Bornéo.", none)
}

test "each word of the shorter lists speaks of a birth" {
  for word in plain_birth_words[..] + twin_words + childbirth_words { expect speaks_of_birth(word) }
}

test "in digits that run together, the day can come first only if the year is last" {
  born = dates.parse("17 March 1994")
  expect is_too_much_for_public_note_of_living(each("17032015", "03172015", "20150317"), born)
  expect not is_too_much_for_public_note_of_living("20151703", born)
}

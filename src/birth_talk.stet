// The rules for text that speaks of a birth, in a sharing edition. Each `is_too_much_for` function
// is named for the kind of text that it judges, and goes by that text alone. The edition adds the
// checks that need the rest of the family.
import unicode
import ./clues { Clue }
import ./dates { Date }

// The title, an unmarked note, an occupation or a place may only speak of a birth if it puts that
// before the cutoff, by giving years in full.
pub fn is_too_much_for_unmarked_text(text: Str, cutoff_year: Int) -> Bool {
  if not speaks_of_birth(text) { return false }
  found = clues.in_text(text)
  found.is_empty() or not found.all(clue => is_year_before(clue, cutoff_year))
}

// A public note about anyone may speak of a birth, if each date in it is a full year before the
// cutoff, or the birth date that's printed for its own person.
pub fn is_too_much_for_public_note(text: Str, cutoff_year: Int, printed_birth: Date?) -> Bool {
  if not speaks_of_birth(text) { return false }

  // Their own date is their twin's too.
  var own = List<Clue>()
  if printed_birth is some(born)
      and (born.is_certainly_before_year(cutoff_year) or not speaks_of_twin(text)) {
    own = clues.to_date(born)
  }

  not clues.in_text(text).all(clue => own.has(clue) or is_year_before(clue, cutoff_year))
}

// A public note about someone who may be living also can't have a plain word for a birth, or the
// day and month that they were `born`. The word is enough, as a date can be written in too many
// ways to know.
pub fn is_too_much_for_public_note_of_living(text: Str, born: Date?) -> Bool {
  has_word(text, plain_birth_words, cut: whole_words)
    or (born is some(date) and clues.has_day_and_month(text, date))
}

fn is_year_before(clue: Clue, cutoff_year: Int) -> Bool {
  clue is :year(year) and year < cutoff_year
}

// The days that a text about a birth calls by name, as in "born on Christmas Day".
pub fn named_birthdays(text: Str) -> List<Clue> {
  if speaks_of_birth(text) { clues.days_by_name(text) } else { [] }
}

fn speaks_of_birth(text: Str) -> Bool {
  plain = text.lower_ascii()
  words = ascii_words(plain)

  // Most texts have no "b", which saves looking for a date after one.
  words.any(word => all_birth_words.has(word)) or (words.has("b") and clues.has_b_before_date(text))
}

pub fn speaks_of_twin(text: Str) -> Bool { has_word(text, twin_words, cut: ascii_words) }

pub fn speaks_of_childbirth(text: Str) -> Bool {
  has_word(text, childbirth_words, cut: ascii_words)
}

// This has all the words of the three lists below it, and a few more.
const all_birth_words: [Str; 16] = [
  "born", "newborn", "firstborn", "birth", "births", "birthday", "birthdays", "birthdate", "dob",
  "childbirth", "childbed", "baby", "twin", "twins", "triplet", "triplets",
]

// These lead up to a date of birth.
const plain_birth_words: [Str; 5] = ["born", "birth", "birthday", "birthdate", "dob"]

// These say that someone's date of birth is also a brother's or a sister's.
const twin_words: [Str; 4] = ["twin", "twins", "triplet", "triplets"]

// These may say that a mother's date of death is her child's date of birth.
const childbirth_words: [Str; 3] = ["birth", "childbirth", "childbed"]

// There are two ways to cut lower-case text into words, and they differ. Here a word ends at
// anything but a to z, so "bornéo" has "born" in it. The words of a date are cut in this way too,
// by `clues`.
fn ascii_words(plain: Str) -> List<Str> { unicode.split_where(plain, c => c is not 'a'..='z') }

// Here a word goes on over the letters of any alphabet, so "bornéo" is one word.
fn whole_words(plain: Str) -> List<Str> {
  unicode.split_where(plain, c => not unicode.is_letter(c))
}

fn has_word(text: Str, wanted: [Str], cut: fn(Str) -> List<Str>) -> Bool {
  plain = text.lower_ascii()
  cut(plain).any(word => wanted.has(word))
}

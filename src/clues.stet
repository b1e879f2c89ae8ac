// Finds what free text may say about a date, in the ways that people write one by hand.
import unicode
import ./dates { Date }

pub type Clue =
  | year(Int)                       // 1990
  | short_year(Int)                 // '90, May 90, 3/5/90
  | birthday(month: Int, day: Int)  // 3 May, May 3rd, the third of May, 3/5
  | run_together(Int)               // 030590, 19900503

// Text that has any of these may be giving the date.
pub fn to_date(date: Date) -> List<Clue> {
  var found = List<Clue>()
  for period in date.periods() {
    (year, month, day) = (period.year, period.month, period.day)
    found.extend([:year(year), :short_year(year % 100)])
    if day == 0 { continue }
    found.push(:birthday(month, day))
    for (digits, scale) in [(year, 10_000), (year % 100, 100)] {
      found.extend([
        :run_together((day * 100 + month) * scale + digits),
        :run_together((month * 100 + day) * scale + digits),
        :run_together(digits * 10_000 + month * 100 + day),
      ])
    }
  }

  found
}

// What could be read in two ways, as 3/5 or May 12 can, gives a clue for each.
pub fn in_text(text: Str) -> List<Clue> {
  var found = List<Clue>()
  tokens = tokens_in(text)
  for at, token in tokens {
    if token is :number(year, 4) { found.push(:year(year)) }
    if token is :number(value, 6 | 8) { found.push(:run_together(value)) }
    next = tokens.get(at + 1) else break
    if token is :apostrophe and next is :number(year, 2) { found.push(:short_year(year)) }

    // The "3 May" of "3 May 1850" is nobody's birthday. Its year is the clue.
    if tokens.get(at + 2) is some(:number(_, 4)) { continue }
    add_birthdays(edit found, token, next)

    is_in_date = token.as_month() is not none
      or (token.as_day() is not none and tokens.get(at - 1)?.as_month() is not none)
    if is_in_date and next is :number(year, 2) { found.push(:short_year(year)) }
  }

  found
}

fn add_birthdays(edit found: List<Clue>, one: Token, other: Token) {
  for (first, second) in [(one, other), (other, one)] {
    if first.as_month() is some(month) and second.as_day() is some(day) {
      found.push(:birthday(month, day))
    }
  }
}

// Whether a text about the person who was `born` then has a plain word for a birth, or their day
// and month with any year. The word is enough, as a date can be written in too many ways to know.
pub fn may_give_own_birthday(text: Str, born: Date?) -> Bool {
  words = unicode.split_where(text, c => not unicode.is_letter(c))
  if words.any(word => word.lower_ascii() is "born" | "birth" | "birthday" | "birthdate" | "dob") {
    return true
  }

  own = to_date(born else return false)
  days_of_any_year(text).any(day => own.has(day))
}

fn days_of_any_year(text: Str) -> List<Clue> {
  var found = days_by_name(text)
  tokens = tokens_in(text)
  for at, token in tokens {
    if tokens.get(at + 1) is some(next) { add_birthdays(edit found, token, next) }

    // Digits that run together have the day and month at one end.
    :number(value, digits) = token else continue
    if digits is not 6 | 8 { continue }
    (start, end) = (value / if digits == 6 { 100 } else { 10_000 }, value % 10_000)
    add_birthdays(edit found, :number(start / 100, 2), :number(start % 100, 2))
    found.push(:birthday(end / 100, end % 100))
  }

  found
}

// Whether the text has anything like "3/5/90" or "3 May", whoever's date that is.
pub fn has_short_date(text: Str) -> Bool {
  text.bytes.any(byte => byte.is_digit())
    and in_text(text).any(clue => clue is :short_year(_) | :birthday(_, _))
}

pub fn hints_at(text: Str, date: Date) -> Bool {
  in_text(text).any(clue => to_date(date).has(clue))
}

// Whether the text speaks of a birth, and doesn't put it before `year` by giving years in full.
pub fn may_tell_of_birth_since(text: Str, year: Int) -> Bool {
  if not speaks_of_birth(tokens_in(text)) { return false }
  found = in_text(text)
  found.is_empty() or not found.all(clue => clue is :year(named) and named < year)
}

// Whether the text speaks of a birth, and has a date that's neither a full year before `year` nor
// the `known` birth date of the person that it's about.
pub fn may_date_birth_since(text: Str, year: Int, known: Date?) -> Bool {
  if not speaks_of_birth(tokens_in(text)) { return false }

  // Their own date is their twin's too.
  var own = List<Clue>()
  if known is some(born) and (born.is_certainly_before_year(year) or not speaks_of_twin(text)) {
    own = to_date(born)
  }

  not in_text(text).all(clue => own.has(clue) or (clue is :year(named) and named < year))
}

// The days that a text about a birth calls by name, as in "born on Christmas Day".
pub fn named_birthdays(text: Str) -> List<Clue> {
  if speaks_of_birth(tokens_in(text)) { days_by_name(text) } else { [] }
}

fn days_by_name(text: Str) -> List<Clue> {
  plain = text.lower_ascii().replace("’", "").replace("'", "")
  named_days
    .filter(((name, _, _)) => plain.contains(name))
    .map(((_, month, day)) => Clue.birthday(month, day))
}

const named_days: [(Str, Int, Int); 9] = [
  ("new years day", 1, 1),
  ("valentines day", 2, 14),
  ("leap day", 2, 29),
  ("halloween", 10, 31),
  ("christmas eve", 12, 24),
  ("christmas day", 12, 25),
  ("on christmas", 12, 25),
  ("boxing day", 12, 26),
  ("new years eve", 12, 31),
]

pub fn speaks_of_twin(text: Str) -> Bool {
  has_word(text, ["twin", "twins", "triplet", "triplets"])
}

pub fn speaks_of_childbirth(text: Str) -> Bool {
  has_word(text, ["birth", "childbirth", "childbed"])
}

fn has_word(text: Str, words: [Str]) -> Bool {
  plain = text.lower_ascii()
  plain.bytes.chunks_by(byte => kind_of(byte)).any(run => words.any(word => word.bytes == run))
}

fn speaks_of_birth(tokens: [Token]) -> Bool {
  for at, token in tokens {
    if token is :birth_word { return true }
    if token is :letter_b and tokens.get(at + 1) is some(next) and next is not :other {
      return true
    }
  }

  false
}

type Token =
  | number(value: Int, digits: Int)
  | month(Int)
  | ordinal(Int)
  | apostrophe
  | birth_word
  | letter_b  // It means "born" if a date follows.
  | other

fn Token.as_month(self) -> Int? {
  if self is :month(month) | :number(month, 1 | 2) and 1 <= month <= 12 { month } else { none }
}

fn Token.as_day(self) -> Int? {
  if self is :ordinal(day) | :number(day, 1 | 2) and 1 <= day <= 31 { day } else { none }
}

type ByteKind = digit | letter | apostrophe | gap

table kind_of(byte: u8) -> ByteKind {
  '0'..='9' => :digit
  'a'..='z' => :letter
  '\''      => :apostrophe
  else      => :gap
}

// Punctuation is dropped, and so are the small words between a day and its month.
fn tokens_in(text: Str) -> List<Token> {
  plain = text.lower_ascii().replace("’", "'").replace("‘", "'")
  var tokens = List<Token>(), tens = 0
  for run in plain.bytes.chunks_by(byte => kind_of(byte)) {
    match kind_of(run[0]) {
      :gap => continue
      :apostrophe => tokens.push(:apostrophe)
      :digit => tokens.push(run.parse_digits(10).map(n => Token.number(n, run.size)) else :other)
      :letter => match run.utf8_lossy() {
        "st" | "nd" | "rd" | "th" | "day" | "of" | "the" => {}
        "twenty" => {
          tens = 20
          continue
        }
        "thirty" => {
          tens = 30
          continue
        }
        word => tokens.push(word_token(word, tens))
      }
    }

    tens = 0
  }

  tokens
}

fn word_token(word: Str, tens: Int) -> Token {
  if dates.parse_month(word) is some(month) { return :month(month) }
  if birth_words.has(word) { return :birth_word }
  if word == "b" { return :letter_b }
  if word == "thirtieth" { return :ordinal(30) }
  if ordinals.find(word) is some(at) { :ordinal(tens + at + 1) } else { :other }
}

const birth_words: [Str; 16] = [
  "born", "newborn", "firstborn", "birth", "births", "birthday", "birthdays", "birthdate", "dob",
  "childbirth", "childbed", "baby", "twin", "twins", "triplet", "triplets",
]

const ordinals: [Str; 20] = [
  "first", "second", "third", "fourth", "fifth", "sixth", "seventh", "eighth", "ninth", "tenth",
  "eleventh", "twelfth", "thirteenth", "fourteenth", "fifteenth", "sixteenth", "seventeenth",
  "eighteenth", "nineteenth", "twentieth",
]

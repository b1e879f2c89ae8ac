// Finds what free text may say about a date, in the ways that people write one by hand.
import ./dates { Date }

pub type Clue =
  | year(Int)                       // 1990
  | short_year(Int)                 // '90, May 90, 3/5/90
  | birthday(month: Int, day: Int)  // 3 May, May 3rd, the third of May, 3/5
  | run_together(Int)               // 030590, 19900503

// Text that has any of these may be giving the date.
pub fn to_date(date: Date) -> List<Clue> {
  var found = List<Clue>()
  for period in date.periods() {
    (year, month, day) = (period.year, period.month, period.day)
    found.extend([:year(year), :short_year(year % 100)])
    if day == 0 { continue }
    found.push(:birthday(month, day))
    for (digits, scale) in [(year, 10_000), (year % 100, 100)] {
      found.extend([
        :run_together((day * 100 + month) * scale + digits),
        :run_together((month * 100 + day) * scale + digits),
        :run_together(digits * 10_000 + month * 100 + day),
      ])
    }
  }

  found
}

// What could be read in two ways, as 3/5 or May 12 can, gives a clue for each.
pub fn in_text(text: Str) -> List<Clue> {
  var found = List<Clue>()
  tokens = tokens_in(text)
  for at, token in tokens {
    if token is :number(year, 4) { found.push(:year(year)) }
    if token is :number(value, 6 | 8) { found.push(:run_together(value)) }
    next = tokens.get(at + 1) else break
    if token is :apostrophe and next is :number(year, 2) { found.push(:short_year(year)) }

    // The "3 May" of "3 May 1850" is nobody's birthday. Its year is the clue.
    if tokens.get(at + 2) is some(:number(_, 4)) { continue }
    add_birthdays(edit found, token, next)

    is_in_date = token.as_month() is not none
      or (token.as_day() is not none and tokens.get(at - 1)?.as_month() is not none)
    if is_in_date and next is :number(year, 2) { found.push(:short_year(year)) }
  }

  found
}

fn add_birthdays(edit found: List<Clue>, one: Token, other: Token) {
  for (first, second) in [(one, other), (other, one)] {
    if first.as_month() is some(month) and second.as_day() is some(day) {
      found.push(:birthday(month, day))
    }
  }
}

// Whether the text has the date's day and month, whatever year is with them.
pub fn has_day_and_month(text: Str, date: Date) -> Bool {
  var days = days_by_name(text)
  tokens = tokens_in(text)
  for at, token in tokens {
    if tokens.get(at + 1) is some(next) { add_birthdays(edit days, token, next) }
    if token is :number(value, 6) { days.extend(days_run_together(value, year_scale: 100)) }
    if token is :number(value, 8) { days.extend(days_run_together(value, year_scale: 10_000)) }
  }

  wanted = to_date(date)
  days.any(day => wanted.has(day))
}

// Reads digits in the three orders that `to_date` writes them in. Before a year the day and month
// may be either way round, but after one the month is always first. A reading that isn't in the
// calendar does no harm, since it matches no date.
fn days_run_together(value: Int, year_scale: Int) -> [Clue; 3] {
  (before_year, after_year) = (value / year_scale, value % 10_000)
  [
    :birthday(before_year % 100, before_year / 100),  // 17031994
    :birthday(before_year / 100, before_year % 100),  // 03171994
    :birthday(after_year / 100, after_year % 100),    // 19940317
  ]
}

// Whether the text has anything like "3/5/90" or "3 May", whoever's date that is.
pub fn has_short_date(text: Str) -> Bool {
  text.bytes.any(byte => byte.is_digit())
    and in_text(text).any(clue => clue is :short_year(_) | :birthday(_, _))
}

pub fn hints_at(text: Str, date: Date) -> Bool {
  in_text(text).any(clue => to_date(date).has(clue))
}

// The days that the text calls by name, such as Christmas Day.
pub fn days_by_name(text: Str) -> List<Clue> {
  plain = text.lower_ascii().replace("’", "").replace("'", "")
  named_days
    .filter(((name, _, _)) => plain.contains(name))
    .map(((_, month, day)) => Clue.birthday(month, day))
}

const named_days: [(Str, Int, Int); 9] = [
  ("new years day", 1, 1),
  ("valentines day", 2, 14),
  ("leap day", 2, 29),
  ("halloween", 10, 31),
  ("christmas eve", 12, 24),
  ("christmas day", 12, 25),
  ("on christmas", 12, 25),
  ("boxing day", 12, 26),
  ("new years eve", 12, 31),
]

// Whether a lone "b" comes just before what may be a date, as in "(b. 1990)".
pub fn has_b_before_date(text: Str) -> Bool {
  tokens = tokens_in(text)
  for at, token in tokens {
    if token is :letter_b and tokens.get(at + 1) is some(next) and next is not :other {
      return true
    }
  }

  false
}

type Token =
  | number(value: Int, digits: Int)
  | month(Int)
  | ordinal(Int)
  | apostrophe
  | letter_b  // It means "born" if a date follows.
  | other

fn Token.as_month(self) -> Int? {
  if self is :month(month) | :number(month, 1 | 2) and 1 <= month <= 12 { month } else { none }
}

fn Token.as_day(self) -> Int? {
  if self is :ordinal(day) | :number(day, 1 | 2) and 1 <= day <= 31 { day } else { none }
}

type ByteKind = digit | letter | apostrophe | gap

table kind_of(byte: u8) -> ByteKind {
  '0'..='9' => :digit
  'a'..='z' => :letter
  '\''      => :apostrophe
  else      => :gap
}

// Punctuation is dropped, and so are the small words between a day and its month.
fn tokens_in(text: Str) -> List<Token> {
  plain = text.lower_ascii().replace("’", "'").replace("‘", "'")
  var tokens = List<Token>(), tens = 0
  for run in plain.bytes.chunks_by(byte => kind_of(byte)) {
    match kind_of(run[0]) {
      :gap => continue
      :apostrophe => tokens.push(:apostrophe)
      :digit => tokens.push(run.parse_digits(10).map(n => Token.number(n, run.size)) else :other)
      :letter => match run.utf8_lossy() {
        "st" | "nd" | "rd" | "th" | "day" | "of" | "the" => {}
        "twenty" => {
          tens = 20
          continue
        }
        "thirty" => {
          tens = 30
          continue
        }
        word => tokens.push(word_token(word, tens))
      }
    }

    tens = 0
  }

  tokens
}

fn word_token(word: Str, tens: Int) -> Token {
  if dates.parse_month(word) is some(month) { return :month(month) }
  if word == "b" { return :letter_b }
  if word == "thirtieth" { return :ordinal(30) }
  if ordinals.find(word) is some(at) { :ordinal(tens + at + 1) } else { :other }
}

const ordinals: [Str; 20] = [
  "first", "second", "third", "fourth", "fifth", "sixth", "seventh", "eighth", "ninth", "tenth",
  "eleventh", "twelfth", "thirteenth", "fourteenth", "fifteenth", "sixteenth", "seventeenth",
  "eighteenth", "nineteenth", "twentieth",
]

// Dates as a family historian knows them. A Date's form is private, so this module alone turns one
// into words, and it always prints the doubt along with the date.
part proofs/dates

import time
import unicode

// How far either way an "about" date is allowed to be wrong.
const about_slack_years = 10

// A day, a whole month or a whole year. A month or a day of 0 wasn't given.
pub type Period {
  pub readonly year: time.Year,
  pub readonly month: MonthOrNone = 0,
  pub readonly day: DayOrNone = 0,
} where month != 0 or day == 0

pub type MonthOrNone = Int where 0 <= it <= 12
pub type DayOrNone = Int where 0 <= it <= 31

type Form = exact(Period) | about(Period) | before(Period) | after(Period) | between(Period, Period)

pub type Date { form: Form }

// A day written as the number YYYYMMDD, which is only good for comparing.
pub type Stamp = Int

pub type Years = Int where -9999 <= it <= 9999

fn Period.first(self) -> Stamp { @year * 10_000 + max(@month, 1) * 100 + max(@day, 1) }

fn Period.last(self) -> Stamp {
  month = if @month == 0 { 12 } else { @month }
  day = if @day == 0 { 31 } else { @day }
  @year * 10_000 + month * 100 + day
}

// The first day that the date could be, or none if it has no limit.
fn Date.earliest(self) -> Stamp? {
  match @form {
    :exact(period) | :after(period) | :between(period, _) => period.first()
    :about(period) => period.first() - about_slack_years * 10_000
    :before(_) => none
  }
}

// The last day that the date could be, or none if it has no limit.
fn Date.latest(self) -> Stamp? {
  match @form {
    :exact(period) | :before(period) | :between(_, period) => period.last()
    :about(period) => period.last() + about_slack_years * 10_000
    :after(_) => none
  }
}

// The first day that the date could be, moved on by `years`. It's always a day in the calendar, so
// 29 February may become 1 March.
pub fn Date.first_day(self, years: Years) -> Stamp? {
  day = try @earliest() + years * 10_000
  year = day.floor_div(10_000)
  if day == year * 10_000 + 229 and not has_leap_day(year) { year * 10_000 + 301 } else { day }
}

// The last day that the date could be, moved on by `years`.
pub fn Date.last_day(self, years: Years) -> Stamp? { try @latest() + years * 10_000 }

pub fn stamp_of(day: time.Date) -> Stamp {
  Period { year: day.year, month: day.month, day: day.day }.first()
}

// Whether this is more than `by_years` before `other`, whichever days the two really are. With
// -10, that's whether it's less than ten years after `other`.
pub fn Date.is_certainly_before(self, other: Date, by_years: Years = 0) -> Bool {
  // For exact dates it goes by the calendar, and "about" is ten years either way.
  claim if @form is :exact(a) and other.form is :exact(b) {
    result
      == (a.year + by_years < b.year
        or (a.year + by_years == b.year
          and a.month != 0
          and b.month != 0
          and (a.month < b.month or (a.month == b.month and 0 < a.day < b.day))))
  }

  claim if @form is :exact(a) | :about(a) and other.form is :exact(b) | :about(b) {
    if a.year + by_years + 20 < b.year { result }
  }

  // A limit counts only on the side that it gives.
  claim if @form is :exact(a) | :before(a) | :between(_, a)
      and other.form is :exact(b) | :after(b) | :between(b, _) {
    (if a.year + by_years < b.year { result }) and (if a.year + by_years > b.year { not result })
  }

  claim if @form is :after(_) or other.form is :before(_) { not result }

  @latest() is some(end) and other.earliest() is some(start) and end + by_years * 10_000 < start
}

// Whether the first day that this could be is later than the first that `other` could be.
pub fn Date.starts_after(self, other: Date) -> Bool {
  @earliest() is some(start) and (other.earliest() is not some(limit) or limit < start)
}

// What the date names, without its doubt. That's never to be printed, so package.stet limits who
// may ask.
pub fn Date.periods(self) -> List<Period> {
  claim result.size > 0 and result[0] == @first_period()

  match @form {
    :exact(period) | :about(period) | :before(period) | :after(period) => [period]
    :between(from, to) => [from, to]
  }
}

pub spec fn Date.first_period(self) -> Period {
  match @form {
    :exact(period) | :about(period) | :before(period) | :after(period) => period
    :between(period, _) => period
  }
}

// Whether the date names a day, a month or a year that hasn't begun, whatever its doubt.
pub fn Date.names_future(self, today: time.Date) -> Bool {
  @periods().any(period => period.first() > stamp_of(today))
}

pub fn Date.is_certainly_before_year(self, year: Int) -> Bool {
  claim result == @ends_before_year(year)

  @latest() is some(end) and end / 10_000 < year
}

pub spec fn Date.ends_before_year(self, year: Int) -> Bool {
  match @form {
    :exact(period) | :before(period) | :between(_, period) => period.year < year
    :about(period) => period.year + 10 < year
    :after(_) => false
  }
}

// "After 1990" sets no limit, so as a date of death it only says that someone was alive in 1990.
pub fn Date.is_open_ended(self) -> Bool {
  claim result == (@form is :after(_))

  @latest() is none
}

// A best guess, for putting brothers and sisters in order.
pub fn Date.sort_key(self) -> Stamp {
  match @form {
    :exact(period) | :about(period) | :between(period, _) => period.first()
    :before(period) => period.first() - 1
    :after(period) => period.last() + 1
  }
}

// Reading

// Reads "3 March 1921", "March 3, 1921", "1921-03-03", "March 1921" or "1921", by itself or as in
// "about 1921", "1921?", "before 1921", "after 1921" and "between 1919 and 1921".
pub fn parse(text: Str) -> Date? {
  claim if result is some(date) { keeps_doubt(date.form, spaced(text).word_list()) }
  claim if result is some(date) and text.bytes.has('?') { date.form is not :exact(_) } by {
    has_questioned_word(text)
    prove every word in spaced(text).word_list() {
      if is_number_or_month(word) { not word.has('?') }
    } by {
      has_no_question(word)
    }
  }

  if has_stray_dot(text) { return none }
  plain = spaced(text)
  Date { form: try parse_form(plain.words().list()) }
}

// A dot may end "Mar." or a sentence, but "..1921" and "1921.." say before and after.
fn has_stray_dot(text: Str) -> Bool {
  for at, byte in text.bytes {
    if byte != '.' { continue }
    previous = text.get(at - 1) else return true
    if not previous.is_letter() and not previous.is_digit() and previous != '?' { return true }
  }

  false
}

fn spaced(text: Str) -> Text {
  text.lower_ascii().replace(",", " ").replace(".", " ").replace("?", " ? ")
}

// A date is only exact if it has nothing but numbers and a month, so no word of doubt can have been
// passed over, even one that this module doesn't know. Those that it knows keep their meaning.
spec fn keeps_doubt(form: Form, words: [[u8]]) -> Bool {
  words.size > 0
    and (if form is :exact(_) {
      every word in words { is_number_or_month(word) }
    })
    and (if words[0] is "about" | "abt" | "around" | "circa" | "ca" | "c" { form is :about(_) })
    and (if words[0] is "before" | "bef" { form is :before(_) })
    and (if words[0] is "after" | "aft" { form is :after(_) })
    and (if words[0] is "between" | "bet" { form is :between(_, _) })
    and (if words.has("?") { form is :about(_) })
}

spec fn is_number_or_month(word: [u8]) -> Bool {
  is_number(word) or is_month(word) or every part in word.parts('-') { is_number(part) }
}

spec fn is_number(word: [u8]) -> Bool {
  word.size > 0 and every byte in word { '0' <= byte <= '9' }
}

spec fn is_month(word: [u8]) -> Bool {
  word.size >= 3 and any name in lower_month_names { name.starts_with(word) }
}

fn parse_form(words: [Str]) -> Form? {
  match words {
    ["about" | "abt" | "around" | "circa" | "ca" | "c", ..] => :about(try parse_period(words[1..]))
    ["before" | "bef", ..] => :before(try parse_period(words[1..]))
    ["after" | "aft", ..] => :after(try parse_period(words[1..]))
    ["between" | "bet", ..] => try parse_range(words[1..])
    [.., "?"] => :about(try parse_period(words[..words.size - 1]))
    else => :exact(try parse_period(words))
  }
}

fn parse_range(words: [Str]) -> Form? {
  claim if result is some(form) {
    form is :between(_, _) and every word in words { word != "?" }
  }

  middle = try words.find("and")
  from = try parse_period(words[..middle])
  to = try parse_period(words[middle + 1..])
  if from.first() > to.last() { return none }
  :between(from, to)
}

fn parse_period(words: [Str]) -> Period? {
  claim if result is not none {
    every word in words { word != "?" }
  }

  claim if result is not none {
    every word in words { is_number_or_month(word) }
  }

  match words {
    [word] => match word.split('-').list() {
      [year] => Period { year: try parse_year(year) }
      [year, month, day] => parse_day(year, try time.Month.of(try month.parse_digits(10)), day)
      else => none
    }
    [month, year] => Period { year: try parse_year(year), month: try parse_month(month) }
    [first, second, year] => if parse_month(first) is some(month) {
      parse_day(year, month, second)
    } else {
      parse_day(year, try parse_month(second), first)
    }
    else => none
  }
}

// A year needs all four digits. Taking "90" as written would make a living person look long dead.
fn parse_year(word: Str) -> time.Year? {
  if word.size != 4 { return none }
  time.Year.of(try word.parse_digits(10))
}

// Every four-digit number in a piece of free text.
pub fn years_in(text: Str) -> List<time.Year> {
  unicode.split_where(text, c => not c.is_digit()).filter_map(digits => parse_year(digits))
}

pub fn parse_month(word: Str) -> time.Month? {
  claim if result is not none { is_month(word) }

  if word.size < 3 { return none }
  time.Month.of(1 + try lower_month_names.find_where(name => name.starts_with(word)))
}

const lower_month_names: [Str; 12] = [
  "january", "february", "march", "april", "may", "june", "july", "august", "september", "october",
  "november", "december",
]

fn parse_day(year_word: Str, month: time.Month, day_word: Str) -> Period? {
  year = try parse_year(year_word)
  day = try time.Day.of(try day_word.parse_digits(10))
  is_leap_day = month == 2 and day == 29 and has_leap_day(year)
  if day > time.days_in_month(year, month) and not is_leap_day { return none }
  Period { year, month, day }
}

// Old records use the Julian calendar, in which 1700, 1800 and 1900 were leap years.
fn has_leap_day(year: Int) -> Bool {
  if year <= 1900 { year % 4 == 0 } else { time.days_in_month(year, 2) == 29 }
}

// Printing

fn Period.words(self) -> Text {
  if @month == 0 { return "{@year}" }
  month = time.month_names[@month - 1]
  if @day == 0 { "{month} {@year}" } else { "{@day} {month} {@year}" }
}

// The date as it follows a verb, as in "on 3 March 1921", "in 1921" or "about 1921".
pub fn Date.phrase(self) -> Text {
  claim match @form {
    :exact(_) => result.starts_with("on ") or result.starts_with("in ")
    :about(_) => result.starts_with("about ")
    :before(_) => result.starts_with("before ")
    :after(_) => result.starts_with("after ")
    :between(_, _) => result.starts_with("between ")
  }

  match @form {
    :exact(period) => if period.day == 0 { "in {period.words()}" } else { "on {period.words()}" }
    :about(period) => "about {period.words()}"
    :before(period) => "before {period.words()}"
    :after(period) => "after {period.words()}"
    :between(from, to) => "between {from.words()} and {to.words()}"
  }
}

// The date in few words, for charts and lists, as in "1921" or "about 1921".
pub fn Date.brief(self) -> Text {
  claim match @form {
    :exact(_) => true
    :about(_) => result.starts_with("about ")
    :before(_) => result.starts_with("before ")
    :after(_) => result.starts_with("after ")
    :between(_, _) => result.starts_with("between ")
  }

  // A limit keeps its month and day, since "before June 1921" isn't "before 1921".
  match @form {
    :exact(period) => "{period.year}"
    :about(period) => "about {period.year}"
    :before(_) | :after(_) | :between(_, _) => @phrase()
  }
}

// Ages

pub type Age = exactly(years: Int) | roughly(years: Int)

// The age at `later` of someone born at `birth`, or none if the dates are too vague to give one.
pub fn age(birth: Date, later: Date) -> Age? {
  // An age is exact only if both days are known, and then it counts the birthdays that have passed.
  claim if result is some(:exactly(years)) {
    birth.form is :exact(from)
      and later.form is :exact(to)
      and from.day != 0
      and to.day != 0
      and has_had_birthdays(from, to, years)
  }

  (:exact(from) | :about(from)) = birth.form else return none
  (:exact(to) | :about(to)) = later.form else return none
  is_before_birthday = from.month != 0
    and to.month != 0
    and (to.month < from.month or (to.month == from.month and 0 < to.day < from.day))
  years = to.year - from.year - if is_before_birthday { 1 } else { 0 }
  if years < 0 { return none }

  are_days_known =
    birth.form is :exact(_) and later.form is :exact(_) and from.day != 0 and to.day != 0
  if are_days_known { :exactly(years) } else { :roughly(years) }
}

spec fn has_had_birthdays(birth: Period, day: Period, count: Int) -> Bool {
  today = day.year * 10_000 + day.month * 100 + day.day
  birthday = (birth.year + count) * 10_000 + birth.month * 100 + birth.day
  birthday <= today < birthday + 10_000
}

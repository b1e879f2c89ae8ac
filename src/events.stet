// Reads when and where something happened.
import ./dates
import ./doubts
import ./family { Event }

// Reads a date, a place or both, as in "about 1850 in Leeds". "yes" and "unknown" give neither.
pub fn parse(text: Str) -> Event? {
  claim if result is some(Event { date: some(_), place: some(place), .. }) {
    not doubts.is_in(place)
  }

  event = try split(text)

  // A date that was mistyped, or typed after the place, mustn't pass as the name of a place. It
  // would be printed in every edition, and in "1850 in Leeds, or 1851" the doubt would be lost.
  if event.place is some(place) and not dates.years_in(place).is_empty() { return none }

  // Nor must the "at a guess" of "3 May 1850 at a guess", or the date would be taken as exact.
  if event.date is not none and is_place_doubtful(event) { return none }
  event
}

// Whether it's unclear that the event happened at all. With no date, "unknown" or "in all
// likelihood" may be said of that, and not of when or where.
pub fn may_not_have_happened(text: Str, event: Event) -> Bool {
  event.date is none and (text.lower_ascii().contains("unknown") or is_place_doubtful(event))
}

fn is_place_doubtful(event: Event) -> Bool { event.place is some(place) and doubts.is_in(place) }

fn split(text: Str) -> Event? {
  words = text.words().list()
  if words.is_empty() or starts_place(words[words.size - 1]) { return none }

  // The first word may be the "in" of "in 1850", so a place is looked for after it.
  place_at = words[1..].find_where(word => starts_place(word)).map(at => at + 1) else words.size
  place: Text? = if place_at < words.size { place_from(words[place_at..]) } else { none }
  date_at = if words[0].lower_ascii() is "on" | "in" { 1 } else { 0 }
  when = words[date_at..place_at].join(" ")
  if when.lower_ascii().trim_suffix(",") is "yes" | "unknown" { return Event { place } }
  if dates.parse(when) is some(date) { return Event { date, place } }
  if starts_place(words[0]) { Event { place: place_from(words) } } else { none }
}

fn starts_place(word: Str) -> Bool { word.lower_ascii() is "in" | "at" | "near" }

fn place_from(words: [Str]) -> Text { "{words[0].lower_ascii()} {words[1..].join(" ")}" }

fn parts(text: Str) -> (Text, Text)? {
  event = try parse(text)
  (event.date?.phrase() else "", event.place else "")
}

expect parts("about 1850 in Barrow in Furness") == ("about 1850", "in Barrow in Furness")
expect parts("on 3 May 1850, at sea") == ("on 3 May 1850", "at sea")
expect parts("in 1850") == ("in 1850", "")
expect parts("In Barrow in Furness") == ("", "in Barrow in Furness")
expect parts("unknown near York") == ("", "near York")
expect parts("yes") == ("", "")
expect parse(each("no", "in", "1850 in", "Leeds", "in Leeds on 3 May 1990", "in Mai 1990")) is none
expect parse("1850 in Leeds, or 1851") is none
expect parts("in Leeds, probably") == ("", "in Leeds, probably")
expect parts("1850 in childbirth") == ("in 1850", "in childbirth")

test "doubt about a date isn't taken for its place" {
  date = each("3 May 1850", "in 1850", "about 1850")
  doubt = each(
    "at a guess",
    "at the latest",
    "at the earliest",
    "in all likelihood",
    "near enough",
    "in Leeds at a guess",
    "in Leeds, I think",
    "in Leeds?",
    "in Leeds (est.)",
    "in Leeds, prob.",
    "in Leeds, tbc",
    "in Leeds ~",
    "in dispute",
    "at the outside",
  )
  expect parse("{date} {doubt}") is none
}

test "an approximate date is read with its doubt, however it's spelled and whatever is around it" {
  day = each("3 May 1850", "May 3, 1850", "1850-05-03")
  (typed, doubt) = each(
    ("About {day}", "about"),
    ("abt. {day}", "about"),
    ("around {day}", "about"),
    ("circa {day}", "about"),
    ("ca {day}", "about"),
    ("c.{day}", "about"),
    ("{day}?", "about"),
    ("{day} ?", "about"),
    ("BEFORE {day}", "before"),
    ("bef. {day}", "before"),
    ("after {day}", "after"),
    ("aft {day}", "after"),
    ("between 1849 and {day}", "between 1849 and"),
    ("bet. 1849 and {day}", "between 1849 and"),
  )
  text = "{each("", "on ", "in ")}{typed}{each("", " in Leeds", ", at sea")}"
  expect parse(text)?.date?.phrase() == "{doubt} 3 May 1850"
}

test "any text is read or refused" (text: Text) { _ = parse(text) }

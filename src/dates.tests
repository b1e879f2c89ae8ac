fn date(text: Str) -> Date { parse(text) else panic("{text} is a date") }

test "a date is printed with all that's known of it, and all its doubt" {
  (typed, phrase, brief) = each(
    ("3 March 1921", "on 3 March 1921", "1921"),
    ("Mar. 3, 1921", "on 3 March 1921", "1921"),
    ("1921-03-03", "on 3 March 1921", "1921"),
    ("SEPT 1921", "in September 1921", "1921"),
    ("1921", "in 1921", "1921"),
    ("29 February 1700", "on 29 February 1700", "1700"),
    ("about 3 March 1921", "about 3 March 1921", "about 1921"),
    ("c.1921", "about 1921", "about 1921"),
    ("1921?", "about 1921", "about 1921"),
    ("bef June 1921", "before June 1921", "before June 1921"),
    ("after 1921", "after 1921", "after 1921"),
    ("between 1919 and May 1921", "between 1919 and May 1921", "between 1919 and May 1921"),
  )
  expect date(typed).phrase() == phrase
  expect date(typed).brief() == brief
}

test "what isn't clearly a date is refused" {
  expect parse(
    each(
      "",
      "?",
      "about",
      "3 May 90",
      "3/4/1921",
      "31 April 1921",
      "29 February 1921",
      "0 May 1921",
      "29 February 2100",
      "1921-13-01",
      "1919-21",
      "1919-1921",
      "ju 1921",
      "probably 1921",
      "1921 or so",
      "3? May 1921",
      "between 1921 and 1919",
      "between 1919",
      "+921",
    )
  ) is none
}

expect parse(each("..1850", "1850..", "1850...", "3 May 1850 . . .")) is none

test "no mark beside a date is passed over, but a comma or a closing full stop" {
  mark = Char(u8(each(0x21..0x7f)))
  if mark is 'a'..='z' | 'A'..='Z' | '0'..='9' | ',' { return }
  day = each("1850", "Mar. 3, 1850", "1850-03-03")
  typed = each("{mark}{day}", "{mark} {day}", "{day} {mark}", "{day}{mark}{mark}")
  expect parse(typed)?.form is not some(:exact(_))
  expect (parse("{day}{mark}")?.form is some(:exact(_))) == (mark == '.')
}

test "an approximate date reads back from print as the same approximate date" (
  year: time.Year,
  month: time.Month,
) {
  if year < 1000 { return }
  word = each("about", "before", "after", "between 1000 and")
  original = date("{word} {each("", "28")} {time.month_names[month - 1]} {year}")
  expect date(original.phrase()) == original
  expect date(original.brief()).form is not :exact(_)
}

test "any text is read or refused" (text: Text) { _ = parse(text) }

test "one date is before another only if it can't be otherwise" {
  expect date("1920").is_certainly_before(date("1 January 1921"))
  expect date("before 1900").is_certainly_before(date("after 1901"))
  expect date("about 1900").is_certainly_before(date("1911"))
  expect not date("about 1900").is_certainly_before(date("1910"))
  expect not date("1921").is_certainly_before(date("31 December 1921"))
  expect not date("after 1800").is_certainly_before(date("1921"))
  expect not date("1800").is_certainly_before(date("before 1921"))
}

test "an age is as sure as its dates" {
  expect age(date("3 March 1850"), date("3 March 1921")) == :exactly(71)
  expect age(date("3 March 1850"), date("2 March 1921")) == :exactly(70)
  expect age(date("29 February 1904"), date("28 February 1905")) == :exactly(0)
  expect age(date("1850"), date("2 March 1921")) == :roughly(71)
  expect age(date("May 1850"), date("March 1921")) == :roughly(70)
  expect age(date("about 3 March 1850"), date("3 March 1921")) == :roughly(71)
  expect age(date(each("before 1850", "after 1850", "between 1840 and 1850")), date("1921")) is none
  expect age(date("about 1852"), date("1850")) is none
}

expect years_in("At 12 Mill Lane (1950-1961), from 3/4/1949; tel. 55512") == [1950, 1961, 1949]
expect lower_month_names.join(" ") == time.month_names.join(" ").lower_ascii()

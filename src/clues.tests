import time
import ./family_file

fn gives_away(text: Str, born: Str) -> Bool {
  hints_at(text, dates.parse(born) else panic("{born} is a date"))
}

test "a date is recognized however it's written" (year: time.Year, month: time.Month, any_day: u8) {
  if year < 1000 { return }
  day = 1 + Int(any_day) % time.days_in_month(year, month)
  name = time.month_names[month - 1]
  (dd, mm, yy) = (day.zero_pad(2), month.zero_pad(2), (year % 100).zero_pad(2))
  for written in [
    "{day}/{month}/{yy}",
    "{month}/{day}/{yy}",
    "{dd}.{mm}.{yy}",
    "{yy}-{mm}-{dd}",
    "{day}/{month}/{year}",
    "{year}-{mm}-{dd}",
    "{dd}{mm}{yy}",
    "{mm}{dd}{year}",
    "{year}{mm}{dd}",
    "{day} {name} {yy}",
    "{dd}{name[..3]}{yy}",
    "{name} {day}, '{yy}",
    "{name} {yy}",
    "{month}/{yy}",
    "{day} {name}",
    "{name} {day}th",
    "the {day}th of {name}",
    "{day}/{month}",
    "’{yy}",
  ] {
    expect gives_away("Held her on {written}, at home.", "{day} {name} {year}")

    // A name is in every edition, so the file is refused.
    file = "person a\nname: Ann {written.replace("/", "-")} Lee\nborn: {day} {name} {year}"
    expect family_file.read(file, time.Date { year, month, day }) fails family_file.Mistakes { .. }
  }
}

expect gives_away(each("the third of May", "May the third"), "3 May 1990")
expect gives_away("the twenty-third of May", "23 May 1990")
expect gives_away("the thirtieth of May", "30 May 1990")
expect gives_away(each("12/25/90", "Dec 25, 90"), each("about 1990", "between 1988 and 1990"))

test "other numbers and other dates give nothing away" {
  text = each(
    "Lived to 90, at 3 Mill Lane.",
    "Baptized on 3 May 1850.",
    "Sailed on 4/6/51.",
    "The twenty-third of May.",
    "May had 3 sons and 5 daughters.",
    "Service number 903412.",
    "Ann's 90 hens",
    "99999999999999999999999",
  )
  expect not gives_away(text, "3 May 1990")
}

test "any text can be searched" (text: Text) { _ = in_text(text) }

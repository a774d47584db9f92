test "a date is read however it's written" {
  written = each(
    "14/03/2026",
    "14-3-26",
    "14.03.2026",
    "2026-03-14",
    "2026/3/14",
    "14 Mar 2026",
    "14th March 2026",
    "14-MAR-26",
    "Mar 14, 2026",
    "Sat 14/03/2026",
    "Saturday, March 14th 2026",
    " 14/03/2026 09:30 ",
    "2026-03-14T09:30:00Z",
  )
  expect parse_cell(written, :day_first) == Date.of(2026, 3, 14)
}

test "what isn't a whole date is refused" {
  written = each(
    "",
    "soon",
    "31/02/2026",
    "14/03",
    "14/03-2026",
    "14/03/202",
    "14/03/20266",
    "3 Mar 10:15",
    "3 Mar - 20 tiles",
    "03/14/2026",
    "14 Marble 2026",
  )
  expect read_date(written, :day_first) is none
}

expect parse_cell("14/03/2026 maybe", :day_first) is none
expect parse_cell("1/2/99", :day_first) == Date.of(1999, 2, 1)

test "any date reads back in either order" (date: Date) {
  year = date.year.zero_pad(4)
  expect parse_cell("{date.day}/{date.month}/{year}", :day_first) == date
  expect parse_cell("{date.month}/{date.day}/{year}", :month_first) == date
  expect parse_cell("{date}", each(DateOrder.all)) == date
}

test "a time may be on either clock, and a plain number isn't one" {
  expect read_time(each(" 14:05", "T14:05:00", ", at 2.05 PM", " 2:05pm"))?.0
    == TimeOfDay.of(14, 5, 0)
  expect read_time(" 12am")?.0 == TimeOfDay.of(0, 0, 0)
  expect read_time(" 12pm")?.0 == TimeOfDay.of(12, 0, 0)
  expect read_time(each(" 2 taps", " 25:00", " 9:5", "")) is none
}

test "a mistyped date still resembles one, and a number doesn't" {
  expect resembles_date(each("31/02/2026", "14/03 JS", "3rd Mar", "2026-13-01", "Mar 3 2026"))
  expect not resembles_date(each("2 taps", "12.50 paid", "9-12 slot", "Called", ""))
}

type Hour = Int where 0 <= it <= 23
type Minute = Int where 0 <= it <= 59

// Each way of writing a time that says which half of the day it's in.
fn clock_texts(hour: Hour, minute: Minute) -> List<Text> {
  half = if hour < 12 { "a" } else { "p" }
  twelve_hour = (hour + 11) % 12 + 1
  var clocks = [":", "."].map(mark => "{twelve_hour}{mark}{minute.zero_pad(2)}")
  if minute == 0 { clocks.push("{twelve_hour}") }
  var texts: List<Text> = ["{hour.zero_pad(2)}:{minute.zero_pad(2)}"]
  for clock in clocks {
    for suffix in ["{half}m", " {half}m", "{half}.m.", " {half}.m.", " {half}.m"] {
      texts.extend(["{clock}{suffix}", "{clock}{suffix.upper_ascii()}"])
    }
  }

  texts
}

test "any time reads back whole, however it's written" (hour: Hour, minute: Minute) {
  for text in clock_texts(hour, minute) {
    (clock, rest) = read_time(" {text} JS") else panic("{text} is a time")
    expect (some(clock), rest) == (TimeOfDay.of(hour, minute, 0), " JS")
  }
}

test "no time passes for a year" (hour: Hour, minute: Minute) {
  var texts = clock_texts(hour, minute)

  // From 2000 to 2059, nothing tells one from the other.
  if hour != 20 { texts.push("{hour.zero_pad(2)}{minute.zero_pad(2)}") }
  for text in texts {
    for day in ["5 Mar", "March 5th,"] {
      expect read_date("{day} {text} JS", :day_first) is none
      expect read_date("{day} 2026 {text} JS", :day_first)?.0 == Date.of(2026, 3, 5)
    }
  }
}

test "a date without its year is read however it's written" {
  written = each("14/03", "14-3", "14.03", "14 Mar", "14th March", "Mar 14", "Sat 14/03")
  rest = each("", ": rang", " 10:15", "-10:15", " 11am", " - 20 tiles")
  expect read_short_date(written + rest, :day_first) == (ShortDate { month: 3, day: 14 }, rest)
}

expect read_short_date("03/14", :month_first)?.0 == ShortDate { month: 3, day: 14 }

test "the start of a full date isn't a short one" {
  written = each("14/03/2026", "14-3-26", "14/03/202", "14 Mar 2026", "Mar 14, 26", "29 Feb 2026")
  expect read_short_date(written, :day_first) is none
}

expect read_short_date(each("", "14", "30/02", "03/14", "14/033", "14 Marble"), :day_first) is none

fn has_day_of(one: Date, other: Date) -> Bool { one.month == other.month and one.day == other.day }

test "a short date is the first such day from 30 days before the opening" (
  day: Date,
  opened: Date,
) {
  for written in [day, Date { year: 2024, month: 2, day: 29 }] {
    days = List.filled_by(3000, offset => opened.plus_days(offset - 30)).filter_map(date => date)
    expect ShortDate { month: written.month, day: written.day }.in_job(opened)
      == days.first_where(date => has_day_of(date, written))
  }
}

test "a day comes round again a year later, or in the next leap year" {
  (first, next) = each(
    (Date { year: 2025, month: 3, day: 10 }, Date { year: 2026, month: 3, day: 10 }),
    (Date { year: 2023, month: 3, day: 1 }, Date { year: 2024, month: 3, day: 1 }),
    (Date { year: 2024, month: 2, day: 29 }, Date { year: 2028, month: 2, day: 29 }),
  )
  expect recurs_by(first, next)
  expect not recurs_by(first, Date.from_day_number(next.day_number() - 1))
}

test "a stamp's time is any that's read elsewhere, and may have a zone" (
  hour: Hour,
  minute: Minute,
) {
  for text in clock_texts(hour, minute) {
    for zone in ["", "+01:00", " +0100", "-05"] {
      (clock, rest) = time_readings("{text}{zone}: rang")[0]
      expect (some(clock), rest) == (TimeOfDay.of(hour, minute, 0), ": rang")
    }
  }
}

test "a fraction of a second is skipped" {
  (clock, rest) = time_readings(each("14:30:05.123Z JS", "14:30:05,1 JS", "2:30:05.123 PM JS"))[0]
  expect (some(clock), rest) == (TimeOfDay.of(14, 30, 5), " JS")
}

expect time_readings("2:30 PM:").map(((clock, rest)) => "{clock.hour}{rest}") == ["14:", "2 PM:"]
expect time_readings(each("2 taps", "25:00", "9:5", "at 2pm", "")).is_empty()

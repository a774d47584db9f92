test "each way of writing a date" {
  written = each(
    "14/03/2026",
    "14-3-26",
    "14.03.2026",
    "2026-03-14",
    "2026/3/14",
    "14 Mar 2026",
    "14th March 2026",
    "14-MAR-26",
    "Mar 14, 2026",
    "Sat 14/03/2026",
    "Saturday, March 14th 2026",
    " 14/03/2026 09:30 ",
    "2026-03-14T09:30:00Z",
  )
  expect parse_cell(written, :day_first) == Date.of(2026, 3, 14)
}

test "what isn't a whole date is refused" {
  written = each(
    "",
    "soon",
    "31/02/2026",
    "14/03",
    "14/03-2026",
    "14/03/202",
    "14/03/20266",
    "3 Mar 10:15",
    "3 Mar - 20 tiles",
    "03/14/2026",
    "14 Marble 2026",
  )
  expect read_date(written, :day_first) is none
}

expect parse_cell("14/03/2026 maybe", :day_first) is none
expect parse_cell("1/2/99", :day_first) == Date.of(1999, 2, 1)

test "any date reads back in either order" (date: Date) {
  year = date.year.zero_pad(4)
  expect parse_cell("{date.day}/{date.month}/{year}", :day_first) == date
  expect parse_cell("{date.month}/{date.day}/{year}", :month_first) == date
  expect parse_cell("{date}", each(DateOrder.all)) == date
}

test "times" {
  expect read_time(each(" 14:05", "T14:05:00", ", at 2.05 PM", " 2:05pm"))?.0
    == TimeOfDay.of(14, 5, 0)
  expect read_time(" 12am")?.0 == TimeOfDay.of(0, 0, 0)
  expect read_time(" 12pm")?.0 == TimeOfDay.of(12, 0, 0)
  expect read_time(each(" 2 taps", " 25:00", " 9:5", "")) is none
}

test "a mistyped date still resembles one, and a number doesn't" {
  expect resembles_date(each("31/02/2026", "14/03 JS", "3rd Mar", "2026-13-01", "Mar 3 2026"))
  expect not resembles_date(each("2 taps", "12.50 paid", "9-12 slot", "Called", ""))
}

type Hour = Int where 0 <= it <= 23
type Minute = Int where 0 <= it <= 59

// Each way of writing a time that says which half of the day it's in.
fn clock_texts(hour: Hour, minute: Minute) -> List<Text> {
  half = if hour < 12 { "a" } else { "p" }
  twelve_hour = (hour + 11) % 12 + 1
  var clocks = [":", "."].map(mark => "{twelve_hour}{mark}{minute.zero_pad(2)}")
  if minute == 0 { clocks.push("{twelve_hour}") }
  var texts: List<Text> = ["{hour.zero_pad(2)}:{minute.zero_pad(2)}"]
  for clock in clocks {
    for suffix in ["{half}m", " {half}m", "{half}.m.", " {half}.m.", " {half}.m"] {
      texts.extend(["{clock}{suffix}", "{clock}{suffix.upper_ascii()}"])
    }
  }

  texts
}

test "any time reads back whole, however it's written" (hour: Hour, minute: Minute) {
  for text in clock_texts(hour, minute) {
    (clock, rest) = read_time(" {text} JS") else panic("{text} is a time")
    expect (some(clock), rest) == (TimeOfDay.of(hour, minute, 0), " JS")
  }
}

test "no time passes for a year" (hour: Hour, minute: Minute) {
  var texts = clock_texts(hour, minute)

  // From 2000 to 2059, nothing tells one from the other.
  if hour != 20 { texts.push("{hour.zero_pad(2)}{minute.zero_pad(2)}") }
  for text in texts {
    for day in ["5 Mar", "March 5th,"] {
      expect read_date("{day} {text} JS", :day_first) is none
      expect read_date("{day} 2026 {text} JS", :day_first)?.0 == Date.of(2026, 3, 5)
    }
  }
}

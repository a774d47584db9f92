// Dates and times as staff and old systems write them. Each reader takes what it can from the start
// of a text, and returns it with the text that's left.
import time { Date, TimeOfDay }
import unicode

// Whether 03/04/2026 is in April or in March.
pub type DateOrder = day_first | month_first

const digits = ascii_set("0123456789")
const date_separators = ascii_set("/-.")
const gap_marks = ascii_set(",/-.")
const weekdays = ["monday", "tuesday", "wednesday", "thursday", "friday", "saturday", "sunday"]

pub fn skip_spaces(text: Str) -> Str { unicode.split_prefix_where(text, c => c.is_space()).1 }

// Skips what's beside the name of a month or a day. A dash after a space isn't part of a date, or
// "3 Mar - 20 tiles" would be in 2020.
fn skip_gap(text: Str) -> Str { skip_spaces(text.trim_start_chars(gap_marks)) }

fn split_letters(text: Str) -> (Str, Str) {
  unicode.split_prefix_where(text, c => unicode.is_letter(c))
}

// Reads a whole run of digits, which has to have one of the given widths.
fn read_number(text: Str, widths: [Int]) -> (Int, Str)? {
  width = text.bytes.skip(0, digits)
  if not widths.has(width) { return none }
  (try text[..width].to_int(), text[width..])
}

// Reads the ":15" of 10:15, or the ".15" of 10.15.
fn read_sixtieths(text: Str) -> (Int, Str)? {
  read_number(try (text.strip_prefix(":") else text.strip_prefix(".")), [2])
}

fn read_year(text: Str) -> (Int, Str)? {
  if read_number(text, [4]) is some(found) { return found }
  (year, rest) = try read_number(text, [2])
  if read_sixtieths(rest) is not none { return none }  // "3 Mar 10:15" isn't in 2010.
  (if year < 69 { 2000 + year } else { 1900 + year }, rest)
}

// A date with a month's name often has no year, and the time in "3 Mar 0930" or "3 Mar 11am" isn't
// one.
fn read_year_after_name(text: Str) -> (Int, Str)? {
  (year, rest) = try read_year(text)
  if 1969 <= year <= 2068 and read_time(text) is none { (year, rest) } else { none }
}

fn read_day(text: Str) -> (Int, Str)? {
  (day, rest) = try read_number(text, [1, 2])
  (suffix, after_suffix) = split_letters(rest)
  (day, if suffix.lower_ascii() is "st" | "nd" | "rd" | "th" { after_suffix } else { rest })
}

// This is asked of most words in a cell, and the first letter is the quickest way to rule one out.
fn abbreviates(word: Str, name: Str) -> Bool {
  word.size >= 3
    and word[0].lower_ascii() == name[0].lower_ascii()
    and name.first_bytes(word.size).equals_no_case_ascii(word)
}

pub fn is_weekday(word: Str) -> Bool { weekdays.any(name => abbreviates(word, name)) }

pub fn is_month(word: Str) -> Bool { time.month_names.any(name => abbreviates(word, name)) }

fn read_month_name(text: Str) -> (Int, Str)? {
  (word, rest) = split_letters(text)
  (1 + try time.month_names.find_where(name => abbreviates(word, name)), rest)
}

fn leading_separator(text: Str) -> Str? {
  if date_separators.has(try text.get(0)) { text[..1] } else { none }
}

// A date without its year. It isn't known to be in the calendar until it has been given one.
pub data ShortDate { month: Int, day: Int }

fn ShortDate.in_year(self, year: Int) -> Date? { Date.of(year, @month, @day) }

// Reads the "14/03" or "3-14" that a date starts with, and returns its separator too.
fn read_numbered_day(text: Str, order: DateOrder) -> (ShortDate, Str, Str)? {
  (first, after_first) = try read_number(text, [1, 2])
  separator = try leading_separator(after_first)
  (second, rest) = try read_number(after_first[1..], [1, 2])
  match order {
    :day_first => (ShortDate { month: second, day: first }, separator, rest)
    :month_first => (ShortDate { month: first, day: second }, separator, rest)
  }
}

// Reads the "14th March" or "Mar 14" that a date starts with.
fn read_named_day(text: Str) -> (ShortDate, Str)? {
  if read_day(text) is some((day, after_day)) {
    (month, rest) = try read_month_name(skip_gap(after_day))
    return (ShortDate { month, day }, rest)
  }

  (month, after_month) = try read_month_name(text)
  (day, rest) = try read_day(skip_gap(after_month))
  (ShortDate { month, day }, rest)
}

// 2026-03-14
fn read_year_first(text: Str) -> (Date, Str)? {
  (year, after_year) = try read_number(text, [4])
  separator = try leading_separator(after_year)
  (month, after_month) = try read_number(after_year[1..], [1, 2])
  (day, rest) = try read_number(try after_month.strip_prefix(separator), [1, 2])
  (try Date.of(year, month, day), rest)
}

// 14/03/2026 or 3-14-26
fn read_year_last(text: Str, order: DateOrder) -> (Date, Str)? {
  (short, separator, after_short) = try read_numbered_day(text, order)
  (year, rest) = try read_year(try after_short.strip_prefix(separator))
  (try short.in_year(year), rest)
}

// 14th March 2026, 14-Mar-26 or Mar 14, 2026
fn read_named_date(text: Str) -> (Date, Str)? {
  (short, after_short) = try read_named_day(text)
  (year, rest) = try read_year_after_name(skip_gap(after_short))
  (try short.in_year(year), rest)
}

fn skip_weekday(text: Str) -> Str {
  (word, after_word) = split_letters(text)
  if is_weekday(word) { skip_gap(after_word) } else { text }
}

// Reads a date, and the name of a weekday if one comes before it.
pub fn read_date(text: Str, order: DateOrder) -> (Date, Str)? {
  rest = skip_weekday(text)
  read_year_last(rest, order) else read_year_first(rest) else read_named_date(rest)
}

const some_leap_year = 2024
const most_years_between_leap_years = 8

// A short date may be this long before its job opened.
const days_of_grace = 30

// 14/03, but not the start of 14/03/2026
fn read_short_numbers(text: Str, order: DateOrder) -> (ShortDate, Str)? {
  (short, separator, rest) = try read_numbered_day(text, order)
  has_year = rest.strip_prefix(separator) is some(more)
    and more.get(0) is some('0'..='9')
    and read_time(more) is none
  if has_year { none } else { (short, rest) }
}

// 14th March or Mar 14, but not the start of 14 Mar 2026
fn read_short_name(text: Str) -> (ShortDate, Str)? {
  (short, rest) = try read_named_day(text)
  if read_year_after_name(skip_gap(rest)) is none { (short, rest) } else { none }
}

// Reads a date that has no year, and the name of a weekday if one comes before it.
pub fn read_short_date(text: Str, order: DateOrder) -> (ShortDate, Str)? {
  start = skip_weekday(text)
  (short, rest) = try (read_short_numbers(start, order) else read_short_name(start))
  if short.in_year(some_leap_year) is none { none } else { (short, rest) }
}

// The first time that this day comes round, on or after a day number.
fn ShortDate.first_from(self, earliest: Int, first_year: Int) -> Date? {
  claim if result is some(date) {
    date.month == @month and date.day == @day and date.day_number() >= earliest
  }

  for year in first_year..first_year + most_years_between_leap_years + 2 {
    if Date.of(year, @month, @day) is some(date) and date.day_number() >= earliest { return date }
  }

  none
}

pub fn ShortDate.in_job(self, opened: Date) -> Date? {
  // It keeps its day and month, and is never more than 30 days before the job opened.
  claim if result is some(date) {
    date.month == @month and date.day == @day and time.days_between(date, opened) <= 30
  }

  @first_from(opened.day_number() - days_of_grace, opened.year - 1)
}

// Whether a date's day and month come round again, no later than `last`.
pub fn recurs_by(date: Date, last: Date) -> Bool {
  short = ShortDate { month: date.month, day: date.day }
  short.first_from(date.day_number() + 1, date.year) is some(next) and next <= last
}

// Skips what looks like a date, even one that has no year or isn't in the calendar.
pub fn skip_rough_date(text: Str) -> Str? {
  if (read_date(text, :day_first) else read_date(text, :month_first)) is some((_, rest)) {
    return rest
  }

  start = skip_weekday(text)
  if read_month_name(start) is some((_, rest)) { return read_day(skip_gap(rest))?.1 }
  (_, after_first) = try (read_day(start) else read_number(start, [4]))
  if read_month_name(skip_gap(after_first)) is some((_, rest)) { return rest }
  separator = try leading_separator(after_first)
  (_, rest) = try read_number(after_first[1..], [1, 2])
  if rest.strip_prefix(separator) is some(last) { return last.trim_start_chars(digits) }
  if separator == "/" { rest } else { none }
}

pub fn resembles_date(text: Str) -> Bool { skip_rough_date(text) is not none }

// Reads "am" or "P.M.", as the hour at which that half of the day starts.
fn read_half_day(text: Str) -> (Int, Str)? {
  (word, rest) = split_letters(text)
  if word.equals_no_case_ascii("am") { return (0, rest) }
  if word.equals_no_case_ascii("pm") { return (12, rest) }
  (second, after_second) = split_letters(try rest.strip_prefix("."))
  match "{word}.{second}".lower_ascii() {
    "a.m" => (0, after_second.trim_prefix("."))
    "p.m" => (12, after_second.trim_prefix("."))
    else => none
  }
}

// The numbers of a time, before any "am" or "pm" is known.
data ClockFace { hour: Int, minute: Int?, second: Int? }

// Reads "14", "14:05" or "14:05:30".
fn read_clock_face(text: Str) -> (ClockFace, Str)? {
  (hour, after_hour) = try read_number(text, [1, 2])
  (minute, after_minute) = read_sixtieths(after_hour)
    else return (ClockFace { hour, minute: none, second: none }, after_hour)
  (second, rest) = read_sixtieths(after_minute)
    else return (ClockFace { hour, minute, second: none }, after_minute)
  (ClockFace { hour, minute, second }, rest)
}

// The time that it shows if `rest` starts with "am" or "pm".
fn ClockFace.in_twelve_hours(self, rest: Str) -> (TimeOfDay, Str)? {
  if not 1 <= @hour <= 12 { return none }
  (first_hour, after_half) = try read_half_day(skip_spaces(rest))
  (try TimeOfDay.of(first_hour + @hour % 12, @minute else 0, @second else 0), after_half)
}

// The time that it shows by itself. Without minutes, it's only a number.
fn ClockFace.in_twenty_four_hours(self, rest: Str) -> (TimeOfDay, Str)? {
  (try TimeOfDay.of(@hour, try @minute, @second else 0), rest)
}

// Reads the time that follows a date, as in " 14:05", "T14:05:30" or ", at 2pm".
pub fn read_time(text: Str) -> (TimeOfDay, Str)? {
  start = skip_spaces(text.trim_prefix(",").trim_prefix("T")).trim_prefix("at ")
  (face, rest) = try read_clock_face(start)
  face.in_twelve_hours(rest) else face.in_twenty_four_hours(rest)
}

// Skips the ".123" of 14:30:05.123.
fn skip_fraction(text: Str) -> Str? {
  start = try (text.strip_prefix(".") else text.strip_prefix(","))
  width = start.bytes.skip(0, digits)
  if width > 0 { start[width..] } else { none }
}

// Skips "Z", "+01", "+0100" or "+01:00".
fn skip_zone(text: Str) -> Str? {
  (word, after_word) = split_letters(text)
  if word is "Z" | "z" { return after_word }
  start = text.trim_prefix(" ")
  offset = try (start.strip_prefix("+") else start.strip_prefix("-"))
  (_, rest) = try read_number(offset, [2, 4])
  if rest.starts_with(":") { read_sixtieths(rest)?.1 else rest } else { rest }
}

// Every way to read the time in a stamp, with the fullest first. A fraction of a second and a zone
// are skipped. Only what comes next can tell whether the "PM" of "2:30 PM" is somebody's initials.
pub fn time_readings(text: Str) -> List<(TimeOfDay, Str)> {
  (face, after_face) = read_clock_face(text) else return []
  after_fraction = if face.second is none { none } else { skip_fraction(after_face) }
  rest = after_fraction else after_face
  ways = [
    face.in_twelve_hours(rest),
    face.in_twenty_four_hours(rest),
    if after_fraction is none { none } else { face.in_twenty_four_hours(after_face) },
  ]

  var readings = List<(TimeOfDay, Str)>()
  for way in ways {
    (clock, after) = way else continue
    if skip_zone(after) is some(after_zone) { readings.push((clock, after_zone)) }
    readings.push((clock, after))
  }

  readings
}

// Reads a cell that holds a date. Days are counted whole, so any time and zone after it are unused.
pub fn parse_cell(cell: Str, order: DateOrder) -> Date? {
  (date, rest) = try read_date(unicode.trim(cell), order)
  if rest.is_empty() or read_time(rest) is not none { date } else { none }
}

// The stamp at the head of a note, such as "14/03/2026 09:30 JS:". This module only knows what a
// stamp looks like. Whether one starts an entry depends on what's above it, which blocks decides.
import time { Date, TimeOfDay }
import unicode
import ./dates { DateOrder, skip_spaces }

pub data When { date: Date, time: TimeOfDay? }

// How unlike part of a sentence a stamp is.
pub table Form | strength: Int {
  bare         | 0  // 14/03/2026 called tenant
  loose        | 0  // 14/03/2026 Called tenant
  separated    | 1  // 14/03/2026 - called tenant
  named        | 2  // 14/03/2026 Jo Smith - called tenant
  signed       | 3  // 14/03/2026 JS: called tenant
}

pub data Stamp {
  when: When,
  author: Text,
  form: Form,
  // Its author may be the note's first word, as in "14/03/2026 - Update: rang".
  may_be_heading: Bool,
  has_colon: Bool,  // after its author's name
  lacks_year: Bool = false,
  date_start: Size,  // bytes before the date
  when_size: Size,   // bytes up to the end of the date and time, or of all that a pattern matched
  size: Size,        // bytes up to the note's own words
}

pub const max_name_words = 3
const ornaments = ascii_set("*-=#~_")
const margin = ascii_set("> \t")

// These look like initials or a name, but after a date they more often describe an appointment.
const appointment_words = ["am", "pm", "morning", "afternoon", "evening", "tbc", "tbd", "eta"]

// A date that's followed by one of these is part of a sentence.
const sentence_words = [
  "is", "isn't", "was", "wasn't", "will", "would", "should", "could", "has", "suits", "works",
  "and", "or", "but", "so", "as", "if", "when", "which", "because", "to", "at", "in", "on", "for",
  "from", "with", "between", "until", "before", "after", "onwards",
]

fn describes_appointment(name: Str) -> Bool {
  name.words().any(word => {
    dates.is_weekday(word) or appointment_words.any(known => word.equals_no_case_ascii(known))
  })
}

pub fn is_initials(word: Str) -> Bool {
  2 <= word.char_count() <= 3 and word.char_list().all(c => unicode.is_upper(c))
}

// The "PM" of "14/03/2026 PM - tenant home" is only where an author would be.
pub fn Stamp.has_author(self) -> Bool { not @author.is_empty() and @form != :separated }

// Whether it's signed as in "14/03/2026 JS:", which the rest of a sentence seldom is.
pub fn Stamp.has_initials_and_colon(self) -> Bool {
  letters = @author.replace(".", "")
  @has_colon and is_initials(letters) and letters != "NB" and not describes_appointment(letters)
}

pub fn split_name_word(text: Str) -> (Str, Str) {
  (run, _) = unicode.split_prefix_where(text, c => {
    unicode.is_letter(c) or c.is_digit() or c is '.' | '-' | '_' | '@' | '\'' | '’'
  })

  word = run.trim_end_chars("-")
  (word, text[word.size..])
}

pub fn starts_with_capital(text: Str) -> Bool {
  text.bytes.decode_char(0) is some((c, _)) and unicode.is_upper(c)
}

// Splits off a few capitalized words, such as "JS", "J. Smith" or "(Jo Smith)".
fn split_name(text: Str) -> (Str, Str) {
  start = text.trim_prefix("(").trim_prefix("[")
  var rest = start
  for _ in 0..max_name_words {
    if starts_with_capital(skip_spaces(rest)) { rest = split_name_word(skip_spaces(rest)).1 }
  }

  name = start[..start.size - rest.size].trim()
  if name.is_empty() { return ("", text) }
  (name, if text.starts_with("(") { rest.trim_prefix(")") } else { rest })
}

// Skips the punctuation that ends a stamp, or returns none if there isn't any.
fn skip_separator(text: Str) -> Str? {
  (marks, rest) = unicode.split_prefix_where(text, c => {
    c.is_space() or c is ':' | '|' | ']' | '-' | '–' | '—' | '*' | '=' | '~'
  })

  if unicode.trim(marks).is_empty() { none } else { rest }
}

data Signature {
  author: Str,
  form: Form,
  rest: Str,
  may_be_heading: Bool = false,
  has_colon: Bool = false,
}

// Reads what comes between a stamp's date or time and the note's own words.
fn read_signature(text: Str, has_time: Bool) -> Signature? {
  after_separator = skip_separator(text)
  start = after_separator else skip_spaces(text)
  (name, after_name) = split_name(start.trim_prefix(", ").trim_prefix("by "))
  is_author = not name.is_empty() and not describes_appointment(name)
  if not name.is_empty() and skip_separator(after_name) is some(rest) {
    // Bookings are often written as "14/03/2026 Acme Plumbing - tenant aware".
    may_be_booking = after_separator is none
      and not has_time
      and not is_initials(name)
      and not skip_spaces(after_name).starts_with(":")
    form: Form = if not is_author { :separated } else if may_be_booking { :named } else { :signed }
    may_be_heading = after_separator is not none and not is_initials(name) and not name.has(' ')
    has_colon = skip_spaces(after_name.trim_prefix("]")).starts_with(":")
    return Signature { author: name, form, rest, may_be_heading, has_colon }
  }

  // A system's own stamp has a time, and may have a login for a name or a line to itself.
  (word, after_word) = split_name_word(start)
  if has_time and word.get(0) is some('a'..='z') and after_word.strip_prefix(":") is some(rest) {
    return Signature { author: word, form: :signed, rest }
  }

  if has_time and is_author and skip_spaces(after_name).is_empty() {
    return Signature { author: name, form: :signed, rest: after_name }
  }

  if after_separator is not none or (has_time and start.is_empty()) {
    return Signature { author: "", form: :separated, rest: start }
  }

  // An email introduces a paste with "On 14/03/2026, JS wrote:".
  read_loose_signature(
    if after_name.starts_with(" wrote:") { start.trim_prefix(", ") } else { start }
  )
}

// With no punctuation after a date, only the next word says whether it's in a sentence.
fn read_loose_signature(text: Str) -> Signature? {
  (word, rest) = split_name_word(text.trim_prefix("("))
  if describes_appointment(word) { return none }
  if is_initials(word) {
    return Signature { author: word, form: :loose, rest: rest.trim_prefix(")") }
  }

  if text.is_empty() or starts_with_capital(word) {
    return Signature { author: "", form: :loose, rest: text }
  }

  if text.get(0) is not some('a'..='z') or sentence_words.has(word) { return none }
  Signature { author: "", form: :bare, rest: text }
}

// Whether this is the second half of "14/03/2026 - 16/03/2026" or "14/03/2026 09:00 - 12:00".
fn continues_range(text: Str, when: When, order: DateOrder) -> Bool {
  after_space = skip_spaces(text)
  end = (after_space.strip_prefix("-") else after_space.strip_prefix("–")) else return false
  if dates.read_date(skip_spaces(end), order) is some((date, _)) { return date > when.date }
  when.time is not none and dates.read_time(end) is not none
}

pub fn read_when(text: Str, order: DateOrder) -> (When, Str)? {
  (date, after_date) = try dates.read_date(text, order)
  (time_of_day, rest) =
    dates.read_time(after_date) else return (When { date, time: none }, after_date)
  (When { date, time: time_of_day }, rest)
}

// Skips a line's indent, and the > marks of a quotation.
pub fn skip_margin(line: Str) -> Str { skip_spaces(skip_spaces(line).trim_start_chars(margin)) }

// Skips the opening of "[14/03/2026]" or "*** 14/03/2026 ***". One dash or star is a list's bullet.
fn skip_frame(text: Str) -> Str? {
  width = text.bytes.skip(0, ornaments)
  skip_spaces(if width >= 2 { text[width..] } else { try text.strip_prefix("[") })
}

// Drops the opening of a frame from the end of the text before a date.
pub fn trim_frame(before: Str) -> Str {
  before.trim_end_chars(" ").trim_end_chars(ornaments).trim_suffix("[")
}

// Reads the stamp that a line starts with.
pub fn read(line: Str, order: DateOrder) -> Stamp? {
  start = skip_margin(line)
  framed = skip_frame(start)
  (when, after_when) = try read_when(framed else start, order)
  if continues_range(after_when, when, order) { return none }
  signature = try read_signature(after_when, when.time is not none)
  Stamp {
    when,
    author: signature.author,
    form: if framed is none { signature.form } else { :signed },
    may_be_heading: framed is none and signature.may_be_heading,
    has_colon: signature.has_colon,
    date_start: line.size - (framed else start).size,
    when_size: line.size - after_when.size,
    size: line.size - signature.rest.size,
  }
}

// Skips to where a line's date would be, if it had a stamp.
pub fn skip_to_date(line: Str) -> Str {
  start = skip_margin(line)
  skip_frame(start) else start
}

pub fn starts_with_date(text: Str, order: DateOrder) -> Bool {
  dates.read_date(skip_to_date(text), order) is not none
}

// Reads a date, and perhaps a time, that run straight into another date. That's a stamp if the
// other date starts a paste, which isn't a time even if it's written as "02.03.26".
pub fn read_before_date(line: Str, order: DateOrder) -> Stamp? {
  start = skip_margin(line)
  (date, after_date) = try dates.read_date(start, order)
  (when, rest) = if starts_with_date(after_date, order) {
    (When { date, time: none }, after_date)
  } else {
    (clock, after_time) = try dates.read_time(after_date)
    if not starts_with_date(after_time, order) { return none }
    (When { date, time: clock }, after_time)
  }

  // It has to pass for a stamp in a cell where those have a line to themselves, as the paste's
  // does.
  is_separated = when.time is not none and read(rest, order)?.form == :separated
  Stamp {
    when,
    author: "",
    form: if is_separated { :separated } else { :loose },
    may_be_heading: false,
    has_colon: false,
    date_start: line.size - start.size,
    when_size: line.size - rest.size,
    size: line.size - rest.size,
  }
}

pub fn skip_marks(text: Str) -> Str {
  unicode.split_prefix_where(text, c => not unicode.is_letter(c) and not c.is_digit()).1
}

// Whether a text starts with something like a date, which is set off from the words after it.
fn has_date_set_off(text: Str) -> Bool {
  after_date = dates.skip_rough_date(text) else return false
  rest = dates.read_time(after_date)?.1 else after_date
  rest.starts_with(") ") or read_signature(rest, false)?.form is some(:separated | :named | :signed)
}

// Whether a line starts with something that its writer may have meant as a stamp.
pub fn resembles_stamp(line: Str) -> Bool {
  start = skip_to_date(line)
  (word, after_word) = split_name_word(start)
  if dates.resembles_date(start) { return true }
  if is_initials(word) and dates.resembles_date(skip_spaces(after_word)) { return true }

  // A bullet, a time or a name may come first.
  var rest = skip_marks(start)
  for _ in 0..=max_name_words {
    if has_date_set_off(rest) { return true }
    after = if starts_with_capital(rest) {
      some(split_name_word(rest).1)
    } else {
      dates.read_time(rest)?.1
    }

    rest = skip_marks(after else return false)
  }

  false
}

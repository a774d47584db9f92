// The user's own description of a stamp, such as "{author} ({date} {time}):".
import time { Date, TimeOfDay }
import unicode
import ./dates { DateOrder, skip_spaces }
import ./endings
import ./stamps { Stamp, When, starts_with_capital }
import ./words

type Field = date | shortdate | time | initials | author
type Piece = field(Field) | space | literal(Text)

pub type Pattern { pub readonly text: Text, pieces: List<Piece> }

pub type Fault =
  | unpaired_brace
  | unknown_field(Text)
  | no_date
  | two_dates
  | two_times
  | two_authors

pub fn Fault.message(self) -> Text {
  match self {
    :unpaired_brace => "it has an unpaired brace"
    :unknown_field(name) => "\{{name}} is an unknown field; the fields are {Field.all.map(field => field.name).join(", ")}"
    :no_date => "it has no date, and needs a \{date} or a \{shortdate}"
    :two_dates => "it has more than one date"
    :two_times => "it has more than one time"
    :two_authors => "it has more than one author or initials field"
  }
}

const braces = ascii_set("\{}")
const ends_of_literals = ascii_set("\{} ")

fn read_piece(text: Str) -> (Piece, Str) {
  if text.starts_with(" ") { return (:space, text.trim_start()) }
  if text.starts_with("}") { fail Fault.unpaired_brace }
  inside = text.strip_prefix("\{") else {
    size = text.find_in(ends_of_literals) else text.size
    return (:literal(text[..size]), text[size..])
  }

  size = inside.find_in(braces) else fail Fault.unpaired_brace
  if inside[size] != '}' { fail Fault.unpaired_brace }
  name = inside[..size]
  (:field(Field.from_name(name) else fail Fault.unknown_field(name)), inside[size + 1..])
}

pub fn parse(text: Str) -> Pattern {
  var pieces = List<Piece>(), rest = text.trim_start()
  while not rest.is_empty() {
    (piece, after) = read_piece(rest)
    pieces.push(piece)
    rest = after
  }

  date_count = pieces.count(piece => piece is :field(:date | :shortdate))
  if date_count == 0 { fail Fault.no_date }
  if date_count > 1 { fail Fault.two_dates }
  if pieces.count(piece => piece is :field(:time)) > 1 { fail Fault.two_times }
  if pieces.count(piece => piece is :field(:author | :initials)) > 1 { fail Fault.two_authors }
  Pattern { text, pieces }
}

pub fn Pattern.is_signed(self) -> Bool {
  @pieces.any(piece => piece is :field(:author | :initials))
}

fn Pattern.ends_with_author(self) -> Bool {
  @pieces.last_where(piece => piece is not :space) is some(:field(:author))
}

pub fn Pattern.is_only_when(self) -> Bool {
  @pieces.all(piece => piece is :space | :field(:date | :shortdate | :time))
}

fn skip_literal(text: Str, literal: Str) -> Str? {
  var size: Size = 0
  for wanted in literal.chars {
    (found, width) = try text.bytes.decode_char(size)
    if unicode.fold_char(found) != unicode.fold_char(wanted) { return none }
    size += width
  }

  text[size..]
}

// The sizes that the initials at the start of a text could have.
fn initials_sizes(text: Str) -> List<Size> {
  var sizes = List<Size>(), size: Size = 0
  for count in 1..=3 {
    (letter, width) = text.bytes.decode_char(size) else break
    if not unicode.is_upper(letter) { break }
    size += width
    if count > 1 { sizes.push(size) }
    if text.get(size) == '.' {
      size += 1
      if count > 1 { sizes.push(size) }
    }
  }

  sizes
}

// A full stop may end "J." or "Mrs.", but after a longer word it ends a sentence.
fn is_name_word(word: Str) -> Bool {
  if endings.is_lead_in(word) { return false }
  stem = word.strip_suffix(".") else return word.get(word.size - 1) is not some('-' | '_' | '@')
  1 <= unicode.split_suffix_where(stem, c => c != '.').1.char_count() <= 3
}

// The sizes that the author at the start of a text could have, from the shortest. A name may hold
// punctuation, so only the rest of the pattern shows where it ends in "Lee-Brown-02/03/2026".
fn author_sizes(text: Str) -> List<Size> {
  is_login = text.bytes.decode_char(0) is some((first, _)) and unicode.is_lower(first)
  var sizes = List<Size>(), rest = text
  for _ in 0..stamps.max_name_words {
    if not is_login and not starts_with_capital(rest) { break }
    (word, after) = stamps.split_name_word(rest)
    for size in 1..=word.size {
      if word.is_boundary(size)
          and not words.is_mid_word(word, size)
          and is_name_word(word[..size]) {
        sizes.push(text.size - rest.size + size)
      }
    }

    if is_login or not is_name_word(word) { break }
    rest = skip_spaces(after)
  }

  sizes
}

// What the first few pieces of a pattern have matched, up to the offset `end`.
type Progress {
  end: Size,
  date: Date? = none,
  date_start: Size = 0,
  time: TimeOfDay? = none,
  author_start: Size = 0,
  author_end: Size = 0,
}

// A text to look for stamps in. `opened` is when its job did, which gives short dates their year.
pub data Subject { text: Str, order: DateOrder, opened: Date? }

fn Subject.read_date(self, field: Field, rest: Str) -> (Date, Str)? {
  if field == :date { return dates.read_date(rest, @order) }
  (short, after) = try dates.read_short_date(rest, @order)
  (try short.in_job(try @opened), after)
}

// Each way in which one more piece can match.
fn Subject.advance(self, piece: Piece, so_far: Progress) -> List<Progress> {
  (start, rest) = (so_far.end, @text[so_far.end..])
  match piece {
    :space => {
      after = skip_spaces(rest)
      if after.size == rest.size and not rest.is_empty() { return [] }
      [Progress { ..so_far, end: @text.size - after.size }]
    }
    :literal(literal) => {
      after = skip_literal(rest, literal) else return []
      [Progress { ..so_far, end: @text.size - after.size }]
    }
    :field(:time) => dates.time_readings(rest)
      .map(((clock, after)) => Progress { ..so_far, end: @text.size - after.size, time: clock })
    :field(field) if field is :date | :shortdate => {
      (date, after) = @read_date(field, rest) else return []
      [Progress { ..so_far, end: @text.size - after.size, date, date_start: start }]
    }
    :field(field) => (if field == :author { author_sizes(rest) } else { initials_sizes(rest) }).map(
      size => Progress {
        ..so_far,
        end: start + size,
        author_start: start,
        author_end: start + size,
      }
    )
  }
}

fn Pattern.stamp(self, text: Str, found: Progress) -> Stamp {
  Stamp {
    when: When { date: found.date else panic("a pattern has a date"), time: found.time },
    author: text[found.author_start..found.author_end],
    form: if @is_signed() { :signed } else { :separated },
    may_be_heading: false,
    has_colon: false,
    lacks_year: @pieces.has(:field(:shortdate)),
    date_start: found.date_start,
    when_size: found.end,
    size: found.end,
  }
}

// The longest of some stamps, and then the first.
pub fn longest(found: [Stamp]) -> Stamp? {
  claim (result is none) == found.is_empty()
  claim if result is some(stamp) {
    found.has(stamp) and found.all(other => other.size <= stamp.size)
  }

  found.min_by(stamp => -stamp.size)
}

// Each way to match at `start`, whatever follows.
pub fn Pattern.matches(self, subject: Subject, start: Size) -> List<Stamp> {
  var ways = subject.advance(@pieces[0], Progress { end: start })
  for piece in @pieces[1..] {
    if ways.is_empty() { return [] }
    ways = ways.flat_map(way => subject.advance(piece, way))
  }

  text = subject.text
  ways.filter(way => not words.is_mid_word(text, way.end)).map(way => @stamp(text, way))
}

// Each way to read a stamp at `start`, wherever it's wrapped and whatever follows an author.
// `below` is any text that comes after the subject's.
pub fn Pattern.readings(self, subject: Subject, start: Size, below: Str = "") -> List<Stamp> {
  found = @matches(subject, start)
  if not @is_only_when() { return found }

  // The "AM" of "14/03/2026 10:00 AM suits her" isn't the capital that a note starts with.
  stamp = longest(found) else return []
  rest = skip_spaces(subject.text[stamp.size..])
  if starts_with_capital(if rest.is_empty() { skip_spaces(below) } else { rest }) {
    [stamp]
  } else {
    []
  }
}

// Reads the stamp at `start` in a line, which comes without its line break.
pub fn Pattern.read(self, line: Subject, start: Size, below: Str) -> Stamp? {
  longest(
    @readings(line, start, below)
      .filter(stamp => not @ends_with_author() or skip_spaces(line.text[stamp.size..]).is_empty())
  )
}

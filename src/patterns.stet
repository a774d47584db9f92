// The user's own description of a stamp, such as "{author} ({date} {time}):".

type Field = date | shortdate | time | initials | author
type Piece = field(Field) | space | literal(Text)

pub type Pattern { pub readonly text: Text, pieces: List<Piece> }

pub type Fault =
  | unpaired_brace
  | unknown_field(Text)
  | no_date
  | two_dates
  | two_times
  | two_authors

pub fn Fault.message(self) -> Text {
  match self {
    :unpaired_brace => "it has an unpaired brace"
    :unknown_field(name) => "\{{name}} is an unknown field; the fields are {Field.all.map(field => field.name).join(", ")}"
    :no_date => "it has no date, and needs a \{date} or a \{shortdate}"
    :two_dates => "it has more than one date"
    :two_times => "it has more than one time"
    :two_authors => "it has more than one author or initials field"
  }
}

const braces = ascii_set("\{}")
const ends_of_literals = ascii_set("\{} ")

fn read_piece(text: Str) -> (Piece, Str) {
  if text.starts_with(" ") { return (:space, text.trim_start()) }
  if text.starts_with("}") { fail Fault.unpaired_brace }
  inside = text.strip_prefix("\{") else {
    size = text.find_in(ends_of_literals) else text.size
    return (:literal(text[..size]), text[size..])
  }

  size = inside.find_in(braces) else fail Fault.unpaired_brace
  if inside[size] != '}' { fail Fault.unpaired_brace }
  name = inside[..size]
  (:field(Field.from_name(name) else fail Fault.unknown_field(name)), inside[size + 1..])
}

pub fn parse(text: Str) -> Pattern {
  var pieces = List<Piece>(), rest = text.trim_start()
  while not rest.is_empty() {
    (piece, after) = read_piece(rest)
    pieces.push(piece)
    rest = after
  }

  date_count = pieces.count(piece => piece is :field(:date | :shortdate))
  if date_count == 0 { fail Fault.no_date }
  if date_count > 1 { fail Fault.two_dates }
  if pieces.count(piece => piece is :field(:time)) > 1 { fail Fault.two_times }
  if pieces.count(piece => piece is :field(:author | :initials)) > 1 { fail Fault.two_authors }
  Pattern { text, pieces }
}

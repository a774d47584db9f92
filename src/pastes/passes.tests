import ../notes
import ../samples

// Lines from so few words are often pastes of one another: whole, cut short, edited or run
// together.
table Piece | text: Str {
  older     | "\n10/03/2026 JS: rang"
  newer     | "\n15/03/2026 AB: rang"
  timed     | "\n15/03/2026 09:00 AB:"
  mid_line  | " 15/03/2026 AB: rang"
  on        | " on"
  phrase    | " no access"
  stop      | "."
  beneath   | "\nnot"
}

fn expect_no_lost_line(pieces: [Piece]) {
  cell = pieces.map(piece => piece.text).join("")
  parts = notes.unpack(cell, samples.usual(), samples.settings().phrases)
  for at in 1..cell.size {
    if not cell[at - 1..].starts_with("\n1") { continue }
    expect parts.any(part => match part.kind {
      :stamped(_, start) => start == at
      :pasted(_) => part.spans.any(span => span.start <= at < span.end)
      :undated => false
    })
  }
}

test "a line with a date, initials and a colon begins an entry or a copy" (pieces: List<Piece>) {
  expect_no_lost_line(pieces)
}

test "a signed line isn't lost for seeming to be a paste, of a note that's really a copy" {
  expect_no_lost_line([
    :older,
    :on,
    :timed,
    :on,
    :timed,
    :beneath,
    :phrase,
    :timed,
    :beneath,
    :beneath,
    :timed,
    :on,
    :on,
    :newer,
    :older,
    :phrase,
    :newer,
    :newer,
    :timed,
    :on,
    :mid_line,
    :timed,
    :beneath,
  ])
}

test "a line isn't lost for seeming to repeat the entry that it would be in" {
  expect_no_lost_line([:newer, :timed, :newer, :timed, :mid_line, :mid_line])
  expect_no_lost_line([
    :newer,
    :timed,
    :newer,
    :newer,
    :timed,
    :mid_line,
    :phrase,
    :timed,
    :mid_line,
    :timed,
  ])
}

import ../notes
import ../outcomes { events }
import ../samples { unsigned }

// Lines from so few words are often pastes of one another: whole, cut short, edited or run
// together.
table Piece | text: Str {
  older     | "\n10/03/2026 JS: rang"
  newer     | "\n15/03/2026 AB: rang"
  timed     | "\n15/03/2026 09:00 AB:"
  mid_line  | " 15/03/2026 AB: rang"
  on        | " on"
  phrase    | " no access"
  stop      | "."
  beneath   | "\nnot"
}

fn expect_no_lost_line(pieces: [Piece]) {
  cell = pieces.map(piece => piece.text).join("")
  parts = notes.unpack(cell, samples.usual(), samples.settings().phrases)
  for at in 1..cell.size {
    if not cell[at - 1..].starts_with("\n1") { continue }
    expect parts.any(part => match part.kind {
      :stamped(_, start) => start == at
      :pasted(_) => part.spans.any(span => span.start <= at < span.end)
      :undated => false
    })
  }
}

test "a line with a date, initials and a colon begins an entry or a copy" (pieces: List<Piece>) {
  expect_no_lost_line(pieces)
}

test "a signed line isn't lost for seeming to be a paste, of a note that's really a copy" {
  expect_no_lost_line([
    :older,
    :on,
    :timed,
    :on,
    :timed,
    :beneath,
    :phrase,
    :timed,
    :beneath,
    :beneath,
    :timed,
    :on,
    :on,
    :newer,
    :older,
    :phrase,
    :newer,
    :newer,
    :timed,
    :on,
    :mid_line,
    :timed,
    :beneath,
  ])
}

test "a line isn't lost for seeming to repeat the entry that it would be in" {
  expect_no_lost_line([:newer, :timed, :newer, :timed, :mid_line, :mid_line])
  expect_no_lost_line([
    :newer,
    :timed,
    :newer,
    :newer,
    :timed,
    :mid_line,
    :phrase,
    :timed,
    :mid_line,
    :timed,
  ])
}

const passed_on = "02/03/2026 - awaiting parts, passed on"
const passed_on_entry = "2 : awaiting parts, passed on (awaiting parts)"

fn unsigned_entries(lines: [Str]) -> List<Text> {
  events([unsigned], lines).filter(event => not event.starts_with("copy"))
}

test "beneath a whole copy that ends in a word such as on, an unsigned match starts an entry" {
  paste = each(passed_on, "2 Mar 2026 - Awaiting parts,\n  passed\non")
  (before, own) = each(("\n", ""), (" about ", " about"), (", see\n", ", see"))
  (host, beneath) = ("05/03/2026 - rang{before}{paste}", "09/03/2026 - no access")
  expect unsigned_entries([passed_on, "", host, beneath])
    == [passed_on_entry, "5 : rang{own}", "9 : no access (no access)"]
  expect unsigned_entries([host, "04/03/2026 - no access", passed_on])
    == [passed_on_entry, "4 : no access (no access)", "5 : rang{own}"]
}

test "an unsigned match beneath a whole copy may be that copy's own original" {
  expect events([unsigned], ["09/03/2026 - rang{each("\n", " ")}{passed_on}", passed_on])
    == [passed_on_entry, "9 : rang", "copy of 1: {passed_on}"]
}

test "an unsigned match beneath a whole copy may be the original of a copy above another match" {
  (second, again) = ("05/03/2026 - no access, wrote to", "5 Mar 2026 - no access, wrote to")
  lines = [passed_on, "", "03/03/2026 - rang", passed_on, second, "", "07/03/2026 - rang", again]
  expect unsigned_entries(lines + ["09/03/2026 - job done"])[2..]
    == ["5 : no access, wrote to (no access)", "7 : rang", "9 : job done (job done)"]
}

test "an unsigned match stays in the sentence beneath an original, or beneath new words after a copy" {
  mention = "14/03/2026 - no access"
  note = "{passed_on}\n{mention}"
  entry = "2 : awaiting parts, passed on {mention} (no access)"
  expect unsigned_entries([note, "09/03/2026 - rang", each(note, passed_on)]) == [entry, "9 : rang"]
  expect unsigned_entries(["09/03/2026 - rang", note, note]) == [entry, "9 : rang"]
  expect unsigned_entries(["09/03/2026 - rang", passed_on, "due on", mention, passed_on])
    == [passed_on_entry, "9 : rang due on {mention} (no access)"]
}

test "an unsigned match stays in the sentence beneath a paste that's shorter than its original" {
  lines = ["{passed_on} again", "05/03/2026 - rang", passed_on, "09/03/2026 - no access"]
  expect unsigned_entries(lines)[1..] == ["5 : rang 09/03/2026 - no access (no access)"]
}

test "a whole copy stays a copy, even if the unsigned entry beneath it is out of date order" {
  lines = ["05/03/2026 - rang", passed_on, "09/03/2026 - no access", passed_on]
  expect events([unsigned], lines)
    == [passed_on_entry, "5 : rang", "copy of 1: {passed_on}", "9 : no access (no access)"]
}

test "a paste is still a copy beneath a whole copy that ends in a word such as on" {
  second = "05/03/2026 - no access"
  lines = [passed_on, "", second, "09/03/2026 - rang", passed_on, second]
  expect events([unsigned], lines)[2..]
    == ["9 : rang", "copy of 1: {passed_on}", "copy of 2: {second}"]
}

// It's as the cell would be if the first two notes had the dates beneath them in their sentences.
test "whole pastes can read as the originals of shorter ones, if the cell could have grown from them" {
  (second, third) = ("03/03/2026 - rang, passed on", "04/03/2026 - wrote, passed on")
  top = [
    "07/03/2026 - rang",
    second,
    "06/03/2026 - paid.",
    passed_on,
    "05/03/2026 - no access.",
    "",
  ]
  expect unsigned_entries(top + [third, second, passed_on, second, passed_on, passed_on]) == [
    "2 : awaiting parts, passed on 05/03/2026 - no access. (no access)",
    "3 : rang, passed on 06/03/2026 - paid.",
    "4 : wrote, passed on",
    "7 : rang",
  ]
}

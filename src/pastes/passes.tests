import time
import ../history
import ../notes
import ../outcomes { events, reading }
import ../phrases { Status }
import ../samples { job, unsigned }

// Lines from so few words are often pastes of one another: whole, cut short, edited or run
// together.
table Piece | text: Str {
  older     | "\n10/03/2026 JS: rang"
  newer     | "\n15/03/2026 AB: rang"
  timed     | "\n15/03/2026 09:00 AB:"
  mid_line  | " 15/03/2026 AB: rang"
  on        | " on"
  phrase    | " no access"
  stop      | "."
  beneath   | "\nnot"
}

fn expect_no_lost_line(pieces: [Piece]) {
  cell = pieces.map(piece => piece.text).join("")
  parts = notes.unpack(cell, samples.usual(), samples.settings().phrases)
  for at in 1..cell.size {
    if not cell[at - 1..].starts_with("\n1") { continue }
    expect parts.any(part => match part.kind {
      :stamped(_, start) => start == at
      :pasted(_) => part.spans.any(span => span.start <= at < span.end)
      :undated => false
    })
  }
}

test "a line with a date, initials and a colon begins an entry or a copy" (pieces: List<Piece>) {
  expect_no_lost_line(pieces)
}

test "a signed line isn't lost for seeming to be a paste, of a note that's really a copy" {
  expect_no_lost_line([
    :older,
    :on,
    :timed,
    :on,
    :timed,
    :beneath,
    :phrase,
    :timed,
    :beneath,
    :beneath,
    :timed,
    :on,
    :on,
    :newer,
    :older,
    :phrase,
    :newer,
    :newer,
    :timed,
    :on,
    :mid_line,
    :timed,
    :beneath,
  ])
}

test "a line isn't lost for seeming to repeat the entry that it would be in" {
  expect_no_lost_line([:newer, :timed, :newer, :timed, :mid_line, :mid_line])
  expect_no_lost_line([
    :newer,
    :timed,
    :newer,
    :newer,
    :timed,
    :mid_line,
    :phrase,
    :timed,
    :mid_line,
    :timed,
  ])
}

const passed_on = "02/03/2026 - awaiting parts, passed on"
const passed_on_entry = "2 : awaiting parts, passed on (awaiting parts)"

fn unsigned_entries(lines: [Str]) -> List<Text> {
  events([unsigned], lines).filter(event => not event.starts_with("copy"))
}

test "beneath a whole copy that ends in a word such as on, an unsigned match starts an entry" {
  paste = each(passed_on, "2 Mar 2026 - Awaiting parts,\n  passed\non")
  (before, own) = each(("\n", ""), (" about ", " about"), (", see\n", ", see"))
  (host, beneath) = ("05/03/2026 - rang{before}{paste}", "09/03/2026 - no access")
  expect unsigned_entries([passed_on, "", host, beneath])
    == [passed_on_entry, "5 : rang{own}", "9 : no access (no access)"]
  expect unsigned_entries([host, "04/03/2026 - no access", passed_on])
    == [passed_on_entry, "4 : no access (no access)", "5 : rang{own}"]
}

test "an unsigned match beneath a whole copy may be that copy's own original" {
  expect events([unsigned], ["09/03/2026 - rang{each("\n", " ")}{passed_on}", passed_on])
    == [passed_on_entry, "9 : rang", "copy of 1: {passed_on}"]
}

test "an unsigned match beneath a whole copy may be the original of a copy above another match" {
  (second, again) = ("05/03/2026 - no access, wrote to", "5 Mar 2026 - no access, wrote to")
  lines = [passed_on, "", "03/03/2026 - rang", passed_on, second, "", "07/03/2026 - rang", again]
  expect unsigned_entries(lines + ["09/03/2026 - job done"])[2..]
    == ["5 : no access, wrote to (no access)", "7 : rang", "9 : job done (job done)"]
}

test "an unsigned match stays in the sentence beneath an original, or beneath new words after a copy" {
  mention = "14/03/2026 - no access"
  note = "{passed_on}\n{mention}"
  entry = "2 : awaiting parts, passed on {mention} (no access)"
  expect unsigned_entries([note, "09/03/2026 - rang", each(note, passed_on)]) == [entry, "9 : rang"]
  expect unsigned_entries(["09/03/2026 - rang", note, note]) == [entry, "9 : rang"]
  expect unsigned_entries(["09/03/2026 - rang", passed_on, "due on", mention, passed_on])
    == [passed_on_entry, "9 : rang due on {mention} (no access)"]
}

test "an unsigned match stays in the sentence beneath a paste that's shorter than its original" {
  lines = ["{passed_on} again", "05/03/2026 - rang", passed_on, "09/03/2026 - no access"]
  expect unsigned_entries(lines)[1..] == ["5 : rang 09/03/2026 - no access (no access)"]
}

test "a whole copy stays a copy, even if the unsigned entry beneath it is out of date order" {
  lines = ["05/03/2026 - rang", passed_on, "09/03/2026 - no access", passed_on]
  expect events([unsigned], lines)
    == [passed_on_entry, "5 : rang", "copy of 1: {passed_on}", "9 : no access (no access)"]
}

test "a paste is still a copy beneath a whole copy that ends in a word such as on" {
  second = "05/03/2026 - no access"
  lines = [passed_on, "", second, "09/03/2026 - rang", passed_on, second]
  expect events([unsigned], lines)[2..]
    == ["9 : rang", "copy of 1: {passed_on}", "copy of 2: {second}"]
}

// It's as the cell would be if the first two notes had the dates beneath them in their sentences.
test "whole pastes can read as the originals of shorter ones, if the cell could have grown from them" {
  (second, third) = ("03/03/2026 - rang, passed on", "04/03/2026 - wrote, passed on")
  top = [
    "07/03/2026 - rang",
    second,
    "06/03/2026 - paid.",
    passed_on,
    "05/03/2026 - no access.",
    "",
  ]
  expect unsigned_entries(top + [third, second, passed_on, second, passed_on, passed_on]) == [
    "2 : awaiting parts, passed on 05/03/2026 - no access. (no access)",
    "3 : rang, passed on 06/03/2026 - paid.",
    "4 : wrote, passed on",
    "7 : rang",
  ]
}

table Dating  | text: Str {
  slashed     | "@/03/2026"
  dotted      | "@.03.26"
  dotted_long | "@.03.2026"
  year_first  | "2026-03-@"
  named       | "@ Mar 2026"
}

fn bare_stamp(dating: Dating, day: Int, has_time: Bool) -> Text {
  dating.text.replace("@", day.zero_pad(2)) + if has_time { " 09:{day.zero_pad(2)}" } else { "" }
}

fn bare_patterns(has_times: Bool) -> List<Text> {
  each([], [if has_times { `{date} {time}` } else { `{date}` }], [`{date}`, `{date} {time}`])
}

// A note whose stamp has no author or punctuation. It may begin with a paste of an earlier one.
data Bare { status: Status?, source: u8?, is_quoted: Bool, writes_beneath: Bool }
type BareNotes = List<Bare> where it.size <= 6

test "a paste straight after a stamp changes no entry, however bare the stamp is" (
  written: BareNotes,
  dating: Dating,
  has_times: Bool,
  grows_upward: Bool,
) {
  var lines = List<Text>()
  for index, note in written {
    said = "Visit {index}, {note.status.map(status => samples.phrase_for(status)) else "chased"}."
    paste = if index > 0 and note.source is some(source) {
      pasted = lines[source % index]
      "{if note.is_quoted { "> " } else { "" }}{pasted}{if note.writes_beneath { "\n" } else { " " }}"
    } else {
      ""
    }

    lines.push("{bare_stamp(dating, index + 2, has_times)} {paste}{said}")
  }

  expected = List.filled_by(written.size, index => (some(index + 2), written[index].status))
  expect reading(if grows_upward { lines.reversed() } else { lines }, bare_patterns(has_times))
    == (expected, [])
}

test "with a pattern, the paste may be on the line beneath its stamp" {
  (pattern, first, stamp) = each(
    (`{date} {time}`, "02/03/2026 09:00\nAwaiting parts.", "20/03/2026 11:00"),
    (`{shortdate}`, "02/03 Awaiting parts.", "20/03"),
  )
  paste = each(first, "> {first.replace("\n", "\n> ")}", "> Awaiting parts.")
  expect reading([first, stamp, paste, "No access."], [pattern]).0
    == [(some(2), some(Status.contractor)), (some(20), some(Status.tenant))]
}

test "a date that runs into another is a stamp only if that one starts a paste" {
  rest = each(
    "02/03/2026 09:00 Quote received.",
    "02/03/2026 09:00 No access.",
    "02/03/2026 09:30 Quote sent. No access.",
    "21/03/2026 09:00 No access.",
    "> Quote sent. No access.",
  )
  lines: List<Text> = ["02/03/2026 09:00 Quote sent.", "20/03/2026 11:00 {rest}"]
  expect reading(lines, bare_patterns(true)).0.size == 1
}

test "a time with full stops is still a time, where it starts no paste" {
  story = history.of(job(["09.03.26 02.03.26 No access."]), samples.settings())
  expect story.events[0].stamp()?.when.time == time.TimeOfDay.of(2, 3, 26)
}

test "a date with full stops isn't a time, where it starts a paste of a paste" {
  lines: List<Text> = [
    "02.03.26 Rang.",
    "05.03.26 02.03.26 Rang. No access.",
    "09.03.26 05.03.26 02.03.26 Rang. No access. Chased.",
  ]
  expect reading(lines, bare_patterns(false))
    == ([(some(2), none), (some(5), some(Status.tenant)), (some(9), none)], [])
}

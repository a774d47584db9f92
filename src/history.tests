import ./doubts
import ./outcomes { after_end, cut_short, entries_of, may_be_mention, may_be_stamp, outcome }
import ./samples { job }
import ./staff

const parts = "03/03/2026 JS: awaiting parts"
const done = "10/03/2026 JS: job done"

expect outcome(job([])) == "office 0/30/0"
expect outcome(job(["awaiting parts"])) == "office 0/30/0 no stamp covers this text"
expect outcome(job([parts, "10/03/2026 JS: chased"])) == "contractor 0/2/28"
expect outcome(job([parts, "10/03/2026 No Access - left card"])) == "tenant 21/2/7 {may_be_mention}"

test "the notes stand in for dates that the export leaves blank" {
  expect outcome(job([parts, done, "12/03/2026 AB: job done, paid"], opened: ""))
    == "closed 2026-03-10 0/0/7 {after_end}"
  expect outcome(job([parts, done], closed: "15/03/2026")) == "closed 2026-03-15 0/7/7"
  expect outcome(job([parts, done, "12/03/2026 AB: leaks again, no access"])) == "tenant 19/4/7"
}

test "a job whose dates make no sense isn't counted" {
  expect outcome(job([parts], opened: "soon")) == "not counted: its opening date can't be read"
  expect outcome(job([parts], closed: "31/02/2026"))
    == "not counted: its closing date can't be read"
  expect outcome(job([], opened: " "))
    == "not counted: it has no opening date, and no stamped entry"
  expect outcome(job([], closed: "28/02/2026")) == "not counted: it closed before it opened"
  expect outcome(job([], opened: "01/04/2026")) == "not counted: it opened after the --as-of date"
}

test "a paste that stops short inside a sentence doesn't bring its phrase back" {
  cell = [
    "02/03/2026 JS: Boiler dead. Awaiting parts. Acme told.",
    "05/03/2026 AB: no access",
    "08/03/2026 CD: as noted 02/03/2026 JS: Boiler dead. Awaiting parts. Will chase",
  ]
  expect outcome(job(cell)) == "tenant 26/1/3 {cut_short}"
}

test "an unsigned paste that stops after a phrase of one word doesn't bring that phrase back" {
  var settings = samples.settings()
  settings.phrases.add(Phrase { text: "booked", status: :contractor })
  cell = ["02/03/2026 - booked for Friday.", "08/03/2026 - re 02/03/2026 - booked so will chase"]
  expect of(job(cell), settings).events.map(event => event.phrase?.status)
    == [some(Status.contractor), none, none]
}

fn expect_true_history(script: staff.Script, is_patterned: Bool = false) {
  (sample, written) = staff.write(script, is_patterned)
  settings = samples.stamped(if is_patterned { staff.patterns_for(script) } else { [] })
  history = of(sample, Settings { ..settings, as_of: samples.march(script.as_of) })
  entries = history.events.filter(event => event.part.kind is not :pasted(_))
  expect entries.map(event => (event.stamp()?.when.date, event.note, event.phrase?.status))
    == written.map(note => (some(note.date), note.words, note.status))

  truth = staff.truth(script, written) else {
    expect history.days is :not_counted(_)
    return
  }

  :counted(open) = history.days else panic("the job's dates are sound")
  expect (open.opened, open.ended, open.is_closed)
    == (samples.march(truth.opened), samples.march(truth.ended), truth.is_closed)
  expect open.account.totals == waiting.Totals {
    tenant: truth.waits.count(party => party == :tenant),
    office: truth.waits.count(party => party == :office),
    contractor: truth.waits.count(party => party == :contractor),
  }
}

test "a job's history is what the staff wrote, whatever they paste and whichever end they write at" (
  script: staff.Script,
) {
  expect_true_history(script)
  expect_true_history(staff.Script { ..script, opened: 1, closed: none, as_of: 31 })
}

test "a job's history is what the staff wrote, in long and busy cells" (seed: u64) {
  expect_true_history(staff.even_script(seed))
}

test "a job's history is what the staff wrote, where patterns say what a stamp is" (
  script: staff.Script,
  seed: u64,
) {
  expect_true_history(script, is_patterned: true)
  expect_true_history(staff.even_script(seed), is_patterned: true)
}

test "a pasted note neither closes a job nor opens it again" {
  paste = each("\n", "\n> ", " see ")
  reopened = "12/03/2026 AB: no access"
  expect outcome(job([parts, done, "15/03/2026 CD: paid{paste}{parts}"]))
    == "closed 2026-03-10 0/2/7 {after_end}"
  expect outcome(job([done, reopened, "15/03/2026 CD: rang{paste}{done}"])) == "tenant 19/11/0"
}

test "a note at 2:30 p.m. comes after one at 9:30 a.m." {
  cell = ["05/03/2026 9:30 a.m. AB: no access", "05/03/2026 2:30 p.m. AB: awaiting parts"]
  expect outcome(job(cell)) == "contractor 0/4/26"
}

test "a time isn't taken for the year that a date lacks" {
  yearless = each("5 Mar 0930 AB: chased", "5 Mar 11AM AB: chased")
  expect outcome(job([parts, yearless], opened: "")) == "contractor 0/0/28 {may_be_stamp}"
}

test "pastes that are run together on one line are all copies" {
  access = "03/03/2026 AB: no access"
  expect outcome(job([parts, access, "09/03/2026 CD: history", "{parts} {access}"]))
    == "tenant 28/2/0"
}

test "a paste that's introduced as in an email, with a comma, is a copy" {
  cell = [
    parts,
    "05/03/2026 AB: no access",
    "09/03/2026 CD: chased",
    "On 03/03/2026, JS wrote:",
    "awaiting parts",
  ]
  expect outcome(job(cell)) == "tenant 26/2/2"
}

// An unsigned note that may paste an earlier one's own words, or all that it added.
data Unsigned {
  status: Status,
  ends_in_on: Bool,
  has_date: Bool,
  source: u8?,
  pastes_all: Bool,
  in_sentence: Bool,
}

type UnsignedNotes = List<Unsigned> where it.size <= 7

// Staff leave a blank line beneath their own "on", but can't be expected to beneath a paste's.
fn unsigned_cell(written: [Unsigned], grows_upward: Bool, is_year_first: Bool) -> List<Text> {
  var own = List<Text>(), additions = List<Text>(), lines = List<Text>()
  for index, note in written {
    mention = if note.has_date { ", due on\n2{index}/04/2026 - Acme say" } else { "" }
    ending = if note.ends_in_on { ", passed on" } else { "." }
    date = if is_year_first { "{samples.march(index + 2)}" } else { "{index + 2}/03/2026" }
    own.push("{date} - {samples.phrase_for(note.status)}{mention}{ending}")
    if index > 0 and note.source is some(source) {
      paste = if note.pastes_all { additions[source % index] } else { own[source % index] }
      additions.push("{own[index]}{if note.in_sentence { " " } else { "\n" }}{paste}")
      lines.push(additions[index])
    } else {
      additions.push(own[index])
      lines.push("{own[index]}\n")
    }
  }

  if grows_upward { lines.reversed() } else { lines }
}

// A long run, such as `stet test --for 5m`, can fail this on a known cell that has two readings: a
// newest-first one in which whole pastes pass for the originals of shorter ones. The test "whole
// pastes can read as the originals of shorter ones" has that cell, and fixes how it's read. Any
// other failure is a bug. A failing input is saved and tried first, until you run with `--fresh`.
test "with a pattern, a whole paste neither hides an unsigned note nor adds one" (
  written: UnsignedNotes,
  grows_upward: Bool,
  is_year_first: Bool,
) {
  cell = unsigned_cell(written, grows_upward, is_year_first)
  entries = entries_of(job(cell), samples.stamped([`{date} -`]))
  expect entries.map(event => event.phrase?.status) == written.map(note => some(note.status))
  for index, entry in entries { expect entry.stamp()?.when.date == samples.march(index + 2) }
}

test "a paste isn't cut by the one before it, whose original pasted another note with its stamp" {
  (pattern, stamp) = each(("", "02/03/2026 JS:"), (`{initials} {date}:`, "JS 02/03/2026:"))
  (first, second) = ("{stamp} tenant rang, passed on", "{stamp} tenant told, awaiting parts, see")
  lines = [
    "{first}.",
    "{second} {first}",
    "{stamp.replace("02", "05")} no access.",
    "{stamp.replace("02", "09")} chased {second} {second}",
  ]
  story = of(job(lines), samples.stamped(if pattern.is_empty() { [] } else { [pattern] }))
  expect story.events.filter_map(event => event.phrase?.status)
    == [Status.contractor, Status.tenant]
}

table Dating  | text: Str {
  slashed     | "@/03/2026"
  dotted      | "@.03.26"
  dotted_long | "@.03.2026"
  year_first  | "2026-03-@"
  named       | "@ Mar 2026"
}

fn bare_stamp(dating: Dating, day: Int, has_time: Bool) -> Text {
  dating.text.replace("@", day.zero_pad(2)) + if has_time { " 09:{day.zero_pad(2)}" } else { "" }
}

fn bare_patterns(has_times: Bool) -> List<Text> {
  each([], [if has_times { `{date} {time}` } else { `{date}` }], [`{date}`, `{date} {time}`])
}

// The day and the phrase of each entry, and then any checks on how they were read.
fn reading(lines: [Text], patterns: [Text]) -> (List<(Int?, Status?)>, List<doubts.Doubt>) {
  (story, found) = outcomes.examined(job(lines), samples.stamped(patterns))
  entries = story.events.filter(event => event.part.kind is not :pasted(_))
  (
    entries.map(
      event => (event.stamp().map(stamp => Int(stamp.when.date.day)), event.phrase?.status)
    ),
    found.flat_map(each => each).filter(doubt => doubt != :after_end),
  )
}

// A note whose stamp has no author or punctuation. It may begin with a paste of an earlier one.
data Bare { status: Status?, source: u8?, is_quoted: Bool, writes_beneath: Bool }
type BareNotes = List<Bare> where it.size <= 6

test "a paste straight after a stamp changes no entry, however bare the stamp is" (
  written: BareNotes,
  dating: Dating,
  has_times: Bool,
  grows_upward: Bool,
) {
  var lines = List<Text>()
  for index, note in written {
    said = "Visit {index}, {note.status.map(status => samples.phrase_for(status)) else "chased"}."
    paste = if index > 0 and note.source is some(source) {
      pasted = lines[source % index]
      "{if note.is_quoted { "> " } else { "" }}{pasted}{if note.writes_beneath { "\n" } else { " " }}"
    } else {
      ""
    }

    lines.push("{bare_stamp(dating, index + 2, has_times)} {paste}{said}")
  }

  expected = List.filled_by(written.size, index => (some(index + 2), written[index].status))
  expect reading(if grows_upward { lines.reversed() } else { lines }, bare_patterns(has_times))
    == (expected, [])
}

test "with a pattern, the paste may be on the line beneath its stamp" {
  (pattern, first, stamp) = each(
    (`{date} {time}`, "02/03/2026 09:00\nAwaiting parts.", "20/03/2026 11:00"),
    (`{shortdate}`, "02/03 Awaiting parts.", "20/03"),
  )
  paste = each(first, "> {first.replace("\n", "\n> ")}", "> Awaiting parts.")
  expect reading([first, stamp, paste, "No access."], [pattern]).0
    == [(some(2), some(Status.contractor)), (some(20), some(Status.tenant))]
}

test "a date that runs into another is a stamp only if that one starts a paste" {
  rest = each(
    "02/03/2026 09:00 Quote received.",
    "02/03/2026 09:00 No access.",
    "02/03/2026 09:30 Quote sent. No access.",
    "21/03/2026 09:00 No access.",
    "> Quote sent. No access.",
  )
  lines: List<Text> = ["02/03/2026 09:00 Quote sent.", "20/03/2026 11:00 {rest}"]
  expect reading(lines, bare_patterns(true)).0.size == 1
}

test "a time with full stops is still a time, where it starts no paste" {
  story = of(job(["09.03.26 02.03.26 No access."]), samples.settings())
  expect story.events[0].stamp()?.when.time == time.TimeOfDay.of(2, 3, 26)
}

test "a date with full stops isn't a time, where it starts a paste of a paste" {
  lines: List<Text> = [
    "02.03.26 Rang.",
    "05.03.26 02.03.26 Rang. No access.",
    "09.03.26 05.03.26 02.03.26 Rang. No access. Chased.",
  ]
  expect reading(lines, bare_patterns(false))
    == ([(some(2), none), (some(5), some(Status.tenant)), (some(9), none)], [])
}

// How a paste is set into a note, after the note's first words unless it says otherwise.
type Setting = own_lines | quoted | after_stamp | in_sentence | beneath_see | on_one_line

table Manner | stamp: Str             | pattern: Str {
  initials   | "@/03/2026 JS: "       | `{date} {initials}:`
  name       | "@/03/2026 Jo Smith: " | `{date} {author}:`
  dash       | "@/03/2026 - "         | `{date} -`
  bare       | "@/03/2026 09:00 "     | `{date} {time}`
  own_line   | "@/03/2026 09:00\n"    | `{date} {time}`
}

// A note that may paste all of an earlier one, with whatever that had pasted.
data Nested {
  status: Status?,
  paste: (u8, Setting)?,
  says_status_first: Bool,
  goes_on_in_line: Bool,
}

type NestedNotes = List<Nested> where it.size <= 6

fn nested_cell(written: [Nested], manner: Manner, grows_upward: Bool) -> List<Text> {
  var notes = List<Text>()
  for index, note in written {
    stamp = manner.stamp.replace("@", (index + 2).zero_pad(2))
    said = "Visit {index}, {note.status.map(status => samples.phrase_for(status)) else "chased"}."
    some((source, setting)) = (if index > 0 { note.paste } else { none }) else {
      notes.push(stamp + said)
      continue
    }

    pasted = notes[source % index]
    first = if note.says_status_first { said[..] } else { "Rang {index} times." }
    head = match setting {
      :own_lines => "{first}\n{pasted}"
      :quoted => "{first}\n> {pasted.replace("\n", "\n> ")}"
      :after_stamp => pasted
      :in_sentence => "{first} Please see {pasted}"
      :beneath_see => "{first} Please see\n{pasted}"
      :on_one_line => "{first} Please see {pasted.replace("\n", " ")}"
    }

    // New words on the line of a paste that has its own lines make it an edited one.
    has_own_lines = setting is :own_lines | :quoted
      or (setting == :after_stamp and manner == :own_line)
      or (setting != :on_one_line and pasted.lines()[pasted.lines().size - 1].starts_with(">"))

    // The cell could have grown from the first note's line with more words on it. originals.tests
    // has that case.
    could_be_first = grows_upward and setting != :on_one_line and pasted.ends_with("\n{notes[0]}")
    gap = if note.goes_on_in_line and not has_own_lines and not could_be_first { " " } else { "\n" }
    is_said = note.says_status_first and setting != :after_stamp
    notes.push(stamp + head + if is_said { "" } else { gap + said })
  }

  if grows_upward { notes.reversed() } else { notes }
}

test "a whole paste changes no entry, whatever it holds and wherever it's put" (
  written: NestedNotes,
  manner: Manner,
  grows_upward: Bool,
) {
  expected = List.filled_by(written.size, index => (some(index + 2), written[index].status))
  patterns: List<Text> = each([], [manner.pattern])
  expect reading(nested_cell(written, manner, grows_upward), patterns).0 == expected
}

test "a paste isn't cut by the one before it, whose original pasted a note with a like stamp" {
  (older, newer, last) = each(
    ("02/03/2026 09:00", "02/03/2026 10:00", "09/03/2026 09:00"),
    ("2026-03-02", "2026-03-03", "2026-03-09"),
    ("Mar 2 2026", "Mar 3 2026", "Mar 9 2026"),
  )
  (first, second) = ("{older} JS: tenant rang", "{newer} JS: awaiting parts")
  lines = ["{first}.", "{second} {first}", "{last} AB: no access, see {second} {second}"]
  patterns: List<Text> = each([], [`{date} {initials}:`, `{date} {time} {initials}:`])
  expect reading(lines, patterns).0.filter_map(entry => entry.1)
    == [Status.contractor, Status.tenant]
}

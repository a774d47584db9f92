// Tests of the rule that pasting a note back in changes nothing, mostly on generated cells. How
// each kind of paste is recognized is tested beside the module that does it.
import ../history
import ../outcomes { after_end, cut_short, entries_of, outcome, reading }
import ../phrases { Phrase, Status }
import ../samples { job }

type Layout = own_lines | one_line | in_sentence | email | email_with_comma | quoted_email
type Source = Int where 0 <= it <= 2
type Sources = List<Source> where 1 <= it.size <= 4

data Original { when: Text, author: Text, words: Text }

fn Original.line(self) -> Text { "{@when} {@author}: {@words}" }

fn laid_out(layout: Layout, pasted: [Original]) -> Text {
  match layout {
    :own_lines => pasted.map(note => "\n{note.line()}").join("")
    :one_line => "\n" + pasted.map(note => note.line()).join(" ")
    :in_sentence => pasted.map(note => " {note.line()}").join("")
    :email => pasted.map(note => "\nOn {note.when} {note.author} wrote:\n{note.words}").join("")
    :email_with_comma =>
      pasted.map(note => "\nOn {note.when}, {note.author} wrote:\n{note.words}").join("")
    :quoted_email =>
      pasted.map(note => "\nOn {note.when}, {note.author} wrote:\n> {note.words}").join("")
  }
}

test "however unedited notes are pasted, they add no entry and no phrase" (
  layout: Layout,
  sources: Sources,
  has_times: Bool,
  grows_upward: Bool,
) {
  author = each("JS", "Jo Smith")
  said = ["awaiting parts", "no access", "quote received"]
  originals = List.filled_by(3, index => {
    clock = if has_times { " 1{index}:00" } else { "" }
    Original { when: "1{(index + 1) / 2}/03/2026{clock}", author, words: said[index] }
  })

  paste = laid_out(layout, sources.map(source => originals[source]))
  lines = originals.map(note => note.line()) + ["20/03/2026 CD: chased{paste}"]
  job = samples.job(if grows_upward { lines.reversed() } else { lines })
  expect entries_of(job).map(event => "{event.phrase?.text else "-"}").join(", ")
    == "{said.join(", ")}, -"
}

type LastWord = on | see | to | be | until | booked | her | today

test "whatever word comes before it, a paste adds no entry and no phrase" (
  before: LastWord,
  endings: [LastWord; 3],
  source: Source,
  layout: Layout,
  grows_upward: Bool,
) {
  said = ["awaiting parts", "no access", "quote received"]
  originals = List.filled_by(3, index => {
    Original { when: "1{index}/03/2026", author: "JS", words: "{said[index]}, {endings[index]}" }
  })

  // The note that pastes may be pasted in its turn, with words of its own after the first paste.
  host = "20/03/2026 CD: chased {before}{laid_out(layout, [originals[source]])}"
  is_in_sentence = layout == :own_lines and before is :on | :see | :to | :be | :until
  new_words = if is_in_sentence { ". Now job done" } else { "\nNow job done" }
  again = each("\n", " ") + host + if is_in_sentence { new_words } else { "" }
  lines = originals.map(note => note.line()) + [host + new_words, "25/03/2026 EF: paid, see{again}"]
  job = samples.job(if grows_upward { lines.reversed() } else { lines })
  expect entries_of(job).map(event => "{event.phrase?.text else "-"}").join(", ")
    == "{said.join(", ")}, job done, -"
}

// An unsigned note that may paste an earlier one's own words, or all that it added.
data Unsigned {
  status: Status,
  ends_in_on: Bool,
  has_date: Bool,
  source: u8?,
  pastes_all: Bool,
  in_sentence: Bool,
}

type UnsignedNotes = List<Unsigned> where it.size <= 7

// Staff leave a blank line beneath their own "on", but can't be expected to beneath a paste's.
fn unsigned_cell(written: [Unsigned], grows_upward: Bool, is_year_first: Bool) -> List<Text> {
  var own = List<Text>(), additions = List<Text>(), lines = List<Text>()
  for index, note in written {
    mention = if note.has_date { ", due on\n2{index}/04/2026 - Acme say" } else { "" }
    ending = if note.ends_in_on { ", passed on" } else { "." }
    date = if is_year_first { "{samples.march(index + 2)}" } else { "{index + 2}/03/2026" }
    own.push("{date} - {samples.phrase_for(note.status)}{mention}{ending}")
    if index > 0 and note.source is some(source) {
      paste = if note.pastes_all { additions[source % index] } else { own[source % index] }
      additions.push("{own[index]}{if note.in_sentence { " " } else { "\n" }}{paste}")
      lines.push(additions[index])
    } else {
      additions.push(own[index])
      lines.push("{own[index]}\n")
    }
  }

  if grows_upward { lines.reversed() } else { lines }
}

// A long run, such as `stet test --for 5m`, can fail this on a known cell that has two readings: a
// newest-first one in which whole pastes pass for the originals of shorter ones. In passes.tests,
// "whole pastes can read as the originals of shorter ones" has that cell, and fixes how it's read.
// Treat any other failure as a bug. A failing input is saved and tried first, unless you pass
// `--fresh`.
test "with a pattern, a whole paste neither hides an unsigned note nor adds one" (
  written: UnsignedNotes,
  grows_upward: Bool,
  is_year_first: Bool,
) {
  cell = unsigned_cell(written, grows_upward, is_year_first)
  entries = entries_of(job(cell), samples.stamped([`{date} -`]))
  expect entries.map(event => event.phrase?.status) == written.map(note => some(note.status))
  for index, entry in entries { expect entry.stamp()?.when.date == samples.march(index + 2) }
}

// How a paste is set into a note, after the note's first words unless it says otherwise.
type Setting = own_lines | quoted | after_stamp | in_sentence | beneath_see | on_one_line

table Manner | stamp: Str             | pattern: Str {
  initials   | "@/03/2026 JS: "       | `{date} {initials}:`
  name       | "@/03/2026 Jo Smith: " | `{date} {author}:`
  dash       | "@/03/2026 - "         | `{date} -`
  bare       | "@/03/2026 09:00 "     | `{date} {time}`
  own_line   | "@/03/2026 09:00\n"    | `{date} {time}`
}

// A note that may paste all of an earlier one, with whatever that had pasted.
data Nested {
  status: Status?,
  paste: (u8, Setting)?,
  says_status_first: Bool,
  goes_on_in_line: Bool,
}

type NestedNotes = List<Nested> where it.size <= 6

fn nested_cell(written: [Nested], manner: Manner, grows_upward: Bool) -> List<Text> {
  var notes = List<Text>()
  for index, note in written {
    stamp = manner.stamp.replace("@", (index + 2).zero_pad(2))
    said = "Visit {index}, {note.status.map(status => samples.phrase_for(status)) else "chased"}."
    some((source, setting)) = (if index > 0 { note.paste } else { none }) else {
      notes.push(stamp + said)
      continue
    }

    pasted = notes[source % index]
    first = if note.says_status_first { said[..] } else { "Rang {index} times." }
    head = match setting {
      :own_lines => "{first}\n{pasted}"
      :quoted => "{first}\n> {pasted.replace("\n", "\n> ")}"
      :after_stamp => pasted
      :in_sentence => "{first} Please see {pasted}"
      :beneath_see => "{first} Please see\n{pasted}"
      :on_one_line => "{first} Please see {pasted.replace("\n", " ")}"
    }

    // New words on the line of a paste that has its own lines make it an edited one.
    has_own_lines = setting is :own_lines | :quoted
      or (setting == :after_stamp and manner == :own_line)
      or (setting != :on_one_line and pasted.lines()[pasted.lines().size - 1].starts_with(">"))

    // The cell could have grown from the first note's line with more words on it. originals.tests
    // has that case.
    could_be_first = grows_upward and setting != :on_one_line and pasted.ends_with("\n{notes[0]}")
    gap = if note.goes_on_in_line and not has_own_lines and not could_be_first { " " } else { "\n" }
    is_said = note.says_status_first and setting != :after_stamp
    notes.push(stamp + head + if is_said { "" } else { gap + said })
  }

  if grows_upward { notes.reversed() } else { notes }
}

test "a whole paste changes no entry, whatever it holds and wherever it's put" (
  written: NestedNotes,
  manner: Manner,
  grows_upward: Bool,
) {
  expected = List.filled_by(written.size, index => (some(index + 2), written[index].status))
  patterns: List<Text> = each([], [manner.pattern])
  expect reading(nested_cell(written, manner, grows_upward), patterns).0 == expected
}

const parts = "03/03/2026 JS: awaiting parts"
const done = "10/03/2026 JS: job done"

test "a paste that stops short inside a sentence doesn't bring its phrase back" {
  cell = [
    "02/03/2026 JS: Boiler dead. Awaiting parts. Acme told.",
    "05/03/2026 AB: no access",
    "08/03/2026 CD: as noted 02/03/2026 JS: Boiler dead. Awaiting parts. Will chase",
  ]
  expect outcome(job(cell)) == "tenant 26/1/3 {cut_short}"
}

test "an unsigned paste that stops after a phrase of one word doesn't bring that phrase back" {
  var settings = samples.settings()
  settings.phrases.add(Phrase { text: "booked", status: :contractor })
  cell = ["02/03/2026 - booked for Friday.", "08/03/2026 - re 02/03/2026 - booked so will chase"]
  expect history.of(job(cell), settings).events.map(event => event.phrase?.status)
    == [some(Status.contractor), none, none]
}

test "a pasted note neither closes a job nor opens it again" {
  paste = each("\n", "\n> ", " see ")
  reopened = "12/03/2026 AB: no access"
  expect outcome(job([parts, done, "15/03/2026 CD: paid{paste}{parts}"]))
    == "closed 2026-03-10 0/2/7 {after_end}"
  expect outcome(job([done, reopened, "15/03/2026 CD: rang{paste}{done}"])) == "tenant 19/11/0"
}

test "pastes that are run together on one line are all copies" {
  access = "03/03/2026 AB: no access"
  expect outcome(job([parts, access, "09/03/2026 CD: history", "{parts} {access}"]))
    == "tenant 28/2/0"
}

test "a paste that's introduced as in an email, with a comma, is a copy" {
  cell = [
    parts,
    "05/03/2026 AB: no access",
    "09/03/2026 CD: chased",
    "On 03/03/2026, JS wrote:",
    "awaiting parts",
  ]
  expect outcome(job(cell)) == "tenant 26/2/2"
}

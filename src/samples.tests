// Helpers that the tests of several modules share.
import time { Date }
import ./dialects { Dialect }
import ./history { Job, Settings }
import ./patterns
import ./phrases { Phrase, Phrases, Status }

pub table phrase_for(status: Status) -> Str {
  :tenant     => "no access"
  :office     => "quote received"
  :contractor => "awaiting parts"
  :closed     => "job done"
}

pub fn usual() -> Dialect { Dialect { order: :day_first } }

pub fn march(day: Int) -> Date { Date.of(2026, 3, day) else panic("March has that day") }

pub fn settings() -> Settings {
  var table = Phrases()
  for status in Status.all { table.add(Phrase { text: phrase_for(status), status }) }
  Settings { phrases: table, order: :day_first, as_of: march(31) }
}

const owners_table: List<(Text, Status)> = [
  ("awaiting tenant", :tenant),
  ("no access", :tenant),
  ("quote received", :office),
  ("awaiting parts", :contractor),
  ("awaiting quote", :contractor),
  ("quote approved", :contractor),
  ("booked", :contractor),
  ("job complete", :closed),
  ("completed", :closed),
]

pub fn owners_settings(more_phrases: [Phrase] = []) -> Settings {
  var table = Phrases()
  for (text, status) in owners_table { table.add(Phrase { text, status }) }
  for phrase in more_phrases { table.add(phrase) }
  Settings { ..settings(), phrases: table }
}

pub fn stamped(texts: [Str]) -> Settings {
  Settings { ..settings(), patterns: texts.map(text => patterns.parse(text)) }
}

pub fn job(lines: [Str], opened: Str = "01/03/2026", closed: Str = "") -> Job {
  Job { row: 2, id: "R1", opened, closed, notes: lines.join("\n") }
}

// Scraps of notes, to be run together in any order.
pub table Scrap   | text: Str {
  early           | "20/02/2026"
  middle          | "10/03/2026"
  late            | "[15 Mar 2026 9am]"
  future          | "9999-12-31"
  initials        | " JS: "
  dash            | " - "
  whole_note      | "\n10/03/2026 Zoë: awaiting parts"
  early_close     | "\n20/02/2026 JS: job done."
  tenant          | "no access"
  done            | "job done."
  lead_in         | " for"
  quote           | "> "
  wide            | "£🔧\u{a0}"
  space           | " "
  line_feed       | "\n"
  carriage_return | "\r"
}

// Three notes, in date order.
pub const first = "10/03/2026 JS: awaiting parts"
pub const second = "15/03/2026 AB: chased"
pub const third = "20/03/2026 CD: chased again"

// Two patterns for --stamp.
pub const signed = `{author} {date}:`
pub const unsigned = `{date} -`

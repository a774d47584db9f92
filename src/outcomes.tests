// What the program makes of a job, in the forms that the tests of several modules compare.
import time
import unicode
import ./blocks
import ./divisions { Part }
import ./doubts { Doubt }
import ./event_table
import ./history { Event, History, Job, Settings }
import ./notes
import ./phrases { Phrase, Status }
import ./samples
import ./summary

// A job's history, and the doubts about each of its events.
pub fn examined(job: Job, settings: Settings) -> (History, List<List<Doubt>>) {
  story = history.of(job, settings)
  found = doubts.about(job, story, settings)
  (story, found)
}

pub fn doubts_about(job: Job, settings: Settings = samples.settings()) -> List<Doubt> {
  examined(job, settings).1.flat_map(found => found)
}

pub fn summarized(job: Job, settings: Settings = samples.settings()) -> summary.Row {
  (story, found) = examined(job, settings)
  summary.row(job, story, found)
}

// A job's events without its copies.
pub fn entries_of(job: Job, settings: Settings = samples.settings()) -> List<Event> {
  history.of(job, settings).events.filter(event => event.part.kind is not :pasted(_))
}

pub fn days_waiting_on(party: Str, table: [event_table.Row]) -> Int {
  table.filter(row => row.waiting_on == party).filter_map(row => row.days).sum()
}

// Who a job waits on or when it closed, the days of the tenant, the office and the contractor, and
// any checks, as in "tenant 22/1/7". The days have to reach back to its opening, from its closing
// or from 31 March, so they also fix the day on which it opened.
pub fn outcome_in(row: summary.Row) -> Text {
  opened = row.opened else return "not counted: {row.check}"
  days = [row.tenant_days, row.office_days, row.contractor_days].filter_map(count => count)
  expect days.sum() == time.days_between(opened, row.closed else samples.march(31))
  state = row.closed.map(date => "closed {date}") else ""
  "{state}{row.waiting_on} {days.map(count => "{count}").join("/")} {row.check}".trim()
}

pub fn outcome(job: Job, settings: Settings = samples.settings()) -> Text {
  outcome_in(summarized(job, settings))
}

// The same, for a job with these notes and the phrases of a real office.
pub fn owners_outcome(lines: [Str], more_phrases: [Phrase] = []) -> Text {
  outcome(samples.job(lines), samples.owners_settings(more_phrases))
}

pub const may_be_mention = "may be part of the sentence above"
pub const may_be_stamp = "a date in this text may be a stamp"
pub const cut_short = "shorter than its original"
pub const after_end = "dated after the last day counted"

pub fn block_texts(cell: Str) -> List<Str> {
  blocks.split(cell, samples.usual()).map(block => unicode.trim(cell[block.start..block.end]))
}

fn described(cell: Str, part: Part) -> Text {
  label = match part.kind {
    :stamped(_, _) | :undated => "{part.entry}"
    :pasted(some(original)) => "{part.entry} copies {original}"
    :pasted(none) => "{part.entry} quotes"
  }

  "{label}: {part.spans.map(span => cell[span.start..span.end].trim()).join(" + ")}"
}

// Each entry or copy in a cell, by its number, with the text of its spans.
pub fn unpacked(lines: [Str]) -> List<Text> {
  cell = lines.join("\n")
  notes.unpack(cell, samples.usual(), samples.settings().phrases).map(part => described(cell, part))
}

// Each entry or copy, with an entry's day, author and phrase.
pub fn events(patterns: [Str], lines: [Str]) -> List<Text> {
  history.of(samples.job(lines), samples.stamped(patterns)).events.map(event => {
    if event.part.kind is :pasted(original) { return "copy of {original else 0}: {event.note}" }
    stamp = event.stamp() else return "undated: {event.note}"
    phrase = event.phrase.map(found => " ({found.text})") else ""
    "{stamp.when.date.day} {stamp.author}: {event.note}{phrase}"
  })
}

// The day and the phrase of each entry, and then any checks on how they were read.
pub fn reading(lines: [Text], patterns: [Text]) -> (List<(Int?, Status?)>, List<Doubt>) {
  (story, found) = examined(samples.job(lines), samples.stamped(patterns))
  entries = story.events.filter(event => event.part.kind is not :pasted(_))
  (
    entries.map(
      event => (event.stamp().map(stamp => Int(stamp.when.date.day)), event.phrase?.status)
    ),
    found.flat_map(each => each).filter(doubt => doubt != :after_end),
  )
}

// The event table: a job's opening, each entry and copy, and a last row with its totals.
import csv
import time { Date, TimeOfDay }
import ./doubts { Doubt }
import ./history { Days, Event, History, Job }
import ./markers
import ./waiting { Period }

pub data Row {
  job: Text,
  export_row: Int,
  kind: Text = "",
  entry: Int? = none,
  date: Date? = none,
  time: Text = "",
  author: Text = "",
  waiting_on: Text = "",
  days: Int? = none,
  phrase: Text? = none,
  copy_of: Int? = none,
  characters: Text = "",
  note: Text = "",
  check: Text = "",
  days_open: Int? = none,
  tenant_days: Int? = none,
  office_days: Int? = none,
  contractor_days: Int? = none,
}

pub Row is csv.Csv

// Maps the byte offset of each end of a span to the number of characters before it in the export.
fn character_counts(job: Job, events: [Event]) -> Map<Size, Int> {
  claim every at, count in result {
    at == 0
      or (at <= job.notes.size
        and count == job.notes.bytes[..at].char_count() + markers.shift_at(job.shifts, at))
  }

  var counts = Map<Size, Int>(), count = 0, done: Size = 0
  counts[0] = 0
  for span in events.flat_map(event => event.part.spans).sorted_by(each => each.start) {
    invariant done <= job.notes.size and count == job.notes.bytes[..done].char_count()

    count += job.notes[done..span.end].char_count()
    proof markers.counts_add_up(job.notes.bytes[..done], job.notes.bytes[done..span.end])
    done = span.end
    counts[span.end] = count + markers.shift_at(job.shifts, span.end)
  }

  counts
}

fn clock_text(clock: TimeOfDay) -> Text {
  seconds = if clock.second == 0 { "" } else { ":{clock.second.zero_pad(2)}" }
  "{clock.hour.zero_pad(2)}:{clock.minute.zero_pad(2)}{seconds}"
}

fn Row.show_period(edit self, period: Period) {
  @waiting_on = period.party.name
  @days = period.days
}

fn Row.show_event(edit self, event: Event, days: Days) {
  @kind = if event.part.kind is :pasted(_) { "copy" } else { "entry" }
  @entry = event.part.entry
  @note = event.note
  @phrase = event.phrase?.text
  if event.part.kind is :pasted(some(original)) { @copy_of = original }
  stamp = event.stamp() else return
  @date = stamp.when.date
  @author = stamp.author
  if stamp.when.time is some(clock) { @time = clock_text(clock) }
  if days is :counted(open) { @show_period(open.account.periods[event.part.entry]) }
}

fn Row.show_ending(edit self, days: Days) {
  @check = days.check() else ""
  match days {
    :counted(open) => {
      @kind = if open.is_closed { "closed" } else { "still open" }
      @date = open.ended
      @days_open = time.days_between(open.opened, open.ended)
      @tenant_days = open.account.totals.tenant
      @office_days = open.account.totals.office
      @contractor_days = open.account.totals.contractor
    }
    :not_counted(_) => @kind = "not counted"
  }
}

pub fn rows(job: Job, story: History, doubts: [List<Doubt>]) -> List<Row> {
  blank = Row { job: job.id, export_row: job.row }
  var table = List<Row>()
  if story.days is :counted(open) {
    var opening = Row { ..blank, kind: "opened", date: open.opened }
    opening.show_period(open.account.periods[0])
    table.push(opening)
  }

  counts = character_counts(job, story.events)
  for index, event in story.events {
    var row = Row {
      ..blank,
      characters: event.part.spans
        .map(span => "{counts[span.start] + 1}..{counts[span.end]}")
        .join(" "),
      check: doubts[index].map(doubt => doubt.message).join("; "),
    }

    row.show_event(event, story.days)
    table.push(row)
  }

  var ending = blank
  ending.show_ending(story.days)
  table.push(ending)
  table
}

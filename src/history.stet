// One job's history: what each note says, when the job was open, and who it was waiting on.
import time { Date }
import unicode
import ./dates { DateOrder }
import ./dialects { Dialect }
import ./divisions { Part }
import ./markers { Shift }
import ./notes
import ./pastes/passes
import ./patterns { Pattern }
import ./phrases { Phrase, Phrases, Status }
import ./spans { Span }
import ./stamps { Stamp }
import ./waiting { Account, Party, Turn }

// A row of the export, with its cells as they were written, except that the notes have line breaks
// in place of any markers.
pub data Job {
  row: Size,
  id: Text,
  opened: Text,
  closed: Text,
  notes: Text,
  shifts: List<Shift> = [],
}

// A job that's still open is counted up to `as_of`.
pub data Settings { phrases: Phrases, order: DateOrder, as_of: Date, patterns: List<Pattern> = [] }

pub fn Settings.dialect(self, job: Job) -> Dialect {
  opened = if @patterns.is_empty() { none } else { dates.parse_cell(job.opened, @order) }
  passes.fit_dialect(Dialect { order: @order, patterns: @patterns, opened }, job.notes, @phrases)
}

// `note` is the part's text on one line, without an entry's stamp.
pub data Event { part: Part, note: Text, phrase: Phrase? }

// The account has a period for each entry, at that entry's number.
pub data TimeOpen {
  opened: Date,
  ended: Date,
  is_closed: Bool,
  is_past_as_of: Bool,
  account: Account,
}

pub table Problem       | message: Str {
  unreadable_opening    | "its opening date can't be read"
  unreadable_closing    | "its closing date can't be read"
  no_opening            | "it has no opening date, and no stamped entry"
  closed_before_opening | "it closed before it opened"
  opened_after_as_of    | "it opened after the --as-of date"
}

pub type Days = counted(TimeOpen) | not_counted(Problem)
pub data History { events: List<Event>, days: Days, dialect: Dialect }

// What a person should look at in the job's own dates.
pub fn Days.check(self) -> Str? {
  match self {
    :counted(open) => if open.is_past_as_of { "it closed after the --as-of date" } else { none }
    :not_counted(problem) => problem.message
  }
}

pub fn Event.stamp(self) -> Stamp? { @part.stamp() }

// A part's spans, leaving out whatever is before the offset `from`.
pub fn spans_from(part: Part, from: Size) -> List<Span> {
  part.spans
    .filter(span => span.end > from)
    .map(span => Span { ..span, start: max(span.start, from) })
}

fn pieces(cell: Str, part: Part, from: Size = 0) -> List<Str> {
  spans_from(part, from).map(span => cell[span.start..span.end])
}

fn on_one_line(texts: [Str]) -> Text { texts.flat_map(text => unicode.words(text)).join(" ") }

fn event_for(cell: Str, part: Part, phrases: Phrases) -> Event {
  claim result.part == part
  claim if part.kind is not :stamped(_, _) { result.phrase is none }

  :stamped(stamp, start) = part.kind
    else return Event { part, note: on_one_line(pieces(cell, part)), phrase: none }

  // Unless a pattern matched it, the search takes in the author, since "14/03/2026 No Access - left
  // card" seems to have one. The full stops keep a phrase from being made of words on either side
  // of a copy.
  Event {
    part,
    note: on_one_line(pieces(cell, part, start + stamp.size)),
    phrase: phrases.last_in(pieces(cell, part, start + stamp.when_size).join(".")),
  }
}

// A job that's called finished while it's still open is the office's to close.
table party_for(status: Status) -> Party {
  :tenant            => :tenant
  :contractor        => :contractor
  :office or :closed => :office
}

spec fn in_date_order(events: [Event]) -> Bool {
  every later in 0..events.size {
    every earlier in 0..later {
      divisions.in_date_order(events[earlier].part, events[later].part)
    }
  }
}

// Who the latest entry with a phrase, on or before a day, says that the job is waiting on. Copies
// and unstamped text have no say.
spec fn last_said(day: Int, events: [Event]) -> Party {
  last = events.last() else return :office
  if last.part.kind is :stamped(stamp, _)
      and stamp.when.date.day_number() <= day
      and last.phrase is some(phrase) {
    return match phrase.status {
      :tenant => :tenant
      :contractor => :contractor
      :office | :closed => :office
    }
  }

  last_said(day, events[..events.size - 1])
}

spec fn days_said(party: Party, from: Int, to: Int, events: [Event]) -> Int {
  decreases max(to - from, 0)

  if to <= from { return 0 }
  days_said(party, from, to - 1, events) + if last_said(to - 1, events) == party { 1 } else { 0 }
}

spec fn charges_as_said(open: TimeOpen, events: [Event]) -> Bool {
  (from, to) = (open.opened.day_number(), open.ended.day_number())
  open.account.totals.tenant == days_said(:tenant, from, to, events)
    and open.account.totals.office == days_said(:office, from, to, events)
    and open.account.totals.contractor == days_said(:contractor, from, to, events)
}

// Turns and events that agree about each day agree about the totals, by induction on the days.
proof fn same_days(from: Int, to: Int, turns: [Turn], events: [Event]) {
  decreases max(to - from, 0)
  require every day: Int { waiting.charged_on(day, turns) == last_said(day, events) }
  claim every party: Party {
    waiting.days_charged(party, from, to, turns) == days_said(party, from, to, events)
  }

  if from < to { same_days(from, to - 1, turns, events) }
}

fn turns_of(events: [Event]) -> List<Turn> {
  proved require in_date_order(events)
  claim every index in 1..result.size { result[index - 1].day <= result[index].day }
  claim every day: Int { waiting.charged_on(day, result) == last_said(day, events) }

  var turns = List<Turn>(), party = waiting.first_party
  for index, event in events {
    // The turns so far charge each day as the events so far say. Date order keeps that true of an
    // entry with no phrase, which repeats the last turn's party.
    invariant every day: Int {
      waiting.charged_on(day, turns) == last_said(day, events[..index])
    }

    invariant party == (turns.last()?.party else :office)
    invariant every later in index..events.size {
      if turns.last() is some(turn) and events[later].part.kind is :stamped(stamp, _) {
        turn.day <= stamp.when.date.day_number()
      }
    }

    stamp = event.stamp() else continue
    if event.phrase is some(phrase) { party = party_for(phrase.status) }
    turns.push(Turn { day: stamp.when.date.day_number(), party })
  }

  turns
}

// The day on which the notes called the job finished, unless a later one has it waiting again.
fn closing_in_notes(events: [Event]) -> Date? {
  // Only an entry that says so closes a job, and on its own date.
  claim if result is some(date) {
    any event in events {
      event.part.kind is :stamped(stamp, _)
        and stamp.when.date == date
        and event.phrase is some(phrase)
        and phrase.status == :closed
    }
  }

  var closed: Date? = none
  for event in events {
    phrase = event.phrase else continue
    closed = if phrase.status == :closed { closed else event.stamp()?.when.date } else { none }
  }

  closed
}

fn date_in(cell: Str, order: DateOrder, problem: Problem) -> Date? {
  if unicode.trim(cell).is_empty() { return none }
  dates.parse_cell(cell, order) else fail problem
}

fn time_open(job: Job, events: [Event], settings: Settings) -> TimeOpen {
  proved require in_date_order(events)

  claim if succeeds { charges_as_said(result, events) }

  // The days that a job waited on each party add up to the days between its two dates.
  claim if succeeds {
    result.account.totals.tenant + result.account.totals.office + result.account.totals.contractor
      == time.days_between(result.opened, result.ended)
  }

  first_entry = events.filter_map(event => event.stamp()?.when.date).first()
  opened = date_in(job.opened, settings.order, :unreadable_opening)
    else first_entry
    else fail Problem.no_opening
  closed = date_in(job.closed, settings.order, :unreadable_closing) else closing_in_notes(events)
  ended = closed else settings.as_of
  if ended < opened {
    fail if closed is none { Problem.opened_after_as_of } else { Problem.closed_before_opening }
  }

  turns = turns_of(events)

  // The account charges by the turns, and those agree with the events about each day.
  proof same_days(opened.day_number(), ended.day_number(), turns, events)
  account = waiting.account(opened.day_number(), ended.day_number(), turns)
  TimeOpen {
    opened,
    ended,
    is_closed: closed is not none,
    is_past_as_of: ended > settings.as_of,
    account,
  }
}

pub fn of(job: Job, settings: Settings) -> History {
  // The events are the cell's entries and copies, and only a stamped entry has a phrase.
  claim result.events.map(event => event.part)
    == notes.unpack(job.notes, settings.dialect(job), settings.phrases)
  claim every event in result.events {
    if event.phrase is not none { event.part.kind is :stamped(_, _) }
  }

  // Each day goes to whoever the entries last said, whatever the copies among them say.
  claim if result.days is :counted(open) { charges_as_said(open, result.events) }

  // No period is negative. They and the totals each add up to the days between the job's two dates.
  claim if result.days is :counted(open) {
    days_open = time.days_between(open.opened, open.ended)
    totals = open.account.totals
    open.account.periods.all(period => period.days >= 0)
      and open.account.periods.sum(period => period.days) == days_open
      and totals.tenant + totals.office + totals.contractor == days_open
  }

  dialect = settings.dialect(job)
  parts = notes.unpack(job.notes, dialect, settings.phrases)
  events = parts.map(part => event_for(job.notes, part, settings.phrases))
  days = Days.counted(time_open(job, events, settings)) catch problem { Days.not_counted(problem) }
  History { events, days, dialect }
}

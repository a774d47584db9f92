import ./samples { job }

fn outcome(sample: Job) -> Text {
  match of(sample, samples.settings()).days {
    :not_counted(problem) => problem.name
    :counted(open) => {
      totals = open.account.totals
      state = if open.is_closed { "closed" } else { "open" }
      "{open.opened.day}-{open.ended.day} {state}: {totals.tenant} {totals.office} {totals.contractor}"
    }
  }
}

const parts = "03/03/2026 JS: awaiting parts"
const done = "10/03/2026 JS: job done"

expect outcome(job([])) == "1-31 open: 0 30 0"
expect outcome(job(["awaiting parts"])) == "1-31 open: 0 30 0"
expect outcome(job([parts, "10/03/2026 JS: chased"])) == "1-31 open: 0 2 28"
expect outcome(job([parts, "10/03/2026 No Access - left card"])) == "1-31 open: 21 2 7"

test "the notes stand in for dates that the export leaves blank" {
  expect outcome(job([parts, done, "12/03/2026 AB: job done, paid"], opened: ""))
    == "3-10 closed: 0 0 7"
  expect outcome(job([parts, done], closed: "15/03/2026")) == "1-15 closed: 0 7 7"
  expect outcome(job([parts, done, "12/03/2026 AB: leaks again, no access"])) == "1-31 open: 19 4 7"
}

test "a job whose dates make no sense isn't counted" {
  expect outcome(job([parts], opened: "soon")) == "unreadable_opening"
  expect outcome(job([parts], closed: "31/02/2026")) == "unreadable_closing"
  expect outcome(job([], opened: " ")) == "no_opening"
  expect outcome(job([], closed: "28/02/2026")) == "closed_before_opening"
  expect outcome(job([], opened: "01/04/2026")) == "opened_after_as_of"
}

test "a paste that stops short inside a sentence doesn't bring its phrase back" {
  cell = [
    "02/03/2026 JS: Boiler dead. Awaiting parts. Acme told.",
    "05/03/2026 AB: no access",
    "08/03/2026 CD: as noted 02/03/2026 JS: Boiler dead. Awaiting parts. Will chase",
  ]
  expect outcome(job(cell)) == "1-31 open: 26 1 3"
}

test "nor does one that stops after a phrase of one word, with no author" {
  var settings = samples.settings()
  settings.phrases.add(Phrase { text: "booked", status: :contractor })
  cell = ["02/03/2026 - booked for Friday.", "08/03/2026 - re 02/03/2026 - booked so will chase"]
  expect of(job(cell), settings).events.map(event => event.phrase?.status)
    == [some(Status.contractor), none, none]
}

// The model below plays the staff. It writes a cell note by note, so it knows the true history
// without reading anything.
type Paste = nothing | plain | quoted | wrapped | in_sentence | whole_addition | whole_cell
type Style = initials | dashed | framed | own_line
type Gap = Int where 0 <= it <= 3

data Step {
  days_later: Gap,
  style: Style,
  party: Party?,
  paste: Paste,
  source: u8,
  writes_beneath_paste: Bool,
  at_top: Bool,
}

data Written { date: Date, party: Party?, head: Text, addition: Text, note: Text }

table wording(party: Party?) -> Str {
  some(:tenant)     => "no access"
  some(:office)     => "quote received"
  some(:contractor) => "awaiting parts"
  none              => "chased"
}

fn stamp_text(style: Style, date: Date, clock: Str) -> Text {
  match style {
    :initials => "{date.day}/{date.month}/{date.year}{clock} JS: "
    :dashed => "{date}{clock} - Jo Smith - "
    :framed => "[{date.day}.{date.month}.{date.year}{clock}] "
    :own_line => "*** {date}{clock} Al Bell ***\n"
  }
}

fn paste_text(paste: Paste, source: Written, cell: Str) -> Text {
  match paste {
    :nothing => ""
    :plain => "\n{source.head}"
    :quoted => "\n{source.addition}".replace("\n", "\n> ")
    :wrapped => "\n{source.head.replace("visit ", "visit\n  ")}"
    :in_sentence => " {source.head}"
    :whole_addition => "\n{source.addition}"
    :whole_cell => "\n{cell}"
  }
}

// If a note is pasted at the bottom and a later one is added at the top, the cell reads just as if
// the paste were the original. Words beneath an unquoted paste could then be the original's own,
// and no program could tell. notes.tests has that case.
fn is_ambiguous(step: Step, steps: [Step]) -> Bool {
  first_paste =
    steps.find_where(each => not each.at_top and each.paste != :nothing) else return false
  step.paste is not :quoted | :in_sentence and steps[first_paste..].any(each => each.at_top)
}

// Pasting the whole cell doubles it, so the list of steps is short.
type Steps = List<Step> where it.size <= 8

test "pastes and the end that's written at change nothing" (steps: Steps, has_times: Bool) {
  var cell = "", written = List<Written>(), date = samples.march(2)
  for index, step in steps {
    // With no times, only a change of day can order notes from opposite ends.
    date = date.plus_days(if has_times { step.days_later } else { max(step.days_later, 1) })
      else panic("it's still March")
    clock = if has_times { " {10 + index}:00" } else { "" }
    opening = "visit {index} is booked for\n28/03/2026 - she knows"
    var head = stamp_text(step.style, date, clock) + opening, beneath = ""
    if step.writes_beneath_paste and not is_ambiguous(step, steps) {
      beneath = "\n{wording(step.party)}"
    } else {
      head += "\n{wording(step.party)}"
    }

    paste = if written.is_empty() {
      ""
    } else {
      paste_text(step.paste, written[step.source % written.size], cell)
    }

    if paste.is_empty() { head += replace(edit beneath, "") }
    addition = head + paste + beneath
    cell = if step.at_top { "{addition}\n{cell}" } else { "{cell}\n{addition}" }
    note = "{opening} {wording(step.party)}".replace("\n", " ")
    written.push(Written { date, party: step.party, head, addition, note })
  }

  history = of(job([cell]), samples.settings())
  entries = history.events.filter(event => event.part.kind is not :pasted(_))
  expect entries.map(event => (event.stamp()?.when.date, event.note))
    == written.map(each => (some(each.date), each.note))

  var charged = List<Party>()
  for day in 1..31 {
    said = written.filter(each => each.date <= samples.march(day)).filter_map(each => each.party)
    charged.push(said.last() else :office)
  }

  :counted(open) = history.days else panic("the job's dates are sound")
  expect open.account.totals == waiting.Totals {
    tenant: charged.count(party => party == :tenant),
    office: charged.count(party => party == :office),
    contractor: charged.count(party => party == :contractor),
  }
}

// A model of the staff. It writes a cell note by note, so it knows the job's true history without
// reading anything.
import random
import time { Date }
import ./history { Job }
import ./phrases { Status }
import ./readings { Mark }
import ./samples

type Paste = nothing | plain | quoted | wrapped | in_sentence | whole_addition | whole_cell
type Style = initials | dashed | framed | own_line | unsigned
type Gap = Int where 0 <= it <= 3
type Day = Int where 1 <= it <= 31

table LineBreak | text: Str {
  unix          | "\n"
  windows       | "\r\n"
  old_mac       | "\r"
  vertical_tab  | "\u{b}"
}

// What's said on each side of a date that's only mentioned.
table Mention | before: Str                 | after: Str {
  booking     | "is booked for"             | "- she knows"
  timed       | "is booked for"             | "10:00 Acme Plumbing - tenant aware"
  weekday     | "is booked for Saturday"    | "- tenant aware"
  slot        | "so plumber will attend"    | "09:00 - 12:00"
  afternoon   | "so plumber will attend"    | "PM - tenant aware"
  new_clause  | "is booked."                | "is the earliest slot"
  choice      | "suits her, she is free:"   | "- morning"
  reference   | "is as in the letter dated" | "JS: café flooded"
}

data Step {
  days_later: Gap,
  style: Style,
  mention: Mention,
  mentioned_day: Day,
  wrap: u8,
  status: Status?,
  says_status_first: Bool,
  paste: Paste,
  source: u8,
  writes_beneath_paste: Bool,
  at_top: Bool,
}

// Pasting the whole cell doubles it, so the list of steps is short.
type Steps = List<Step> where it.size <= 8

pub data Script {
  steps: Steps,
  has_times: Bool,
  line_break: LineBreak,
  opened: Day?,
  closed: Day?,
  as_of: Day,
}

fn one_of<T: Copy>(edit rng: random.Rng, choices: [T]) -> T { choices[rng.below(choices.size)] }

// Generated values lean toward small ones. Here every choice is as likely as any other.
pub fn even_script(seed: u64) -> Script {
  var rng = random.new(seed), steps = List<Step>()
  for _ in 0..2 + rng.below(7) {
    steps.push(Step {
      days_later: rng.below(4),
      style: one_of(edit rng, Style.all),
      mention: one_of(edit rng, Mention.all),
      mentioned_day: 1 + rng.below(31),
      wrap: u8(rng.below(256)),
      status: Status.all.get(rng.below(Status.all.size + 1)),
      says_status_first: rng.below(2) == 0,
      paste: one_of(edit rng, Paste.all),
      source: u8(rng.below(256)),
      writes_beneath_paste: rng.below(2) == 0,
      at_top: rng.below(2) == 0,
    })
  }

  Script {
    steps,
    has_times: rng.below(2) == 0,
    line_break: one_of(edit rng, LineBreak.all),
    opened: Day.of(rng.below(8)),
    closed: Day.of(rng.below(93)),
    as_of: 1 + rng.below(31),
  }
}

pub data Note { date: Date, status: Status?, words: Text }

// `head` is a note as far as its paste, and `addition` is all that it added to the cell.
data Written { note: Note, head: Text, addition: Text }

fn stamp_text(style: Style, date: Date, clock: Str) -> Text {
  match style {
    :initials => "{date.day}/{date.month}/{date.year}{clock} JS: "
    :dashed => "{date}{clock} - Jo Smith - "
    :framed => "[{date.day}.{date.month}.{date.year}{clock}] "
    :own_line => "*** {date}{clock} Al Bell ***\n"
    :unsigned => "{date.day}/{date.month}/{date.year}{clock} - "
  }
}

// The staff of one job all sign their notes, or none do. In an unsigned cell, a wrapped date looks
// just like a stamp, so its sentence leads into it.
fn in_one_manner(steps: [Step]) -> List<Step> {
  is_unsigned = steps.first()?.style == :unsigned
  steps.map(step => {
    if is_unsigned { return Step { ..step, style: :unsigned, mention: :booking } }
    if step.style == :unsigned { Step { ..step, style: :initials } } else { step }
  })
}

// The sentence is wrapped just before its date, or at any other space.
fn sentence(step: Step, index: Size) -> Text {
  before = "visit {index} {step.mention.before}"
  text = "{before} {step.mentioned_day}/03/2026 {step.mention.after}"
  spaces = List.filled_by(text.size, at => at).filter(at => text[at] == ' ')
  at = if step.wrap % 2 == 0 { before.size } else { spaces[step.wrap / 2 % spaces.size] }
  "{text[..at]}\n{text[at + 1..]}"
}

fn paste_text(paste: Paste, source: Written, cell: Str) -> Text {
  match paste {
    :nothing => ""
    :plain => "\n{source.head}"
    :quoted => "\n{source.addition}".replace("\n", "\n> ")
    :wrapped => "\n{source.head.replace("visit ", "visit\n  ")}"
    :in_sentence => " {source.head}"
    :whole_addition => "\n{source.addition}"
    :whole_cell => "\n{cell}"
  }
}

// Lays out the cell that the steps make, and returns it with the position of the first note.
fn layout(steps: [Step]) -> (List<Mark>, Size) {
  var cell = List<Mark>(), additions = List<List<Mark>>(), first: Size = 0
  for index, step in steps {
    var addition: List<Mark> = [:stamp(index)]
    if index > 0 {
      match step.paste {
        :nothing | :quoted | :in_sentence => {}
        :plain | :wrapped => addition.push(:stamp(step.source % index))
        :whole_addition => addition.extend(additions[step.source % index])
        :whole_cell => addition.extend(cell)
      }
    }

    if step.writes_beneath_paste and addition.size > 1 { addition.push(:words_beneath(index)) }
    if step.at_top and index > 0 { first += addition.size }
    cell = if step.at_top { addition + cell } else { cell + addition }
    additions.push(addition)
  }

  (cell, first)
}

// Undoes only what would make the cell read just as well with other words in its entries.
fn without_ambiguity(take steps: List<Step>) -> List<Step> {
  (marks, first) = layout(steps)
  var clear = steps
  for rival in readings.rivals(marks, first) {
    for index, edit step in clear {
      if readings.moves_words(rival, index, marks) { step.writes_beneath_paste = false }
    }
  }

  clear
}

fn date_cell(day: Day?) -> Text {
  if day is some(number) { "{number}/03/2026" } else { "" }
}

// Returns the job as the export has it, and its notes in the order in which they were written.
pub fn write(script: Script) -> (Job, List<Note>) {
  var cell = "", written = List<Written>(), day = 2
  steps = without_ambiguity(in_one_manner(script.steps))
  for index, step in steps {
    // With no times, only a change of day can order notes from opposite ends.
    day += if script.has_times { step.days_later } else { max(step.days_later, 1) }
    date = samples.march(day)
    clock = if script.has_times { " {10 + index}:00" } else { "" }
    said = if step.status is some(status) { samples.phrase_for(status) } else { "chased" }
    paste = if written.is_empty() {
      ""
    } else {
      paste_text(step.paste, written[step.source % written.size], cell)
    }

    var own = sentence(step, index), beneath = ""
    if step.writes_beneath_paste and not paste.is_empty() {
      beneath = "\n{said}"
    } else {
      own = if step.says_status_first { "{said}. {own}" } else { "{own}\n{said}" }
    }

    head = stamp_text(step.style, date, clock) + own
    addition = head + paste + beneath
    cell = if step.at_top { "{addition}\n{cell}" } else { "{cell}\n{addition}" }
    note = Note { date, status: step.status, words: (own + beneath).replace("\n", " ") }
    written.push(Written { note, head, addition })
  }

  exported = cell.replace("\n", script.line_break.text)
  job = samples.job([exported], date_cell(script.opened), date_cell(script.closed))
  (job, written.map(each => each.note))
}

// What a job's days should come to, as days of March. `waits` has the party for each open day.
pub data Truth { opened: Int, ended: Int, is_closed: Bool, waits: List<Status>, last_wait: Status }

fn waiting_on(day: Int, notes: [Note]) -> Status {
  said = notes.filter(note => note.date.day <= day).filter_map(note => note.status).last()
  if said is some(status) and status != :closed { status } else { :office }
}

// Returns none if the job has no opening, or ends before it.
pub fn truth(script: Script, notes: [Note]) -> Truth? {
  opened: Int = if script.opened is some(day) { day } else { (try notes.first()).date.day }
  last_wait = notes.find_last_where(note => note.status is some(status) and status != :closed)
  finished = notes[last_wait else 0..].first_where(note => note.status == :closed)
  is_closed = script.closed is not none or finished is not none
  ended: Int = script.closed else finished?.date.day else script.as_of
  if ended < opened { return none }
  Truth {
    opened,
    ended,
    is_closed,
    waits: List.filled_by(ended - opened, offset => waiting_on(opened + offset, notes)),
    last_wait: waiting_on(ended, notes),
  }
}

// A model of the staff. It writes a cell note by note, so it knows the job's true history without
// reading anything.
import random
import time { Date }
import ./history { Job }
import ./phrases { Status }
import ./readings { Mark }
import ./samples

type Paste = nothing | plain | quoted | wrapped | in_sentence | whole_addition | whole_cell
type Style = initials | dashed | framed | own_line | unsigned
type Gap = Int where 0 <= it <= 3
type Day = Int where 1 <= it <= 31

pub table LineBreak | text: Str {
  unix              | "\n"
  windows           | "\r\n"
  old_mac           | "\r"
  vertical_tab      | "\u{b}"
}

// What's said on each side of a date that's only mentioned.
table Mention | before: Str                 | after: Str {
  booking     | "is booked for"             | "- she knows"
  timed       | "is booked for"             | "10:00 Acme Plumbing - tenant aware"
  weekday     | "is booked for Saturday"    | "- tenant aware"
  slot        | "so plumber will attend"    | "09:00 - 12:00"
  afternoon   | "so plumber will attend"    | "PM - tenant aware"
  new_clause  | "is booked."                | "is the earliest slot"
  choice      | "suits her, she is free:"   | "- morning"
  reference   | "is as in the letter dated" | "Jo Smith: café flooded"
}

// What's said on each side of a phrase that's only planned or asked about.
table Plan  | before: Str       | after: Str {
  will_be   | "it will be "     | ""
  once      | "pay once fully " | ""
  when      | "ring when "      | ""
  in_case   | "ring if "        | ""
  until     | "hold until "     | ""
  unless    | "hold unless "    | ""
  asked     | "is it "          | "? will ask"
  asked_yet | "is it "          | " yet? will ask"
}

data Step {
  days_later: Gap,
  style: Style,
  mention: Mention,
  mentioned_day: Day,
  wrap: u8,
  status: Status?,
  plan: (Plan, Status)?,  // what hasn't happened yet, which comes after the status
  says_status_first: Bool,
  paste: Paste,
  source: u8,
  kept_words: u8?,  // if the paste stops short
  stops_in_mid_line: Bool,
  writes_beneath_paste: Bool,
  at_top: Bool,
}

// Pasting the whole cell doubles it, so the list of steps is short.
type Steps = List<Step> where it.size <= 8

pub data Script {
  steps: Steps,
  has_times: Bool,
  trails_off: Bool,  // Everyone signs with initials, and ends with a word that could lead in.
  line_break: LineBreak,
  opened: Day?,
  closed: Day?,
  as_of: Day,
}

fn indexes(size: Size) -> List<Size> { List.filled_by(size, at => at) }

fn one_of<T: Copy>(edit rng: random.Rng, choices: [T]) -> T { choices[rng.below(choices.size)] }

// Generated values lean toward small ones. Here every choice is as likely as any other.
pub fn even_script(seed: u64) -> Script {
  var rng = random.new(seed), steps = List<Step>()
  has_short_pastes = rng.below(2) == 0
  for _ in 0..2 + rng.below(7) {
    steps.push(Step {
      days_later: rng.below(4),
      style: one_of(edit rng, Style.all),
      mention: one_of(edit rng, Mention.all),
      mentioned_day: 1 + rng.below(31),
      wrap: u8(rng.below(256)),
      status: Status.all.get(rng.below(Status.all.size + 1)),
      plan: Status.all.get(rng.below(2 * Status.all.size))
        .map(status => (one_of(edit rng, Plan.all), status)),
      says_status_first: rng.below(2) == 0,
      paste: one_of(edit rng, Paste.all),
      source: u8(rng.below(256)),
      kept_words: if has_short_pastes { u8.of(rng.below(512)) } else { none },
      stops_in_mid_line: false,
      writes_beneath_paste: rng.below(2) == 0,
      at_top: rng.below(2) == 0,
    })
  }

  Script {
    steps,
    has_times: rng.below(2) == 0,
    trails_off: rng.below(3) == 0,
    line_break: one_of(edit rng, LineBreak.all),
    opened: Day.of(rng.below(8)),
    closed: Day.of(rng.below(93)),
    as_of: 1 + rng.below(31),
  }
}

pub data Note { date: Date, status: Status?, words: Text }

// `own` is a note's words as far as its paste, and `addition` is all that it added to the cell.
// With `needs_number`, a paste of it has to go as far as its number.
data Written { note: Note, stamp: Text, own: Text, addition: Text, needs_number: Bool }

fn stamp_text(style: Style, date: Date, clock: Str) -> Text {
  match style {
    :initials => "{date.day}/{date.month}/{date.year}{clock} JS: "
    :dashed => "{date}{clock} - Jo Smith - "
    :framed => "[{date.day}.{date.month}.{date.year}{clock}] "
    :own_line => "*** {date}{clock} Al Bell ***\n"
    :unsigned => "{date.day}/{date.month}/{date.year}{clock} - "
  }
}

// The stamps of a system that needs --stamp. Without an opening date, it has to write the year.
fn patterned_stamp(style: Style, date: Date, clock: Str, has_opening: Bool) -> Text {
  match style {
    :initials => "JS {date.day}/{date.month}{if has_opening { "" } else { "/2026" }}{clock}: "
    :dashed => "Jo Smith ({date}{clock}): "
    :framed => "[Job done by j.smith2 on {date.day} Mar 2026{clock}] "
    :own_line => "*** {date}{clock} Al Bell\n"
    :unsigned => stamp_text(style, date, clock)
  }
}

pub fn patterns_for(script: Script) -> List<Text> {
  is_unsigned = script.steps.first()?.style == :unsigned and not script.trails_off
  signed: List<Text> = [
    `{initials} {shortdate}@:`,
    `{initials} {date}@:`,
    `{author} ({date}@):`,
    `[job done by {author} on {date}@]`,
    `*** {date}@ {author}`,
  ]

  chosen: List<Text> = if is_unsigned { [`{date}@ -`] } else { signed }
  chosen.map(pattern => pattern.replace("@", if script.has_times { ` {time}` } else { "" }))
}

// The staff of one job all sign their notes, or none do. In an unsigned cell, a wrapped date looks
// just like a stamp, so its sentence leads into it.
fn in_one_manner(script: Script) -> List<Step> {
  is_unsigned = script.steps.first()?.style == :unsigned
  script.steps.map(step => {
    if script.trails_off {
      // An untimed note that starts with the same phrase as another would read as a paste of it.
      says_status_first = step.says_status_first and script.has_times
      return Step { ..step, style: :initials, says_status_first }
    }

    if is_unsigned { return Step { ..step, style: :unsigned, mention: :booking } }
    if step.style == :unsigned { Step { ..step, style: :initials } } else { step }
  })
}

// The sentence is wrapped just before its date, or at any space after its number. Two notes with
// one stamp and one first line could be a note and a short paste of it.
fn sentence(step: Step, index: Size) -> Text {
  before = "visit {index} {step.mention.before}"
  text = "{before} {step.mentioned_day}/03/2026 {step.mention.after}"
  spaces = indexes(text.size).filter(at => text[at] == ' ' and at > "visit".size)
  at = if step.wrap % 2 == 0 { before.size } else { spaces[step.wrap / 2 % spaces.size] }
  "{text[..at]}\n{text[at + 1..]}"
}

fn news(step: Step) -> Text {
  fact = if step.status is some(status) { samples.phrase_for(status) } else { "chased" }
  (plan, planned) = step.plan else return fact
  "{fact}, {plan.before}{samples.phrase_for(planned)}{plan.after}"
}

const punctuation = ascii_set(" .-")

// Stops after any word. Unless new words follow, it adds a full stop, since a last "for" would lead
// into the next note's stamp.
fn cut_short(source: Written, kept_words: u8, step: Step, has_times: Bool) -> Text {
  text = source.own
  ends = indexes(text.size - 1).filter(
    at => (text[at].is_letter() or text[at].is_digit())
      and text[at + 1] is ' ' | '\n' | '.'
      and not (step.stops_in_mid_line
        and text[at + 1..].trim_start_chars(punctuation).starts_with("\n"))
  )
  goes_on = step.paste == :in_sentence and step.writes_beneath_paste

  // In a sentence, an unsigned date and one word are taken for a mention. pastes/copies.tests has
  // that case.
  is_mention = goes_on and step.style == :unsigned and not has_times
  fewest = if is_mention or source.needs_number { 1 } else { 0 }
  text[..ends[max(kept_words % ends.size, fewest)] + 1] + if goes_on { "" } else { "." }
}

fn paste_text(step: Step, source: Written, cell: Str, has_times: Bool) -> Text {
  short = step.kept_words.map(kept => source.stamp + cut_short(source, kept, step, has_times))
  head = short else source.stamp + source.own
  match step.paste {
    :nothing => ""
    :plain => "\n{head}"
    :quoted => "\n{short else source.addition}".replace("\n", "\n> ")
    :wrapped => "\n{head.replace("visit ", "visit\n  ")}"
    :in_sentence => " {head}"
    :whole_addition => "\n{source.addition}"
    :whole_cell => "\n{cell}"
  }
}

// Straight after a paste that stops short, the words that its original went on with would be part
// of it, so the new ones begin differently. A paste of an earlier paste may end in the same way.
fn after_paste(step: Step, so_far: [Step]) -> Str {
  if step.paste == :in_sentence and step.kept_words is not none { return " now " }
  if so_far.any(each => each.kept_words is not none) { "\nnow " } else { "\n" }
}

// With no times, only their places can order the notes of one day, so they have to be at one end.
// On the first day, it takes a later note at the top to show that the cell was growing upward.
fn may_share_day(index: Size, steps: [Step], is_first_day: Bool) -> Bool {
  step = steps[index]
  if index > 1 and step.at_top != steps[index - 1].at_top { return false }
  not (is_first_day and step.at_top)
    or steps[index + 1..].any(later => later.at_top and later.days_later > 0)
}

fn days_of(steps: [Step], is_shared: fn(Size, Bool) -> Bool) -> List<Int> {
  var days = List<Int>()
  for index, step in steps {
    is_first_day = days.first() == days.last()
    least = if index == 0 or is_shared(index, is_first_day) { 0 } else { 1 }
    days.push((days.last() else 2) + max(step.days_later, least))
  }

  days
}

// A note waits for the next day if nothing would show its order within the day.
fn days_written(steps: [Step], has_times: Bool) -> List<Int> {
  days = days_of(steps, (index, is_first) => has_times or may_share_day(index, steps, is_first))
  (marks, first) = layout(steps)
  if has_times
      or not readings.rivals(marks, first, days).any(rival => readings.reorders(rival, marks)) {
    return days
  }

  days_of(steps, (_, _) => false)
}

// Lays out the cell that the steps make, and returns it with the position of the first note.
fn layout(steps: [Step]) -> (List<Mark>, Size) {
  var cell = List<Mark>(), additions = List<List<Mark>>(), first: Size = 0
  for index, step in steps {
    var addition: List<Mark> = [:stamp(index)]
    if index > 0 {
      match step.paste {
        :nothing | :quoted | :in_sentence => {}
        :plain | :wrapped => {
          addition.push(:stamp(step.source % index))
          if step.kept_words is not none { addition.push(:stops_short(index)) }
        }
        :whole_addition => addition.extend(additions[step.source % index])
        :whole_cell => addition.extend(cell)
      }
    }

    if step.writes_beneath_paste and addition.size > 1 { addition.push(:words_beneath(index)) }
    if step.at_top and index > 0 { first += addition.size }
    cell = if step.at_top { addition + cell } else { cell + addition }
    additions.push(addition)
  }

  (cell, first)
}

// Undoes only what would make the cell read just as well with other words in its entries.
fn without_ambiguity(steps: [Step], days: [Int], script: Script) -> List<Step> {
  has_times = script.has_times
  (marks, first) = layout(steps)
  var clear = copy steps
  times = if has_times { List.filled_by(steps.size, index => Int(index)) } else { copy days }
  for rival in readings.rivals(marks, first, times) {
    for index, edit step in clear {
      if readings.moves_words(rival, index, marks) { step.writes_beneath_paste = false }
      if readings.shortens_note(rival, index, marks) {
        step.stops_in_mid_line = true

        // Beneath a word that leads in, the original would still read as a paste and new words.
        if script.trails_off { step.kept_words = none }
      }
    }
  }

  for index, edit step in clear {
    if not has_times and readings.could_be_second_note(index, marks, first, days) {
      step.writes_beneath_paste = false
    }
  }

  clear
}

fn date_cell(day: Day?) -> Text {
  if day is some(number) { "{number}/03/2026" } else { "" }
}

// Returns the job as the export has it, and its notes in the order in which they were written.
pub fn write(script: Script, is_patterned: Bool = false) -> (Job, List<Note>) {
  var cell = "", written = List<Written>()
  days = days_written(script.steps, script.has_times)
  steps = without_ambiguity(in_one_manner(script), days, script)
  for index, step in steps {
    date = samples.march(days[index])
    clock = if script.has_times { " {10 + index}:00" } else { "" }
    said = news(step)
    paste = if written.is_empty() {
      ""
    } else {
      paste_text(step, written[step.source % written.size], cell, script.has_times)
    }

    var own = sentence(step, index), beneath = ""
    if step.writes_beneath_paste and not paste.is_empty() {
      beneath = after_paste(step, steps[..index + 1]) + said
    } else {
      own = if step.says_status_first { "{said}. {own}" } else { "{own}\n{said}" }
    }

    if script.trails_off {
      // Otherwise a paste of these words, above the note that they pasted, would read as one paste.
      if step.paste != :in_sentence { own += ", passed on" }
      if not beneath.is_empty() { beneath += ", nobody to speak to" }
    }

    stamp = if is_patterned {
      patterned_stamp(step.style, date, clock, script.opened is not none)
    } else {
      stamp_text(step.style, date, clock)
    }

    addition = stamp + own + paste + beneath
    cell = if step.at_top { "{addition}\n{cell}" } else { "{cell}\n{addition}" }
    note = Note { date, status: step.status, words: (own + beneath).replace("\n", " ") }

    // Beneath words that lead in, all of the first day's notes could be pastes of a lone "visit".
    // pastes/originals.tests has that case.
    is_alike = not script.has_times and days[index] == days[0] and days.get(1) == days[0]
    written.push(Written {
      note,
      stamp,
      own,
      addition,
      needs_number: script.trails_off and is_alike,
    })
  }

  exported = cell.replace("\n", script.line_break.text)
  job = samples.job([exported], date_cell(script.opened), date_cell(script.closed))
  (job, written.map(each => each.note))
}

// What a job's days should come to, as days of March. `waits` has the party for each open day.
pub data Truth { opened: Int, ended: Int, is_closed: Bool, waits: List<Status>, last_wait: Status }

fn waiting_on(day: Int, notes: [Note]) -> Status {
  said = notes.filter(note => note.date.day <= day).filter_map(note => note.status).last()
  if said is some(status) and status != :closed { status } else { :office }
}

// Returns none if the job has no opening, or ends before it.
pub fn truth(script: Script, notes: [Note]) -> Truth? {
  opened: Int = if script.opened is some(day) { day } else { (try notes.first()).date.day }
  last_wait = notes.find_last_where(note => note.status is some(status) and status != :closed)
  finished = notes[last_wait else 0..].first_where(note => note.status == :closed)
  is_closed = script.closed is not none or finished is not none
  ended: Int = script.closed else finished?.date.day else script.as_of
  if ended < opened { return none }
  Truth {
    opened,
    ended,
    is_closed,
    waits: List.filled_by(ended - opened, offset => waiting_on(opened + offset, notes)),
    last_wait: waiting_on(ended, notes),
  }
}

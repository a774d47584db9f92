// The places where unpacking had to guess, or the notes disagree with the job's dates.
import ./blocks
import ./dates { DateOrder }
import ./history { Event, History, Job, Settings }
import ./phrases
import ./sequence
import ./stamps
import ./words

pub table Doubt    | message: Str {
  no_stamp         | "no stamp covers this text"
  possible_stamp   | "a date in this text may be a stamp"
  possible_mention | "may be part of the sentence above"
  no_original      | "not matched to an entry"
  cut_short        | "shorter than its original"
  repeated_stamp   | "may be an edited copy"
  guessed_order    | "its order within the day is a guess"
  before_opening   | "dated before the job opened"
  after_end        | "dated after the last day counted"
}

fn has_possible_stamp(cell: Str, event: Event, order: DateOrder) -> Bool {
  from = if event.part.kind is :stamped(stamp, start) { start + stamp.size } else { 0 }
  history.pieces(cell, event.part, from).any(text => {
    text.split_in(blocks.line_breaks).any(line => stamps.resembles_stamp(line))
      or words.split(text).any(word => stamps.read(text[word.start..], order)?.form == :signed)
  })
}

// Whether the entries run one way through the cell, over enough days to show which way.
fn has_one_direction(events: [Event]) -> Bool {
  starts =
    events.filter_map(event => if event.part.kind is :stamped(_, start) { start } else { none })
  days = events.filter_map(event => event.stamp()?.when.date)
  days.first() != days.last() and (starts.is_sorted() or starts.reversed().is_sorted())
}

// One person often writes twice in a day, but seldom in one minute or with the same opening words.
fn fingerprint(stamp: stamps.Stamp, note: Str) -> (stamps.When, Text, Text) {
  opening = if stamp.when.time is none { words.keys(note).first_items(2).join(" ") } else { "" }
  (stamp.when, stamp.author, opening)
}

fn about_text(cell: Str, event: Event, order: DateOrder) -> List<Doubt> {
  var doubts = List<Doubt>()
  if event.part.kind is :pasted(original) {
    if original is none { doubts.push(:no_original) }
    if event.part.is_cut_short { doubts.push(:cut_short) }
  } else {
    if event.part.kind is :undated and not event.note.is_empty() { doubts.push(:no_stamp) }
    if has_possible_stamp(cell, event, order) { doubts.push(:possible_stamp) }
  }

  doubts
}

// Returns the doubts about each of a history's events.
pub fn about(job: Job, story: History, settings: Settings) -> List<List<Doubt>> {
  (cell, dialect) = (job.notes[..], settings.dialect(job))
  var all = story.events.map(event => about_text(cell, event, dialect.order))
  var seen = Set<(stamps.When, Text, Text)>(), last_status: (stamps.When, phrases.Status)? = none
  is_order_clear = has_one_direction(story.events)
  mentions = Set.of(
    blocks.split(cell, dialect).filter(block => block.may_be_mention).map(block => block.start)
  )
  for index, event in story.events {
    :stamped(stamp, start) = event.part.kind else continue
    edit doubts = all[index]
    if mentions.has(start) { doubts.push(:possible_mention) }
    if not seen.add(fingerprint(stamp, event.note)) { doubts.push(:repeated_stamp) }
    if event.phrase is some(phrase) {
      if not is_order_clear
          and last_status is some((when, status))
          and status != phrase.status
          and not sequence.is_earlier(when, stamp.when) {
        doubts.push(:guessed_order)
      }

      last_status = (stamp.when, phrase.status)
    }

    :counted(open) = story.days else continue
    if stamp.when.date < open.opened { doubts.push(:before_opening) }
    if stamp.when.date > open.ended { doubts.push(:after_end) }
  }

  all
}

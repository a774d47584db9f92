// The places where unpacking had to guess, or the notes disagree with the job's dates.
import ./blocks
import ./dates
import ./dialects { Dialect }
import ./history { Event, History, Job, Settings }
import ./lines
import ./notes
import ./pastes/passes
import ./phrases { Phrases }
import ./sequence
import ./spans { Span }
import ./stamps
import ./words

pub table Doubt    | message: Str {
  no_stamp         | "no stamp covers this text"
  possible_stamp   | "a date in this text may be a stamp"
  possible_mention | "may be part of the sentence above"
  no_original      | "not matched to an entry"
  cut_short        | "shorter than its original"
  repeated_stamp   | "may be an edited copy"
  guessed_order    | "its order within the day is a guess"
  guessed_year     | "its year is a guess"
  before_opening   | "dated before the job opened"
  after_end        | "dated after the last day counted"
}

// Returns the byte offsets of the dates that start lines, but match no pattern and wouldn't pass
// for stamps without any. Those are only wrapped, so they raise no doubt.
fn wrapped_dates(cell: Str, dialect: Dialect, table: Phrases) -> Set<Size> {
  if not dialect.has_patterns() { return Set() }
  usual = Dialect { order: dialect.order }
  dated = lines.of(cell).filter_map(line => {
    (_, rest) = try dates.read_date(stamps.skip_to_date(cell[line.start..line.end]), dialect.order)
    has_author = usual.read(cell, line) is some(stamp) and not stamp.author.is_empty()
    if has_author or dialect.read(cell, line) is not none { return none }
    Span { ..line, end: line.end - rest.size }
  })

  var offsets = Set<Size>()
  if dated.is_empty() { return offsets }
  entries = Set.of(
    notes.unpack(cell, passes.fit_dialect(usual, cell, table), table)
      .filter_map(part => part.start())
  )
  for date in dated.filter(each => not entries.has(each.start)) {
    for at in date.start..date.end { offsets.add(at) }
  }

  offsets
}

// Whether a pattern matches in an entry's own text: at the start of a line, or anywhere if it's
// signed.
fn has_match(cell: Str, line: Span, dialect: Dialect) -> Bool {
  if not dialect.has_patterns() { return false }
  (lines.is_boundary(cell, line.start) and dialect.read(cell, line) is not none)
    or dialect.has_signed_match(cell[line.start..line.end])
}

fn has_possible_stamp(cell: Str, event: Event, dialect: Dialect, wrapped: Set<Size>) -> Bool {
  from = if event.part.kind is :stamped(stamp, start) { start + stamp.size } else { 0 }
  history.spans_from(event.part, from).any(span => {
    text = cell[span.start..span.end]
    lines.in_span(cell, span).any(line => {
      own = cell[line.start..line.end].trim_end_chars(lines.breaks)
      (stamps.resembles_stamp(own) and not wrapped.has(line.start))
        or has_match(cell, line, dialect)
    })
      or words.split(text).any(word => {
        stamps.read(text[word.start..], dialect.order)?.form == :signed
          and not wrapped.has(span.start + word.start)
      })
  })
}

// Whether the entries run one way through the cell, over enough days to show which way.
fn has_one_direction(events: [Event]) -> Bool {
  starts = events.filter_map(event => event.part.start())
  days = events.filter_map(event => event.stamp()?.when.date)
  days.first() != days.last() and (starts.is_sorted() or starts.reversed().is_sorted())
}

// One person often writes twice in a day, but seldom in one minute or with the same opening words.
fn fingerprint(stamp: stamps.Stamp, note: Str) -> (stamps.When, Text, Text) {
  opening = if stamp.when.time is none { words.keys(note).first_items(2).join(" ") } else { "" }
  (stamp.when, stamp.author, opening)
}

fn about_text(cell: Str, event: Event, dialect: Dialect, wrapped: Set<Size>) -> List<Doubt> {
  var doubts = List<Doubt>()
  if event.part.kind is :pasted(original) {
    if original is none { doubts.push(:no_original) }
    if event.part.is_cut_short { doubts.push(:cut_short) }
  } else {
    if event.part.kind is :undated and not event.note.is_empty() { doubts.push(:no_stamp) }
    if has_possible_stamp(cell, event, dialect, wrapped) { doubts.push(:possible_stamp) }
  }

  doubts
}

// Returns the doubts about each of a history's events.
pub fn about(job: Job, story: History, settings: Settings) -> List<List<Doubt>> {
  (cell, dialect) = (job.notes[..], story.dialect)
  wrapped = wrapped_dates(cell, dialect, settings.phrases)
  var all = story.events.map(event => about_text(cell, event, dialect, wrapped))
  var seen = Set<(stamps.When, Text, Text)>(), last_status: (stamps.When, phrases.Status)? = none
  is_order_clear = has_one_direction(story.events)
  mentions = Set.of(
    blocks.split(cell, dialect).filter(block => block.may_be_mention).map(block => block.start)
  )
  for index, event in story.events {
    :stamped(stamp, start) = event.part.kind else continue
    edit doubts = all[index]
    if mentions.has(start) { doubts.push(:possible_mention) }
    if not seen.add(fingerprint(stamp, event.note)) { doubts.push(:repeated_stamp) }
    if event.phrase is some(phrase) {
      if not is_order_clear
          and last_status is some((when, status))
          and status != phrase.status
          and not sequence.is_earlier(when, stamp.when) {
        doubts.push(:guessed_order)
      }

      last_status = (stamp.when, phrase.status)
    }

    :counted(open) = story.days else continue
    if stamp.lacks_year and dates.recurs_by(stamp.when.date, open.ended) {
      doubts.push(:guessed_year)
    }

    if stamp.when.date < open.opened { doubts.push(:before_opening) }
    if stamp.when.date > open.ended { doubts.push(:after_end) }
  }

  all
}

// How many words a passage has in common with an original, from the start of both.
//
// A copy ends before the next stamp. But stamps look alike, so the words can go on matching into
// one by chance, and a copy that took those would spoil whatever comes next. Each function here
// that's named `before_` finds one way in which that happens. It takes the number of `shared`
// words, and returns how many of them come before that stamp.
import ../dates
import ../spans { Span }
import ./catalog { Catalog, Original }
import ./wording { Passage }

// The original goes on with a paste, whose stamp has words before its date. The passage goes on
// with new words that only begin like those, as "Job done" does like "Job done by Jo on".
fn before_stamp_in_original(shared: Size, original: Passage, known: Catalog) -> Size {
  wording = known.wording
  if not wording.dialect.has_patterns() or shared == original.count { return shared }
  text = wording.words_in(original)
  text[..shared].find_where(word => {
    wording.match_starts.has(word.start)
      and known.sightings(word.start, original.span())
        .any(seen => seen.start + seen.stamp.date_start >= text[shared].start)
  }) else shared
}

// Whether a passage repeats some note, from a stamp at one of its words through a later word.
fn repeats_note(passage: Passage, from: Size, through: Size, known: Catalog) -> Bool {
  wording = known.wording
  known.sightings(wording.words[passage.first + from].start, passage.span()).any(seen => {
    text = wording.passage(Span { start: seen.start + seen.stamp.when_size, end: passage.end })
    known.written_at(seen.stamp.when).any(note => {
      count = wording.shared_word_count(note.passage, text)
      count > 0 and text.first + count > passage.first + through
    })
  })
}

// Both go on with pastes, of two notes that begin alike. Without its start, the rest of the
// passage's paste would be new words.
fn before_stamps_in_both(
  shared: Size,
  original: Original,
  passage: Passage,
  known: Catalog,
) -> Size {
  if shared == min(original.passage.count, passage.count) { return shared }

  // Reading stamps is slow, and none can start after the last number, unless they differ at a day.
  text = known.wording.words_in(passage)
  last_start = if text[shared].key[0].is_digit()
      and text[..shared].last() is some(word)
      and dates.is_month(word.key) {
    shared - 1
  } else {
    text[..shared].find_last_where(word => word.key[0].is_digit()) else return shared
  }

  for count in reverse original.signature_words + 1..=last_start {
    if repeats_note(passage, count, shared, known)
        and repeats_note(original.passage, count, shared, known) {
      return count
    }
  }

  shared
}

// Whether an original goes on with a paste after its first words, which a passage shares. A line in
// doubt that has that paste's stamp came with those words, and mustn't make itself an entry by
// passing for its original.
fn leaves_out_paste(shared: Size, original: Passage, passage: Passage, known: Catalog) -> Bool {
  wording = known.wording
  beneath = wording.doubt_after(passage.first + shared - 1)
  whole_cell = Span { start: 0, end: wording.cell.size }
  known.sightings(wording.words[original.first + shared].start, whole_cell)
    .any(seen => beneath != seen.stamp.when)
}

// The original goes on with a paste. The passage goes on with a line in doubt that only begins like
// it, as "2026-03-09" does like "2026-03-02".
fn before_stamp_in_doubt(
  shared: Size,
  original: Passage,
  passage: Passage,
  known: Catalog,
) -> Size {
  wording = known.wording
  if wording.lines_in_doubt.is_empty() or shared == min(original.count, passage.count) {
    return shared
  }

  for count in reverse 1..shared {
    if wording.doubt_after(passage.first + count - 1) is none { continue }
    return if leaves_out_paste(count, original, passage, known) { count } else { shared }
  }

  shared
}

// The words that a passage shares with an original, short of the next stamp in either.
pub fn shared_before_next_stamp(original: Original, passage: Passage, known: Catalog) -> Size {
  var shared = known.wording.shared_word_count(original.passage, passage)
  shared = before_stamp_in_original(shared, original.passage, known)
  shared = before_stamps_in_both(shared, original, passage, known)
  before_stamp_in_doubt(shared, original.passage, passage, known)
}

// A whole copy has the original's own words, but may leave out what was pasted after those.
pub fn is_whole(shared: Size, original: Passage, passage: Passage, known: Catalog) -> Bool {
  shared == original.count or leaves_out_paste(shared, original, passage, known)
}

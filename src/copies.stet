// Recognizes a note that has been pasted back into its cell: it has the original's date and time,
// and the same words after them.
import ./dialects { Dialect }
import ./phrases { Phrases }
import ./sequence
import ./spans { Span }
import ./stamps { Stamp, When }
import ./words { Word }
import ./blocks

// `original` is the id that the note was remembered by, and `end` is where the copy stops.
pub data Match { original: Size, end: Size, is_cut_short: Bool = false }

// A run of the cell's words, by their positions in its list of words. `end` is a byte offset.
type Passage { first: Size, count: Size, end: Size }

type Original {
  id: Size,
  passage: Passage,
  signature_words: Size = 0,
  is_date_alone: Bool = false,
  is_bare: Bool = false,
}

// Lines that begin as a note does and then differ are a paste that stops short, with new lines
// beneath it, unless they're where a second note with that stamp could be.
pub type Place =
  | own_lines
  | where_a_note_could_be
  | in_sentence
  | in_sentence_or_a_note  // where a note could be, beneath a word that leads into it

pub type Finder {
  cell: Str,
  dialect: Dialect,
  phrases: read Phrases,
  words: List<Word>,
  by_when: Map<When, List<Original>> = Map(),
}

pub fn Finder.new(cell: Str, dialect: Dialect, phrases: Phrases) -> Finder {
  // Without its last word, "On 10/03/2026 JS wrote:" has the stamp of the note that it introduces.
  compared = words.split(cell).filter(word => not cell[word.start..].starts_with("wrote:"))
  Finder { cell, dialect, phrases, words: compared }
}

fn Finder.passage(self, span: Span) -> Passage {
  first = @words.partition_point(word => word.start < span.start)
  count = @words[first..].partition_point(word => word.start < span.end)
  Passage { first, count, end: span.end }
}

// `span` is the note's text after its date and time, here and below.
pub fn Finder.remember(edit self, id: Size, stamp: Stamp, span: Span) {
  passage = @passage(span)
  signature_words = words.split(@cell[span.start..][..stamp.size - stamp.when_size]).size
  is_date_alone = stamp.form != :signed and stamp.when.time is none
  @by_when.get_or_insert(stamp.when, [])
    .push(Original { id, passage, signature_words, is_date_alone, is_bare: stamp.form == :bare })
}

pub fn Finder.forget_all(edit self) { @by_when.clear() }

pub fn Finder.renumber(edit self, new_ids: Map<Size, Size>) {
  for _, edit originals in @by_when {
    for edit original in originals { original.id = new_ids[original.id] }
  }
}

// Returns the start of the next line, if this word is the last on its own line.
fn Finder.line_after(self, index: Size) -> Size? {
  end = @words[index].end
  next = @words.get(index + 1) else return @cell.size
  end + 1 + try @cell[end..next.start].bytes.find_last_where(b => blocks.line_breaks.has(b))
}

fn Finder.shared_word_count(self, one: Passage, other: Passage) -> Size {
  shortest = min(one.count, other.count)
  for index in 0..shortest {
    if @words[one.first + index].key != @words[other.first + index].key { return index }
  }

  shortest
}

// Reads the stamp at `start`, if some note has its date and time. A bare date is only a mention,
// unless that's all the stamp that the note has.
fn Finder.known_stamp(self, start: Size, end: Size) -> Stamp? {
  stamp = try stamps.read(@cell[start..end], @dialect.order)
  originals = try @by_when.get(stamp.when)
  is_bare = stamp.form == :bare and stamp.when.time is none
  if is_bare and not originals.any(original => original.is_bare) { none } else { stamp }
}

// How many of the words that a passage shares with an original were pasted, if the two then differ.
// The new words may begin as the original went on, as "awaiting quote" does for "awaiting parts".
fn Finder.pasted_word_count(
  self,
  original: Original,
  passage: Passage,
  shared: Size,
  place: Place,
) -> Size {
  text = @words[passage.first..][..passage.count]
  count = @phrases.cut_before(text, shared)
  if place is :own_lines | :where_a_note_could_be {
    return if count == shared { count } else { 0 }
  }

  // Two notes may begin alike, so a paste there has to stop at a break or bring a phrase with it.
  if place == :in_sentence_or_a_note
      and count > 0
      and @cell[text[count - 1].end..text[count].start] == " "
      and @phrases.last_in(@cell[text[0].start..text[count].start]) is none {
    return 0
  }

  // In a sentence, one word after a date is likely to be chance, but a phrase mustn't count twice.
  may_be_chance = original.is_date_alone
    and count == original.signature_words + 1
    and @phrases.last_in(text[count - 1].key) is none
  if may_be_chance { 0 } else { count }
}

// A paste may stop short of its original, or have someone's new words after it. One that starts a
// line has to end one, or run into another paste, since "JS: rang tenant again" isn't a copy of
// that day's "JS: rang tenant".
fn Finder.compare(self, original: Original, passage: Passage, place: Place) -> Match? {
  shared = @shared_word_count(original.passage, passage)
  if shared == 0 { return none }

  // A whole copy has the original's own words, but may leave out what was pasted after those.
  is_whole = shared == original.passage.count
    or @known_stamp(@words[original.passage.first + shared].start, @cell.size) is not none
  if shared == passage.count {
    return Match { original: original.id, end: passage.end, is_cut_short: not is_whole }
  }

  if not is_whole and place == :where_a_note_could_be { return none }
  count = if is_whole { shared } else { @pasted_word_count(original, passage, shared, place) }
  if count <= original.signature_words { return none }
  last = passage.first + count - 1
  line_end = @line_after(last)
  if line_end is none
      and place is :own_lines | :where_a_note_could_be
      and @paste_at(@words[last + 1].start, passage.end, none) is none {
    return none
  }

  Match { original: original.id, end: line_end else @words[last].end, is_cut_short: not is_whole }
}

fn Finder.longest_match(self, originals: [Original], span: Span, place: Place) -> Match? {
  passage = @passage(span)
  originals.filter_map(original => @compare(original, passage, place)).max_by(found => found.end)
}

// Finds the note that this text is a copy of, or begins with a copy of.
pub fn Finder.find(self, when: When, span: Span, place: Place) -> Match? {
  @longest_match(try @by_when.get(when), span, place)
}

// Whether this text is a copy of another in the cell, or begins with one.
pub fn Finder.compare_spans(self, id: Size, original: Span, span: Span) -> Match? {
  @compare(Original { id, passage: @passage(original) }, @passage(span), :where_a_note_could_be)
}

// Finds the note that's pasted at `start`, in a sentence. `written` is when the sentence was, since
// an unsigned date from after that is a booking.
fn Finder.paste_at(self, start: Size, end: Size, written: When?) -> Match? {
  stamp = try @known_stamp(start, end)
  is_later = written is some(when) and sequence.is_earlier(when, stamp.when)
  if is_later and stamp.form != :signed { return none }
  @find(stamp.when, Span { start: start + stamp.when_size, end }, :in_sentence)
}

// Finds the first note that's pasted into a sentence with its stamp, and where it starts.
pub fn Finder.find_in_sentence(self, span: Span, written: When?) -> (Size, Match)? {
  passage = @passage(span)
  for word in @words[passage.first..][..passage.count] {
    found = @paste_at(word.start, span.end, written) else continue
    return (span.start + stamps.trim_frame(@cell[span.start..word.start]).size, found)
  }

  none
}

// The furthest end of a line that's reached by a paste that begins in this text.
pub fn Finder.end_of_pastes(self, span: Span) -> Size? {
  passage = @passage(span)
  @words[passage.first..][..passage.count]
    .filter_map(word => @paste_at(word.start, @cell.size, none)?.end)
    .filter(end => end == @cell.size or blocks.line_breaks.has(@cell[end - 1]))
    .max()
}

// Recognizes a note that has been pasted back into its cell: it has the original's date and time,
// and the same words after them. A stamp that a pattern matched is left out of those words, and
// only its author has to be the same.
import ../blocks { Block, BlockIndex }
import ../phrases { Phrases }
import ../sequence
import ../spans { Offset, Span }
import ../stamps { Stamp, When }
import ./catalog { Catalog, Original, Sighting }
import ./overlaps
import ./wording { Passage, Wording }

// Text that repeats the note in the block `original`, up to the offset `end`.
pub data Match { original: BlockIndex, end: Offset, is_cut_short: Bool }

// A pasted note's `head` stops at any paste that its original holds on lines of its own. Its
// `reach` goes on from there, through the copies in the original and the words beneath them.
pub data Paste { head: Match, reach: Match? }

// Lines that begin as a note does and then differ are a paste that stops short, with new lines
// beneath it, unless they're where a second note with that stamp could be.
pub type Place =
  | own_lines
  | where_a_note_could_be
  | in_sentence
  | in_sentence_or_a_note  // where a note could be, beneath a word that leads into it

// A span here is a note's text after its date and time, unless it's searched for stamps.
pub data Finder { wording: read Wording, phrases: read Phrases, catalog: Catalog }

pub fn Finder.new(wording: Wording, phrases: Phrases) -> Finder {
  Finder { wording, phrases, catalog: Catalog(wording) }
}

// How many of the words that a passage shares with an original were pasted, if the two then differ.
// The new words may begin as the original went on, as "awaiting quote" does for "awaiting parts".
fn Finder.pasted_word_count(
  self,
  original: Original,
  passage: Passage,
  shared: Size,
  place: Place,
) -> Size {
  text = @wording.words_in(passage)
  count = @phrases.cut_before(text, shared)
  if place is :own_lines | :where_a_note_could_be {
    return if count == shared { count } else { 0 }
  }

  // Two notes may begin alike, so a paste there has to stop at a break or bring a phrase with it.
  if place == :in_sentence_or_a_note
      and count > 0
      and @wording.cell[text[count - 1].end..text[count].start] == " "
      and @phrases.last_in(@wording.cell[text[0].start..text[count].start]) is none {
    return 0
  }

  // In a sentence, one word after a date is likely to be chance, but a phrase mustn't count twice.
  may_be_chance = original.is_date_alone
    and count == original.signature_words + 1
    and @phrases.last_in(text[count - 1].key) is none
  if may_be_chance { 0 } else { count }
}

// A stamp that a pattern matched may be all that's pasted. With words after it, it's a copy only if
// it's all that the original has, or if its own words would otherwise count as a phrase.
fn Finder.compare_stamp_alone(self, original: Original, passage: Passage, place: Place) -> Match? {
  is_signed = not (try original.author).is_empty()
  is_whole = original.passage.count == 0
  found = Match { original: original.block, end: passage.end, is_cut_short: not is_whole }
  if passage.count == 0 and (is_whole or is_signed) { return found }

  stamp = @wording.cell[..original.passage.start].last_bytes(original.when_size)
  line_end = @wording.line_after(passage.first - 1)
  is_copy = match place {
    :own_lines => is_whole and line_end is not none
    :in_sentence => is_whole or @phrases.last_in(stamp) is not none
    :where_a_note_could_be | :in_sentence_or_a_note => false
  }

  if not is_copy { return none }
  Match { ..found, end: (line_end else passage.start).clamp(passage.start, passage.end) }
}

// A paste may stop short of its original, or have someone's new words after it. One that starts a
// line has to end one, or run into another paste, since "JS: rang tenant again" isn't a copy of
// that day's "JS: rang tenant".
fn Finder.compare(self, original: Original, passage: Passage, place: Place) -> Match? {
  shared = overlaps.shared_before_next_stamp(original, passage, @catalog)
  if shared == 0 { return @compare_stamp_alone(original, passage, place) }
  is_whole = overlaps.is_whole(shared, original.passage, passage, @catalog)
  if shared == passage.count {
    return Match { original: original.block, end: passage.end, is_cut_short: not is_whole }
  }

  if not is_whole and place == :where_a_note_could_be { return none }
  count = if is_whole { shared } else { @pasted_word_count(original, passage, shared, place) }
  if count <= original.signature_words { return @compare_stamp_alone(original, passage, place) }
  last = passage.first + count - 1
  line_end = @wording.line_after(last)
  if line_end is none
      and place is :own_lines | :where_a_note_could_be
      and @paste_at(@wording.words[last + 1].start, passage.span(), none) is none {
    return none
  }

  Match {
    original: original.block,
    end: line_end else @wording.words[last].end,
    is_cut_short: not is_whole,
  }
}

// Follows a paste past its original's first block, and past the passage if need be.
fn Finder.reach(self, original: Original, passage: Passage, place: Place) -> Match? {
  all = try original.with_copies
  onward = Passage {
    ..passage,
    count: @wording.words.size - passage.first,
    end: @wording.cell.size,
  }

  own = original.passage.count
  if all.count == own or @wording.shared_word_count(all, onward) <= own { return none }
  @compare(
    Original { ..original, passage: all },
    onward,
    if place == :in_sentence { place } else { :where_a_note_could_be },
  )
}

// If a note has only its stamp above a paste, it takes all the rest to show that it was pasted too.
fn Finder.compare_entry(self, original: Original, passage: Passage, place: Place) -> Paste? {
  reach = @reach(original, passage, place)
  if @compare(original, passage, place) is some(head) { return Paste { head, reach } }
  if (try reach).is_cut_short { return none }
  last = passage.first + original.passage.count - 1
  end = (@wording.line_after(last) else @wording.words[last].end).clamp(passage.start, passage.end)
  Paste { head: Match { original: original.block, end, is_cut_short: false }, reach }
}

// Finds the note that this text is a copy of, or begins with a copy of.
pub fn Finder.find(self, stamp: Stamp, span: Span, place: Place) -> Paste? {
  originals = @catalog.written_at(stamp.when)
  if originals.is_empty() { return none }
  (passage, author) = (@wording.passage(span), @catalog.author_key(stamp))
  originals
    .filter_map(original => if original.author == author {
      @compare_entry(original, passage, place)
    } else {
      none
    })
    .max_by(found => (found.head.end, found.reach?.end else 0))
}

// Finds the note that a block starts with a copy of.
pub fn Finder.find_in_block(self, block: Block, place: Place) -> Paste? {
  stamp = try block.stamp
  @find(stamp, block.after_when(stamp), place)
}

// Whether this text repeats all of an entry that has only a stamp above its paste.
pub fn Finder.repeats_stamp_and_copies(self, stamp: Stamp, span: Span) -> Bool {
  (passage, author) = (@wording.passage(span), @catalog.author_key(stamp))
  @catalog.written_at(stamp.when).any(original => {
    original.passage.count <= original.signature_words
      and original.author == author
      and @reach(original, passage, :in_sentence)?.is_cut_short == false
  })
}

// Whether this text is a copy of another in the cell, or begins with one.
pub fn Finder.compare_spans(self, block: BlockIndex, original: Span, span: Span) -> Match? {
  @compare(
    Original { block, passage: @wording.passage(original) },
    @wording.passage(span),
    :where_a_note_could_be,
  )
}

// Finds the note that's pasted at the word that begins at `start`, in a sentence. `written` is when
// the sentence was, since an unsigned date from after that is a booking.
pub fn Finder.paste_at(self, start: Offset, within: Span, written: When?) -> (Sighting, Paste)? {
  @catalog.sightings(start, within)
    .filter_map(seen => {
      is_later = written is some(when) and sequence.is_earlier(when, seen.stamp.when)
      if is_later and seen.stamp.form != :signed { return none }
      text = Span { start: seen.start + seen.stamp.when_size, end: within.end }
      (seen, try @find(seen.stamp, text, :in_sentence))
    })
    .max_by(((seen, found)) => (found.head.end, -seen.start))
}

// Finds the first note that's pasted into a sentence with its stamp, and where it starts.
pub fn Finder.find_in_sentence(self, span: Span, written: When?) -> (Offset, Paste)? {
  for word in @wording.words_in(@wording.passage(span)) {
    (seen, found) = @paste_at(word.start, span, written) else continue
    if @wording.dialect.has_patterns() { return (seen.start, found) }
    return (span.start + stamps.trim_frame(@wording.cell[span.start..seen.start]).size, found)
  }

  none
}

// Recognizes a note that has been pasted back into its cell: it has the original's date and time,
// and the same words after them.
import ./dates { DateOrder }
import ./spans { Span }
import ./stamps { When }
import ./words { Word }
import ./blocks

// `original` is the id that the note was remembered by, and `end` is where the copy stops.
pub data Match { original: Size, end: Size }

// A run of the cell's words, by their positions in its list of words.
type Passage { first: Size, count: Size }
type Original { id: Size, passage: Passage }
type Place = own_lines | in_sentence

pub type Finder {
  cell: Str,
  words: List<Word>,
  by_when: Map<When, List<Original>> = Map(),
  continuations: Map<Size, List<Original>> = Map(),
}

pub fn Finder.new(cell: Str) -> Finder { Finder { cell, words: words.split(cell) } }

fn Finder.passage(self, span: Span) -> Passage {
  first = @words.partition_point(word => word.start < span.start)
  Passage { first, count: @words[first..].partition_point(word => word.start < span.end) }
}

// `span` is the note's text after its date and time, here and below.
pub fn Finder.remember(edit self, id: Size, when: When, span: Span) {
  passage = @passage(span)
  @by_when.get_or_insert(when, []).push(Original { id, passage })
}

pub fn Finder.renumber(edit self, new_ids: Map<Size, Size>) {
  for _, edit originals in @by_when {
    for edit original in originals { original.id = new_ids[original.id] }
  }
}

// Returns the start of the next line, if this word is the last on its own line.
fn Finder.line_after(self, index: Size) -> Size? {
  end = @words[index].end
  next = @words.get(index + 1) else return @cell.size
  end + 1 + try @cell[end..next.start].bytes.find_last_where(b => blocks.line_breaks.has(b))
}

// A paste may stop short of its original, or have someone's new words after it. One that starts a
// line has to end one, since "JS: rang tenant again" isn't a copy of that day's "JS: rang tenant".
fn Finder.compare(self, original: Original, span: Span, place: Place) -> Match? {
  passage = @passage(span)
  count = min(original.passage.count, passage.count)
  if count == 0 { return none }
  for index in 0..count {
    if @words[original.passage.first + index].key != @words[passage.first + index].key {
      return none
    }
  }

  if count == passage.count { return Match { original: original.id, end: span.end } }
  last = passage.first + count - 1
  end = match place {
    :own_lines => try @line_after(last)
    :in_sentence => @line_after(last) else @words[last].end
  }

  Match { original: original.id, end }
}

fn Finder.longest_match(self, originals: [Original], span: Span, place: Place) -> Match? {
  originals.filter_map(original => @compare(original, span, place)).max_by(found => found.end)
}

// Finds the note that this text is a copy of, or begins with a copy of.
pub fn Finder.find(self, when: When, span: Span) -> Match? {
  @longest_match(try @by_when.get(when), span, :own_lines)
}

// A continuation is the unstamped text with which an entry goes on beneath a copy.
pub fn Finder.remember_continuation(edit self, id: Size, span: Span) {
  passage = @passage(span)
  @continuations.get_or_insert(id, []).push(Original { id, passage })
}

// Finds the continuation that this text is a copy of, among those of the given notes.
pub fn Finder.find_continuation(self, ids: [Size], span: Span) -> Match? {
  ids
    .filter_map(id => @longest_match(try @continuations.get(id), span, :own_lines))
    .max_by(found => found.end)
}

// Finds the first note that's pasted into a sentence with its stamp, and where it starts.
pub fn Finder.find_in_sentence(self, span: Span, order: DateOrder) -> (Size, Match)? {
  passage = @passage(span)
  for word in @words[passage.first..][..passage.count] {
    stamp = stamps.read(@cell[word.start..span.end], order) else continue
    originals = @by_when.get(stamp.when) else continue
    after_when = Span { start: word.start + stamp.when_size, end: span.end }
    if @longest_match(originals, after_when, :in_sentence) is some(found) {
      return (word.start, found)
    }
  }

  none
}

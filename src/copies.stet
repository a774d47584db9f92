// Recognizes a note that has been pasted back into its cell: it has the original's date and time,
// and the same words after them.
import ./spans { Span }
import ./stamps { When }
import ./words { Word }
import ./blocks

// `original` is the id that the note was remembered by, and `end` is where the copy stops.
pub data Match { original: Size, end: Size }

// A run of the cell's words, by their positions in its list of words.
type Passage { first: Size, count: Size }
type Original { id: Size, passage: Passage }

pub type Finder { cell: Str, words: List<Word>, by_when: Map<When, List<Original>> = Map() }

pub fn Finder.new(cell: Str) -> Finder { Finder { cell, words: words.split(cell) } }

fn Finder.passage(self, span: Span) -> Passage {
  first = @words.partition_point(word => word.start < span.start)
  Passage { first, count: @words[first..].partition_point(word => word.start < span.end) }
}

// `span` is the note's text after its date and time, here and below.
pub fn Finder.remember(edit self, id: Size, when: When, span: Span) {
  passage = @passage(span)
  @by_when.get_or_insert(when, []).push(Original { id, passage })
}

// Returns the start of the next line, if this word is the last on its own line.
fn Finder.line_after(self, index: Size) -> Size? {
  end = @words[index].end
  next = @words.get(index + 1) else return @cell.size
  end + 1 + try @cell[end..next.start].bytes.find_last_where(b => blocks.line_breaks.has(b))
}

// A paste may stop short of its original, or have someone's new lines beneath it.
fn Finder.compare(self, original: Original, span: Span, passage: Passage) -> Match? {
  count = min(original.passage.count, passage.count)
  if count == 0 { return none }
  for index in 0..count {
    if @words[original.passage.first + index].key != @words[passage.first + index].key {
      return none
    }
  }

  end = if count == passage.count { span.end } else { try @line_after(passage.first + count - 1) }
  Match { original: original.id, end }
}

// Finds the note that this text is a copy of, or begins with a copy of.
pub fn Finder.find(self, when: When, span: Span) -> Match? {
  originals = try @by_when.get(when)
  passage = @passage(span)
  originals.filter_map(original => @compare(original, span, passage)).max_by(found => found.end)
}

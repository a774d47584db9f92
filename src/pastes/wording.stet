// A cell's words, and the places among them where a stamp may start. None of this depends on which
// notes are originals, so every pass over the cell shares it.
import ../blocks { Block }
import ../dialects { Dialect }
import ../lines
import ../spans { Offset, Span }
import ../stamps { When }
import ../words { Word }

// A position in the cell's list of words.
pub type WordIndex = Size

// A run of the cell's words, and the text that they're in.
pub data Passage { first: WordIndex, count: Size, start: Offset, end: Offset }

pub fn Passage.span(self) -> Span { Span { start: @start, end: @end } }

pub data Wording {
  cell: Str,
  dialect: read Dialect,
  words: List<Word>,
  match_starts: Map<Offset, List<Offset>>,
  lines_in_doubt: Map<Offset, When>,  // those that start an entry only beneath a whole copy
}

// The offsets at which a pattern matches, by the start of the next word. A pattern's opening marks
// come before that word.
fn find_match_starts(cell: Str, dialect: Dialect, all: [Word]) -> Map<Offset, List<Offset>> {
  var starts = Map<Offset, List<Offset>>(), gap_start: Offset = 0
  if not dialect.has_patterns() { return starts }
  for word in all {
    for at in gap_start..=word.start {
      if not cell.is_boundary(at) or cell[at].is_space() { continue }
      if not dialect.readings(cell[at..], cell.size - at).is_empty() {
        starts.get_or_insert(word.start, []).push(at)
      }
    }

    gap_start = word.end
  }

  starts
}

pub fn Wording.new(cell: Str, dialect: Dialect, cut: [Block]) -> Wording {
  // Without its last word, "On 10/03/2026 JS wrote:" has the stamp of the note that it introduces.
  var compared = words.split(cell)
  compared.retain(word => not cell[word.start..].starts_with("wrote:"))
  match_starts = find_match_starts(cell, dialect, compared)
  lines_in_doubt = Map.of(cut.filter(block => block.needs_copy_above), block => {
    (block.start, block.stamp?.when else panic("a match has a stamp"))
  })

  Wording { cell, dialect, words: compared, match_starts, lines_in_doubt }
}

pub fn Wording.passage(self, span: Span) -> Passage {
  first = @words.partition_point(word => word.start < span.start)
  nearby = @words[first..].first_items(max(span.end - span.start, 0))  // No word is under a byte.
  count = nearby.partition_point(word => word.start < span.end)
  Passage { first, count, start: span.start, end: span.end }
}

pub fn Wording.words_in(self, passage: Passage) -> [Word] {
  @words[passage.first..][..passage.count]
}

// Returns the start of the next line, if this word is the last on its own line.
pub fn Wording.line_after(self, index: WordIndex) -> Offset? {
  end = @words[index].end
  next = @words.get(index + 1) else return @cell.size
  end + 1 + try @cell[end..next.start].bytes.find_last_where(b => lines.breaks.has(b))
}

pub fn Wording.shared_word_count(self, one: Passage, other: Passage) -> Size {
  shortest = min(one.count, other.count)
  for index in 0..shortest {
    if @words[one.first + index].key != @words[other.first + index].key { return index }
  }

  shortest
}

// The date and time of the line in doubt that comes straight after a word.
pub fn Wording.doubt_after(self, index: WordIndex) -> When? {
  if @lines_in_doubt.is_empty() { none } else { @lines_in_doubt.get(try @line_after(index)) }
}

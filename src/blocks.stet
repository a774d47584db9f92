// Cuts a notes cell wherever a stamp or a quotation begins.
import unicode
import ./dialects { Dialect }
import ./endings { Ending, Line }
import ./habits { Habits }
import ./lines
import ./spans { Offset, Span }
import ./stamps { Stamp }

// A run of whole lines.
pub data Block {
  start: Offset,
  end: Offset,
  stamp: Stamp?,
  is_quoted: Bool,
  is_led_into: Bool,               // The line above ends in a word such as "on" or "see".
  may_be_mention: Bool = false,    // Its stamp could instead be the rest of the sentence above.
  may_be_in_paste: Bool = false,   // Its line could be pasted from the middle of a block.
  needs_copy_above: Bool = false,  // It goes on with the line above, unless that ends a whole copy.
}

// A block's position in a list of them. Rejoining changes that, so a set of blocks always holds the
// offsets at which they start.
pub type BlockIndex = Size

pub fn Block.span(self) -> Span { Span { start: @start, end: @end } }

// The text that follows the date and time of the block's stamp.
pub fn Block.after_when(self, stamp: Stamp) -> Span {
  Span { start: @start + stamp.when_size, end: @end }
}

// Whether one of the patterns finds this stamp in the line that begins at `start`.
pub spec fn is_match(cell: Str, start: Size, stamp: Stamp, dialect: Dialect) -> Bool {
  dialect.is_match(cell, Span { start, end: lines.end_of(cell, start) }, stamp)
}

// The block that a line would start, if nothing were in doubt.
fn block_at(line: Line, take stamp: Stamp?) -> Block {
  Block {
    start: line.span.start,
    end: line.span.end,
    stamp,
    is_quoted: line.is_quoted,
    is_led_into: line.is_led_into(),
  }
}

// A line starts its own block if it has a stamp, or if a quotation begins or ends there.
fn add_line(edit cut: List<Block>, line: Line, take own: Block) {
  claim every block in cut { begins_as_one_of(block, old cut + [own]) }

  if unicode.trim(line.text).is_empty() { return }
  if own.stamp is none and cut.last()?.is_quoted == own.is_quoted {
    cut[cut.size - 1].end = own.end
  } else {
    cut.push(own)
  }
}

// A date starts a block if the line above and the cell's habits allow it.
fn split_without_patterns(cell: Str, dialect: Dialect) -> List<Block> {
  claim every block in result { lines.starts_line(cell, block.start) }

  var cut = List<Block>(), habits = Habits(cell, dialect.order)
  var above = Ending.paragraph, start: Offset = 0
  while start < cell.size {
    line = Line(cell, start, above, was_quoted: cut.last()?.is_quoted == true)
    var block = Block { ..block_at(line, none), may_be_in_paste: line.is_led_into() }
    if dialect.read(cell, line.span) is some(stamp) {
      if habits.may_interrupt(stamp, line) { block.may_be_in_paste = true }
      if not habits.is_mention(stamp, line, note_start: cut.last()?.start else start) {
        block.may_be_mention = habits.may_be_mention(stamp, line)
        if not line.is_quoted { habits.add(stamp) }
        block.stamp = stamp
      }
    }

    add_line(edit cut, line, block)
    above = line.ending(habits.has_authors())
    start = line.span.end
  }

  cut
}

// A match starts a block whatever is above it, so a paste that's wrapped again can make one. But an
// unsigned one that a sentence leads into is in doubt, and in a quotation it's only a mention.
fn split_with_patterns(cell: Str, dialect: Dialect) -> List<Block> {
  require dialect.has_patterns()
  claim every block in result { lines.starts_line(cell, block.start) }
  claim every block in result {
    if block.stamp is some(stamp) { is_match(cell, block.start, stamp, dialect) }
  }

  var cut = List<Block>(), above = Ending.paragraph, start: Offset = 0
  while start < cell.size {
    invariant start == cell.size or lines.starts_line(cell, start)

    line = Line(cell, start, above, was_quoted: cut.last()?.is_quoted == true)
    var block = block_at(line, dialect.read(cell, line.span))
    block.needs_copy_above = line.is_led_into() and block.stamp?.form != :signed
    if block.needs_copy_above and line.is_quoted { block.stamp = none }
    block.may_be_mention = line.is_led_into() and block.stamp is not none
    block.may_be_in_paste = cut.last()?.is_quoted == line.is_quoted
    add_line(edit cut, line, block)
    above = line.ending()
    start = line.span.end
  }

  cut
}

// Blank lines between two blocks are in neither.
pub fn split(cell: Str, dialect: Dialect) -> List<Block> {
  // Nothing in the middle of a line starts a block, however like a stamp it looks.
  claim every block in result { lines.starts_line(cell, block.start) }
  claim every block in result {
    if dialect.has_patterns() and block.stamp is some(stamp) {
      is_match(cell, block.start, stamp, dialect)
    }
  }

  if dialect.has_patterns() {
    split_with_patterns(cell, dialect)
  } else {
    split_without_patterns(cell, dialect)
  }
}

// Joins the blocks that start at some offsets to the ones above them.
pub fn rejoin(cut: [Block], starts: Set<Offset>) -> List<Block> {
  claim every block in result { begins_as_one_of(block, cut) }

  var joined = List<Block>()
  for block in cut {
    if starts.has(block.start) {
      joined[joined.size - 1].end = block.end
    } else {
      joined.push(block)
    }
  }

  joined
}

pub spec fn begins_as_one_of(block: Block, cut: [Block]) -> Bool {
  any other in cut {
    other.start == block.start and other.stamp == block.stamp and other.is_quoted == block.is_quoted
  }
}

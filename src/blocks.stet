// Cuts a notes cell wherever a stamp or a quotation begins, and tells a stamp from a date that a
// wrapped sentence has left at the start of a line.
import unicode
import ./dates { DateOrder }
import ./dialects { Dialect }
import ./endings { Ending, Line }
import ./headings { Headed }
import ./lines
import ./spans { Offset, Span }
import ./stamps { Form, Stamp }

// A run of whole lines.
pub data Block {
  start: Offset,
  end: Offset,
  stamp: Stamp?,
  is_quoted: Bool,
  may_be_mention: Bool,    // Its stamp could instead be the rest of the sentence above.
  is_led_into: Bool,       // The line above ends in a word such as "on" or "see".
  may_be_in_paste: Bool,   // Its line could be pasted from a note in which it started no block.
  needs_copy_above: Bool,  // It's the rest of the sentence above, unless that's in a whole copy.
}

// A block's position in a list of them. Rejoining changes that, so a set of blocks always holds the
// offsets at which they start.
pub type BlockIndex = Size

pub fn Block.span(self) -> Span { Span { start: @start, end: @end } }

// The text that follows the date and time of the block's stamp.
pub fn Block.after_when(self, stamp: Stamp) -> Span {
  Span { start: @start + stamp.when_size, end: @end }
}

// `habit` is the weakest form of stamp that the cell has used so far. Where everyone has signed
// their notes, an unsigned date is likelier to be part of one.
fn starts_block(stamp: Stamp, above: Ending, habit: Form?) -> Bool {
  form = stamp.form
  is_habitual = form.strength >= (habit else form).strength
  match above {
    :paragraph => is_habitual or form != :bare
    :sentence => is_habitual or form is not :bare | :loose
    :unclear => form is :named | :signed or form.strength >= (habit else :separated).strength
    :may_lead_in => form == :signed
    :leads_in => stamp.has_initials_and_colon()
  }
}

// A booking with a firm, such as "14/03/2026 10:00 Acme Plumbing - ...", looks like a signed note.
fn resembles_booking(stamp: Stamp, above: Ending, habit: Form?) -> Bool {
  match above {
    :may_lead_in => not stamp.author.is_empty() and not stamps.is_initials(stamp.author)
    :unclear => stamp.form == :named and habit == :signed
    :leads_in => true
    :paragraph | :sentence => false
  }
}

// Whether a cell's only authors may be headings, and more of its notes have none. A line that's
// pasted counts once, and a list of dates beneath a colon doesn't count.
fn is_mostly_unsigned(cell: Str, order: DateOrder) -> Bool {
  var headed = Set<Text>(), unsigned = Set<Text>(), is_in_list = false
  for each_line in cell.split_in(lines.breaks) {
    line = unicode.trim(each_line)
    if line.starts_with(">") { continue }
    if stamps.read(line, order) is some(stamp) {
      if stamp.may_be_heading {
        headed.add(line)
        is_in_list = false
      } else if stamp.form is :named | :signed {
        return false
      } else if stamp.form == :separated and not is_in_list {
        unsigned.add(line)
      }
    }

    if line.ends_with(":") { is_in_list = true }
  }

  unsigned.size > headed.size
}

fn habit_after(stamp: Stamp, habit: Form?) -> Form {
  if habit is some(so_far) and so_far.strength < stamp.form.strength { so_far } else { stamp.form }
}

// Whether one of the patterns finds this stamp in the line that begins at `start`.
pub spec fn is_match(cell: Str, start: Size, stamp: Stamp, dialect: Dialect) -> Bool {
  dialect.is_match(cell, Span { start, end: lines.end_of(cell, start) }, stamp)
}

// Blank lines between two blocks are in neither.
pub fn split(cell: Str, dialect: Dialect) -> List<Block> {
  // Nothing in the middle of a line starts a block, however like a stamp it looks.
  claim every block in result { lines.starts_line(cell, block.start) }
  claim every block in result {
    if dialect.has_patterns() and block.stamp is some(stamp) {
      is_match(cell, block.start, stamp, dialect)
    }
  }

  var blocks = List<Block>(), above = Ending.paragraph, habit: Form? = none, end: Size = 0
  var headed: Headed? = none, all_have_authors = true
  while end < cell.size {
    line = Line(cell, end, above, was_quoted: blocks.last()?.is_quoted == true)
    (start, is_quoted) = (end, line.is_quoted)
    end = line.span.end
    above = line.above
    var stamp = dialect.read(cell, Span { start, end })

    // An unsigned date interrupts a sentence only if the authors so far are really headings.
    may_interrupt = headed is not none and above == :unclear and stamp?.form == :separated
    is_in_doubt = may_interrupt and habit == :signed
    if stamp is some(found) {
      is_mention = if dialect.has_patterns() {
        above == :leads_in and found.form != :signed and is_quoted
      } else if is_in_doubt and headed is some(notes) {
        not is_quoted and notes.holds(blocks[blocks.size - 1].start, Span { start, end }, found)
      } else {
        not starts_block(found, above, habit)
      }

      if is_mention { stamp = none }
    }

    is_led_into = above == :leads_in
    may_be_mention = stamp is some(found)
      and if dialect.has_patterns() {
        is_led_into
      } else {
        is_in_doubt or resembles_booking(found, above, habit)
      }

    // A match starts a block whatever is above it, so a paste that's wrapped again can make one.
    may_be_in_paste = if dialect.has_patterns() {
      blocks.last()?.is_quoted == is_quoted
    } else {
      is_led_into or may_interrupt
    }

    if not is_quoted and stamp is some(found) {
      if edit headed is some(notes) {
        notes.add(found.when.date)
      } else if habit is none and found.may_be_heading and is_mostly_unsigned(cell, dialect.order) {
        headed = Headed(cell, dialect.order, found.when.date)
      }

      habit = habit_after(found, habit)
      if not found.has_author() or headed is not none { all_have_authors = false }
    }

    above = line.ending(has_authors: habit is not none and all_have_authors)
    if unicode.trim(line.text).is_empty() { continue }
    if stamp is none and blocks.last()?.is_quoted == is_quoted {
      blocks[blocks.size - 1].end = end
    } else {
      blocks.push(Block {
        start,
        end,
        stamp,
        is_quoted,
        may_be_mention,
        is_led_into,
        may_be_in_paste,
        needs_copy_above: dialect.has_patterns() and is_led_into and stamp?.form != :signed,
      })
    }
  }

  blocks
}

// Joins the blocks that start at some offsets to the ones above them.
pub fn rejoin(cut: [Block], starts: Set<Offset>) -> List<Block> {
  claim every block in result { begins_as_one_of(block, cut) }

  var joined = List<Block>()
  for block in cut {
    if starts.has(block.start) {
      joined[joined.size - 1].end = block.end
    } else {
      joined.push(block)
    }
  }

  joined
}

pub spec fn begins_as_one_of(block: Block, cut: [Block]) -> Bool {
  any other in cut {
    other.start == block.start and other.stamp == block.stamp and other.is_quoted == block.is_quoted
  }
}

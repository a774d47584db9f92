// How one job's stamps are written: as the user's patterns say, or else in any of the usual ways.
import time { Date }
import ./blocks
import ./dates { DateOrder }
import ./patterns { Pattern, Subject }
import ./spans { Span }
import ./stamps { Stamp }
import ./words

// `opened` is the job's opening date in the export, if it has one that can be read.
pub data Dialect { order: DateOrder, patterns: [Pattern] = [], opened: Date? = none }

pub fn Dialect.has_patterns(self) -> Bool { not @patterns.is_empty() }

fn Dialect.subject(self, text: Str) -> Subject { Subject { text, order: @order, opened: @opened } }

// Reads the stamp that one pattern finds at the start of a line, after any indent or > marks.
fn Dialect.read_by(self, pattern: Pattern, cell: Str, line: Span) -> Stamp? {
  text = cell[line.start..line.end].trim_end_chars(blocks.line_breaks)
  start = text.size - stamps.skip_margin(text).size
  below = if text[..start].has('>') {
    stamps.skip_margin(cell[line.end..])
  } else {
    cell[line.end..]
  }

  pattern.read(@subject(text), start, below)
}

pub fn Dialect.matches_a_line(self, pattern: Pattern, cell: Str) -> Bool {
  blocks.lines(cell, Span { start: 0, end: cell.size })
    .any(line => @read_by(pattern, cell, line) is not none)
}

// Each way in which a pattern can read the start of a text, which may be in mid-line.
pub fn Dialect.readings(self, text: Str) -> List<Stamp> {
  @patterns.flat_map(pattern => pattern.readings(@subject(text), 0))
}

// Whether a signed pattern matches anywhere in a line.
pub fn Dialect.has_signed_match(self, line: Str) -> Bool {
  text = line.trim_end_chars(blocks.line_breaks)
  for at in 0..text.size {
    if not text.is_boundary(at) or words.is_mid_word(text, at) { continue }
    if @patterns.any(
      pattern => pattern.is_signed() and pattern.read(@subject(text), at, "") is not none
    ) {
      return true
    }
  }

  false
}

pub spec fn Dialect.is_match(self, cell: Str, line: Span, stamp: Stamp) -> Bool {
  any pattern in @patterns { @read_by(pattern, cell, line) == stamp }
}

// Reads the stamp that a line starts with.
pub fn Dialect.read(self, cell: Str, line: Span) -> Stamp? {
  // With patterns, nothing else is a stamp. No match is missed, and none is longer than the result.
  claim if @has_patterns() and result is some(stamp) { @is_match(cell, line, stamp) }
  claim every pattern in @patterns {
    if @read_by(pattern, cell, line) is some(other) {
      result is some(stamp) and stamp.size >= other.size
    }
  }

  if not @has_patterns() {
    return stamps.read(cell[line.start..line.end].trim_end(), @order)
  }

  patterns.longest(@patterns.filter_map(pattern => @read_by(pattern, cell, line)))
}

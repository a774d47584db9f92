// How one job's stamps are written: as the user's patterns say, or else in any of the usual ways.
import time { Date }
import ./dates { DateOrder }
import ./lines
import ./patterns { Pattern, Subject }
import ./spans { Span }
import ./stamps { Stamp }
import ./words

// `opened` is the job's opening date in the export, if it has one that can be read.
// `before_pastes` has the offsets of the lines whose stamp is one only because a paste follows it.
pub data Dialect {
  order: DateOrder,
  patterns: [Pattern] = [],
  opened: Date? = none,
  before_pastes: Set<Size> = Set(),
}

pub fn Dialect.has_patterns(self) -> Bool { not @patterns.is_empty() }

fn Dialect.subject(self, text: Str) -> Subject { Subject { text, order: @order, opened: @opened } }

// Whether a text starts with a quotation, or with what could be a pasted note's stamp.
fn Dialect.may_start_paste(self, text: Str) -> Bool {
  dates.skip_spaces(text).starts_with(">")
    or stamps.starts_with_date(text, @order)
    or @patterns.any(
      pattern => not pattern.matches(@subject(dates.skip_spaces(text)), 0).is_empty()
    )
}

// Matches a pattern that's only a date and time, with what may be a paste in place of the capital
// after it. The match has to be in the text's first `size` bytes.
fn Dialect.match_before_paste(self, pattern: Pattern, text: Str, size: Size) -> Stamp? {
  if not pattern.is_only_when() { return none }
  start = size - stamps.skip_margin(text[..size]).size
  stamp = try patterns.longest(pattern.matches(@subject(text[..size]), start))
  if not @may_start_paste(text[stamp.size..]) { return none }

  // In "09.03.26 05.03.26 02.03.26 Rang", the second date isn't a time but a paste that holds one.
  if stamps.read_before_date(text[..size], @order) is some(other)
      and other.when.time is none
      and stamp.when.time is not none {
    return none
  }

  stamp
}

// Reads the stamp that one pattern finds at the start of a line, after any indent or > marks.
fn Dialect.read_by(self, pattern: Pattern, cell: Str, line: Span) -> Stamp? {
  text = cell[line.start..line.end].trim_end_chars(lines.breaks)
  if @before_pastes.has(line.start) {
    return @match_before_paste(pattern, cell[line.start..], text.size)
  }

  start = text.size - stamps.skip_margin(text).size
  below = if text[..start].has('>') {
    stamps.skip_margin(cell[line.end..])
  } else {
    cell[line.end..]
  }

  pattern.read(@subject(text), start, below)
}

pub fn Dialect.matches_a_line(self, pattern: Pattern, cell: Str) -> Bool {
  lines.of(cell).any(line => @read_by(pattern, cell, line) is not none)
}

// Each way in which a pattern can read the start of a text's first `size` bytes, even in mid-line.
pub fn Dialect.readings(self, text: Str, size: Size) -> List<Stamp> {
  found = @patterns.flat_map(pattern => pattern.readings(@subject(text[..size]), 0))
  if @before_pastes.is_empty() { return found }
  found + @patterns.filter_map(pattern => @match_before_paste(pattern, text, size))
}

// Whether a signed pattern matches anywhere in a line.
pub fn Dialect.has_signed_match(self, line: Str) -> Bool {
  text = line.trim_end_chars(lines.breaks)
  for at in 0..text.size {
    if not text.is_boundary(at) or words.is_mid_word(text, at) { continue }
    if @patterns.any(
      pattern => pattern.is_signed() and pattern.read(@subject(text), at, "") is not none
    ) {
      return true
    }
  }

  false
}

pub spec fn Dialect.is_match(self, cell: Str, line: Span, stamp: Stamp) -> Bool {
  any pattern in @patterns { @read_by(pattern, cell, line) == stamp }
}

// Reads the stamp that a line starts with.
pub fn Dialect.read(self, cell: Str, line: Span) -> Stamp? {
  // With patterns, nothing else is a stamp. No match is missed, and none is longer than the result.
  claim if @has_patterns() and result is some(stamp) { @is_match(cell, line, stamp) }
  claim every pattern in @patterns {
    if @read_by(pattern, cell, line) is some(other) {
      result is some(stamp) and stamp.size >= other.size
    }
  }

  if not @has_patterns() {
    text = cell[line.start..line.end].trim_end()
    if @before_pastes.has(line.start) { return stamps.read_before_date(text, @order) }
    return stamps.read(text, @order)
  }

  patterns.longest(@patterns.filter_map(pattern => @read_by(pattern, cell, line)))
}

// Reads the stamp that a line would have if a paste followed, unless it has that date and time
// anyway.
pub fn Dialect.read_if_before_paste(self, cell: Str, line: Span) -> Stamp? {
  text = cell[line.start..line.end].trim_end_chars(lines.breaks)
  stamp = try if @has_patterns() {
    patterns.longest(
      @patterns.filter_map(pattern => @match_before_paste(pattern, cell[line.start..], text.size))
    )
  } else {
    stamps.read_before_date(text, @order)
  }

  if @read(cell, line)?.when == stamp.when { none } else { stamp }
}

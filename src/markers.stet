// Reads the text that some systems export in place of a line break, such as "<br>" or "¶".
part proofs/markers

import ./lines
import ./spans { Span }

pub type Marker = Text where it.size > 0

// A line break that ends at the byte offset `end`, and how many characters longer the exported cell
// is up to there.
pub data Shift { end: Size, characters: Int }

// A cell with real line breaks. The shifts lead back to its characters in the export.
pub data Reading { text: Text, shifts: List<Shift> = [] }

spec fn matches_at(cell: Str, at: Int, marker: Marker) -> Bool {
  0 <= at <= cell.size and cell.bytes[at..].starts_with(marker)
}

spec fn is_real_break(cell: Str, at: Int) -> Bool { cell.get(at) is some('\n' | '\r' | '\u{b}') }

// Whether the byte at `at` is a real line break, or is in a match.
spec fn is_break(cell: Str, at: Int, markers: [Marker]) -> Bool {
  is_real_break(cell, at) or any start in 0..=at {
    any marker in markers { matches_at(cell, start, marker) and at < start + marker.size }
  }
}

spec fn is_in_any(found: [Span], at: Int) -> Bool {
  any span in found { span.start <= at < span.end }
}

spec fn are_in_order(breaks: [Span], size: Int) -> Bool {
  (every span in breaks { span.start < span.end <= size }) and every later in 0..breaks.size {
    every earlier in 0..later { breaks[earlier].end <= breaks[later].start }
  }
}

// What the first `size` bytes of a cell should read as: each byte in its turn, except that a break
// is one line feed.
spec fn read_as(cell: [u8], breaks: [Span], size: Int) -> [u8] {
  decreases max(size, 0)

  if size <= 0 or size > cell.size { return [] }
  (at, before) = (size - 1, read_as(cell, breaks, size - 1))
  if not is_in_any(breaks, at) { return before + [cell[at]] }
  if any span in breaks { span.start == at } { before + ['\n'] } else { before }
}

spec fn splits_any(breaks: [Span], at: Int) -> Bool {
  any span in breaks { span.start < at < span.end }
}

// The shift that's in force at a byte offset in a reading.
spec fn shift_by(shifts: [Shift], at: Int) -> Int {
  last = shifts.last() else return 0
  if last.end <= at { last.characters } else { shift_by(shifts[..shifts.size - 1], at) }
}

spec fn is_ascending(shifts: [Shift]) -> Bool {
  every later in 0..shifts.size {
    every earlier in 0..later { shifts[earlier].end <= shifts[later].end }
  }
}

// Whether the place in a reading that stands for the offset `at` in the exported cell is counted as
// having just as many characters before it.
spec fn leads_back(reading: Reading, cell: [u8], breaks: [Span], at: Int) -> Bool {
  place = read_as(cell, breaks, at).size
  0 <= at <= cell.size
    and place <= reading.text.size
    and reading.text.bytes[..place].char_count() + shift_by(reading.shifts, place)
      == cell[..at].char_count()
}

fn longest_at(cell: Str, at: Size, markers: [Marker]) -> Size? {
  claim if result is some(size) {
    any marker in markers { matches_at(cell, at, marker) and marker.size == size }
  }

  claim every marker in markers {
    if matches_at(cell, at, marker) { result is some(size) and size >= marker.size }
  }

  markers
    .filter_map(marker => if cell.bytes[at..].starts_with(marker) { marker.size } else { none })
    .max()
}

// Finds every line break, whether it's a marker, a real one, or a marker and then a real one.
fn find_breaks(cell: Str, markers: [Marker]) -> List<Span> {
  // No break is missed, and nothing that staff wrote is taken for one unless it's in a match.
  claim every at in 0..cell.size {
    if is_real_break(cell, at) or markers.any(marker => matches_at(cell, at, marker)) {
      is_in_any(result, at)
    }
  }

  claim every span in result {
    every at in span.start..span.end { is_break(cell, at, markers) }
  }

  claim are_in_order(result, cell.size)

  var found = List<Span>(), end: Size = 0, marker_end: Size? = none
  while end < cell.size {
    invariant are_in_order(found, end)
    invariant if marker_end == end or is_real_break(cell, end - 1) { found.last()?.end == end }
    invariant if marker_end is some(at) { at <= end }

    start = end
    matched = longest_at(cell, start, markers)
    end += matched else 1
    if matched is none and not lines.breaks.has(cell[start]) { continue }

    is_half_of_crlf = cell[start] == '\n' and cell.get(start - 1) == '\r'
    if is_half_of_crlf or (matched is none and marker_end == start) {
      found[found.size - 1].end = end
    } else {
      found.push(Span { start, end })
    }

    if matched is not none { marker_end = end }
  }

  found
}

// If a cell has a marker, its real breaks become line feeds too. Then a paste has the same breaks
// as its original, and a carriage return can't pair up with the marker after it.
pub fn read(cell: Str, markers: [Marker]) -> Reading {
  claim if not markers.any(marker => cell.contains(marker)) {
    result.text == cell and result.shifts.is_empty()
  }

  // Every other character is kept, in order, and each place leads back to its own in the export.
  claim if markers.any(marker => cell.contains(marker)) {
    breaks = find_breaks(cell, markers)
    result.text.bytes == read_as(cell, breaks, cell.size) and every at in 0..=cell.size {
      splits_any(breaks, at) or leads_back(result, cell, breaks, at)
    }
  }

  claim is_ascending(result.shifts)

  if not markers.any(marker => cell.contains(marker)) { return Reading { text: cell } }
  breaks = find_breaks(cell, markers)
  reading = replace_breaks(cell, breaks)
  proof all_lead_back(reading, cell, breaks)
  reading
}

fn replace_breaks(cell: Str, breaks: [Span]) -> Reading {
  proved require are_in_order(breaks, cell.size)
  claim result.text.bytes == read_as(cell, breaks, cell.size)
  claim are_shifts_of(result.shifts, cell, breaks) and result.shifts.size == breaks.size

  var text = "", shifts = List<Shift>(), done: Size = 0, characters = 0
  for index, span in breaks {
    // The text and the shifts are right as far as the end of the break before this one.
    invariant shifts.size == index and are_shifts_of(shifts, cell, breaks)
    invariant done == end_before(breaks, index) and done <= cell.size
    invariant text.bytes == read_as(cell, breaks, done)
    invariant characters == excess(cell, breaks, done)

    proof keeps_gap(cell, breaks, index, span.start)
    proof reads_break(cell, breaks, index, span.end)
    proof counts_break(cell, breaks, index)
    text.add(cell[done..span.start])
    text.push('\n')
    characters += cell[span.start..span.end].char_count() - 1
    shifts.push(Shift { end: text.size, characters })
    done = span.end
  }

  proof keeps_gap(cell, breaks, breaks.size, cell.size)
  text.add(cell[done..])
  Reading { text, shifts }
}

// How many more characters the exported cell has before a byte offset in its reading.
pub fn shift_at(shifts: [Shift], at: Size) -> Int {
  claim if is_ascending(shifts) { result == shift_by(shifts, at) }

  shifts[..shifts.partition_point(shift => shift.end <= at)].last()?.characters else 0
}

// Reads the text that some systems export in place of a line break, such as "<br>" or "¶".
import ./blocks
import ./spans { Span }

pub type Marker = Text where it.size > 0

// A line break that ends at the byte offset `end`, and how many characters longer the exported cell
// is up to there.
pub data Shift { end: Size, characters: Int }

// A cell with real line breaks. The shifts lead back to its characters in the export.
pub data Reading { text: Text, shifts: List<Shift> = [] }

spec fn matches_at(cell: Str, at: Int, marker: Marker) -> Bool {
  0 <= at <= cell.size and cell.bytes[at..].starts_with(marker)
}

spec fn is_real_break(cell: Str, at: Int) -> Bool { cell.get(at) is some('\n' | '\r' | '\u{b}') }

// Whether the byte at `at` is a real line break, or is in a match.
spec fn is_break(cell: Str, at: Int, markers: [Marker]) -> Bool {
  is_real_break(cell, at) or any start in 0..=at {
    any marker in markers { matches_at(cell, start, marker) and at < start + marker.size }
  }
}

spec fn is_in_any(found: [Span], at: Int) -> Bool {
  any span in found { span.start <= at < span.end }
}

fn longest_at(cell: Str, at: Size, markers: [Marker]) -> Size? {
  claim if result is some(size) {
    any marker in markers { matches_at(cell, at, marker) and marker.size == size }
  }

  claim every marker in markers {
    if matches_at(cell, at, marker) { result is some(size) and size >= marker.size }
  }

  markers
    .filter_map(marker => if cell.bytes[at..].starts_with(marker) { marker.size } else { none })
    .max()
}

// Finds every line break, whether it's a marker, a real one, or a marker and then a real one.
fn find_breaks(cell: Str, markers: [Marker]) -> List<Span> {
  // No break is missed, and nothing that staff wrote is taken for one unless it's in a match.
  claim every at in 0..cell.size {
    if is_real_break(cell, at) or markers.any(marker => matches_at(cell, at, marker)) {
      is_in_any(result, at)
    }
  }

  claim every span in result {
    every at in span.start..span.end { is_break(cell, at, markers) }
  }

  var found = List<Span>(), end: Size = 0, marker_end: Size? = none
  while end < cell.size {
    invariant every span in found { span.start < span.end <= end }
    invariant if marker_end == end or is_real_break(cell, end - 1) { found.last()?.end == end }
    invariant if marker_end is some(at) { at <= end }

    start = end
    matched = longest_at(cell, start, markers)
    end += matched else 1
    if matched is none and not blocks.line_breaks.has(cell[start]) { continue }

    is_half_of_crlf = cell[start] == '\n' and cell.get(start - 1) == '\r'
    if is_half_of_crlf or (matched is none and marker_end == start) {
      found[found.size - 1].end = end
    } else {
      found.push(Span { start, end })
    }

    if matched is not none { marker_end = end }
  }

  found
}

// If a cell has a marker, its real breaks become line feeds too. Then a paste has the same breaks
// as its original, and a carriage return can't pair up with the marker after it.
pub fn read(cell: Str, markers: [Marker]) -> Reading {
  claim if not markers.any(marker => cell.contains(marker)) {
    result.text == cell and result.shifts.is_empty()
  }

  if not markers.any(marker => cell.contains(marker)) { return Reading { text: cell } }
  var text = "", shifts = List<Shift>(), done: Size = 0, characters = 0
  for span in find_breaks(cell, markers) {
    text.add(cell[done..span.start])
    text.push('\n')
    characters += cell[span.start..span.end].char_count() - 1
    shifts.push(Shift { end: text.size, characters })
    done = span.end
  }

  text.add(cell[done..])
  Reading { text, shifts }
}

// How many more characters the exported cell has before a byte offset in its reading.
pub fn shift_at(shifts: [Shift], at: Size) -> Int {
  shifts[..shifts.partition_point(shift => shift.end <= at)].last()?.characters else 0
}

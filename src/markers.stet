// Reads the text that some systems export in place of a line break, such as "<br>" or "¶".
import ./blocks
import ./spans { Span }

pub type Marker = Text where it.size > 0

// A line break that ends at the byte offset `end`, and how many characters longer the exported cell
// is up to there.
pub data Shift { end: Size, characters: Int }

// A cell with real line breaks. The shifts lead back to its characters in the export.
pub data Reading { text: Text, shifts: List<Shift> = [] }

fn longest_at(cell: Str, at: Size, markers: [Marker]) -> Size? {
  markers
    .filter_map(marker => if cell.bytes[at..].starts_with(marker) { marker.size } else { none })
    .max()
}

// Finds every line break, whether it's a marker, a real one, or a marker and then a real one.
fn find_breaks(cell: Str, markers: [Marker]) -> List<Span> {
  var found = List<Span>(), end: Size = 0, marker_end: Size? = none
  while end < cell.size {
    start = end
    matched = longest_at(cell, start, markers)
    end += matched else 1
    if matched is none and not blocks.line_breaks.has(cell[start]) { continue }

    is_half_of_crlf = cell[start] == '\n' and cell.get(start - 1) == '\r'
    if is_half_of_crlf or (matched is none and marker_end == start) {
      found[found.size - 1].end = end
    } else {
      found.push(Span { start, end })
    }

    if matched is not none { marker_end = end }
  }

  found
}

// If a cell has a marker, its real breaks become line feeds too. Then a paste has the same breaks
// as its original, and a carriage return can't pair up with the marker after it.
pub fn read(cell: Str, markers: [Marker]) -> Reading {
  if not markers.any(marker => cell.contains(marker)) { return Reading { text: cell } }
  var text = "", shifts = List<Shift>(), done: Size = 0, characters = 0
  for span in find_breaks(cell, markers) {
    text.add(cell[done..span.start])
    text.push('\n')
    characters += cell[span.start..span.end].char_count() - 1
    shifts.push(Shift { end: text.size, characters })
    done = span.end
  }

  text.add(cell[done..])
  Reading { text, shifts }
}

// How many more characters the exported cell has before a byte offset in its reading.
pub fn shift_at(shifts: [Shift], at: Size) -> Int {
  shifts[..shifts.partition_point(shift => shift.end <= at)].last()?.characters else 0
}

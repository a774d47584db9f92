// Where a cell's lines start and end.
import ./spans { Offset, Span }

// Some old databases export a line break as a vertical tab.
pub const breaks = ascii_set("\n\r\u{b}")

pub spec fn starts_line(cell: Str, at: Int) -> Bool {
  at == 0 or cell.get(at - 1) is some('\n' | '\r' | '\u{b}')
}

// Whether an offset is just past a line break, or at either end of the cell.
pub fn is_boundary(cell: Str, at: Offset) -> Bool {
  at == 0 or at == cell.size or breaks.has(cell[at - 1])
}

// Returns the offset just past the line that begins at `start`, and its line break.
pub fn end_of(cell: Str, start: Offset) -> Offset {
  claim result == cell.size or starts_line(cell, result)

  for at in start..cell.size {
    is_half_of_crlf = cell[at] == '\r' and cell.get(at + 1) == '\n'
    if breaks.has(cell[at]) and not is_half_of_crlf { return at + 1 }
  }

  cell.size
}

// The lines of part of a cell, each with its line break.
pub fn in_span(cell: Str, span: Span) -> List<Span> {
  var found = List<Span>(), start = span.start
  while start < span.end {
    end = end_of(cell[..span.end], start)
    found.push(Span { start, end })
    start = end
  }

  found
}

pub fn of(cell: Str) -> List<Span> { in_span(cell, Span { start: 0, end: cell.size }) }

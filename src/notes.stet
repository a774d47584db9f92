// Unpacks a notes cell into its entries, oldest first, and the copies that were pasted into them.
import ./blocks
import ./dialects { Dialect }
import ./divisions { Part, in_date_order, starts_at_a_block }
import ./lines
import ./pastes/passes
import ./phrases { Phrases }
import ./spans { times_covered }

// Returns each entry in order, followed by the copies in it. The phrases only help to tell where a
// paste that stops short ends.
pub fn unpack(cell: Str, dialect: Dialect, phrases: Phrases) -> List<Part> {
  // Every byte of the cell is in exactly one entry or marked copy.
  claim every at in 0..cell.size { result.sum(part => times_covered(part.spans, at)) == 1 }

  // An entry starts only where the cell was cut at a stamp, so never in the middle of a line.
  claim every part in result { starts_at_a_block(part, blocks.split(cell, dialect)) }
  claim every part in result {
    if part.kind is :stamped(_, start) { lines.starts_line(cell, start) }
  }

  // With patterns, it starts only where one of them matches a line, and has the stamp found there.
  claim every part in result {
    if dialect.has_patterns() and part.kind is :stamped(stamp, start) {
      blocks.is_match(cell, start, stamp, dialect)
    }
  }

  // The entries are in date order, wherever they were in the cell.
  claim every later in 0..result.size {
    every earlier in 0..later { in_date_order(result[earlier], result[later]) }
  }

  division = passes.divide(cell, dialect, phrases)
  shares = spans.share_out(cell.size, division.cuts, division.parts.size)
  var parts = List<Part>()
  for index, share in shares {
    invariant every at in 0..cell.size {
      parts.sum(part => times_covered(part.spans, at))
        == shares[..index].sum(done => times_covered(done, at))
    }

    invariant every part in parts {
      any source in division.parts { source.entry == part.entry and source.kind == part.kind }
    }

    if not share.is_empty() { parts.push(Part { ..division.parts[index], spans: share }) }
  }

  parts.sort_by(part => part.entry)
  parts
}

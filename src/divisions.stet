// How a notes cell is divided among its entries and the copies that were pasted into them.
import ./blocks { Block }
import ./spans { Cut, Offset, Span }
import ./stamps { Stamp }

// Stamped entries are numbered from 1, in date order.
pub type EntryNumber = Size

// All the text that no stamp covers makes up this entry.
pub const undated_entry: EntryNumber = 0

pub type Kind =
  | stamped(stamp: Stamp, start: Offset)  // `start` is that of the stamp's line.
  | undated
  | pasted(original: EntryNumber?)  // The original of a quotation may not be in the cell.

// An entry's own text, or one copy that's in that entry.
pub data Part { entry: EntryNumber, kind: Kind, spans: List<Span> = [], is_cut_short: Bool = false }

pub fn Part.stamp(self) -> Stamp? {
  if @kind is :stamped(stamp, _) { stamp } else { none }
}

pub fn Part.start(self) -> Offset? {
  if @kind is :stamped(_, start) { start } else { none }
}

// A stamped entry starts where one of the cell's blocks does, has its stamp, and isn't quoted.
pub spec fn starts_at_a_block(part: Part, cut: [Block]) -> Bool {
  :stamped(stamp, start) = part.kind else return true
  any block in cut {
    block.start == start and block.stamp == stamp and not block.is_quoted
  }
}

// If both are stamped entries, the first isn't from a later day.
pub spec fn in_date_order(first: Part, second: Part) -> Bool {
  (:stamped(earlier, _), :stamped(later, _)) = (first.kind, second.kind) else return true
  earlier.when.date.day_number() <= later.when.date.day_number()
}

pub spec fn numbered_by_date(parts: [Part]) -> Bool {
  every first in parts {
    every second in parts {
      if first.entry <= second.entry { in_date_order(first, second) }
    }
  }
}

// The parts have no spans yet. The entries come first, each at its own number, and then the copies.
// The cuts go from top to bottom, and each one's owner is a position in `parts`.
pub data Division { parts: List<Part>, cuts: List<Cut> }

pub fn Division.part_at(self, at: Offset) -> read Part {
  @parts[@cuts[max(@cuts.partition_point(cut => cut.start <= at) - 1, 0)].owner]
}

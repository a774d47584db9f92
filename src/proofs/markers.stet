// Why a reading keeps the cell's other characters, and leads back to them.
part of markers

// Where the text before a break begins.
spec fn end_before(breaks: [Span], index: Int) -> Int { breaks.get(index - 1)?.end else 0 }

// How many more characters the first `size` bytes of a cell have than their reading.
spec fn excess(cell: [u8], breaks: [Span], size: Int) -> Int {
  if 0 <= size <= cell.size {
    cell[..size].char_count() - read_as(cell, breaks, size).char_count()
  } else {
    0
  }
}

spec fn are_shifts_of(shifts: [Shift], cell: [u8], breaks: [Span]) -> Bool {
  shifts.size <= breaks.size and every index in 0..shifts.size {
    shifts[index].end == read_as(cell, breaks, breaks[index].end).size
      and shifts[index].characters == excess(cell, breaks, breaks[index].end)
  }
}

pub proof fn counts_add_up(first: [u8], second: [u8]) {
  decreases second.size
  claim (first + second).char_count() == first.char_count() + second.char_count()

  if second.size > 0 { counts_add_up(first, second[..second.size - 1]) }
}

proof fn only_grows(cell: [u8], breaks: [Span], from: Int, to: Int) {
  decreases to - from
  require 0 <= from <= to <= cell.size
  claim read_as(cell, breaks, from).is_prefix_of(read_as(cell, breaks, to))

  if from < to { only_grows(cell, breaks, from, to - 1) }
}

// The text between two breaks is kept, as far as `to`.
proof fn keeps_gap(cell: [u8], breaks: [Span], index: Int, to: Int) {
  require are_in_order(breaks, cell.size), 0 <= index <= breaks.size
  require end_before(breaks, index) <= to <= cell.size
  require index == breaks.size or to <= breaks[index].start
  claim read_as(cell, breaks, to)
    == read_as(cell, breaks, end_before(breaks, index)) + cell[end_before(breaks, index)..to]
  claim excess(cell, breaks, to) == excess(cell, breaks, end_before(breaks, index))
}

proof fn reads_break(cell: [u8], breaks: [Span], index: Int, to: Int) {
  decreases max(to, 0)
  require are_in_order(breaks, cell.size), 0 <= index < breaks.size
  require breaks[index].start < to <= breaks[index].end
  claim read_as(cell, breaks, to) == read_as(cell, breaks, breaks[index].start) + ['\n']

  if to - 1 > breaks[index].start { reads_break(cell, breaks, index, to - 1) }
}

proof fn counts_break(cell: [u8], breaks: [Span], index: Int) {
  require are_in_order(breaks, cell.size), 0 <= index < breaks.size
  claim excess(cell, breaks, breaks[index].end)
    == excess(cell, breaks, breaks[index].start)
      + cell[breaks[index].start..breaks[index].end].char_count()
      - 1

  (start, end) = (breaks[index].start, breaks[index].end)
  reads_break(cell, breaks, index, end)
  counts_add_up(cell[..start], cell[start..end])
}

// The first `count` shifts are those up to `at`.
proof fn shift_is_last(shifts: [Shift], at: Int, count: Int) {
  decreases shifts.size
  require is_ascending(shifts), 0 <= count <= shifts.size
  require count == 0 or shifts[count - 1].end <= at
  require count == shifts.size or shifts[count].end > at
  claim shift_by(shifts, at) == if count == 0 { 0 } else { shifts[count - 1].characters }

  if count < shifts.size { shift_is_last(shifts[..shifts.size - 1], at, count) }
}

// `index` is the first break that isn't known to end by `at`.
proof fn one_leads_back(reading: Reading, cell: [u8], breaks: [Span], at: Int, index: Int) {
  decreases breaks.size - index
  require are_in_order(breaks, cell.size), reading.text.bytes == read_as(cell, breaks, cell.size)
  require are_shifts_of(reading.shifts, cell, breaks), reading.shifts.size == breaks.size
  require is_ascending(reading.shifts), 0 <= index <= breaks.size
  require end_before(breaks, index) <= at <= cell.size, not splits_any(breaks, at)
  claim leads_back(reading, cell, breaks, at)

  if index < breaks.size and breaks[index].end <= at {
    one_leads_back(reading, cell, breaks, at, index + 1)
  } else {
    keeps_gap(cell, breaks, index, at)
    if index < breaks.size {
      only_grows(cell, breaks, at, breaks[index].start)
      reads_break(cell, breaks, index, breaks[index].end)
    }

    shift_is_last(reading.shifts, read_as(cell, breaks, at).size, index)
    only_grows(cell, breaks, at, cell.size)
  }
}

proof fn all_lead_back(reading: Reading, cell: [u8], breaks: [Span]) {
  require are_in_order(breaks, cell.size), reading.text.bytes == read_as(cell, breaks, cell.size)
  require are_shifts_of(reading.shifts, cell, breaks), reading.shifts.size == breaks.size
  claim is_ascending(reading.shifts)
  claim every at in 0..=cell.size {
    splits_any(breaks, at) or leads_back(reading, cell, breaks, at)
  }

  prove every later in 0..breaks.size {
    every earlier in 0..later { reading.shifts[earlier].end <= reading.shifts[later].end }
  } by {
    only_grows(cell, breaks, breaks[earlier].end, breaks[later].end)
  }

  prove every at in 0..=cell.size {
    if not splits_any(breaks, at) { leads_back(reading, cell, breaks, at) }
  } by {
    one_leads_back(reading, cell, breaks, at, 0)
  }
}

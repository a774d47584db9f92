// Unpacks a notes cell into its entries, oldest first, and the copies that were pasted into them.
import ./blocks { Block }
import ./pastes/copies { Finder }
import ./dialects { Dialect }
import ./divisions { Division, Part, in_date_order, numbered_by_date, starts_at_a_block }
import ./phrases { Phrases }
import ./pastes/marking
import ./pastes/originals { Chooser }
import ./pastes/rejoining
import ./spans { Offset, Span, times_covered }
import ./stamps

// What earlier passes over a cell have shown. The first pass has the defaults.
data Hindsight {
  sure_copies: Set<Offset> = Set(),  // blocks that are originals only if nothing else can be
  left_alone: Set<Offset> = Set(),   // blocks that proved not to be in a paste
  drops_nested_copies: Bool = true,  // An original may turn out to be part of a paste after all.
}

fn one_pass(take cut: List<Block>, take finder: Finder, hindsight: Hindsight) -> Division {
  claim every part in result.parts { starts_at_a_block(part, cut) }
  claim numbered_by_date(result.parts)

  var chooser = Chooser { blocks: cut, finder, sure_copies: hindsight.sure_copies }
  rejoining.rejoin_pastes(edit chooser, hindsight.left_alone)
  entries = chooser.choose_entries(hindsight.drops_nested_copies)
  marking.divide(chooser.blocks, entries, chooser.finder)
}

// Whether a block with initials and a colon neither starts an entry nor is in a copy.
fn is_lost(block: Block, division: Division) -> Bool {
  stamp = block.stamp else return false
  part = division.part_at(block.start + stamp.date_start)
  part.kind is not :pasted(_) and part.start() != block.start and stamp.has_initials_and_colon()
}

// Rejoining a paste can change how the cell seems to have grown, so that it has no original after
// all. The cell is then read again, with that block left alone, and no original taken for a copy.
fn plan_without_patterns(cell: Str, dialect: Dialect, phrases: Phrases) -> Division {
  claim every part in result.parts { starts_at_a_block(part, blocks.split(cell, dialect)) }
  claim numbered_by_date(result.parts)

  cut = blocks.split(cell, dialect)
  var hindsight = Hindsight {}
  loop {
    division = one_pass(cut, Finder(cell, dialect, phrases, Map()), hindsight)
    lost =
      cut.filter(block => not hindsight.left_alone.has(block.start) and is_lost(block, division))
    if lost.is_empty() { return division }
    hindsight.left_alone.extend(lost.map(block => block.start))
    hindsight.drops_nested_copies = false
  }
}

fn ends_of_whole_copies(division: Division) -> Set<Offset> {
  (parts, cuts) = (division.parts, division.cuts)
  var ends = Set<Offset>()
  for index in 1..cuts.size {
    above = parts[cuts[index - 1].owner]
    if above.kind is :pasted(some(_)) and not above.is_cut_short { ends.add(cuts[index].start) }
  }

  ends
}

fn blocks_above(starts: Set<Offset>, cut: [Block]) -> Set<Offset> {
  Set.of(starts.map(start => cut[cut.partition_point(block => block.start < start) - 1].start))
}

// An unsigned match beneath a word such as "on" keeps its block only beneath a whole copy. But
// what's a copy depends on the blocks, and that match may even be the original. So this starts with
// a guess, and reads the cell again until the two agree.
fn plan(cell: Str, dialect: Dialect, phrases: Phrases) -> Division {
  claim every part in result.parts { starts_at_a_block(part, blocks.split(cell, dialect)) }
  claim numbered_by_date(result.parts)

  if not dialect.has_patterns() { return plan_without_patterns(cell, dialect, phrases) }
  cut = blocks.split(cell, dialect)
  lines_in_doubt = Map.of(cut.filter(block => block.needs_copy_above), block => {
    (block.start, block.stamp?.when else panic("a match has a stamp"))
  })

  finder = Finder(cell, dialect, phrases, lines_in_doubt)
  if lines_in_doubt.is_empty() { return one_pass(cut, finder, Hindsight {}) }

  in_doubt = Set.of(lines_in_doubt.keys())
  var kept = in_doubt.intersection(finder.likely_originals_beneath_pastes())
  var tried = Set<Offset>(), retried = Set<Offset>()
  loop {
    // A new block can change how the cell seems to have grown, and so turn the copy above it into
    // an original. The second try doesn't let it, and there's no third.
    hindsight = Hindsight { sure_copies: blocks_above(retried.intersection(kept), cut) }
    division = one_pass(blocks.rejoin(cut, in_doubt.difference(kept)), finder, hindsight)
    beneath_copies = in_doubt.intersection(ends_of_whole_copies(division))

    // Blocks are added before any is dropped, since an original that's missing hides its copies.
    missing = beneath_copies.difference(kept).difference(retried)
    if missing.is_empty() and beneath_copies.has_all(kept) { return division }
    kept = if missing.is_empty() { kept.intersection(beneath_copies) } else { kept.union(missing) }
    retried.add_all(missing.intersection(tried))
    tried.add_all(missing)
  }
}

// Whether the stamp at the start of a span leads straight into a copy at its end, or is in one.
fn ends_at_copy(stamp: Span, division: Division) -> Bool {
  (own, next) = (division.part_at(stamp.start), division.part_at(stamp.end))
  :pasted(original) = next.kind else return false
  own.entry == next.entry and (original is not none or own.kind is not :pasted(_))
}

// Fits a dialect to a cell, in which a paste may follow a stamp that's only a date and time. What's
// a paste depends on the stamps, so this tries all that could be such, and drops those that aren't.
pub fn fit(take dialect: Dialect, cell: Str, phrases: Phrases) -> Dialect {
  var tried = blocks.lines(cell, Span { start: 0, end: cell.size }).filter_map(line => {
    stamp = try dialect.read_if_before_paste(cell, line)
    Span { ..line, end: cell.size - stamps.skip_marks(cell[line.start + stamp.size..]).size }
  })

  while not tried.is_empty() {
    fitted = Dialect { ..dialect, before_pastes: Set.of(tried.map(stamp => stamp.start)) }
    division = plan(cell, fitted, phrases)
    kept = tried.filter(stamp => ends_at_copy(stamp, division))
    if kept.size == tried.size { return fitted }
    tried = kept
  }

  dialect
}

// Returns each entry in order, followed by the copies in it. The phrases only help to tell where a
// paste that stops short ends.
pub fn unpack(cell: Str, dialect: Dialect, phrases: Phrases) -> List<Part> {
  // Every byte of the cell is in exactly one entry or marked copy.
  claim every at in 0..cell.size { result.sum(part => times_covered(part.spans, at)) == 1 }

  // An entry starts only where the cell was cut at a stamp, so never in the middle of a line.
  claim every part in result { starts_at_a_block(part, blocks.split(cell, dialect)) }
  claim every part in result {
    if part.kind is :stamped(_, start) { blocks.starts_line(cell, start) }
  }

  // With patterns, it starts only where one of them matches a line, and has the stamp found there.
  claim every part in result {
    if dialect.has_patterns() and part.kind is :stamped(stamp, start) {
      blocks.is_match(cell, start, stamp, dialect)
    }
  }

  // The entries are in date order, wherever they were in the cell.
  claim every later in 0..result.size {
    every earlier in 0..later { in_date_order(result[earlier], result[later]) }
  }

  division = plan(cell, dialect, phrases)
  shares = spans.share_out(cell.size, division.cuts, division.parts.size)
  var parts = List<Part>()
  for index, share in shares {
    invariant every at in 0..cell.size {
      parts.sum(part => times_covered(part.spans, at))
        == shares[..index].sum(done => times_covered(done, at))
    }

    invariant every part in parts {
      any source in division.parts { source.entry == part.entry and source.kind == part.kind }
    }

    if not share.is_empty() { parts.push(Part { ..division.parts[index], spans: share }) }
  }

  parts.sort_by(part => part.entry)
  parts
}

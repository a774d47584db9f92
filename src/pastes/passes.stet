// Divides a cell among its entries and copies. One pass rejoins the blocks that are inside pastes,
// chooses the originals, and marks the copies. But where the blocks are can depend on what's a
// copy, so each of the three loops here makes more passes until the two agree.
import ../blocks { Block }
import ../dialects { Dialect }
import ../divisions { Division, numbered_by_date, starts_at_a_block }
import ../lines
import ../phrases { Phrases }
import ../spans { Offset, Span }
import ../stamps
import ./copies { Finder }
import ./marking
import ./originals { Chooser }
import ./rejoining
import ./repeats
import ./wording { Wording }

// What earlier passes over a cell have shown. The first pass has the defaults.
data Hindsight {
  sure_copies: Set<Offset> = Set(),  // blocks that are originals only if nothing else can be
  left_alone: Set<Offset> = Set(),   // blocks that proved not to be in a paste
  drops_nested_copies: Bool = true,  // An original may turn out to be part of a paste after all.
}

fn one_pass(take cut: List<Block>, take finder: Finder, hindsight: Hindsight) -> Division {
  claim every part in result.parts { starts_at_a_block(part, cut) }
  claim numbered_by_date(result.parts)

  var chooser = Chooser { blocks: cut, finder, sure_copies: hindsight.sure_copies }
  rejoining.rejoin_pastes(edit chooser, hindsight.left_alone)
  entries = chooser.choose_entries(hindsight.drops_nested_copies)
  marking.divide(chooser.blocks, entries, chooser.finder)
}

// Whether a block with initials and a colon neither starts an entry nor is in a copy.
fn is_lost(block: Block, division: Division) -> Bool {
  stamp = block.stamp else return false
  part = division.part_at(block.start + stamp.date_start)
  part.kind is not :pasted(_) and part.start() != block.start and stamp.has_initials_and_colon()
}

// Rejoining a paste can change how the cell seems to have grown, so that it has no original after
// all. The cell is then read again, with that block left alone, and no original taken for a copy.
fn divide_without_patterns(cell: Str, dialect: Dialect, phrases: Phrases) -> Division {
  claim every part in result.parts { starts_at_a_block(part, blocks.split(cell, dialect)) }
  claim numbered_by_date(result.parts)

  cut = blocks.split(cell, dialect)
  text = Wording(cell, dialect, cut)
  var hindsight = Hindsight {}
  loop {
    division = one_pass(cut, Finder(text, phrases), hindsight)
    lost =
      cut.filter(block => not hindsight.left_alone.has(block.start) and is_lost(block, division))
    if lost.is_empty() { return division }
    hindsight.left_alone.extend(lost.map(block => block.start))
    hindsight.drops_nested_copies = false
  }
}

fn ends_of_whole_copies(division: Division) -> Set<Offset> {
  (parts, cuts) = (division.parts, division.cuts)
  var ends = Set<Offset>()
  for index in 1..cuts.size {
    above = parts[cuts[index - 1].owner]
    if above.kind is :pasted(some(_)) and not above.is_cut_short { ends.add(cuts[index].start) }
  }

  ends
}

fn blocks_above(starts: Set<Offset>, cut: [Block]) -> Set<Offset> {
  Set.of(starts.map(start => cut[cut.partition_point(block => block.start < start) - 1].start))
}

// An unsigned match beneath a word such as "on" keeps its block only beneath a whole copy. But
// what's a copy depends on the blocks, and that match may even be the original. So this starts with
// a guess, and reads the cell again until the two agree.
fn divide_with_patterns(cell: Str, dialect: Dialect, phrases: Phrases) -> Division {
  claim every part in result.parts { starts_at_a_block(part, blocks.split(cell, dialect)) }
  claim numbered_by_date(result.parts)

  cut = blocks.split(cell, dialect)
  text = Wording(cell, dialect, cut)
  if text.lines_in_doubt.is_empty() { return one_pass(cut, Finder(text, phrases), Hindsight {}) }

  in_doubt = Set.of(text.lines_in_doubt.keys())
  var kept = in_doubt.intersection(repeats.likely_originals_beneath_pastes(text))
  var tried = Set<Offset>(), retried = Set<Offset>()
  loop {
    // A new block can change how the cell seems to have grown, and so turn the copy above it into
    // an original. The second try doesn't let it, and there's no third.
    hindsight = Hindsight { sure_copies: blocks_above(retried.intersection(kept), cut) }
    rejoined = blocks.rejoin(cut, in_doubt.difference(kept))
    division = one_pass(rejoined, Finder(text, phrases), hindsight)
    beneath_copies = in_doubt.intersection(ends_of_whole_copies(division))

    // Blocks are added before any is dropped, since an original that's missing hides its copies.
    missing = beneath_copies.difference(kept).difference(retried)
    if missing.is_empty() and beneath_copies.has_all(kept) { return division }
    kept = if missing.is_empty() { kept.intersection(beneath_copies) } else { kept.union(missing) }
    retried.add_all(missing.intersection(tried))
    tried.add_all(missing)
  }
}

pub fn divide(cell: Str, dialect: Dialect, phrases: Phrases) -> Division {
  claim every part in result.parts { starts_at_a_block(part, blocks.split(cell, dialect)) }
  claim numbered_by_date(result.parts)

  if dialect.has_patterns() {
    divide_with_patterns(cell, dialect, phrases)
  } else {
    divide_without_patterns(cell, dialect, phrases)
  }
}

// Whether the stamp at the start of a span leads straight into a copy at its end, or is in one.
fn ends_at_copy(stamp: Span, division: Division) -> Bool {
  (own, next) = (division.part_at(stamp.start), division.part_at(stamp.end))
  :pasted(original) = next.kind else return false
  own.entry == next.entry and (original is not none or own.kind is not :pasted(_))
}

// Fits a dialect to a cell, in which a paste may follow a stamp that's only a date and time. What's
// a paste depends on the stamps, so this tries all that could be such, and drops those that aren't.
pub fn fit_dialect(take dialect: Dialect, cell: Str, phrases: Phrases) -> Dialect {
  var tried = lines.of(cell).filter_map(line => {
    stamp = try dialect.read_if_before_paste(cell, line)
    Span { ..line, end: cell.size - stamps.skip_marks(cell[line.start + stamp.size..]).size }
  })

  while not tried.is_empty() {
    fitted = Dialect { ..dialect, before_pastes: Set.of(tried.map(stamp => stamp.start)) }
    division = divide(cell, fitted, phrases)
    kept = tried.filter(stamp => ends_at_copy(stamp, division))
    if kept.size == tried.size { return fitted }
    tried = kept
  }

  dialect
}

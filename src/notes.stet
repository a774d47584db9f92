// Unpacks a notes cell into its entries, oldest first, and the copies that were pasted into them.
import ./blocks { Block }
import ./pastes/copies { Finder, Match, Reach }
import ./dialects { Dialect }
import ./divisions {
  Division, Part, in_date_order, numbered_by_date, starts_at_a_block, undated_entry,
}
import ./phrases { Phrases }
import ./sequence
import ./pastes/originals { Candidate, Chooser }
import ./pastes/rejoining
import ./spans { Cut, Offset, Span, times_covered }
import ./stamps { Stamp }

// The unstamped text with which an entry goes on beneath a copy, `depth` blocks below its stamp.
type Continuation { entry: Size, stamp_block: Size, depth: Size, span: Span }

type Unpacker {
  blocks: List<Block>,
  finder: Finder,
  entry_by_block: Map<Size, Size> = Map(),
  leading_copies: List<Match?> = [],  // the copy that each block starts with
  parts: List<Part>,  // first the entries, each at its own number, and then the copies
  cuts: List<Cut> = [],
  reach_by_host: Map<Size, Reach> = Map(),  // of the paste in each entry that has gone furthest
  continuations_by_entry: Map<Size, List<Continuation>> = Map(),
  expected_by_block: Map<Size, List<Continuation>> = Map(),  // those of pasted entries
}
  claim every part in @parts { starts_at_a_block(part, @blocks) }
  claim numbered_by_date(@parts)

fn Unpacker.new(take cut: List<Block>, take finder: Finder) -> Unpacker {
  Unpacker { blocks: cut, finder, parts: [Part { entry: undated_entry, kind: :undated }] }
}

fn Unpacker.number_entries(edit self, entries: [Candidate]) {
  proved require every entry in entries { originals.is_block_of(entry, @blocks) }
  proved require every part in @parts { part.kind is :undated }

  original_whens = entries.map(entry => entry.stamp.when)
  by_time = sequence.time_order(original_whens)
  for turn, index in by_time {
    // No entry so far is from a later day than any that's still to be numbered.
    invariant every part in @parts {
      if part.kind is :stamped(stamp, _) {
        part.entry < @parts.size and every later in turn..by_time.size {
          stamp.when.date.day_number() <= original_whens[by_time[later]].date.day_number()
        }
      }
    }

    original = entries[index]
    @entry_by_block[original.block] = @parts.size
    @parts.push(Part { entry: @parts.size, kind: :stamped(original.stamp, original.start) })
  }

  // Entries had no numbers until now, so the finder knew them by their blocks.
  @finder.renumber(@entry_by_block)
}

fn Unpacker.leading_copy(self, index: Size) -> Match? {
  if @entry_by_block.has(index) { return none }
  @finder.find_at_head(@blocks[index], :own_lines)
}

fn Unpacker.find_leading_copies(edit self) {
  @leading_copies = List.filled_by(@blocks.size, index => @leading_copy(index))
}

// Pairs each block with the entry that it's in, which is the nearest one above it. Nobody can have
// pasted in a note from their own future, so such a copy is in no stamped entry.
fn Unpacker.hosted_blocks(self) -> List<(Size, Size)> {
  var hosted = List<(Size, Size)>(), host = undated_entry
  for index, block in @blocks {
    host = @entry_by_block.get(index) else host
    if block.stamp is some(stamp)
        and @parts[host].kind is :stamped(host_stamp, _)
        and sequence.is_earlier(host_stamp.when, stamp.when)
        and @leading_copies[index] is not none {
      host = undated_entry
    }

    hosted.push((host, index))
  }

  hosted
}

fn Unpacker.mark_copy(edit self, host: Size, start: Size, found: Match?) {
  @cuts.push(Cut { start, owner: @parts.size })
  @parts.push(Part {
    entry: host,
    kind: :pasted(found?.original),
    is_cut_short: found?.is_cut_short == true,
  })
}

fn Unpacker.follow_paste(edit self, host: Size, found: Match?) {
  reach = found?.reach else return
  if reach.end > (@reach_by_host.get(host)?.end else 0) { @reach_by_host[host] = reach }
}

// Gives the text between two copies to their entry, unless it came along with a paste around them.
fn Unpacker.mark_between_copies(edit self, host: Size, span: Span) {
  var start = span.start
  if @reach_by_host.get(host) is some(reach) and @finder.within_reach(reach, span) is some(found) {
    @mark_copy(host, start, found)
    start = found.end
  }

  if start < span.end { @cuts.push(Cut { start, owner: host }) }
}

// Gives text to its entry, apart from any notes that are pasted into its sentences.
fn Unpacker.mark_own_text(edit self, host: Size, span: Span) {
  var rest = span
  while @finder.find_in_sentence(rest, @parts[host].stamp()?.when) is some((start, found)) {
    @mark_between_copies(host, Span { ..rest, end: start })
    @mark_copy(host, start, found)
    @follow_paste(host, found)
    rest.start = found.end
  }

  @mark_between_copies(host, rest)
}

// Text beneath a copy is the host's, unless it came along with an entry that the host pasted.
fn Unpacker.mark_continuation(edit self, host: Size, index: Size, start: Size) {
  var rest = Span { start, end: @blocks[index].end }
  for expected in (@expected_by_block.swap_remove(index) else []).reversed() {
    found = @finder.compare_spans(expected.entry, expected.span, rest) else continue
    @mark_copy(host, rest.start, found)
    rest.start = found.end
  }

  if rest.start == rest.end { return }
  @mark_own_text(host, rest)
  :stamped(_, stamp_start) = @parts[host].kind else return
  stamp_block = @blocks.partition_point(block => block.start < stamp_start)
  @continuations_by_entry.get_or_insert(host, [])
    .push(Continuation { entry: host, stamp_block, depth: index - stamp_block, span: rest })
}

// A pasted entry's continuation is expected if the same copies lead up to it as in the original.
fn Unpacker.expect_continuations(edit self, index: Size, pasted_entry: Size) {
  continuations = @continuations_by_entry.get(pasted_entry) else return
  for continuation in continuations {
    if @copies_below(index, continuation.depth)
        == @copies_below(continuation.stamp_block, continuation.depth) {
      @expected_by_block.get_or_insert(index + continuation.depth, []).push(continuation)
    }
  }
}

// The originals of the next blocks, as far as the next entry.
fn Unpacker.copies_below(self, index: Size, count: Size) -> List<Size?> {
  var originals = List<Size?>()
  for below in index + 1..min(index + 1 + count, @blocks.size) {
    if @entry_by_block.has(below) { break }
    originals.push(@leading_copies[below]?.original)
  }

  originals
}

fn Unpacker.mark_block(edit self, host: Size, index: Size) {
  block = @blocks[index]
  found = @leading_copies[index]
  if block.is_quoted { return @mark_copy(host, block.start, found) }
  if @entry_by_block.has(index) and block.stamp is some(stamp) {
    @cuts.push(Cut { start: block.start, owner: host })
    return @mark_own_text(host, block.after_when(stamp))
  }

  if found is some(pasted) {
    @mark_copy(host, block.start, pasted)
    @expect_continuations(index, pasted.original)
    @follow_paste(host, pasted)
    if block.is_led_into {
      @follow_paste(host, @finder.find_at_head(block, :in_sentence))
    }
  }

  @mark_continuation(host, index, found?.end else block.start)
}

fn Unpacker.divide(take self, entries: [Candidate]) -> Division {
  proved require every entry in entries { originals.is_block_of(entry, @blocks) }
  proved require every part in @parts { part.kind is :undated }
  claim every part in result.parts { starts_at_a_block(part, old @blocks) }
  claim numbered_by_date(result.parts)

  @number_entries(entries)
  @find_leading_copies()

  // Older entries go first, so that their continuations are known before the copies of those.
  for (host, index) in @hosted_blocks().sorted() { @mark_block(host, index) }
  if @blocks.is_empty() { @cuts.push(Cut { start: 0, owner: undated_entry }) }
  cuts = @cuts.sorted_by(cut => cut.start)
  Division { parts: take @parts, cuts }
}

// What earlier passes over a cell have shown. The first pass has the defaults.
data Hindsight {
  sure_copies: Set<Offset> = Set(),  // blocks that are originals only if nothing else can be
  left_alone: Set<Offset> = Set(),   // blocks that proved not to be in a paste
  drops_nested_copies: Bool = true,  // An original may turn out to be part of a paste after all.
}

fn one_pass(take cut: List<Block>, take finder: Finder, hindsight: Hindsight) -> Division {
  claim every part in result.parts { starts_at_a_block(part, cut) }
  claim numbered_by_date(result.parts)

  var chooser = Chooser { blocks: cut, finder, sure_copies: hindsight.sure_copies }
  rejoining.rejoin_pastes(edit chooser, hindsight.left_alone)
  entries = chooser.choose_entries(hindsight.drops_nested_copies)
  Unpacker(take chooser.blocks, take chooser.finder).divide(entries)
}

// Whether a block with initials and a colon neither starts an entry nor is in a copy.
fn is_lost(block: Block, division: Division) -> Bool {
  stamp = block.stamp else return false
  part = division.part_at(block.start + stamp.date_start)
  part.kind is not :pasted(_) and part.start() != block.start and stamp.has_initials_and_colon()
}

// Rejoining a paste can change how the cell seems to have grown, so that it has no original after
// all. The cell is then read again, with that block left alone, and no original taken for a copy.
fn plan_without_patterns(cell: Str, dialect: Dialect, phrases: Phrases) -> Division {
  claim every part in result.parts { starts_at_a_block(part, blocks.split(cell, dialect)) }
  claim numbered_by_date(result.parts)

  cut = blocks.split(cell, dialect)
  var hindsight = Hindsight {}
  loop {
    division = one_pass(cut, Finder(cell, dialect, phrases, Map()), hindsight)
    lost =
      cut.filter(block => not hindsight.left_alone.has(block.start) and is_lost(block, division))
    if lost.is_empty() { return division }
    hindsight.left_alone.extend(lost.map(block => block.start))
    hindsight.drops_nested_copies = false
  }
}

fn ends_of_whole_copies(division: Division) -> Set<Offset> {
  (parts, cuts) = (division.parts, division.cuts)
  var ends = Set<Offset>()
  for index in 1..cuts.size {
    above = parts[cuts[index - 1].owner]
    if above.kind is :pasted(some(_)) and not above.is_cut_short { ends.add(cuts[index].start) }
  }

  ends
}

fn blocks_above(starts: Set<Offset>, cut: [Block]) -> Set<Offset> {
  Set.of(starts.map(start => cut[cut.partition_point(block => block.start < start) - 1].start))
}

// An unsigned match beneath a word such as "on" keeps its block only beneath a whole copy. But
// what's a copy depends on the blocks, and that match may even be the original. So this starts with
// a guess, and reads the cell again until the two agree.
fn plan(cell: Str, dialect: Dialect, phrases: Phrases) -> Division {
  claim every part in result.parts { starts_at_a_block(part, blocks.split(cell, dialect)) }
  claim numbered_by_date(result.parts)

  if not dialect.has_patterns() { return plan_without_patterns(cell, dialect, phrases) }
  cut = blocks.split(cell, dialect)
  lines_in_doubt = Map.of(cut.filter(block => block.needs_copy_above), block => {
    (block.start, block.stamp?.when else panic("a match has a stamp"))
  })

  finder = Finder(cell, dialect, phrases, lines_in_doubt)
  if lines_in_doubt.is_empty() { return one_pass(cut, finder, Hindsight {}) }

  in_doubt = Set.of(lines_in_doubt.keys())
  var kept = in_doubt.intersection(finder.likely_originals_beneath_pastes())
  var tried = Set<Offset>(), retried = Set<Offset>()
  loop {
    // A new block can change how the cell seems to have grown, and so turn the copy above it into
    // an original. The second try doesn't let it, and there's no third.
    hindsight = Hindsight { sure_copies: blocks_above(retried.intersection(kept), cut) }
    division = one_pass(blocks.rejoin(cut, in_doubt.difference(kept)), finder, hindsight)
    beneath_copies = in_doubt.intersection(ends_of_whole_copies(division))

    // Blocks are added before any is dropped, since an original that's missing hides its copies.
    missing = beneath_copies.difference(kept).difference(retried)
    if missing.is_empty() and beneath_copies.has_all(kept) { return division }
    kept = if missing.is_empty() { kept.intersection(beneath_copies) } else { kept.union(missing) }
    retried.add_all(missing.intersection(tried))
    tried.add_all(missing)
  }
}

// Whether the stamp at the start of a span leads straight into a copy at its end, or is in one.
fn ends_at_copy(stamp: Span, division: Division) -> Bool {
  (own, next) = (division.part_at(stamp.start), division.part_at(stamp.end))
  :pasted(original) = next.kind else return false
  own.entry == next.entry and (original is not none or own.kind is not :pasted(_))
}

// Fits a dialect to a cell, in which a paste may follow a stamp that's only a date and time. What's
// a paste depends on the stamps, so this tries all that could be such, and drops those that aren't.
pub fn fit(take dialect: Dialect, cell: Str, phrases: Phrases) -> Dialect {
  var tried = blocks.lines(cell, Span { start: 0, end: cell.size }).filter_map(line => {
    stamp = try dialect.read_if_before_paste(cell, line)
    Span { ..line, end: cell.size - stamps.skip_marks(cell[line.start + stamp.size..]).size }
  })

  while not tried.is_empty() {
    fitted = Dialect { ..dialect, before_pastes: Set.of(tried.map(stamp => stamp.start)) }
    division = plan(cell, fitted, phrases)
    kept = tried.filter(stamp => ends_at_copy(stamp, division))
    if kept.size == tried.size { return fitted }
    tried = kept
  }

  dialect
}

// Returns each entry in order, followed by the copies in it. The phrases only help to tell where a
// paste that stops short ends.
pub fn unpack(cell: Str, dialect: Dialect, phrases: Phrases) -> List<Part> {
  // Every byte of the cell is in exactly one entry or marked copy.
  claim every at in 0..cell.size { result.sum(part => times_covered(part.spans, at)) == 1 }

  // An entry starts only where the cell was cut at a stamp, so never in the middle of a line.
  claim every part in result { starts_at_a_block(part, blocks.split(cell, dialect)) }
  claim every part in result {
    if part.kind is :stamped(_, start) { blocks.starts_line(cell, start) }
  }

  // With patterns, it starts only where one of them matches a line, and has the stamp found there.
  claim every part in result {
    if dialect.has_patterns() and part.kind is :stamped(stamp, start) {
      blocks.is_match(cell, start, stamp, dialect)
    }
  }

  // The entries are in date order, wherever they were in the cell.
  claim every later in 0..result.size {
    every earlier in 0..later { in_date_order(result[earlier], result[later]) }
  }

  division = plan(cell, dialect, phrases)
  shares = spans.share_out(cell.size, division.cuts, division.parts.size)
  var parts = List<Part>()
  for index, share in shares {
    invariant every at in 0..cell.size {
      parts.sum(part => times_covered(part.spans, at))
        == shares[..index].sum(done => times_covered(done, at))
    }

    invariant every part in parts {
      any source in division.parts { source.entry == part.entry and source.kind == part.kind }
    }

    if not share.is_empty() { parts.push(Part { ..division.parts[index], spans: share }) }
  }

  parts.sort_by(part => part.entry)
  parts
}

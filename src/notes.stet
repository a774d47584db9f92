// Unpacks a notes cell into its entries, oldest first, and the copies that were pasted into them.
import ./blocks { Block }
import ./pastes/copies { Finder, Match, Place, Reach }
import ./dialects { Dialect }
import ./divisions {
  Division, Part, in_date_order, numbered_by_date, starts_at_a_block, undated_entry,
}
import ./phrases { Phrases }
import ./sequence
import ./spans { Cut, Span, times_covered }
import ./stamps { Stamp }

// A block that starts with a stamp and isn't quoted. `text` is what follows its date and time.
type Candidate { block: Size, stamp: Stamp, text: Span }

fn after_when(block: Block, stamp: Stamp) -> Span {
  Span { start: block.start + stamp.when_size, end: block.end }
}

spec fn is_block_of(candidate: Candidate, cut: [Block]) -> Bool {
  cut.get(candidate.block) is some(block) and block.stamp == candidate.stamp and not block.is_quoted
}

fn candidates_among(cut: [Block]) -> List<Candidate> {
  claim every candidate in result { is_block_of(candidate, cut) }

  var candidates = List<Candidate>()
  for index, block in cut {
    if not block.is_quoted and block.stamp is some(stamp) {
      candidates.push(Candidate { block: index, stamp, text: after_when(block, stamp) })
    }
  }

  candidates
}

// The unstamped text with which an entry goes on beneath a copy, `depth` blocks below its stamp.
type Continuation { entry: Size, stamp_block: Size, depth: Size, span: Span }

type Unpacker {
  blocks: List<Block>,
  finder: Finder,
  has_patterns: Bool,
  likely_copies: Set<Size> = Set(),  // the offsets of blocks that a sentence leads into
  sure_copies: Set<Size>,            // and of those that are originals only if nothing else can be
  never_rejoined: Set<Size>,         // and of those that proved not to be in a paste
  entry_by_block: Map<Size, Size> = Map(),
  leading_copies: List<Match?> = [],  // the copy that each block starts with
  parts: List<Part>,  // first the entries, each at its own number, and then the copies
  cuts: List<Cut> = [],
  reach_by_host: Map<Size, Reach> = Map(),  // of the paste in each entry that has gone furthest
  continuations_by_entry: Map<Size, List<Continuation>> = Map(),
  expected_by_block: Map<Size, List<Continuation>> = Map(),  // those of pasted entries
}
  claim every part in @parts { starts_at_a_block(part, @blocks) }
  claim numbered_by_date(@parts)

fn Unpacker.new(
  take cut: List<Block>,
  take finder: Finder,
  take sure_copies: Set<Size> = Set(),
  take never_rejoined: Set<Size> = Set(),
) -> Unpacker {
  Unpacker {
    blocks: cut,
    has_patterns: finder.dialect.has_patterns(),
    finder,
    sure_copies,
    never_rejoined,
    parts: [Part { entry: undated_entry, kind: :undated }],
  }
}

// While an order is only being tried, a loose match mustn't hide a note that it puts out of place.
table place_of(may_be_in_sentence: Bool, could_be_note: Bool, is_trial: Bool) -> Place {
  false | false | _     => :own_lines
  false | true  | _     => :where_a_note_could_be
  true  | false | false => :in_sentence
  true  | _     | _     => :in_sentence_or_a_note
}

// A note doesn't lead into a paste of itself.
fn Unpacker.may_be_in_sentence(self, candidate: Candidate) -> Bool {
  @blocks[candidate.block].is_led_into
    and @finder.find(candidate.stamp, candidate.text, :in_sentence)?.original != candidate.block - 1
}

// Goes through the candidates in one order, and returns those that aren't copies of earlier ones.
// The finder is left knowing just those.
fn Unpacker.originals_in(
  edit self,
  order: [Size],
  candidates: [Candidate],
  is_trial: Bool,
) -> List<Size> {
  is_below_newer = sequence.follow_newer(candidates.map(candidate => candidate.stamp.when))
  is_after_newer = sequence.follow_newer(order.map(index => candidates[index].stamp.when))
  @finder.forget_all()
  var originals = List<Size>()
  for turn, index in order {
    candidate = candidates[index]

    // One person may begin two notes alike in a day, but seldom in one minute.
    is_out_of_place = is_after_newer[turn] or candidate.stamp.when.time is not none
    could_be_note = not (is_below_newer[index] and is_out_of_place)
    place = place_of(@may_be_in_sentence(candidate), could_be_note, is_trial)
    block = Span { ..candidate.text, start: @blocks[candidate.block].start }
    if index > 0 and @finder.hides_paste(candidate.stamp, block) { continue }
    if @finder.find(candidate.stamp, candidate.text, place) is none {
      @finder.remember(candidate.block, candidate.stamp, candidate.text)
      originals.push(index)
    }
  }

  originals
}

// Returns the originals in the order in which they were most likely written.
fn Unpacker.originals_among(edit self, candidates: [Candidate]) -> List<Size> {
  var likely_copies = Set<Size>()
  for index, candidate in candidates {
    if @likely_copies.has(@blocks[candidate.block].start) { likely_copies.add(index) }
  }

  whens = candidates.map(candidate => candidate.stamp.when)
  order = sequence.writing_order(
    whens,
    likely_copies,
    tried => @originals_in(tried, candidates, is_trial: true),
  )
  @originals_in(
    order.sorted_by(index => @sure_copies.has(@blocks[candidates[index].block].start)),
    candidates,
    is_trial: false,
  )
}

// Returns the blocks of the candidates that are copies.
fn Unpacker.copies_among(edit self, candidates: [Candidate]) -> List<Size> {
  originals = Set.of(@originals_among(candidates))
  List
    .filled_by(candidates.size, index => index)
    .filter(index => not originals.has(index))
    .map(index => candidates[index].block)
}

// Whether a block could be a note that was there first, and was pasted into a later one below it.
// That one has the stamp of the block `later`, which may itself be a copy.
fn Unpacker.could_precede(self, index: Size, later: Size) -> Bool {
  wanted = @blocks[later].stamp else return false
  for offset, block in @blocks[index..] {
    stamp = block.stamp else continue
    if sequence.is_earlier(wanted.when, stamp.when) { return false }
    if offset > 0 and stamp.when == wanted.when and stamp.author == wanted.author { return true }
  }

  false
}

// Returns the blocks whose stamp and first word are the middle of a paste that begins above them.
fn Unpacker.blocks_inside_pastes(self, is_quoted: Bool, copied: Set<Size>) -> List<Size> {
  var inside = List<Size>(), paste_end: Size = 0
  for index, block in @blocks {
    if not block.may_be_in_paste or block.is_quoted != is_quoted { continue }
    stamp = block.stamp else continue
    above = @blocks[index - 1]
    text = if above.stamp is some(own) and not is_quoted and not copied.has(index - 1) {
      after_when(above, own)
    } else {
      Span { start: above.start, end: above.end }
    }

    is_free = @has_patterns and not is_quoted and not block.is_led_into
    end = @finder.end_of_pastes(
      text,
      stamp,
      original => not (is_free and @could_precede(index, original)),
    )
    paste_end = max(paste_end, end else 0)
    if paste_end > block.start + stamp.size { inside.push(index) }
  }

  inside
}

// Returns the blocks that would be the middle of a paste, if any other block could be its original.
fn Unpacker.blocks_inside_repeats(edit self, candidates: [Candidate]) -> List<Size> {
  for candidate in candidates {
    if @finder.find(candidate.stamp, candidate.text, :own_lines)?.end != candidate.text.end {
      @finder.remember(candidate.block, candidate.stamp, candidate.text)
    }
  }

  @blocks_inside_pastes(is_quoted: false, Set.of(candidates.map(candidate => candidate.block)))
}

// New words after a paste show which of two is the original. Without any, only their places can.
fn Unpacker.is_likely_copy(self, candidate: Candidate) -> Bool {
  found = @finder.find(candidate.stamp, candidate.text, :in_sentence_or_a_note) else return false
  found.end < candidate.text.end
}

fn Unpacker.may_rejoin(self, index: Size) -> Bool { not @never_rejoined.has(@blocks[index].start) }

// Words after a paste that a sentence leads into are the rest of that sentence. So their block goes
// back into the one above, where the paste is found as any other in a sentence is. So does a block
// that's only the middle of a paste.
fn Unpacker.rejoin_pastes(edit self) {
  proved require every part in @parts { part.kind is :undated }
  claim every block in @blocks { blocks.begins_as_one_of(block, old @blocks) }

  if not @blocks.any(block => block.may_be_in_paste) { return }

  // The other stamps are read first, so that a paste can't mislead about how the cell grew.
  all = candidates_among(@blocks)
  repeats = Set.of(if @has_patterns { @blocks_inside_repeats(all) } else { [] })
  others = all.filter(candidate => not repeats.has(candidate.block))
  var copied =
    Set.of(@copies_among(others.filter(candidate => not @blocks[candidate.block].is_led_into)))
  for candidate in all {
    block = @blocks[candidate.block]
    if block.is_led_into and @is_likely_copy(candidate) { @likely_copies.add(block.start) }
  }

  // A paste that's wrapped again may be beneath a word that leads in, and so may its original.
  if not repeats.is_empty() { copied = Set.of(@copies_among(others)) }
  var pasted = @blocks_inside_pastes(is_quoted: false, copied).filter(index => @may_rejoin(index))
  loop {
    invariant every block in @blocks { blocks.begins_as_one_of(block, old @blocks) }

    @blocks = blocks.rejoin(@blocks, Set.of(pasted))
    pasted = @copies_among(candidates_among(@blocks)).filter(
      index => @blocks[index].is_led_into
        and @may_rejoin(index)
        and @leading_copy(index)?.end != @blocks[index].end
    )
    if pasted.is_empty() { break }
  }

  // A quotation can't change an entry, so it waits until the originals have all of their text.
  @blocks = blocks.rejoin(@blocks, Set.of(@blocks_inside_pastes(is_quoted: true, copied: Set())))
}

// Whether a candidate is a line of a note that's pasted whole into a sentence above it. `starts`
// are the entries' blocks, from top to bottom.
fn Unpacker.is_in_sentence_paste(self, candidate: Candidate, starts: [Size]) -> Bool {
  host = starts[..starts.partition_point(start => start < candidate.block)].last() else 0
  words_start = @blocks[candidate.block].start + candidate.stamp.size
  @blocks[host..candidate.block].any(block => {
    text = if block.stamp is some(stamp) and not block.is_led_into {
      after_when(block, stamp)
    } else {
      Span { start: block.start, end: block.end }
    }

    not block.is_quoted and @finder.reaches_past(text, words_start)
  })
}

// Whether an original is a copy after all. It may repeat an entry that has only a stamp above its
// paste. Or it may end a paste in a sentence, and have the rest of that sentence on its line.
fn Unpacker.is_nested_copy(self, candidate: Candidate, starts: [Size]) -> Bool {
  if not @finder.knows(candidate.stamp.when) { return false }
  if @finder.repeats_stamp_and_copies(candidate.stamp, candidate.text) { return true }
  @is_in_sentence_paste(candidate, starts)
    and @finder.find(candidate.stamp, candidate.text, :in_sentence) is not none
}

// Returns the originals that start entries, and leaves the finder knowing each as far as the next.
fn Unpacker.entries_among(edit self, candidates: [Candidate]) -> List<Size> {
  var originals = @originals_among(candidates)
  if originals.size == @blocks.size { return originals }
  loop {
    starts = originals.map(index => candidates[index].block).sorted()
    var kept = List<Size>()
    @finder.forget_all()
    for index in originals {
      candidate = candidates[index]
      if @never_rejoined.is_empty() and @is_nested_copy(candidate, starts) { continue }
      next = starts.get(starts.partition_point(start => start <= candidate.block)) else @blocks.size
      @finder.remember(candidate.block, candidate.stamp, candidate.text, @blocks[next - 1].end)
      kept.push(index)
    }

    if kept.size == originals.size { return kept }
    originals = kept
  }
}

fn Unpacker.find_entries(edit self) {
  proved require every part in @parts { part.kind is :undated }

  candidates = candidates_among(@blocks)
  originals = @entries_among(candidates)
  original_whens = originals.map(original => candidates[original].stamp.when)
  by_time = sequence.time_order(original_whens)
  for turn, index in by_time {
    // No entry so far is from a later day than any that's still to be numbered.
    invariant every part in @parts {
      if part.kind is :stamped(stamp, _) {
        part.entry < @parts.size and every later in turn..by_time.size {
          stamp.when.date.day_number() <= original_whens[by_time[later]].date.day_number()
        }
      }
    }

    original = candidates[originals[index]]
    @entry_by_block[original.block] = @parts.size
    @parts.push(Part {
      entry: @parts.size,
      kind: :stamped(original.stamp, @blocks[original.block].start),
    })
  }

  // Entries had no numbers until now, so the finder knew them by their blocks.
  @finder.renumber(@entry_by_block)
}

fn Unpacker.leading_copy(self, index: Size) -> Match? {
  if @entry_by_block.has(index) { return none }
  stamp = try @blocks[index].stamp
  @finder.find(stamp, after_when(@blocks[index], stamp), :own_lines)
}

fn Unpacker.find_leading_copies(edit self) {
  @leading_copies = List.filled_by(@blocks.size, index => @leading_copy(index))
}

// Pairs each block with the entry that it's in, which is the nearest one above it. Nobody can have
// pasted in a note from their own future, so such a copy is in no stamped entry.
fn Unpacker.hosted_blocks(self) -> List<(Size, Size)> {
  var hosted = List<(Size, Size)>(), host = undated_entry
  for index, block in @blocks {
    host = @entry_by_block.get(index) else host
    if block.stamp is some(stamp)
        and @parts[host].kind is :stamped(host_stamp, _)
        and sequence.is_earlier(host_stamp.when, stamp.when)
        and @leading_copies[index] is not none {
      host = undated_entry
    }

    hosted.push((host, index))
  }

  hosted
}

fn Unpacker.mark_copy(edit self, host: Size, start: Size, found: Match?) {
  @cuts.push(Cut { start, owner: @parts.size })
  @parts.push(Part {
    entry: host,
    kind: :pasted(found?.original),
    is_cut_short: found?.is_cut_short == true,
  })
}

fn Unpacker.follow_paste(edit self, host: Size, found: Match?) {
  reach = found?.reach else return
  if reach.end > (@reach_by_host.get(host)?.end else 0) { @reach_by_host[host] = reach }
}

// Gives the text between two copies to their entry, unless it came along with a paste around them.
fn Unpacker.mark_between_copies(edit self, host: Size, span: Span) {
  var start = span.start
  if @reach_by_host.get(host) is some(reach) and @finder.within_reach(reach, span) is some(found) {
    @mark_copy(host, start, found)
    start = found.end
  }

  if start < span.end { @cuts.push(Cut { start, owner: host }) }
}

// Gives text to its entry, apart from any notes that are pasted into its sentences.
fn Unpacker.mark_own_text(edit self, host: Size, span: Span) {
  var rest = span
  while @finder.find_in_sentence(rest, @parts[host].stamp()?.when) is some((start, found)) {
    @mark_between_copies(host, Span { ..rest, end: start })
    @mark_copy(host, start, found)
    @follow_paste(host, found)
    rest.start = found.end
  }

  @mark_between_copies(host, rest)
}

// Text beneath a copy is the host's, unless it came along with an entry that the host pasted.
fn Unpacker.mark_continuation(edit self, host: Size, index: Size, start: Size) {
  var rest = Span { start, end: @blocks[index].end }
  for expected in (@expected_by_block.swap_remove(index) else []).reversed() {
    found = @finder.compare_spans(expected.entry, expected.span, rest) else continue
    @mark_copy(host, rest.start, found)
    rest.start = found.end
  }

  if rest.start == rest.end { return }
  @mark_own_text(host, rest)
  :stamped(_, stamp_start) = @parts[host].kind else return
  stamp_block = @blocks.partition_point(block => block.start < stamp_start)
  @continuations_by_entry.get_or_insert(host, [])
    .push(Continuation { entry: host, stamp_block, depth: index - stamp_block, span: rest })
}

// A pasted entry's continuation is expected if the same copies lead up to it as in the original.
fn Unpacker.expect_continuations(edit self, index: Size, pasted_entry: Size) {
  continuations = @continuations_by_entry.get(pasted_entry) else return
  for continuation in continuations {
    if @copies_below(index, continuation.depth)
        == @copies_below(continuation.stamp_block, continuation.depth) {
      @expected_by_block.get_or_insert(index + continuation.depth, []).push(continuation)
    }
  }
}

// The originals of the next blocks, as far as the next entry.
fn Unpacker.copies_below(self, index: Size, count: Size) -> List<Size?> {
  var originals = List<Size?>()
  for below in index + 1..min(index + 1 + count, @blocks.size) {
    if @entry_by_block.has(below) { break }
    originals.push(@leading_copies[below]?.original)
  }

  originals
}

fn Unpacker.mark_block(edit self, host: Size, index: Size) {
  block = @blocks[index]
  found = @leading_copies[index]
  if block.is_quoted { return @mark_copy(host, block.start, found) }
  if @entry_by_block.has(index) and block.stamp is some(stamp) {
    @cuts.push(Cut { start: block.start, owner: host })
    return @mark_own_text(host, after_when(block, stamp))
  }

  if found is some(pasted) {
    @mark_copy(host, block.start, pasted)
    @expect_continuations(index, pasted.original)
    @follow_paste(host, pasted)
    if block.is_led_into and block.stamp is some(stamp) {
      @follow_paste(host, @finder.find(stamp, after_when(block, stamp), :in_sentence))
    }
  }

  @mark_continuation(host, index, found?.end else block.start)
}

fn Unpacker.plan(take self) -> Division {
  proved require every part in @parts { part.kind is :undated }
  claim every part in result.parts { starts_at_a_block(part, old @blocks) }
  claim numbered_by_date(result.parts)

  @rejoin_pastes()
  @find_entries()
  @find_leading_copies()

  // Older entries go first, so that their continuations are known before the copies of those.
  for (host, index) in @hosted_blocks().sorted() { @mark_block(host, index) }
  if @blocks.is_empty() { @cuts.push(Cut { start: 0, owner: undated_entry }) }
  cuts = @cuts.sorted_by(cut => cut.start)
  Division { parts: take @parts, cuts }
}

// Whether a block with initials and a colon neither starts an entry nor is in a copy.
fn is_lost(block: Block, division: Division) -> Bool {
  stamp = block.stamp else return false
  part = division.part_at(block.start + stamp.date_start)
  part.kind is not :pasted(_) and part.start() != block.start and stamp.has_initials_and_colon()
}

// Rejoining a paste can change how the cell seems to have grown, so that it has no original after
// all. The cell is then read again, with that block left alone, and no original taken for a copy.
fn plan_without_patterns(cell: Str, dialect: Dialect, phrases: Phrases) -> Division {
  claim every part in result.parts { starts_at_a_block(part, blocks.split(cell, dialect)) }
  claim numbered_by_date(result.parts)

  cut = blocks.split(cell, dialect)
  var lost = Set<Size>()
  loop {
    finder = Finder(cell, dialect, phrases, Map())
    division = Unpacker(copy cut, finder, never_rejoined: copy lost).plan()
    more = cut.filter(block => not lost.has(block.start) and is_lost(block, division))
    if more.is_empty() { return division }
    for block in more { lost.add(block.start) }
  }
}

// The offsets at which whole copies end.
fn ends_of_whole_copies(division: Division) -> Set<Size> {
  (parts, cuts) = (division.parts, division.cuts)
  var ends = Set<Size>()
  for index in 1..cuts.size {
    above = parts[cuts[index - 1].owner]
    if above.kind is :pasted(some(_)) and not above.is_cut_short { ends.add(cuts[index].start) }
  }

  ends
}

// An unsigned match beneath a word such as "on" keeps its block only beneath a whole copy. But
// what's a copy depends on the blocks, and that match may even be the original. So this starts with
// a guess, and reads the cell again until the two agree.
fn plan(cell: Str, dialect: Dialect, phrases: Phrases) -> Division {
  claim every part in result.parts { starts_at_a_block(part, blocks.split(cell, dialect)) }
  claim numbered_by_date(result.parts)

  if not dialect.has_patterns() { return plan_without_patterns(cell, dialect, phrases) }
  cut = blocks.split(cell, dialect)
  in_doubt =
    List.filled_by(cut.size, index => Size(index)).filter(index => cut[index].needs_copy_above)
  lines_in_doubt = Map.of(in_doubt, index => {
    (cut[index].start, cut[index].stamp?.when else panic("a match has a stamp"))
  })

  finder = Finder(cell, dialect, phrases, lines_in_doubt)
  if in_doubt.is_empty() { return Unpacker(cut, finder).plan() }

  likely = finder.likely_originals_beneath_pastes()
  var kept = Set.of(in_doubt.filter(index => likely.has(cut[index].start)))
  var tried = Set<Size>(), retried = Set<Size>()
  loop {
    // A new block can change how the cell seems to have grown, and so turn the copy above it into
    // an original. The second try doesn't let it, and there's no third.
    sure_copies = Set.of(retried.intersection(kept).map(index => cut[index - 1].start))
    rejoined = blocks.rejoin(cut, Set.of(in_doubt).difference(kept))
    division = Unpacker(rejoined, copy finder, sure_copies).plan()
    ends = ends_of_whole_copies(division)
    beneath_copies = Set.of(in_doubt.filter(index => ends.has(cut[index].start)))

    // Blocks are added before any is dropped, since an original that's missing hides its copies.
    missing = beneath_copies.difference(kept).difference(retried)
    if missing.is_empty() and beneath_copies.has_all(kept) { return division }
    kept = if missing.is_empty() { kept.intersection(beneath_copies) } else { kept.union(missing) }
    retried.add_all(missing.intersection(tried))
    tried.add_all(missing)
  }
}

// Whether the stamp at the start of a span leads straight into a copy at its end, or is in one.
fn ends_at_copy(stamp: Span, division: Division) -> Bool {
  (own, next) = (division.part_at(stamp.start), division.part_at(stamp.end))
  :pasted(original) = next.kind else return false
  own.entry == next.entry and (original is not none or own.kind is not :pasted(_))
}

// Fits a dialect to a cell, in which a paste may follow a stamp that's only a date and time. What's
// a paste depends on the stamps, so this tries all that could be such, and drops those that aren't.
pub fn fit(take dialect: Dialect, cell: Str, phrases: Phrases) -> Dialect {
  var tried = blocks.lines(cell, Span { start: 0, end: cell.size }).filter_map(line => {
    stamp = try dialect.read_if_before_paste(cell, line)
    Span { ..line, end: cell.size - stamps.skip_marks(cell[line.start + stamp.size..]).size }
  })

  while not tried.is_empty() {
    fitted = Dialect { ..dialect, before_pastes: Set.of(tried.map(stamp => stamp.start)) }
    division = plan(cell, fitted, phrases)
    kept = tried.filter(stamp => ends_at_copy(stamp, division))
    if kept.size == tried.size { return fitted }
    tried = kept
  }

  dialect
}

// Returns each entry in order, followed by the copies in it. The phrases only help to tell where a
// paste that stops short ends.
pub fn unpack(cell: Str, dialect: Dialect, phrases: Phrases) -> List<Part> {
  // Every byte of the cell is in exactly one entry or marked copy.
  claim every at in 0..cell.size { result.sum(part => times_covered(part.spans, at)) == 1 }

  // An entry starts only where the cell was cut at a stamp, so never in the middle of a line.
  claim every part in result { starts_at_a_block(part, blocks.split(cell, dialect)) }
  claim every part in result {
    if part.kind is :stamped(_, start) { blocks.starts_line(cell, start) }
  }

  // With patterns, it starts only where one of them matches a line, and has the stamp found there.
  claim every part in result {
    if dialect.has_patterns() and part.kind is :stamped(stamp, start) {
      blocks.is_match(cell, start, stamp, dialect)
    }
  }

  // The entries are in date order, wherever they were in the cell.
  claim every later in 0..result.size {
    every earlier in 0..later { in_date_order(result[earlier], result[later]) }
  }

  division = plan(cell, dialect, phrases)
  shares = spans.share_out(cell.size, division.cuts, division.parts.size)
  var parts = List<Part>()
  for index, share in shares {
    invariant every at in 0..cell.size {
      parts.sum(part => times_covered(part.spans, at))
        == shares[..index].sum(done => times_covered(done, at))
    }

    invariant every part in parts {
      any source in division.parts { source.entry == part.entry and source.kind == part.kind }
    }

    if not share.is_empty() { parts.push(Part { ..division.parts[index], spans: share }) }
  }

  parts.sort_by(part => part.entry)
  parts
}

// Unpacks a notes cell into its entries, oldest first, and the copies that were pasted into them.
import ./blocks { Block }
import ./copies { Finder, Match }
import ./dates { DateOrder }
import ./sequence
import ./spans { Cut, Span, times_covered }
import ./stamps { Stamp }

// Stamped entries are numbered from 1. All the text that no stamp covers makes up this one.
pub const undated_entry: Size = 0

pub type Kind =
  | stamped(stamp: Stamp, start: Size)  // `start` is the offset of the stamp's line.
  | undated
  | pasted(original: Size?)  // The original of a quotation may not be in the cell.

// An entry's own text, or one copy that's in that entry.
pub data Part { entry: Size, kind: Kind, spans: List<Span> = [] }

// A block that starts with a stamp and isn't quoted. `text` is what follows its date and time.
type Candidate { block: Size, stamp: Stamp, text: Span }

fn after_when(block: Block, stamp: Stamp) -> Span {
  Span { start: block.start + stamp.when_size, end: block.end }
}

type Unpacker {
  blocks: List<Block>,
  order: DateOrder,
  finder: Finder,
  entry_by_block: Map<Size, Size> = Map(),
  parts: List<Part>,  // first the entries, each at its own number, and then the copies
  cuts: List<Cut> = [],
  pasted_into: Map<Size, List<Size>> = Map(),  // the entries that each one has copies of, so far
}

fn Unpacker.new(cell: Str, order: DateOrder) -> Unpacker {
  Unpacker {
    blocks: blocks.split(cell, order),
    order,
    finder: Finder(cell),
    parts: [Part { entry: undated_entry, kind: :undated }],
  }
}

fn Unpacker.find_entries(edit self) {
  var candidates = List<Candidate>(), originals = List<Candidate>()
  for index, block in @blocks {
    if not block.is_quoted and block.stamp is some(stamp) {
      candidates.push(Candidate { block: index, stamp, text: after_when(block, stamp) })
    }
  }

  for index in sequence.writing_order(candidates.map(candidate => candidate.stamp.when)) {
    candidate = candidates[index]
    if @finder.find(candidate.stamp.when, candidate.text) is none {
      @finder.remember(candidate.block, candidate.stamp.when, candidate.text)
      originals.push(candidate)
    }
  }

  for index in sequence.time_order(originals.map(original => original.stamp.when)) {
    original = originals[index]
    @entry_by_block[original.block] = @parts.size
    @parts.push(Part {
      entry: @parts.size,
      kind: :stamped(original.stamp, @blocks[original.block].start),
    })
  }

  // Entries had no numbers until now, so the finder knew them by their blocks.
  @finder.renumber(@entry_by_block)
}

// Finds the copy that a block starts with.
fn Unpacker.copy_at(self, index: Size) -> Match? {
  if @entry_by_block.has(index) { return none }
  stamp = try @blocks[index].stamp
  @finder.find(stamp.when, after_when(@blocks[index], stamp))
}

// Pairs each block with the entry that it's in, which is the nearest one above it. Nobody can have
// pasted in a note from their own future, so such a copy is in no stamped entry.
fn Unpacker.hosted_blocks(self) -> List<(Size, Size)> {
  var hosted = List<(Size, Size)>(), host = undated_entry
  for index, block in @blocks {
    host = @entry_by_block.get(index) else host
    if block.stamp is some(stamp)
        and @parts[host].kind is :stamped(host_stamp, _)
        and sequence.is_earlier(host_stamp.when, stamp.when)
        and @copy_at(index) is not none {
      host = undated_entry
    }

    hosted.push((host, index))
  }

  hosted
}

fn Unpacker.mark_copy(edit self, host: Size, start: Size, found: Match?) {
  @cuts.push(Cut { start, owner: @parts.size })
  @parts.push(Part { entry: host, kind: :pasted(found?.original) })
  if found is some(each) { @pasted_into.get_or_insert(host, []).push(each.original) }
}

// Gives text to its entry, apart from any notes that are pasted into its sentences.
fn Unpacker.mark_own_text(edit self, host: Size, span: Span) {
  var rest = span
  while @finder.find_in_sentence(rest, @order) is some((start, found)) {
    @cuts.push(Cut { start: rest.start, owner: host })
    @mark_copy(host, start, found)
    rest.start = found.end
  }

  if rest.start < rest.end { @cuts.push(Cut { start: rest.start, owner: host }) }
}

// Text beneath a copy is the host's, unless it came along with an entry that the host pasted.
fn Unpacker.mark_continuation(edit self, host: Size, span: Span) {
  var rest = span
  while @pasted_into.get(host) is some(pasted)
      and @finder.find_continuation(pasted, rest) is some(found) {
    @mark_copy(host, rest.start, found)
    rest.start = found.end
  }

  @finder.remember_continuation(host, rest)
  @mark_own_text(host, rest)
}

fn Unpacker.mark_block(edit self, host: Size, index: Size) {
  block = @blocks[index]
  found = @copy_at(index)
  if block.is_quoted { return @mark_copy(host, block.start, found) }
  if @entry_by_block.has(index) and block.stamp is some(stamp) {
    @cuts.push(Cut { start: block.start, owner: host })
    return @mark_own_text(host, after_when(block, stamp))
  }

  if found is not none { @mark_copy(host, block.start, found) }
  start = found?.end else block.start
  if start < block.end { @mark_continuation(host, Span { start, end: block.end }) }
}

// Returns the parts, with no spans yet, and the cuts between them from top to bottom.
fn plan(cell: Str, order: DateOrder) -> (List<Part>, List<Cut>) {
  var unpacker = Unpacker(cell, order)
  unpacker.find_entries()

  // Older entries go first, so that their continuations are known before the copies of those.
  for (host, index) in unpacker.hosted_blocks().sorted() { unpacker.mark_block(host, index) }
  if unpacker.blocks.is_empty() { unpacker.cuts.push(Cut { start: 0, owner: undated_entry }) }
  (take unpacker.parts, unpacker.cuts.sorted_by(cut => cut.start))
}

// Returns each entry in order, followed by the copies in it.
pub fn unpack(cell: Str, order: DateOrder) -> List<Part> {
  // Every byte of the cell is in exactly one entry or marked copy.
  claim every at in 0..cell.size { result.sum(part => times_covered(part.spans, at)) == 1 }

  (planned, cuts) = plan(cell, order)
  shares = spans.share_out(cell.size, cuts, planned.size)
  var parts = List<Part>()
  for index, share in shares {
    invariant every at in 0..cell.size {
      parts.sum(part => times_covered(part.spans, at))
        == shares[..index].sum(done => times_covered(done, at))
    }

    if not share.is_empty() { parts.push(Part { ..planned[index], spans: share }) }
  }

  parts.sort_by(part => part.entry)
  parts
}

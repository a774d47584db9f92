// Once a cell's entries are chosen, this numbers them, and marks the rest of its text as some
// entry's own words or as a copy.
import ../blocks { Block, BlockIndex }
import ../divisions {
  Division, EntryNumber, Part, numbered_by_date, starts_at_a_block, undated_entry,
}
import ../sequence
import ../spans { Cut, Offset, Span }
import ./copies { Finder, Match, Paste }
import ./originals { Candidate }

// The unstamped text with which an entry goes on beneath a copy, `depth` blocks below its stamp.
type Continuation { stamp_block: BlockIndex, depth: Size, span: Span }

// A host is the entry that some text is in.
type Marking {
  blocks: [Block],
  finder: read Finder,
  entry_by_block: Map<BlockIndex, EntryNumber>,
  leading_copies: List<Paste?>,  // the copy that each block starts with
  parts: List<Part>,
  cuts: List<Cut> = [],
  reach_by_host: Map<EntryNumber, Match> = Map(),  // of the paste that has gone furthest
  continuations_by_entry: Map<EntryNumber, List<Continuation>> = Map(),
  expected_by_block: Map<BlockIndex, List<Continuation>> = Map(),  // those of pasted entries
}
  claim every part in @parts { starts_at_a_block(part, @blocks) }
  claim numbered_by_date(@parts)

// Numbers the entries, which come in the order in which they were written.
fn Marking.new(cut: [Block], entries: [Candidate], finder: Finder) -> Marking {
  proved require every entry in entries { originals.is_block_of(entry, cut) }
  claim result.blocks == cut

  var parts: List<Part> = [Part { entry: undated_entry, kind: :undated }]
  var entry_by_block = Map<BlockIndex, EntryNumber>()
  whens = entries.map(entry => entry.stamp.when)
  by_time = sequence.time_order(whens)
  for turn, index in by_time {
    // No entry so far is from a later day than any that's still to be numbered.
    invariant every part in parts {
      if part.kind is :stamped(stamp, _) {
        part.entry < parts.size and every later in turn..by_time.size {
          stamp.when.date.day_number() <= whens[by_time[later]].date.day_number()
        }
      }
    }

    entry = entries[index]
    entry_by_block[entry.block] = parts.size
    parts.push(Part { entry: parts.size, kind: :stamped(entry.stamp, entry.start) })
  }

  leading_copies = List.filled_by(cut.size, index => {
    if entry_by_block.has(index) { none } else { finder.find_in_block(cut[index], :own_lines) }
  })

  Marking { blocks: cut, finder, entry_by_block, leading_copies, parts }
}

// Pairs each block with the entry that it's in, which is the nearest one above it. Nobody can have
// pasted in a note from their own future, so such a copy is in no stamped entry.
fn Marking.hosted_blocks(self) -> List<(EntryNumber, BlockIndex)> {
  var hosted = List<(EntryNumber, BlockIndex)>(), host = undated_entry
  for index, block in @blocks {
    host = @entry_by_block.get(index) else host
    if block.stamp is some(stamp)
        and @parts[host].kind is :stamped(host_stamp, _)
        and sequence.is_earlier(host_stamp.when, stamp.when)
        and @leading_copies[index] is not none {
      host = undated_entry
    }

    hosted.push((host, index))
  }

  hosted
}

fn Marking.mark_copy(edit self, host: EntryNumber, start: Offset, found: Match?) {
  @cuts.push(Cut { start, owner: @parts.size })
  @parts.push(Part {
    entry: host,
    kind: :pasted(found.map(each => @entry_by_block[each.original])),
    is_cut_short: found?.is_cut_short == true,
  })
}

fn Marking.follow_paste(edit self, host: EntryNumber, found: Paste?) {
  reach = found?.reach else return
  if reach.end > (@reach_by_host.get(host)?.end else 0) { @reach_by_host[host] = reach }
}

// The start of a text, as far as it came along with a paste around it. Where that stops short,
// words that hold no phrase may well be new ones that begin alike.
fn Marking.within_reach(self, host: EntryNumber, span: Span) -> Match? {
  (reach, wording) = (try @reach_by_host.get(host), @finder.wording)
  end = min(reach.end, span.end)
  if end <= span.start or wording.passage(Span { ..span, end }).count == 0 { return none }
  is_cut_short = reach.is_cut_short and end == reach.end
  if is_cut_short and @finder.phrases.last_in(wording.cell[span.start..end]) is none { return none }
  Match { original: reach.original, end, is_cut_short }
}

// Gives the text between two copies to their entry, unless it came along with a paste around them.
fn Marking.mark_between_copies(edit self, host: EntryNumber, span: Span) {
  var start = span.start
  if @within_reach(host, span) is some(found) {
    @mark_copy(host, start, found)
    start = found.end
  }

  if start < span.end { @cuts.push(Cut { start, owner: host }) }
}

// Gives text to its entry, apart from any notes that are pasted into its sentences.
fn Marking.mark_own_text(edit self, host: EntryNumber, span: Span) {
  var rest = span
  while @finder.find_in_sentence(rest, @parts[host].stamp()?.when) is some((start, found)) {
    @mark_between_copies(host, Span { ..rest, end: start })
    @mark_copy(host, start, found.head)
    @follow_paste(host, found)
    rest.start = found.head.end
  }

  @mark_between_copies(host, rest)
}

// Text beneath a copy is the host's, unless it came along with an entry that the host pasted.
fn Marking.mark_continuation(edit self, host: EntryNumber, index: BlockIndex, start: Offset) {
  var rest = Span { start, end: @blocks[index].end }
  for expected in (@expected_by_block.swap_remove(index) else []).reversed() {
    found = @finder.compare_spans(expected.stamp_block, expected.span, rest) else continue
    @mark_copy(host, rest.start, found)
    rest.start = found.end
  }

  if rest.start == rest.end { return }
  @mark_own_text(host, rest)
  :stamped(_, stamp_start) = @parts[host].kind else return
  stamp_block = @blocks.partition_point(block => block.start < stamp_start)
  @continuations_by_entry.get_or_insert(host, [])
    .push(Continuation { stamp_block, depth: index - stamp_block, span: rest })
}

// A pasted entry's continuation is expected if the same copies lead up to it as in the original.
fn Marking.expect_continuations(edit self, index: BlockIndex, original: BlockIndex) {
  continuations = @continuations_by_entry.get(@entry_by_block[original]) else return
  for continuation in continuations {
    if @copies_below(index, continuation.depth)
        == @copies_below(continuation.stamp_block, continuation.depth) {
      @expected_by_block.get_or_insert(index + continuation.depth, []).push(continuation)
    }
  }
}

// The originals of the next blocks, as far as the next entry.
fn Marking.copies_below(self, index: BlockIndex, count: Size) -> List<BlockIndex?> {
  var found = List<BlockIndex?>()
  for below in index + 1..min(index + 1 + count, @blocks.size) {
    if @entry_by_block.has(below) { break }
    found.push(@leading_copies[below]?.head.original)
  }

  found
}

fn Marking.mark_block(edit self, host: EntryNumber, index: BlockIndex) {
  block = @blocks[index]
  found = @leading_copies[index]
  if block.is_quoted { return @mark_copy(host, block.start, found?.head) }
  if @entry_by_block.has(index) and block.stamp is some(stamp) {
    @cuts.push(Cut { start: block.start, owner: host })
    return @mark_own_text(host, block.after_when(stamp))
  }

  if found is some(pasted) {
    @mark_copy(host, block.start, pasted.head)
    @expect_continuations(index, pasted.head.original)
    @follow_paste(host, pasted)
    if block.is_led_into {
      @follow_paste(host, @finder.find_in_block(block, :in_sentence))
    }
  }

  @mark_continuation(host, index, found?.head.end else block.start)
}

// The finder has to know just these entries.
pub fn divide(cut: [Block], entries: [Candidate], finder: Finder) -> Division {
  proved require every entry in entries { originals.is_block_of(entry, cut) }
  claim every part in result.parts { starts_at_a_block(part, cut) }
  claim numbered_by_date(result.parts)

  var marking = Marking(cut, entries, finder)

  // Older entries go first, so that their continuations are known before the copies of those.
  for (host, index) in marking.hosted_blocks().sorted() { marking.mark_block(host, index) }
  if cut.is_empty() { marking.cuts.push(Cut { start: 0, owner: undated_entry }) }
  cuts = marking.cuts.sorted_by(each => each.start)
  Division { parts: take marking.parts, cuts }
}

// Chooses which of a cell's stamped blocks are original notes, and which are copies of those.
import ../blocks { Block, BlockIndex }
import ../lines
import ../sequence
import ../spans { Offset, Span }
import ../stamps { Stamp }
import ./copies { Finder, Place }

// A block that starts with a stamp and isn't quoted. `text` is what follows its date and time.
pub data Candidate { block: BlockIndex, start: Offset, stamp: Stamp, text: Span }

// A position in a list of candidates.
type CandidateIndex = Size

pub spec fn is_block_of(candidate: Candidate, cut: [Block]) -> Bool {
  cut.get(candidate.block) is some(block)
    and block.start == candidate.start
    and block.stamp == candidate.stamp
    and not block.is_quoted
}

pub fn candidates_among(cut: [Block]) -> List<Candidate> {
  claim every candidate in result { is_block_of(candidate, cut) }

  var candidates = List<Candidate>()
  for index, block in cut {
    if not block.is_quoted and block.stamp is some(stamp) {
      text = block.after_when(stamp)
      candidates.push(Candidate { block: index, start: block.start, stamp, text })
    }
  }

  candidates
}

// Each choice leaves the finder knowing just the originals that were chosen.
pub data Chooser {
  blocks: List<Block>,
  finder: Finder,
  likely_copies: Set<Offset> = Set(),  // blocks that a sentence leads into, and goes on after
  sure_copies: Set<Offset> = Set(),    // blocks that are originals only if nothing else can be
}

// While an order is only being tried, a loose match mustn't hide a note that it puts out of place.
table place_of(may_be_in_sentence: Bool, could_be_note: Bool, is_trial: Bool) -> Place {
  false | false | _     => :own_lines
  false | true  | _     => :where_a_note_could_be
  true  | false | false => :in_sentence
  true  | _     | _     => :in_sentence_or_a_note
}

// A note doesn't lead into a paste of itself.
fn Chooser.may_be_in_sentence(self, candidate: Candidate) -> Bool {
  @blocks[candidate.block].is_led_into
    and @finder.find(candidate.stamp, candidate.text, :in_sentence)?.head.original
      != candidate.block - 1
}

// Whether a candidate's stamp is really someone else's in a paste, as in "Told JS 02/03/2026:
// rang", which a pattern takes for a note by "Told JS".
fn hides_paste(candidate: Candidate, finder: Finder) -> Bool {
  (stamp, wording, known) = (candidate.stamp, finder.wording, finder.catalog)
  if not wording.dialect.has_patterns() or not known.knows(stamp.when) { return false }
  block = Span { ..candidate.text, start: candidate.start }
  as_far_as_date = wording.passage(Span { ..block, end: block.start + stamp.date_start + 1 })
  wording.words_in(as_far_as_date).any(word => {
    (seen, found) = finder.paste_at(word.start, block, none) else return false
    not seen.stamp.author.is_empty()
      and known.author_key(seen.stamp) != known.author_key(stamp)
      and (not found.head.is_cut_short or lines.is_boundary(wording.cell, found.head.end))
  })
}

// Goes through the candidates in one order, and returns those that aren't copies of earlier ones.
fn Chooser.originals_in(
  edit self,
  order: [CandidateIndex],
  candidates: [Candidate],
  is_trial: Bool,
) -> List<CandidateIndex> {
  is_below_newer = sequence.follow_newer(candidates.map(candidate => candidate.stamp.when))
  is_after_newer = sequence.follow_newer(order.map(index => candidates[index].stamp.when))
  @finder.catalog.forget_all()
  var originals = List<CandidateIndex>()
  for turn, index in order {
    candidate = candidates[index]

    // One person may begin two notes alike in a day, but seldom in one minute.
    is_out_of_place = is_after_newer[turn] or candidate.stamp.when.time is not none
    could_be_note = not (is_below_newer[index] and is_out_of_place)
    place = place_of(@may_be_in_sentence(candidate), could_be_note, is_trial)
    if index > 0 and hides_paste(candidate, @finder) { continue }
    if @finder.find(candidate.stamp, candidate.text, place) is none {
      @finder.catalog.remember(candidate.block, candidate.stamp, candidate.text)
      originals.push(index)
    }
  }

  originals
}

// Returns the originals in the order in which they were most likely written.
fn Chooser.originals_among(edit self, candidates: [Candidate]) -> List<CandidateIndex> {
  order = sequence.writing_order(
    candidates.map(candidate => candidate.stamp.when),
    candidates.map(candidate => @likely_copies.has(candidate.start)),
    tried => @originals_in(tried, candidates, is_trial: true),
  )
  sure_copies_last = order.sorted_by(index => @sure_copies.has(candidates[index].start))
  @originals_in(sure_copies_last, candidates, is_trial: false)
}

// Returns the blocks of the candidates that are copies.
pub fn Chooser.copies_among(edit self, candidates: [Candidate]) -> Set<Offset> {
  var is_copy = List.filled(candidates.size, true), starts = Set<Offset>()
  for index in @originals_among(candidates) { is_copy[index] = false }
  for index, candidate in candidates {
    if is_copy[index] { starts.add(candidate.start) }
  }

  starts
}

// Whether a note that's pasted whole into a text goes on past the offset `at`.
fn reaches_past(text: Span, at: Offset, finder: Finder) -> Bool {
  var rest = text
  while finder.find_in_sentence(rest, none) is some((_, found)) {
    if found.reach is some(reach) and not reach.is_cut_short and reach.end > at { return true }
    rest.start = found.head.end
  }

  false
}

// Whether a candidate is a line of a note that's pasted whole into a sentence above it. `entries`
// go from top to bottom.
fn Chooser.is_in_sentence_paste(self, candidate: Candidate, entries: [BlockIndex]) -> Bool {
  host = entries[..entries.partition_point(entry => entry < candidate.block)].last() else 0
  @blocks[host..candidate.block].any(block => {
    text = if block.stamp is some(stamp) and not block.is_led_into {
      block.after_when(stamp)
    } else {
      block.span()
    }

    not block.is_quoted and reaches_past(text, candidate.start + candidate.stamp.size, @finder)
  })
}

// Whether an original is a copy after all. It may repeat an entry that has only a stamp above its
// paste. Or it may end a paste in a sentence, and have the rest of that sentence on its line.
fn Chooser.is_nested_copy(self, candidate: Candidate, entries: [BlockIndex]) -> Bool {
  if not @finder.catalog.knows(candidate.stamp.when) { return false }
  if @finder.repeats_stamp_and_copies(candidate.stamp, candidate.text) { return true }
  @is_in_sentence_paste(candidate, entries)
    and @finder.find(candidate.stamp, candidate.text, :in_sentence) is not none
}

// Has the finder know each original as far as the next, and returns those that still start entries.
fn Chooser.with_copies_beneath(
  edit self,
  take originals: List<CandidateIndex>,
  candidates: [Candidate],
  drops_nested_copies: Bool,
) -> List<CandidateIndex> {
  if originals.size == @blocks.size { return originals }
  loop {
    entries = originals.map(index => candidates[index].block).sorted()
    var kept = List<CandidateIndex>()
    @finder.catalog.forget_all()
    for index in originals {
      candidate = candidates[index]
      if drops_nested_copies and @is_nested_copy(candidate, entries) { continue }
      next = entries.get(entries.partition_point(entry => entry <= candidate.block))
      end = @blocks[(next else @blocks.size) - 1].end
      @finder.catalog.remember(candidate.block, candidate.stamp, candidate.text, end)
      kept.push(index)
    }

    if kept.size == originals.size { return kept }
    originals = kept
  }
}

// Returns the blocks that start entries, in the order in which they were most likely written.
pub fn Chooser.choose_entries(edit self, drops_nested_copies: Bool) -> List<Candidate> {
  claim every entry in result { is_block_of(entry, @blocks) }

  candidates = candidates_among(@blocks)
  @with_copies_beneath(@originals_among(candidates), candidates, drops_nested_copies)
    .map(index => candidates[index])
}

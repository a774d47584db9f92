// A cell is cut into blocks before anything is known of its pastes. This mends the cuts that turn
// out to be in a paste, or in the sentence around one.
import ../blocks { Block, BlockIndex }
import ../lines
import ../sequence
import ../spans { Offset, Span }
import ../stamps { Stamp }
import ./copies { Finder }
import ./originals { Candidate, Chooser, candidates_among }

// Whether a block could be a note that was there first, and was pasted into a later one below it.
// That one has the stamp of the block `later`, which may itself be a copy.
fn could_precede(index: BlockIndex, later: BlockIndex, cut: [Block]) -> Bool {
  wanted = cut[later].stamp else return false
  for distance, block in cut[index..] {
    stamp = block.stamp else continue
    if sequence.is_earlier(wanted.when, stamp.when) { return false }
    if distance > 0 and stamp.when == wanted.when and stamp.author == wanted.author { return true }
  }

  false
}

// The furthest end of a line that's reached by a paste that begins in a text, of an original that
// `may_run_on`. A paste whose author is wrapped into the `next` line's stamp may end anywhere.
fn end_of_pastes(
  text: Span,
  next: Stamp,
  finder: Finder,
  may_run_on: fn(BlockIndex) -> Bool,
) -> Offset? {
  wording = finder.wording
  wording.words_in(wording.passage(text))
    .filter_map(word => {
      (seen, paste) = try finder.paste_at(word.start, Span { ..text, end: wording.cell.size }, none)
      found = paste.head
      counts = if wording.dialect.has_patterns() and seen.start + seen.stamp.size > text.end {
        seen.start + seen.stamp.date_start >= text.end and seen.stamp.author != next.author
      } else {
        lines.is_boundary(wording.cell, found.end)
          and (found.end <= text.end or may_run_on(found.original))
      }

      if counts { found.end } else { none }
    })
    .max()
}

// Returns the blocks whose stamp and first word are the middle of a paste that begins above them.
// It looks at just the quoted blocks or just the others. The `copied` ones begin with a paste.
fn inside_pastes(chooser: Chooser, is_quoted: Bool, copied: Set<Offset>) -> Set<Offset> {
  (cut, finder) = (chooser.blocks, chooser.finder)
  var inside = Set<Offset>(), paste_end: Offset = 0
  for index, block in cut {
    if not block.may_be_in_paste or block.is_quoted != is_quoted { continue }
    stamp = block.stamp else continue
    above = cut[index - 1]
    text = if above.stamp is some(own) and not is_quoted and not copied.has(above.start) {
      above.after_when(own)
    } else {
      above.span()
    }

    may_be_note = finder.wording.dialect.has_patterns() and not is_quoted and not block.is_led_into
    end = end_of_pastes(
      text,
      stamp,
      finder,
      original => not (may_be_note and could_precede(index, original, cut)),
    )
    paste_end = max(paste_end, end else 0)
    if paste_end > block.start + stamp.size { inside.add(block.start) }
  }

  inside
}

// Returns the blocks that would be the middle of a paste, if any other block could be its original.
fn inside_repeats(edit chooser: Chooser, candidates: [Candidate]) -> Set<Offset> {
  edit finder = chooser.finder
  for candidate in candidates {
    if finder.find(candidate.stamp, candidate.text, :own_lines)?.head.end != candidate.text.end {
      finder.catalog.remember(candidate.block, candidate.stamp, candidate.text)
    }
  }

  inside_pastes(chooser, is_quoted: false, Set.of(candidates.map(candidate => candidate.start)))
}

// New words after a paste show which of two is the original. Without any, only their places can.
fn is_likely_copy(block: Block, finder: Finder) -> Bool {
  found = finder.find_in_block(block, :in_sentence_or_a_note) else return false
  found.head.end < block.end
}

// Returns the blocks that begin with a paste, and tells the chooser of the likely copies.
fn first_look(edit chooser: Chooser) -> Set<Offset> {
  // The other stamps are read first, so that a paste can't mislead about how the cell grew.
  all = candidates_among(chooser.blocks)
  repeats = if chooser.finder.wording.dialect.has_patterns() {
    inside_repeats(edit chooser, all)
  } else {
    Set<Offset>()
  }

  others = all.filter(candidate => not repeats.has(candidate.start))
  copied = chooser.copies_among(others.filter(each => not chooser.blocks[each.block].is_led_into))
  for candidate in all {
    block = chooser.blocks[candidate.block]
    if block.is_led_into and is_likely_copy(block, chooser.finder) {
      chooser.likely_copies.add(block.start)
    }
  }

  // A paste that's wrapped again may be beneath a word that leads in, and so may its original.
  if repeats.is_empty() { copied } else { chooser.copies_among(others) }
}

// Returns the pastes that a sentence leads into, and that have the rest of that sentence after
// them.
fn inside_sentences(edit chooser: Chooser) -> Set<Offset> {
  copied = chooser.copies_among(candidates_among(chooser.blocks))
  Set.of(chooser.blocks.filter_map(block => {
    is_inside = block.is_led_into
      and copied.has(block.start)
      and chooser.finder.find_in_block(block, :own_lines)?.head.end != block.end
    if is_inside { block.start } else { none }
  }))
}

// Words after a paste that a sentence leads into are the rest of that sentence. So their block goes
// back into the one above, where the paste is found as any other in a sentence is. So does a block
// that's only the middle of a paste. The blocks that are `left_alone` have proved to be neither.
pub fn rejoin_pastes(edit chooser: Chooser, left_alone: Set<Offset>) {
  claim every block in chooser.blocks { blocks.begins_as_one_of(block, old chooser.blocks) }

  if not chooser.blocks.any(block => block.may_be_in_paste) { return }
  copied = first_look(edit chooser)
  var pasted = inside_pastes(chooser, is_quoted: false, copied).difference(left_alone)
  loop {
    chooser.blocks = blocks.rejoin(chooser.blocks, pasted)
    pasted = inside_sentences(edit chooser).difference(left_alone)
    if pasted.is_empty() { break }
  }

  // A quotation can't change an entry, so it waits until the originals have all of their text.
  quoted = inside_pastes(chooser, is_quoted: true, copied: Set())
  chooser.blocks = blocks.rejoin(chooser.blocks, quoted)
}

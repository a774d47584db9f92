// The notes that are taken for originals so far, and where their stamps come up again in the cell.
import ../blocks { BlockIndex }
import ../dates
import ../spans { Offset, Span }
import ../stamps { Stamp, When }
import ../words
import ./wording { Passage, Wording }

pub data Original {
  block: BlockIndex,
  passage: Passage,              // what follows its date and time
  with_copies: Passage? = none,  // as far as the next entry
  signature_words: Size = 0,     // how many of the passage's words are the rest of its stamp
  is_date_alone: Bool = false,
  is_bare: Bool = false,
  author: Text? = none,  // as a key, if a pattern matched its stamp
  when_size: Size = 0,   // as in its stamp
}

// A stamp in a sentence, and the offset that its own are counted from.
pub data Sighting { start: Offset, stamp: Stamp }

pub type Catalog { pub readonly wording: read Wording, by_when: Map<When, List<Original>> = Map() }

pub fn Catalog.new(wording: Wording) -> Catalog { Catalog { wording } }

pub fn Catalog.author_key(self, stamp: Stamp) -> Text? {
  if @wording.dialect.has_patterns() { words.keys(stamp.author).join("") } else { none }
}

// `span` is the note's text after its date and time. `entry_end` is where it ends
// with any copies beneath it, once that's known.
pub fn Catalog.remember(
  edit self,
  block: BlockIndex,
  stamp: Stamp,
  span: Span,
  entry_end: Offset? = none,
) {
  passage = @wording.passage(span)
  signature_words = words.split(@wording.cell[span.start..][..stamp.size - stamp.when_size]).size
  is_date_alone = stamp.form != :signed and stamp.when.time is none
  @by_when.get_or_insert(stamp.when, []).push(Original {
    block,
    passage,
    with_copies: entry_end.map(end => @wording.passage(Span { ..span, end })),
    signature_words,
    is_date_alone,
    is_bare: stamp.form == :bare,
    author: @author_key(stamp),
    when_size: stamp.when_size,
  })
}

pub fn Catalog.forget_all(edit self) { @by_when.clear() }

pub fn Catalog.knows(self, when: When) -> Bool { @by_when.has(when) }

// The originals that have a date and time.
pub fn Catalog.written_at(self, when: When) -> [Original] { @by_when.get(when) else [] }

// Returns a stamp if some note has its date and time. A bare date is only a mention, unless that's
// all the stamp that the note has.
fn Catalog.if_known(self, found: Stamp?) -> Stamp? {
  stamp = try found
  originals = try @by_when.get(stamp.when)
  is_bare = stamp.form == :bare and stamp.when.time is none
  if is_bare and not originals.any(original => original.is_bare) { none } else { stamp }
}

// Reads a known stamp at the word that begins at `start`. Its note may itself begin with a paste.
fn Catalog.known_stamp(self, start: Offset, end: Offset) -> Stamp? {
  (text, order) = (@wording.cell[start..end], @wording.dialect.order)
  if dates.read_date(text, order) is none { return none }
  @if_known(stamps.read(text, order)) else @if_known(stamps.read_before_date(text, order))
}

// Reads a date and time and then an original's author, as in "On 10/03/2026, JS wrote:", whatever
// pattern the original has.
fn Catalog.restated_stamp(self, start: Offset, end: Offset) -> Stamp? {
  stamp = try @known_stamp(start, end)
  after = @wording.passage(Span { start: start + stamp.when_size, end })
  authors =
    @by_when[stamp.when].filter_map(each => if each.passage.count > 0 { each.author } else { none })
  var author = "", size = stamp.when_size
  for word in @wording.words_in(after) {
    if not authors.any(known => known.starts_with(author + word.key)) { break }
    author += word.key
    size = word.end - start
  }

  if authors.has(author) { Stamp { ..stamp, author, when_size: size, size } } else { none }
}

fn Catalog.is_known(self, stamp: Stamp) -> Bool {
  originals = @by_when.get(stamp.when) else return false
  author = @author_key(stamp)
  originals.any(original => original.author == author)
}

// The stamps of notes that could be pasted at the word that begins at `start`.
pub fn Catalog.sightings(self, start: Offset, within: Span) -> List<Sighting> {
  if not @wording.dialect.has_patterns() {
    return [Sighting { start, stamp: @known_stamp(start, within.end) else return [] }]
  }

  var found = List<Sighting>()
  if @wording.match_starts.get(start) is some(offsets) {
    for at in offsets.filter(offset => offset >= within.start) {
      for stamp in @wording.dialect.readings(@wording.cell[at..], within.end - at) {
        if @is_known(stamp) { found.push(Sighting { start: at, stamp }) }
      }
    }
  }

  if @restated_stamp(start, within.end) is some(stamp) { found.push(Sighting { start, stamp }) }
  found
}

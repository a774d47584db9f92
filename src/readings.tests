// The ways in which a cell could have been written, going only by where its stamps are. The model
// of staff uses this to leave out what no program could tell, so it shares no code with sequence.

// Notes are numbered in the order in which they were written.
pub type Mark =
  | stamp(note: Size)          // at the start of a line, on an original or a paste
  | stops_short(note: Size)    // after the stamp of a paste that this note cut short
  | words_beneath(note: Size)  // what a note says beneath its paste

fn is_older(mark: Mark, note: Size) -> Bool { mark is not :stamp(other) or other < note }

// Where each original would be, if the first were at `first`. Each later note was added at the top
// or the bottom, and has only older ones pasted beneath it. Returns none if they can't have been.
fn reading_from(first: Size, marks: [Mark]) -> List<Size>? {
  var originals: List<Size> = [first], top = first
  loop {
    note = originals.size
    bottom = originals.max() else first
    above = marks[..top].find_last_where(mark => not is_older(mark, note))
    below = marks[bottom..].find_where(mark => not is_older(mark, note)).map(at => bottom + at)
    if above is none and below is none { break }
    if below is some(at) and marks[at] == :stamp(note) and may_follow(at, bottom, marks) {
      originals.push(at)
    } else if above is some(at) and marks[at] == :stamp(note) {
      originals.push(at)
      top = at
    } else {
      return none
    }
  }

  if top == 0 and may_follow(marks.size, originals.max() else first, marks) {
    originals
  } else {
    none
  }
}

// Whether all that's between the lowest original and `at` could have been pasted beneath it.
fn may_follow(at: Size, lowest: Size, marks: [Mark]) -> Bool {
  :stamp(host) = marks[lowest] else panic("an original has a stamp")
  marks[lowest + 1..at].all(mark => is_older(mark, host))
}

// If the first note is pasted at the bottom and a later one is added at the top, the cell may read
// just as if the paste were the original. These are such readings. notes.tests has one of them.
pub fn rivals(marks: [Mark], true_first: Size) -> List<List<Size>> {
  List
    .filled_by(marks.size, at => at)
    .filter(at => at > true_first and marks[at] == :stamp(0))
    .filter_map(at => reading_from(at, marks))
}

// Whether a reading gives the words beneath a note's paste to an older note.
pub fn moves_words(originals: [Size], note: Size, marks: [Mark]) -> Bool {
  for at, mark in marks {
    host = originals.filter(original => original < at).max() else continue
    if mark == :words_beneath(note) and is_older(marks[host], note) { return true }
  }

  false
}

// Whether a reading takes the paste that a note cut short for the original.
pub fn shortens_note(originals: [Size], note: Size, marks: [Mark]) -> Bool {
  originals.any(at => marks.get(at + 1) == :stops_short(note))
}

// With no times, a short paste and this note's words beneath it may be just where a second note of
// the paste's day would be, with nothing newer between it and the first. notes.tests has that case.
pub fn could_be_second_note(note: Size, marks: [Mark], first: Size, days: [Int]) -> Bool {
  for words_at, words in marks {
    if words != :words_beneath(note) { continue }
    at = marks[..words_at].find_last_where(mark => mark is :stamp(_)) else panic("it has a paste")
    (:stamp(source), :stops_short(_)) = (marks[at], marks[at + 1]) else continue
    between = marks[min(at, first)..max(at, first)]
    if not between.any(mark => mark is :stamp(other) and days[other] > days[source]) { return true }
  }

  false
}

fn rivals_of(notes: [Size], true_first: Size) -> List<List<Size>> {
  rivals(notes.map(note => Mark.stamp(note)), true_first)
}

test "a paste is a rival only if the whole cell could have grown from it" {
  expect rivals_of([2, 0, 1, 0], 1) == [[3, 2, 0]]
  expect rivals_of([3, 1, 0, 2, 1, 0], 2) == [[5, 4, 3, 0]]
  expect rivals_of([0, 1, 0], 0).is_empty()
  expect rivals_of([1, 0, 2, 0], 1).is_empty()
  expect rivals_of([3, 0, 1, 2, 1], 1).is_empty()
  expect rivals_of([3, 0, 1, 2, 0], 1).is_empty()
}

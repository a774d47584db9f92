// The ways in which a cell could have been written, going only by where its stamps are. The model
// of staff uses this to leave out what no program could tell, so it shares no code with sequence.

// Notes are numbered in the order in which they were written.
pub type Mark =
  | stamp(note: Size)          // at the start of a line, on an original or a paste
  | stops_short(note: Size)    // after the stamp of a paste that this note cut short
  | words_beneath(note: Size)  // what a note says beneath its paste

// Where each note's original is, in the order in which the notes would have been written.
pub type Reading = List<Size>

fn note_at(at: Size, marks: [Mark]) -> Size {
  :stamp(note) = marks[at] else panic("an original has a stamp")
  note
}

fn is_among(mark: Mark, notes: [Size]) -> Bool { mark is not :stamp(note) or notes.has(note) }

// Every way to finish a reading. Each note is added at the top or the bottom, in the order of
// `times`, and has only earlier ones pasted beneath it.
fn finish(reading: [Size], marks: [Mark], times: [Int]) -> List<Reading> {
  written = reading.map(at => note_at(at, marks))
  (top, bottom) = (reading.min() else 0, reading.max() else 0)
  above = marks[..top].find_last_where(mark => not is_among(mark, written))
  before_bottom = written[..reading.find(bottom) else 0]
  below = marks[bottom + 1..].find_where(mark => not is_among(mark, before_bottom))
  if written.size == times.size {
    return if top == 0 and below is none { [copy reading] } else { [] }
  }

  var readings = List<Reading>()
  for next in [above, below.map(offset => bottom + 1 + offset)] {
    at = next else continue
    note = note_at(at, marks)
    if not written.has(note) and times.count(time => time < times[note]) <= written.size {
      readings.append(finish(reading + [at], marks, times))
    }
  }

  readings
}

// If the first note is pasted at the bottom and a later one is added at the top, the cell may read
// just as if the paste were the original. These are such readings. pastes/originals.tests has one.
pub fn rivals(marks: [Mark], true_first: Size, times: [Int]) -> List<Reading> {
  List
    .filled_by(marks.size, at => at)
    .filter(at => at > true_first and marks[at] is :stamp(note) and times[note] == times[0])
    .flat_map(at => finish([at], marks, times))
}

// Whether a reading has the notes of some day in another order.
pub fn reorders(reading: [Size], marks: [Mark]) -> Bool {
  not reading.map(at => note_at(at, marks)).is_sorted()
}

// Whether a reading gives the words beneath a note's paste to an older note.
pub fn moves_words(reading: [Size], note: Size, marks: [Mark]) -> Bool {
  for at, mark in marks {
    host = reading.filter(original => original < at).max() else continue
    if mark == :words_beneath(note) and note_at(host, marks) < note { return true }
  }

  false
}

// Whether a reading takes the paste that a note cut short for the original. If it stops at the end
// of a line, the true original then reads as a paste of it with new lines beneath.
pub fn shortens_note(reading: [Size], note: Size, marks: [Mark]) -> Bool {
  reading.any(at => marks.get(at + 1) == :stops_short(note))
}

// With no times, a short paste and this note's words beneath it may be just where a second note of
// the paste's day would be, with nothing newer between it and the first. pastes/originals.tests has
// that case.
pub fn could_be_second_note(note: Size, marks: [Mark], first: Size, days: [Int]) -> Bool {
  for words_at, words in marks {
    if words != :words_beneath(note) { continue }
    at = marks[..words_at].find_last_where(mark => mark is :stamp(_)) else panic("it has a paste")
    (:stamp(source), :stops_short(_)) = (marks[at], marks[at + 1]) else continue
    between = marks[min(at, first)..max(at, first)]
    if not between.any(mark => mark is :stamp(other) and days[other] > days[source]) { return true }
  }

  false
}

fn rivals_of(notes: [Size], true_first: Size) -> List<Reading> {
  times = List.filled_by((notes.max() else 0) + 1, note => Int(note))
  rivals(notes.map(note => Mark.stamp(note)), true_first, times)
}

test "a paste is a rival only if the whole cell could have grown from it" {
  expect rivals_of([2, 0, 1, 0], 1) == [[3, 2, 0]]
  expect rivals_of([3, 1, 0, 2, 1, 0], 2) == [[5, 4, 3, 0]]
  expect rivals_of([0, 1, 0], 0).is_empty()
  expect rivals_of([1, 0, 2, 0], 1).is_empty()
  expect rivals_of([3, 0, 1, 2, 1], 1).is_empty()
  expect rivals_of([3, 0, 1, 2, 0], 1).is_empty()
}

test "notes of one day may have been written in either order" {
  marks = [3, 0, 1, 2, 0].map(note => Mark.stamp(note))
  expect rivals(marks, 1, [1, 2, 2, 3]) == [[4, 3, 2, 0]]
}

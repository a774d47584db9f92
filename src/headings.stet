// Where a cell's only authors are single words, as in "02/03/2026 - Jo - rang", they may instead be
// the headings of unsigned notes. This decides whether an unsigned date interrupts such a note.
import time { Date }
import unicode
import ./dates { DateOrder }
import ./lines
import ./spans { Span }
import ./stamps { Stamp }
import ./words

// Whether a cell's only authors may be headings, and more of its notes have none. A line that's
// pasted counts once, and a list of dates beneath a colon doesn't count.
pub fn is_mostly_unsigned(cell: Str, order: DateOrder) -> Bool {
  var headed = Set<Text>(), unsigned = Set<Text>(), is_in_list = false
  for each_line in cell.split_in(lines.breaks) {
    line = unicode.trim(each_line)
    if line.starts_with(">") { continue }
    if stamps.read(line, order) is some(stamp) {
      if stamp.may_be_heading {
        headed.add(line)
        is_in_list = false
      } else if stamp.form is :named | :signed {
        return false
      } else if stamp.form == :separated and not is_in_list {
        unsigned.add(line)
      }
    }

    if line.ends_with(":") { is_in_list = true }
  }

  unsigned.size > headed.size
}

// `last` and `newest` are dates of the notes so far.
pub type Headed { cell: Str, order: DateOrder, last: Date, newest: Date }

pub fn Headed.new(cell: Str, order: DateOrder, first: Date) -> Headed {
  Headed { cell, order, last: first, newest: first }
}

pub fn Headed.add(edit self, date: Date) {
  @last = date
  @newest = max(@newest, date)
}

// Whether a line came along with an older note that's pasted in the text above it.
fn Headed.came_with_paste(self, note_start: Size, line: Span, date: Date) -> Bool {
  text = @cell[note_start..line.end].trim_end()
  words.split(@cell[note_start..line.start]).any(word => {
    stamps.read(text[word.start..], @order) is some(stamp)
      and stamp.may_be_heading
      and stamp.when.date < date
      and @cell.count(text[word.start..]) > 1
  })
}

// Whether a line that starts with this stamp goes on with the unfinished sentence above it. That
// takes small letters and a date after the note's, and a paste mustn't change which note that is.
pub fn Headed.holds(self, note_start: Size, line: Span, stamp: Stamp) -> Bool {
  own_words = dates.skip_spaces(@cell[line.start + stamp.size..])
  if not (own_words.bytes.decode_char(0) is some((first, _)) and unicode.is_lower(first)) {
    return false
  }

  date = stamp.when.date
  if date > @newest { return true }

  // A note beneath a newer one is a paste, if it's there again further down.
  if date > @last and not @cell[line.end..].contains(@cell[note_start..line.start].trim()) {
    return true
  }

  @came_with_paste(note_start, line, date)
}

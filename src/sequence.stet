// Works out the order of notes that were added at either end of a cell. Such a cell grows outward
// from its first note, so a note's distance from that one says more than a date alone can.
import time { Date }
import ./stamps { When }

// Whether the stamps themselves show that one note is older than another.
pub fn is_earlier(first: When, second: When) -> Bool {
  if first.date != second.date { return first.date < second.date }
  (some(first_time), some(second_time)) = (first.time, second.time) else return false
  first_time.ms_since_midnight() < second_time.ms_since_midnight()
}

fn sort_key(when: When) -> (Date, Int) {
  (
    when.date,
    when.time.map(time_of_day => Int(time_of_day.ms_since_midnight())) else Int.max_value(),
  )
}

// Finds the note that the cell grew from. Several may have the oldest stamp. If one is at the very
// top, the cell grew downward from it. Otherwise, since a copy is pasted beneath a newer note, it's
// the lowest of those with the least new note above them.
fn find_first_written(whens: [When]) -> Size? {
  oldest = try whens.min_by(when => sort_key(when))
  var newer_above: When? = none, candidates = List<(Size, When)>()
  for index, when in whens {
    if is_earlier(oldest, when) {
      newer_above = when
    } else {
      candidates.push((index, newer_above else return index))
    }
  }

  candidates.reversed().min_by(((_, above)) => sort_key(above))?.0
}

// Takes a cell's stamps from top to bottom, and returns their positions in the order in which they
// were most likely written. An original comes before its copies.
pub fn writing_order(whens: [When]) -> List<Size> {
  first = find_first_written(whens) else return []
  var order: List<Size> = [first], top = first, bottom = first + 1
  while top > 0 or bottom < whens.size {
    if bottom == whens.size or (top > 0 and is_earlier(whens[top - 1], whens[bottom])) {
      top -= 1
      order.push(top)
    } else {
      order.push(bottom)
      bottom += 1
    }
  }

  order
}

// Takes stamps in writing order, and returns their positions by date and time. A note with no time
// stays after the ones that were written before it on the same day.
pub fn time_order(whens: [When]) -> List<Size> {
  var latest_ms = Map<Date, Int>(), keys = List<(Date, Int, Size)>()
  for index, when in whens {
    edit latest = latest_ms.get_or_insert(when.date, 0)
    ms: Int = if when.time is some(time_of_day) { time_of_day.ms_since_midnight() } else { latest }
    latest = max(latest, ms)
    keys.push((when.date, ms, index))
  }

  keys.sorted().map(key => key.2)
}

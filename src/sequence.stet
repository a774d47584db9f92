// Works out the order of notes that were added at either end of a cell. Such a cell grows outward
// from its first note, so a note's distance from that one says more than a date alone can.
import time { Date, DayNumber }
import ./stamps { When }

// Whether the stamps themselves show that one note is older than another.
pub fn is_earlier(first: When, second: When) -> Bool {
  if first.date != second.date { return first.date < second.date }
  (some(first_time), some(second_time)) = (first.time, second.time) else return false
  first_time.ms_since_midnight() < second_time.ms_since_midnight()
}

type SortKey = (Date, Int)

fn sort_key(when: When) -> SortKey {
  (
    when.date,
    when.time.map(time_of_day => Int(time_of_day.ms_since_midnight())) else Int.max_value(),
  )
}

// Lists the notes that the cell may have grown from, likeliest first. They have the oldest stamp.
// A copy is pasted beneath a newer note, so the likeliest is at the very top, or else is the lowest
// of those with the least new note above them.
fn possible_firsts(whens: [When]) -> List<Size> {
  oldest = whens.min_by(when => sort_key(when)) else return []
  var run_ends = List<(SortKey, Size)>()
  for index in 1..whens.size {
    if is_earlier(oldest, whens[index]) { continue }
    if is_earlier(oldest, whens[index - 1]) {
      run_ends.push((sort_key(whens[index - 1]), index))
    } else if not run_ends.is_empty() {
      run_ends[run_ends.size - 1].1 = index
    }
  }

  var firsts = run_ends.sorted_by(((above, index)) => (above, -index)).map(run_end => run_end.1)
  if not is_earlier(oldest, whens[0]) { firsts.insert(0, 0) }
  firsts
}

// Goes outward from one note, taking the older of the next ones above and below.
fn outward_from(first: Size, whens: [When]) -> List<Size> {
  var order: List<Size> = [first], top = first, bottom = first + 1
  while top > 0 or bottom < whens.size {
    if bottom == whens.size or (top > 0 and is_earlier(whens[top - 1], whens[bottom])) {
      top -= 1
      order.push(top)
    } else {
      order.push(bottom)
      bottom += 1
    }
  }

  order
}

fn late_count(order: [Size], whens: [When]) -> Int {
  follow_newer(order.map(index => whens[index])).count(is_late => is_late)
}

// Counts what's unlikely about an order: an original that's written after a newer one, and a copy
// with no newer note above it to have pasted it. `originals` are positions, in that order.
fn oddities(originals: [Size], whens: [When]) -> Int {
  var is_original = List.filled(whens.size, false)
  for index in originals { is_original[index] = true }
  var count = late_count(originals, whens), host: When? = none
  for index, when in whens {
    if is_original[index] {
      host = when
    } else if not (host is some(above) and not is_earlier(above, when)) {
      count += 1
    }
  }

  count
}

// Takes a cell's stamps from top to bottom, and returns their positions in the order in which they
// were most likely written. An original comes before its copies. Two notes may have one stamp, so
// `originals_in` says which positions would be originals, if they were written in a given order.
// The cell is taken to have grown from a likely copy only if that reads better.
pub fn writing_order(
  whens: [When],
  is_likely_copy: [Bool],
  originals_in: fn([Size]) -> List<Size>,
) -> List<Size> {
  var firsts = possible_firsts(whens)
  if is_likely_copy.has(true) {
    others = List.filled_by(whens.size, at => at).filter(at => not is_likely_copy[at])
    firsts = possible_firsts(others.map(at => whens[at])).map(first => others[first]) + firsts
  }

  if firsts is [only] { return outward_from(only, whens) }
  var best = List<Size>(), fewest = Int.max_value()
  for first in firsts {
    order = outward_from(first, whens)

    // Finding copies is slow. The first use of each stamp is an original whatever its words are.
    var seen = Set<When>()
    if not best.is_empty()
        and late_count(order.filter(index => seen.add(whens[index])), whens) >= fewest {
      continue
    }

    count = oddities(originals_in(order), whens)
    if count == 0 { return order }
    if count < fewest {
      best = order
      fewest = count
    }
  }

  best
}

// Whether each stamp comes after a newer one in this list.
pub fn follow_newer(whens: [When]) -> List<Bool> {
  var newest = whens.first() else return [], follows = List<Bool>()
  for when in whens {
    follows.push(is_earlier(when, newest))
    if is_earlier(newest, when) { newest = when }
  }

  follows
}

// Takes stamps in writing order, and returns their positions by date and time. A note with no time
// stays after the ones that were written before it on the same day.
pub fn time_order(whens: [When]) -> List<Size> {
  claim result.size == whens.size
  claim every index in result { index < whens.size }
  claim every later in 0..result.size {
    every earlier in 0..later {
      whens[result[earlier]].date.day_number() <= whens[result[later]].date.day_number()
    }
  }

  var latest_ms = Map<Date, Int>(), keys = List<(DayNumber, Int, Size)>()
  for index, when in whens {
    invariant every key in keys {
      key.2 < whens.size and key.0 == whens[key.2].date.day_number()
    }

    edit latest = latest_ms.get_or_insert(when.date, 0)
    ms: Int = if when.time is some(time_of_day) { time_of_day.ms_since_midnight() } else { latest }
    latest = max(latest, ms)
    keys.push((when.date.day_number(), ms, index))
  }

  keys.sorted().map(key => key.2)
}

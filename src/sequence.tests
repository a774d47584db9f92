import time { TimeOfDay }

fn on(day: Int, hour: Int? = none) -> When {
  When {
    date: Date.from_day_number(day),
    time: if hour is some(h) { TimeOfDay.of(h, 0, 0) } else { none },
  }
}

// Takes every repeat of a stamp for a copy.
fn order_by_stamps(whens: [When]) -> List<Size> {
  writing_order(whens, whens.map(_ => false), order => {
    var seen = Set<When>()
    order.filter(index => seen.add(whens[index]))
  })
}

fn written(days: [Int]) -> List<Size> { order_by_stamps(days.map(day => on(day))) }

expect written([]).is_empty()

test "notes of one day follow the direction in which the cell grew" {
  expect written([1, 1, 2, 2]) == [0, 1, 2, 3]
  expect written([2, 2, 1, 1]) == [3, 2, 1, 0]
  expect written([3, 3, 1, 2, 2]) == [2, 3, 4, 1, 0]
}

test "an original comes before its copy" {
  expect written([1, 2, 1]) == [0, 1, 2]
  expect written([3, 1, 2, 1]) == [3, 2, 1, 0]
  expect written([2, 1, 3, 1]) == [1, 0, 2, 3]
  expect written([2, 1, 3, 2, 1]) == [1, 0, 2, 3, 4]
  expect written([5, 1, 2, 3, 2, 4, 1]) == [1, 2, 3, 4, 5, 6, 0]
  expect written([3, 2, 1, 2]) == [2, 3, 1, 0]
}

test "a note with no time keeps its place in the day" {
  expect time_order([on(2, 9), on(2), on(2, 14), on(1), on(2, 8)]) == [3, 4, 0, 1, 2]
}

type Day = Int where 0 <= it <= 3
type Hour = Int where 8 <= it <= 10

test "both orders have every note once, and time never runs backward" (drawn: List<(Day, Hour?)>) {
  whens = drawn.map(((day, hour)) => on(day, hour))
  positions: List<Size> = List.filled_by(whens.size, index => index)
  expect order_by_stamps(whens).sorted() == positions
  order = time_order(whens)
  expect order.sorted() == positions
  for at, index in order {
    expect order[at..].all(later => not is_earlier(whens[later], whens[index]))
  }
}

import ./samples { job }

expect infer([job(["14/03/2026 JS: rang"])]) == :day_first
expect infer([job([]), job(["[03/14/2026] rang"])]) == :month_first
expect infer([job([], closed: " 03/14/2026")]) == :month_first
expect infer([job(["04/03/2026 JS: rang"])]) fails :either
expect infer([job(["14/03/2026 JS: rang", "03/15/2026 AB: rang"])]) fails :both

test "the order isn't needed if every date reads the same both ways" {
  expect infer([job(["4 Mar 2026 JS: rang", "03/03/26 AB: rang"], opened: "2026-03-01")])
    == :day_first
}

test "a part number in a wrapped sentence doesn't make an export month-first" {
  cell = ["03/02/2026 JS: awaiting parts, model", "10-24-36 valve", "05/02/2026 AB: no access"]
  expect infer([job(cell, opened: "01/02/2026")]) fails :either
}

import ./samples { job }

expect infer([job(["14/03/2026 JS: rang"])]) == :day_first
expect infer([job([]), job(["[03/14/2026] rang"])]) == :month_first
expect infer([job([], closed: " 03/14/2026")]) == :month_first
expect infer([job(["04/03/2026 JS: rang"])]) fails :either
expect infer([job(["14/03/2026 JS: rang", "03/15/2026 AB: rang"])]) fails :both

test "the order isn't needed if every date reads the same both ways" {
  expect infer([job(["4 Mar 2026 JS: rang", "03/03/26 AB: rang"], opened: "2026-03-01")])
    == :day_first
}

test "a part number in a wrapped sentence doesn't make an export month-first" {
  cell = ["03/02/2026 JS: awaiting parts, model", "10-24-36 valve", "05/02/2026 AB: no access"]
  expect infer([job(cell, opened: "01/02/2026")]) fails :either
}

table Written      | text: Str {
  either_way       | "03/02/2026"
  only_day_first   | "25/02/2026"
  only_month_first | "02/25/2026"
  with_month_name  | "4 Feb 2026"
}

// Ways for a date to start a line of a note without being its stamp.
table Aside | before: Str      | after: Str {
  led_into  | "it ships on\n"  | " - they say"
  wrapped   | "needs model\n"  | " valve"
  sentence  | "ordered.\n"     | " is the earliest"
  quoted    | "they wrote\n> " | " Acme: shipped"
}

data Note { stamp: Written, aside: Aside, mentioned: Written }

test "the order is the one that the stamps show, whatever the notes say" (notes: List<Note>) {
  jobs = notes.map(note => {
    words = "{note.aside.before}{note.mentioned.text}{note.aside.after}"
    job(["2026-02-01 JS: rang", "{note.stamp.text} AB: {words}"], opened: "")
  })

  shown = notes.map(note => note.stamp)
  match (shown.has(:only_day_first), shown.has(:only_month_first), shown.has(:either_way)) {
    (true, true, _) => expect infer(jobs) fails :both
    (false, true, _) => expect infer(jobs) == :month_first
    (false, false, true) => expect infer(jobs) fails :either
    else => expect infer(jobs) == :day_first
  }
}

fn order_shown(line: Str, opened: Str = "2026-03-01") -> DateOrder {
  patterns = samples.stamped([`{author} ({date}):`, `{initials} {shortdate}:`, `{date} /`]).patterns
  infer([job([line], opened)], patterns)
}

test "the stamps that patterns match show the order, with or without a year" {
  expect order_shown(each("Jo (03/14/2026): rang", "JS 03/14: rang")) == :month_first
  expect order_shown(each("Jo (03/02/2026): rang", "JS 03/02: rang")) fails :either
  expect order_shown("JS 03/02: rang\nJS 14/03: rang") == :day_first
  expect order_shown("JS 03/14: rang\nJo (15/03/2026): rang") fails :both
  expect order_shown("JS 03/14: rang", opened: "13/03/2026") fails :both
}

test "with patterns, only the stamps that they match show the order" {
  other =
    each("\n03/14/2026 JS: rang", " for\n03/14/2026 / am", " JS 03/14: rang", "\n> JS 03/14: rang")
  expect order_shown("JS 03/02: rang{other}") fails :either
  expect order_shown("Jo (03/02/2026): rang\nJS 03/14: rang", opened: "") fails :either
}

test "an unsigned entry beneath a whole copy shows the order, as any stamp does" {
  note = "2026-03-02 / rang, passed on"
  above = "{note}\n\n2026-03-03 / wrote\n{note}"
  expect order_shown("{above}\n03/14/2026 / no access") == :month_first
  expect order_shown("{above}\n03/04/2026 / no access") fails :either
}

test "a note that begins with a paste shows the order" {
  cell = ["03/02/2026 Awaiting parts.", "03/20/2026 03/02/2026 Awaiting parts. Chased."]
  expect infer([job(cell, opened: "")], samples.stamped(each([], [`{date}`])).patterns)
    == :month_first
}

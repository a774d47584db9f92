fn described(line: Str) -> Text {
  stamp = read(line, :day_first) else return "no stamp"
  "{stamp.form.name}/{stamp.author}/{line[stamp.size..].trim()}"
}

test "a signed stamp gives its author, whatever marks are around it" {
  line = each(
    "14/03/2026 JS: rang",
    "14/03/2026 09:30 JS - rang",
    "14/03/2026 - JS - rang",
    "[14/03/2026 09:30 JS] rang",
    "[2026-03-14] JS: rang",
    "14/03/2026 [JS] rang",
    "*** 14 Mar 2026 JS *** rang",
    "14/03/2026 (JS): rang",
    "14/03/2026 9am by JS | rang",
    "  > > 14/03/2026\u{a0}JS – rang",
    "14/03/2026, JS: rang",
  )
  expect described(line) == "signed/JS/rang"
}

expect described("14/03/2026 Zoë O'Neil-Day: rang") == "signed/Zoë O'Neil-Day/rang"
expect described("14/03/2026 09:30 jsmith2: rang") == "signed/jsmith2/rang"
expect described("14/03/2026 09:30 Jo Smith") == "signed/Jo Smith/"
expect described("[14/03/2026] rang") == "signed//rang"
expect described("14/03/2026 - rang") == "separated//rang"
expect described("14/03/2026: Rang tenant") == "separated//Rang tenant"
expect described("14/03/2026 PM - tenant home") == "separated/PM/tenant home"
expect described("14/03/2026 JS rang") == "loose/JS/rang"
expect described("14/03/2026 Rang tenant") == "loose//Rang tenant"
expect described("14/03/2026 09:30 rang") == "bare//rang"
expect described("14/03/2026") == "loose//"

test "a sentence that starts with a date has no stamp" {
  line = each(
    "14/03/2026 is the earliest slot",
    "14/03/2026, or so he says",
    "14/03/2026.",
    "14/03/2026 at 9am suits her",
    "14/03/2026 AM suits her",
    "14/03/2026 (Saturday) suits her",
    "14/03/2026 - 16/03/2026 she is away",
    "14/03/2026 09:00 - 12:00",
    "- 14/03/2026 - morning",
    "On 14/03/2026 JS wrote:",
  )
  expect described(line) == "no stamp"
}

test "a stamp ends inside its line, whatever follows the date" (rest: Text) {
  line = each("14/03/2026", "[14/03/2026 09:30 ") + rest
  stamp = read(line, :day_first) else return
  expect stamp.when_size <= stamp.size and line.is_boundary(stamp.size)
}

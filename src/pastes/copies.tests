import ../outcomes { events, unpacked }
import ../samples { first, second, signed, third }

test "a paste is a copy, even if it's wrapped again or cut short" {
  paste = each(first, "10 Mar 2026 JS - Awaiting\n  parts.", "10/03/2026 JS: awaiting")
  expected = ["1: {first}", "2: {second}", "2 copies 1: {paste}"]
  expect unpacked([first, second, paste]) == expected
  expect unpacked([second, paste, first]) == expected
}

test "a quotation is a copy, even with no original" {
  expect unpacked([second, "> {first}"]) == ["1: {second}", "1 quotes: > {first}"]
}

test "a quotation that's introduced by a word such as see is matched to its original" {
  expect unpacked([first, "{second}, see", "> {first}"]).last() == "2 copies 1: > {first}"
}

test "a note that only resembles another is an entry" {
  similar = each(
    "11/03/2026 JS: awaiting parts",
    "10/03/2026 AB: awaiting parts",
    "10/03/2026 JS: awaiting parts again",
    "10/03/2026 JS: awaiting tenant",
  )
  expect unpacked([first, similar]) == ["1: {first}", "2: {similar}"]
}

test "a paste whose phrase was edited is another entry" {
  (original, edited) =
    ("10/03/2026 JS: rang\nawaiting quote", "10/03/2026 JS: rang\nawaiting parts")
  expect unpacked([original, second, edited]) == ["1: {original}", "2: {edited}", "3: {second}"]
}

test "a stamp alone doesn't make a note a copy" {
  later = "15/03/2026 AB:\nThey came"
  expect unpacked([first, "15/03/2026 AB:", first, later]).last() == "3: {later}"
}

test "a paste of a stamp that has only pastes after it is still a copy" {
  (rang, timed) = ("15/03/2026 AB: rang", "15/03/2026 09:00 AB:")
  lines = ["{rang} on", "{timed} {rang} on", rang, "{timed} {rang} {rang}", "10/03/2026 JS: rang"]
  expect unpacked(lines).last() == "4 copies 2: {timed} {rang}"
}

test "a paste may leave out what its original had pasted" {
  expect unpacked([first, "{second} {first}", third, second, "They came"]).last_items(2)
    == ["3: {third} + They came", "3 copies 2: {second}"]
}

test "a paste that's introduced as in an email is a copy" {
  paste = "10/03/2026 JS wrote:\nawaiting parts"
  expect unpacked([first, second, "On {paste}"]).last() == "2 copies 1: {paste}"
}

test "a note that's pasted into a sentence is a copy" {
  expect unpacked([first, "{second} re \"{first}\" today"])
    == ["1: {first}", "2: {second} re \" + \" today", "2 copies 1: {first}"]
  expect unpacked([first, "15/03/2026 AB: {first}"])
    == ["1: {first}", "2: 15/03/2026 AB:", "2 copies 1: {first}"]
  expect unpacked(["{second}, see", first, first])
    == ["1: {first}", "2: {second}, see", "2 copies 1: {first}"]
}

test "a note that's pasted into a sentence takes its frame with it" {
  framed = each("*** 10/03/2026 JS *** rang", "[10/03/2026] rang")
  expect unpacked([framed, "{second} {framed}"])
    == ["1: {framed}", "2: {second}", "2 copies 1: {framed}"]
}

test "a note whose stamp is a bare date can be pasted into a sentence" {
  original = "10/03/2026 awaiting parts"
  expect unpacked([original, "15/03/2026 chased, as noted {original}"])
    == ["1: {original}", "2: 15/03/2026 chased, as noted", "2 copies 1: {original}"]
}

test "a sentence that repeats a note's date and words isn't a copy" {
  lines = ["10/03/2026 - awaiting parts", "15/03/2026 - since 10/03/2026 awaiting parts"]
  expect unpacked(lines) == ["1: {lines[0]}", "2: {lines[1]}"]
}

test "a mention of a note's date isn't a paste, though the same words follow it" {
  lines = each(
    ["10/03/2026 - tenant rang", "15/03/2026 - visited 10/03/2026 - tenant out"],
    ["02/03/2026 - will ring 10/03/2026 - awaiting parts", "10/03/2026 - awaiting parts still"],
  )
  expect unpacked(lines) == ["1: {lines[0]}", "2: {lines[1]}"]
}

test "a paste may stop short inside a sentence" {
  original = "10/03/2026 JS: Boiler dead. Awaiting parts from Acme"
  paste = each("10/03/2026 JS: Boiler", "10/03/2026 JS: Boiler dead. Awaiting parts")
  rest = each(". Will chase", " so will chase")
  expect unpacked([original, "{second} {paste}{rest}"])
    == ["1: {original}", "2: {second} + {rest.trim()}", "2 copies 1: {paste}"]
}

test "a paste that stops short doesn't take the start of a new phrase" {
  paste = "10/03/2026 JS: Boiler dead"
  (went_on, new) = each(
    ("Awaiting quote", "Awaiting parts"),
    ("Not yet seen", "Not yet been awaiting parts"),
    ("Not be seen", "Not be awaiting parts"),
    ("Once seen", "Once job done"),
  )
  expect unpacked(["{paste}. {went_on}", "{second} {paste}. {new}"]).last_items(2)
    == ["2: {second} + . {new}", "2 copies 1: {paste}"]
}

test "a copy has its original's author" {
  (oldest, again) =
    ("JS 09/03/2026: no access", each("J.S. 9 Mar 2026: No access.", "CD 09/03/2026: no access"))
  expect events([signed], [oldest, "AB 09/03/2026: rang", again]).last()
    == if again.starts_with("CD") { "9 CD: no access (no access)" } else { "copy of 1: {again}" }
  expect events([signed], [oldest, "AB 12/03/2026: rang, CD 09/03/2026: no access"]).size == 2
}

test "a copy in a sentence takes in its whole stamp, and no more" {
  (pattern, stamp, newer) = each(
    (signed, "JS 02/03/2026:", "JS 09/03/2026:"),
    (`** [{initials} {shortdate}]`, "** [JS 02/03]", "** [JS 09/03]"),
    (
      `Job done by {author} on {date}`,
      "Job done by JS on 2 Mar 2026",
      "Job done by JS on 9 Mar 2026",
    ),
    (`{date} {author}`, "02/03/2026 JS", "09/03/2026 JS"),
  )
  lines = [
    stamp,
    "Awaiting parts",
    newer,
    "We told Ann {stamp}{each(" ", "\n")}Awaiting parts today",
  ]
  expect events([pattern], lines)[1..]
    == ["9 JS: We told Ann today", "copy of 1: {stamp} Awaiting parts"]
}

test "a paste may have its author after its date, as in an email" {
  paste =
    each("02/03/2026, Jo Smith wrote:\nawaiting parts", "2 Mar 2026 JO SMITH - awaiting parts")
  expect events(
    [signed],
    ["Jo Smith 02/03/2026: awaiting parts", "AB 09/03/2026: rang", "On {paste}"],
  )[1..] == ["9 AB: rang On", "copy of 1: {paste.replace("\n", " ")}"]
}

test "a date that runs into small letters isn't a paste of a date alone" {
  expect events([`{date}`], ["02/03/2026 No access", "09/03/2026 Since 02/03/2026 no access"])
      .last()
    == "9 : Since 02/03/2026 no access (no access)"
}

test "a stamp may be all that's pasted" {
  patterns = [`Job done by {author} on {date}`, signed]
  (stamp, newer) = ("Job done by Jo on 02/03/2026", "AB 09/03/2026: rang")
  expected = ["9 AB: rang again", "copy of 1: {stamp}"]
  expect events(patterns, [stamp, newer, stamp, "again"])[1..] == expected
  expect events(patterns, [stamp + each("", "\nTap drips"), "{newer} {stamp} again"])[1..]
    == expected
  expect events(patterns, [stamp, "Tap drips", newer, stamp]).last() == expected[1]
}

test "a quotation is matched to its original" {
  (pattern, stamp) = each((signed, "JS 02/03/2026:"), (`{date}`, "02/03/2026"))
  expect events([pattern], [stamp, "No access", "> {stamp}", "> No access"]).last()
    == "copy of 1: > {stamp} > No access"
}

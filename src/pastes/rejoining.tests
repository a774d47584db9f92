import ../outcomes { events, owners_outcome, unpacked }
import ../samples { first, second, signed, third, unsigned }

const parts = "02/03/2026 JS: Awaiting parts"

test "a paste beneath a word such as see is a copy, and the words after it are new" {
  (access, chased) = ("05/03/2026 AB: No access", "09/03/2026 CD: Chased, see")
  expect owners_outcome([parts, access, chased, parts]) == "tenant 26/1/3"
  expect owners_outcome([chased, parts, access, parts]) == "tenant 26/1/3"
  expect owners_outcome([
    "{parts}.",
    "05/03/2026 AB: Quote received.",
    "08/03/2026 CD: As noted on",
    "{parts}. Now here but no access",
  ]) == "tenant 23/4/3"
}

test "a paste that stops short beneath a word such as see is a copy, even where a note could be" {
  (paste, rest) = each((first, " so will chase"), ("10/03/2026 JS: awaiting parts from", ". Rang"))
  expect unpacked(["{second}, see", paste + rest, "{first} from Acme"]).last_items(2)
    == ["2: {second}, see + {rest.trim()}", "2 copies 1: {paste}"]
}

test "a paste isn't cut where it's wrapped at a signed date of its own" {
  letter = "{each("01", "25")}/03/2026 AB: no access"
  (original, paste) = ("{first}, letter dated {letter}", "{first}, letter dated\n{letter}")
  expected = ["1: {original}", "2: {second}", "2 copies 1: {paste}"]
  expect unpacked([original, second, paste]) == expected
  expect unpacked([second, paste, original]) == expected
}

test "a quotation is cut beneath a word such as see only where its original was" {
  (own, quoted) = ("{second}, see\n{first}. They came", "> {second}, see\n> {first}. They came")
  expect unpacked([first, own, third, quoted]).last_items(2)
    == ["3: {third}", "3 copies 2: {quoted}"]
  expect unpacked(["{first} to", second, third, "> {first} to", "> {second}"]).last_items(2)
    == ["3 copies 1: > {first} to", "3 copies 2: > {second}"]
}

test "a paste is a copy wherever it's wrapped, even in its stamp or at a match of its own" {
  patterns = [`{author} ({date} {time}):`, unsigned]
  original = "Mary Jo Smith (2 Mar 2026 14:30): Acme said 14/03/2026 - awaiting parts"
  (newer, before) = ("AB (09/03/2026 10:00): rang", each("\n", " about ", ", see\n"))
  for at in 0..original.size {
    if original[at] != ' ' { continue }
    host = "{newer}{before}{original[..at]}\n{original[at + 1..]}\nno access"
    for lines in [[original, host], [host, original]] {
      found = events(patterns, lines)
      expect found.size == 3 and found[2] == "copy of 1: {original}"
      expect found[1].ends_with(" no access (no access)")
    }
  }
}

test "new words may follow a paste that's wrapped in its stamp" {
  lines = [
    "Jo Smith 02/03/2026: rang",
    "AB 09/03/2026: told her Jo",
    "Smith 02/03/2026: rang. No access",
  ]
  expect events([signed], lines)[1..]
    == ["9 AB: told her . No access (no access)", "copy of 1: Jo Smith 02/03/2026: rang"]
}

test "a note isn't taken for the rest of a short paste above it, whose original pasted that note" {
  (oldest, middle) = ("JS 02/03/2026: no access", "AB 05/03/2026: rang her")
  expect events([signed], ["CD 09/03/2026: wrote", middle, oldest, "{middle} {oldest}"]) == [
    "2 JS: no access (no access)",
    "5 AB: rang her",
    "copy of 1: {oldest}",
    "9 CD: wrote",
    "copy of 2: {middle}",
  ]
}

test "an older match is part of a paste, where the cell can't have grown from it" {
  (head, letter) = ("AB 05/03/2026: her letter says", "JS 02/03/2026: no access")
  lines = ["{head} {letter}", "CD 07/03/2026: rang", "CD 09/03/2026: wrote\n{head}\n{letter}"]
  expect events([signed], each(lines, lines.reversed())) == [
    "5 AB: her letter says {letter} (no access)",
    "7 CD: rang",
    "9 CD: wrote",
    "copy of 1: {head} {letter}",
  ]
}

test "a weekday above a note doesn't make it part of a paste" {
  lines = [
    "03/03/2026 JS\nAcme can do Friday",
    "04/03/2026 Ann Lee\nRang",
    "05/03/2026 JS\nWrote, see\n04/03/2026 Ann\nLee\nRang\nNo access",
  ]
  expect events([`{date} {author}`], lines)[1..] == [
    "4 Ann Lee: Rang",
    "5 JS: Wrote, see No access (no access)",
    "copy of 2: 04/03/2026 Ann Lee Rang",
  ]
}

test "a note beneath a short paste stays an entry when the whole cell is pasted above it" {
  (oldest, middle) = ("JS 02/03/2026: no access", "AB 05/03/2026: rang her")
  cell = "CD 09/03/2026: wrote {middle}\n{oldest}\n{middle} {oldest}"
  found = events([signed], ["EF 12/03/2026: history", cell, "Job done", cell])
  expect found.filter(event => not event.starts_with("copy")) == [
    "2 JS: no access (no access)",
    "5 AB: rang her",
    "9 CD: wrote",
    "12 EF: history Job done (job done)",
  ]
}

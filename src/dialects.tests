import ./history
import ./outcomes
import ./samples { Scrap }

// Each entry or copy, with an entry's day, author and phrase.
fn events(patterns: [Str], lines: [Str]) -> List<Text> {
  history.of(samples.job(lines), samples.stamped(patterns)).events.map(event => {
    if event.part.kind is :pasted(original) { return "copy of {original else 0}: {event.note}" }
    stamp = event.stamp() else return "undated: {event.note}"
    phrase = event.phrase.map(found => " ({found.text})") else ""
    "{stamp.when.date.day} {stamp.author}: {event.note}{phrase}"
  })
}

const signed = `{author} {date}:`
const unsigned = `{date} -`

test "only the patterns are stamps" {
  line = each("09/03/2026 AB: rang", "[09/03/2026] rang", "- AB 09/03/2026: rang")
  expect events([signed], ["JS 02/03/2026: wrote.", line]) == ["2 JS: wrote. {line}"]
}

test "a match starts an entry, whatever is above it" {
  above = each("rang", "rang.", "rang:", "rang,", "due", "back on", "Friday", "for\n")
  (stamp, author) = each(("\t AB 09/03/2026:", "AB"), ("09/03/2026 -", ""))
  expect events([signed, unsigned], ["JS 02/03/2026: {above}", "{stamp} no access"])
    == ["2 JS: {above.trim()}", "9 {author}: no access (no access)"]
}

test "beneath a word such as for, only a signed match starts an entry" {
  first = "JS 02/03/2026: booked {each("for", "on", "until")}"
  expect events([signed, unsigned], [first, "Acme Ltd 09/03/2026: rang"]).size == 2
  expect events([signed, unsigned], [first, "09/03/2026 - rang"]).size == 1
  expect events([signed, unsigned], ["> {first}", "09/03/2026 - rang"]).last() == "9 : rang"
}

test "the longest match wins, and then the first given" {
  (short, long) = (`{date} -`, `{date} - {initials}:`)
  expect events(each([short, long], [long, short]), ["02/03/2026 - JS: rang"]) == ["2 JS: rang"]

  (plain, by_initials) = (`{date} {time}:`, `{date} {time} {initials}:`)
  expect events([plain, by_initials], ["02/03/2026 10:00 AM: rang"]) == ["2 : rang"]
  expect events([by_initials, plain], ["02/03/2026 10:00 AM: rang"]) == ["2 AM: rang"]
}

test "a stamp's own words are no phrase, and have no say in one" {
  expect events([signed], ["No Access 02/03/2026: rang"]) == ["2 No Access: rang"]
  expect events([`{date} job done:`], ["02/03/2026 Job done: rang"]) == ["2 : rang"]
  expect events([`{date} {initials}`], ["02/03/2026 NO access"]) == ["2 NO: access"]
  expect events([`{date} {initials}`], ["02/03/2026 IF job done"]) == ["2 IF: job done (job done)"]
}

test "a stamp may have a line to itself" {
  line_break = each("\n", "\r\n", "\r", "\u{b}")
  cell = ["02/03/2026 Jo Smith", "rang", "09/03/2026", "", "Wrote", "10/03/2026", "or so"]
  expect events([`{date} {author}`, `{date}`], [cell.join(line_break)])
    == ["2 Jo Smith: rang", "9 : Wrote 10/03/2026 or so"]
}

test "a copy has its original's author" {
  (first, again) =
    ("JS 09/03/2026: no access", each("J.S. 9 Mar 2026: No access.", "CD 09/03/2026: no access"))
  expect events([signed], [first, "AB 09/03/2026: rang", again]).last()
    == if again.starts_with("CD") { "9 CD: no access (no access)" } else { "copy of 1: {again}" }
  expect events([signed], [first, "AB 12/03/2026: rang, CD 09/03/2026: no access"]).size == 2
}

test "a copy in a sentence takes in its whole stamp, and no more" {
  (pattern, stamp, newer) = each(
    (signed, "JS 02/03/2026:", "JS 09/03/2026:"),
    (`** [{initials} {shortdate}]`, "** [JS 02/03]", "** [JS 09/03]"),
    (
      `Job done by {author} on {date}`,
      "Job done by JS on 2 Mar 2026",
      "Job done by JS on 9 Mar 2026",
    ),
    (`{date} {author}`, "02/03/2026 JS", "09/03/2026 JS"),
  )
  lines = [
    stamp,
    "Awaiting parts",
    newer,
    "We told Ann {stamp}{each(" ", "\n")}Awaiting parts today",
  ]
  expect events([pattern], lines)[1..]
    == ["9 JS: We told Ann today", "copy of 1: {stamp} Awaiting parts"]
}

test "a paste may have its author after its date, as in an email" {
  paste =
    each("02/03/2026, Jo Smith wrote:\nawaiting parts", "2 Mar 2026 JO SMITH - awaiting parts")
  expect events(
    [signed],
    ["Jo Smith 02/03/2026: awaiting parts", "AB 09/03/2026: rang", "On {paste}"],
  )[1..] == ["9 AB: rang On", "copy of 1: {paste.replace("\n", " ")}"]
}

test "a date that runs into small letters isn't a paste of a date alone" {
  expect events([`{date}`], ["02/03/2026 No access", "09/03/2026 Since 02/03/2026 no access"])
      .last()
    == "9 : Since 02/03/2026 no access (no access)"
}

test "a stamp may be all that's pasted" {
  patterns = [`Job done by {author} on {date}`, signed]
  (stamp, newer) = ("Job done by Jo on 02/03/2026", "AB 09/03/2026: rang")
  expected = ["9 AB: rang again", "copy of 1: {stamp}"]
  expect events(patterns, [stamp, newer, stamp, "again"])[1..] == expected
  expect events(patterns, [stamp + each("", "\nTap drips"), "{newer} {stamp} again"])[1..]
    == expected
  expect events(patterns, [stamp, "Tap drips", newer, stamp]).last() == expected[1]
}

test "a quotation is matched to its original" {
  (pattern, stamp) = each((signed, "JS 02/03/2026:"), (`{date}`, "02/03/2026"))
  expect events([pattern], [stamp, "No access", "> {stamp}", "> No access"]).last()
    == "copy of 1: > {stamp} > No access"
}

test "the words before a paste aren't taken for its author" {
  (first, newer) = ("JS 02/03/2026: awaiting parts", "AB 09/03/2026: rang")
  (before, after) = (each("Told", "Told Ann"), each("", " today", "\ntoday"))
  expected = [
    "2 JS: awaiting parts (awaiting parts)",
    "9 AB: rang {before}{after.replace("\n", " ")}",
    "copy of 1: {first}",
  ]
  expect events([signed], [first, newer, "{before} {first}{after}"]) == expected
  expect events([signed], [newer, "{before} {first}{after}", first]) == expected
}

test "the words before a paste aren't taken for its author on the day of its original" {
  first = "JS 02/03/2026: awaiting parts"
  expect events([signed], [first, "AB 02/03/2026: no access", "Told {first}"])[1..]
    == ["2 AB: no access Told (no access)", "copy of 1: {first}"]
}

test "two people whose names end alike may write on one day" {
  expect events([signed], ["Lee 02/03/2026: rang her", "Ann Lee 02/03/2026: rang Acme"])
    == ["2 Lee: rang her", "2 Ann Lee: rang Acme"]
  expect events([signed], ["Ann Lee 02/03/2026: rang", "Lee 02/03/2026: rang"])
    == ["2 Ann Lee: rang", "2 Lee: rang"]
}

test "a paste is a copy wherever it's wrapped, even in its stamp or at a match of its own" {
  patterns = [`{author} ({date} {time}):`, unsigned]
  original = "Mary Jo Smith (2 Mar 2026 14:30): Acme said 14/03/2026 - awaiting parts"
  (newer, before) = ("AB (09/03/2026 10:00): rang", each("\n", " about ", ", see\n"))
  for at in 0..original.size {
    if original[at] != ' ' { continue }
    host = "{newer}{before}{original[..at]}\n{original[at + 1..]}\nno access"
    for lines in [[original, host], [host, original]] {
      found = events(patterns, lines)
      expect found.size == 3 and found[2] == "copy of 1: {original}"
      expect found[1].ends_with(" no access (no access)")
    }
  }
}

test "new words may follow a paste that's wrapped in its stamp" {
  lines = [
    "Jo Smith 02/03/2026: rang",
    "AB 09/03/2026: told her Jo",
    "Smith 02/03/2026: rang. No access",
  ]
  expect events([signed], lines)[1..]
    == ["9 AB: told her . No access (no access)", "copy of 1: Jo Smith 02/03/2026: rang"]
}

test "a note isn't taken for the rest of a short paste above it, whose original pasted that note" {
  (first, second) = ("JS 02/03/2026: no access", "AB 05/03/2026: rang her")
  expect events([signed], ["CD 09/03/2026: wrote", second, first, "{second} {first}"]) == [
    "2 JS: no access (no access)",
    "5 AB: rang her",
    "copy of 1: {first}",
    "9 CD: wrote",
    "copy of 2: {second}",
  ]
}

test "an older match is part of a paste, where the cell can't have grown from it" {
  (head, letter) = ("AB 05/03/2026: her letter says", "JS 02/03/2026: no access")
  lines = ["{head} {letter}", "CD 07/03/2026: rang", "CD 09/03/2026: wrote\n{head}\n{letter}"]
  expect events([signed], each(lines, lines.reversed())) == [
    "5 AB: her letter says {letter} (no access)",
    "7 CD: rang",
    "9 CD: wrote",
    "copy of 1: {head} {letter}",
  ]
}

test "new words beneath a paste may begin like a stamp that its original had pasted" {
  patterns = [`Job done by {author} on {date}`, signed]
  (first, second) = ("Job done by Jo on 02/03/2026 Tap drips", "AB 05/03/2026: rang her")
  lines = [
    first,
    "{second} {first}",
    "CD 09/03/2026: wrote",
    second,
    "Job done{each("", ", paid")}",
  ]
  expect events(patterns, lines)[3..]
    == ["9 CD: wrote {lines[4]} (job done)", "copy of 2: {second}"]
}

test "a weekday above a note doesn't make it part of a paste" {
  lines = [
    "03/03/2026 JS\nAcme can do Friday",
    "04/03/2026 Ann Lee\nRang",
    "05/03/2026 JS\nWrote, see\n04/03/2026 Ann\nLee\nRang\nNo access",
  ]
  expect events([`{date} {author}`], lines)[1..] == [
    "4 Ann Lee: Rang",
    "5 JS: Wrote, see No access (no access)",
    "copy of 2: 04/03/2026 Ann Lee Rang",
  ]
}

test "a note beneath a short paste stays an entry when the whole cell is pasted above it" {
  (first, second) = ("JS 02/03/2026: no access", "AB 05/03/2026: rang her")
  cell = "CD 09/03/2026: wrote {second}\n{first}\n{second} {first}"
  found = events([signed], ["EF 12/03/2026: history", cell, "Job done", cell])
  expect found.filter(event => not event.starts_with("copy")) == [
    "2 JS: no access (no access)",
    "5 AB: rang her",
    "9 CD: wrote",
    "12 EF: history Job done (job done)",
  ]
}

test "whatever the cell holds, an entry keeps the whole of its stamp" (scraps: List<Scrap>) {
  patterns = each(
    [`{date} {author}:`, `[{date} {time}]`],
    [`{author} {date}`, `{date}`],
    [`{date} {author}`, `£{date}`],
  )
  job = samples.job([scraps.map(scrap => scrap.text).join("")])
  (story, found) = outcomes.examined(job, samples.stamped(patterns))
  expect found.size == story.events.size
  for event in story.events {
    :stamped(stamp, start) = event.part.kind else continue
    expect event.part.spans[0].start <= start and start + stamp.size <= event.part.spans[0].end
  }
}

const passed_on = "02/03/2026 - awaiting parts, passed on"
const passed_on_entry = "2 : awaiting parts, passed on (awaiting parts)"

fn unsigned_entries(lines: [Str]) -> List<Text> {
  events([unsigned], lines).filter(event => not event.starts_with("copy"))
}

test "beneath a whole copy that ends in a word such as on, an unsigned match starts an entry" {
  paste = each(passed_on, "2 Mar 2026 - Awaiting parts,\n  passed\non")
  (before, own) = each(("\n", ""), (" about ", " about"), (", see\n", ", see"))
  (host, beneath) = ("05/03/2026 - rang{before}{paste}", "09/03/2026 - no access")
  expect unsigned_entries([passed_on, "", host, beneath])
    == [passed_on_entry, "5 : rang{own}", "9 : no access (no access)"]
  expect unsigned_entries([host, "04/03/2026 - no access", passed_on])
    == [passed_on_entry, "4 : no access (no access)", "5 : rang{own}"]
}

test "an unsigned match beneath a whole copy may be that copy's own original" {
  expect events([unsigned], ["09/03/2026 - rang{each("\n", " ")}{passed_on}", passed_on])
    == [passed_on_entry, "9 : rang", "copy of 1: {passed_on}"]
}

test "an unsigned match beneath a whole copy may be the original of a copy above another match" {
  (second, again) = ("05/03/2026 - no access, wrote to", "5 Mar 2026 - no access, wrote to")
  lines = [passed_on, "", "03/03/2026 - rang", passed_on, second, "", "07/03/2026 - rang", again]
  expect unsigned_entries(lines + ["09/03/2026 - job done"])[2..]
    == ["5 : no access, wrote to (no access)", "7 : rang", "9 : job done (job done)"]
}

test "an unsigned match stays in the sentence beneath an original, or beneath new words after a copy" {
  mention = "14/03/2026 - no access"
  note = "{passed_on}\n{mention}"
  entry = "2 : awaiting parts, passed on {mention} (no access)"
  expect unsigned_entries([note, "09/03/2026 - rang", each(note, passed_on)]) == [entry, "9 : rang"]
  expect unsigned_entries(["09/03/2026 - rang", note, note]) == [entry, "9 : rang"]
  expect unsigned_entries(["09/03/2026 - rang", passed_on, "due on", mention, passed_on])
    == [passed_on_entry, "9 : rang due on {mention} (no access)"]
}

test "an unsigned match stays in the sentence beneath a paste that's shorter than its original" {
  lines = ["{passed_on} again", "05/03/2026 - rang", passed_on, "09/03/2026 - no access"]
  expect unsigned_entries(lines)[1..] == ["5 : rang 09/03/2026 - no access (no access)"]
}

test "a whole copy stays a copy, even if the unsigned entry beneath it is out of date order" {
  lines = ["05/03/2026 - rang", passed_on, "09/03/2026 - no access", passed_on]
  expect events([unsigned], lines)
    == [passed_on_entry, "5 : rang", "copy of 1: {passed_on}", "9 : no access (no access)"]
}

test "a paste is still a copy beneath a whole copy that ends in a word such as on" {
  second = "05/03/2026 - no access"
  lines = [passed_on, "", second, "09/03/2026 - rang", passed_on, second]
  expect events([unsigned], lines)[2..]
    == ["9 : rang", "copy of 1: {passed_on}", "copy of 2: {second}"]
}

test "a copy doesn't run into a stamp that begins like a paste in its original" {
  (first, second) = ("2026-03-02 - awaiting parts.", "2026-03-05 - no access, passed on")
  host = "2026-03-07 - rang{each("\n", " ")}{second}"
  lines = [first, second, first, host, "2026-03-09 - job done"]
  expect events([unsigned], lines).last_items(2)
    == ["copy of 2: {second}", "9 : job done (job done)"]
}

test "a date that's pasted with its sentence doesn't make a whole copy of the words above it" {
  (head, mention) = ("02/03/2026 - awaiting parts, booked for", "01/03/2026 - she knows")
  paste = "{head}\n01/03/2026 - she"
  lines = [head, mention, "05/03/2026 - rang, due on", "{mention} {paste} now chased"]
  expect events([unsigned], lines) == [
    "2 : awaiting parts, booked for {mention} (awaiting parts)",
    "5 : rang, due on {mention} now chased",
    "copy of 1: {head} 01/03/2026 - she",
  ]
}

// It's as the cell would be if the first two notes had the dates beneath them in their sentences.
test "whole pastes can read as the originals of shorter ones, if the cell could have grown from them" {
  (second, third) = ("03/03/2026 - rang, passed on", "04/03/2026 - wrote, passed on")
  top = [
    "07/03/2026 - rang",
    second,
    "06/03/2026 - paid.",
    passed_on,
    "05/03/2026 - no access.",
    "",
  ]
  expect unsigned_entries(top + [third, second, passed_on, second, passed_on, passed_on]) == [
    "2 : awaiting parts, passed on 05/03/2026 - no access. (no access)",
    "3 : rang, passed on 06/03/2026 - paid.",
    "4 : wrote, passed on",
    "7 : rang",
  ]
}

import ../history
import ../outcomes { events, reading }
import ../phrases { Status }
import ../samples { job, signed, unsigned }

test "new words beneath a paste may begin like a stamp that its original had pasted" {
  patterns = [`Job done by {author} on {date}`, signed]
  (first, second) = ("Job done by Jo on 02/03/2026 Tap drips", "AB 05/03/2026: rang her")
  lines = [
    first,
    "{second} {first}",
    "CD 09/03/2026: wrote",
    second,
    "Job done{each("", ", paid")}",
  ]
  expect events(patterns, lines)[3..]
    == ["9 CD: wrote {lines[4]} (job done)", "copy of 2: {second}"]
}

test "a copy doesn't run into a stamp that begins like a paste in its original" {
  (first, second) = ("2026-03-02 - awaiting parts.", "2026-03-05 - no access, passed on")
  host = "2026-03-07 - rang{each("\n", " ")}{second}"
  lines = [first, second, first, host, "2026-03-09 - job done"]
  expect events([unsigned], lines).last_items(2)
    == ["copy of 2: {second}", "9 : job done (job done)"]
}

test "a date that's pasted with its sentence doesn't make a whole copy of the words above it" {
  (head, mention) = ("02/03/2026 - awaiting parts, booked for", "01/03/2026 - she knows")
  paste = "{head}\n01/03/2026 - she"
  lines = [head, mention, "05/03/2026 - rang, due on", "{mention} {paste} now chased"]
  expect events([unsigned], lines) == [
    "2 : awaiting parts, booked for {mention} (awaiting parts)",
    "5 : rang, due on {mention} now chased",
    "copy of 1: {head} 01/03/2026 - she",
  ]
}

test "a paste isn't cut by the one before it, whose original pasted another note with its stamp" {
  (pattern, stamp) = each(("", "02/03/2026 JS:"), (`{initials} {date}:`, "JS 02/03/2026:"))
  (first, second) = ("{stamp} tenant rang, passed on", "{stamp} tenant told, awaiting parts, see")
  lines = [
    "{first}.",
    "{second} {first}",
    "{stamp.replace("02", "05")} no access.",
    "{stamp.replace("02", "09")} chased {second} {second}",
  ]
  story = history.of(job(lines), samples.stamped(if pattern.is_empty() { [] } else { [pattern] }))
  expect story.events.filter_map(event => event.phrase?.status)
    == [Status.contractor, Status.tenant]
}

test "a paste isn't cut by the one before it, whose original pasted a note with a like stamp" {
  (older, newer, last) = each(
    ("02/03/2026 09:00", "02/03/2026 10:00", "09/03/2026 09:00"),
    ("2026-03-02", "2026-03-03", "2026-03-09"),
    ("Mar 2 2026", "Mar 3 2026", "Mar 9 2026"),
  )
  (first, second) = ("{older} JS: tenant rang", "{newer} JS: awaiting parts")
  lines = ["{first}.", "{second} {first}", "{last} AB: no access, see {second} {second}"]
  patterns: List<Text> = each([], [`{date} {initials}:`, `{date} {time} {initials}:`])
  expect reading(lines, patterns).0.filter_map(entry => entry.1)
    == [Status.contractor, Status.tenant]
}

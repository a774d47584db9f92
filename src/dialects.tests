import ./outcomes { events }
import ./samples { Scrap, signed, unsigned }

test "only the patterns are stamps" {
  line = each("09/03/2026 AB: rang", "[09/03/2026] rang", "- AB 09/03/2026: rang")
  expect events([signed], ["JS 02/03/2026: wrote.", line]) == ["2 JS: wrote. {line}"]
}

test "a match starts an entry, whatever is above it" {
  above = each("rang", "rang.", "rang:", "rang,", "due", "back on", "Friday", "for\n")
  (stamp, author) = each(("\t AB 09/03/2026:", "AB"), ("09/03/2026 -", ""))
  expect events([signed, unsigned], ["JS 02/03/2026: {above}", "{stamp} no access"])
    == ["2 JS: {above.trim()}", "9 {author}: no access (no access)"]
}

test "beneath a word such as for, only a signed match starts an entry" {
  first = "JS 02/03/2026: booked {each("for", "on", "until")}"
  expect events([signed, unsigned], [first, "Acme Ltd 09/03/2026: rang"]).size == 2
  expect events([signed, unsigned], [first, "09/03/2026 - rang"]).size == 1
  expect events([signed, unsigned], ["> {first}", "09/03/2026 - rang"]).last() == "9 : rang"
}

test "the longest match wins, and then the first given" {
  (short, long) = (`{date} -`, `{date} - {initials}:`)
  expect events(each([short, long], [long, short]), ["02/03/2026 - JS: rang"]) == ["2 JS: rang"]

  (plain, by_initials) = (`{date} {time}:`, `{date} {time} {initials}:`)
  expect events([plain, by_initials], ["02/03/2026 10:00 AM: rang"]) == ["2 : rang"]
  expect events([by_initials, plain], ["02/03/2026 10:00 AM: rang"]) == ["2 AM: rang"]
}

test "a stamp's own words are no phrase, and have no say in one" {
  expect events([signed], ["No Access 02/03/2026: rang"]) == ["2 No Access: rang"]
  expect events([`{date} job done:`], ["02/03/2026 Job done: rang"]) == ["2 : rang"]
  expect events([`{date} {initials}`], ["02/03/2026 NO access"]) == ["2 NO: access"]
  expect events([`{date} {initials}`], ["02/03/2026 IF job done"]) == ["2 IF: job done (job done)"]
}

test "a stamp may have a line to itself" {
  line_break = each("\n", "\r\n", "\r", "\u{b}")
  cell = ["02/03/2026 Jo Smith", "rang", "09/03/2026", "", "Wrote", "10/03/2026", "or so"]
  expect events([`{date} {author}`, `{date}`], [cell.join(line_break)])
    == ["2 Jo Smith: rang", "9 : Wrote 10/03/2026 or so"]
}

test "whatever the cell holds, an entry keeps the whole of its stamp" (scraps: List<Scrap>) {
  patterns = each(
    [`{date} {author}:`, `[{date} {time}]`],
    [`{author} {date}`, `{date}`],
    [`{date} {author}`, `£{date}`],
  )
  job = samples.job([scraps.map(scrap => scrap.text).join("")])
  (story, found) = outcomes.examined(job, samples.stamped(patterns))
  expect found.size == story.events.size
  for event in story.events {
    :stamped(stamp, start) = event.part.kind else continue
    expect event.part.spans[0].start <= start and start + stamp.size <= event.part.spans[0].end
  }
}

import ./event_table
import ./outcomes { days_waiting_on, may_be_mention, may_be_stamp, owners_outcome, summarized }
import ./phrases { Phrase }
import ./samples { Scrap }
import ./staff

test "notes from after the --as-of date don't say who a job is waiting on" {
  summary = summarized(samples.job([
    "10/03/2026 JS: no access",
    "10/04/2026 JS: awaiting parts",
    "11/04/2026 JS: chased",
  ]))
  expect summary.waiting_on == "tenant"
  expect summary.check == "dated after the last day counted"
}

expect summarized(samples.job([], opened: "soon"))
  == Row { job: "R1", export_row: 2, check: "its opening date can't be read" }

// Works out a job's summary from nothing but its rows of the event table.
fn read_off(table: [event_table.Row]) -> Row {
  ending = table[table.size - 1]
  checks = table.flat_map(each => each.check.split_text("; ").map(check => "{check}"))
  found = Doubt.all.filter(doubt => checks.has("{doubt.message}")).map(doubt => doubt.message)
  check = ([ending.check[..]] + found).filter(each => not each.is_empty()).join("; ")
  if ending.kind == "not counted" {
    return Row { job: ending.job, export_row: ending.export_row, check }
  }

  // An entry from before the opening comes after that row, and says who the job starts out with.
  latest = table.last_where(each => {
    not each.waiting_on.is_empty()
      and (each.date, ending.date) is (some(date), some(end))
      and date <= end
  })

  Row {
    job: ending.job,
    export_row: ending.export_row,
    opened: table[0].date,
    closed: if ending.kind == "closed" { ending.date } else { none },
    waiting_on: if ending.kind == "closed" { "" } else { latest?.waiting_on else "nobody" },
    days_open: table.filter_map(each => each.days).sum(),
    tenant_days: days_waiting_on("tenant", table),
    office_days: days_waiting_on("office", table),
    contractor_days: days_waiting_on("contractor", table),
    check,
  }
}

fn checked_summary(job: Job, as_of: Date) -> Row {
  (story, found) = outcomes.examined(job, history.Settings { ..samples.settings(), as_of })
  summary = row(job, story, found)
  expect summary == read_off(event_table.rows(job, story, found))
  summary
}

test "the summary agrees with the event table" (scraps: List<Scrap>, has_opening: Bool) {
  cell = scraps.map(scrap => scrap.text).join("")
  job = samples.job([cell], opened: if has_opening { "01/03/2026" } else { "" })
  _ = checked_summary(job, samples.march(each(1, 10, 31)))
}

test "the summary agrees with the event table and with what the staff wrote" (seed: u64) {
  script = staff.even_script(seed)
  (job, written) = staff.write(script)
  summary = checked_summary(job, samples.march(script.as_of))
  truth = staff.truth(script, written) else {
    expect summary.days_open is none
    return
  }

  expect summary.waiting_on == if truth.is_closed { "" } else { truth.last_wait.name }
  expect summary.days_open == truth.ended - truth.opened
  expect summary.tenant_days == truth.waits.count(party => party == :tenant)
  expect summary.office_days == truth.waits.count(party => party == :office)
  expect summary.contractor_days == truth.waits.count(party => party == :contractor)
}

test "a closing date that's still to come is pointed out" {
  job = each(
    samples.job(["02/03/2026 JS: awaiting parts", "05/03/2062 AB: job done"]),
    samples.job(["02/03/2026 JS: awaiting parts"], closed: "31/12/9999"),
  )
  expect summarized(job).check == "it closed after the --as-of date"
}

test "days past the --as-of date are counted only with a warning" (seed: u64) {
  script = staff.even_script(seed)
  (job, written) = staff.write(script)
  summary = checked_summary(job, samples.march(script.as_of))
  truth = staff.truth(script, written) else return
  expect summary.check.contains("--as-of") == (truth.ended > script.as_of)
}

const parts = "02/03/2026 JS: Awaiting parts"

test "planned work doesn't close a job" {
  plan = each(
    "Work to be completed next week",
    "Will invoice once job complete",
    "Pay when fully completed",
    "Hold the invoice unless completed",
  )
  expect owners_outcome([parts, "09/03/2026 AB: {plan}"]) == "contractor 0/1/29"
}

test "the phrase before a plan counts" {
  note =
    each("Quote received. Plumber to be booked", "Quote received, on hold until quote approved")
  expect owners_outcome(["02/03/2026 JS: Awaiting quote", "09/03/2026 AB: {note}"])
    == "office 0/23/7"
  expect owners_outcome(["02/03/2026 JS: Plumber booked. If no access ring the office"])
    == "contractor 0/1/29"
}

test "what has happened still counts, and so does a plan that's in the table" {
  table = [Phrase { text: "to be booked", status: :office }]
  expect owners_outcome([parts, "09/03/2026 AB: Knocked once{each(", no", "\nNo")} access"], table)
    == "tenant 22/1/7"
  expect owners_outcome([parts, "09/03/2026 AB: Parts here. Plumber to be booked"], table)
    == "office 0/23/7"
  expect owners_outcome([parts, "09/03/2026 AB: Work has been completed"], table)
    == "closed 2026-03-09 0/1/7"
}

test "a signed note doesn't disappear into one that ends in a word such as on" {
  lines = each(
    ["09/03/2026 AB: No access. Nobody to speak to", parts],
    ["02/03/2026 - JS: Awaiting parts. Heating left on", "09/03/2026 - AB: No access"],
  )
  expect owners_outcome(lines) == "tenant 22/1/7 {may_be_mention}"
}

test "a booking isn't a signed note" {
  booking = each("NB", "AM", "10:00 Acme Plumbing")
  expect owners_outcome([
    "02/03/2026 JS: Plumber booked for",
    "14/03/2026 {booking}: bring a ladder",
  ]) == "contractor 0/1/29 {may_be_stamp}"
}

test "a paste beneath a word such as see is a copy, and the words after it are new" {
  (access, chased) = ("05/03/2026 AB: No access", "09/03/2026 CD: Chased, see")
  expect owners_outcome([parts, access, chased, parts]) == "tenant 26/1/3"
  expect owners_outcome([chased, parts, access, parts]) == "tenant 26/1/3"
  expect owners_outcome([
    "{parts}.",
    "05/03/2026 AB: Quote received.",
    "08/03/2026 CD: As noted on",
    "{parts}. Now here but no access",
  ]) == "tenant 23/4/3"
}

const offer = [
  "02/03/2026 - Jo - Acme offered Friday or else",
  "14/03/2026 - but she is on holiday and gets home",
  "20/03/2026 - so awaiting tenant.",
]

test "dates in a sentence don't start entries because a name could be a heading" {
  expect owners_outcome(offer) == "tenant 29/1/0 {may_be_stamp}"
}

test "an earlier date or a capital interrupts a note with a heading, and is pointed out" {
  expect owners_outcome([
    "09/03/2026 - Update: chased",
    "04/03/2026 - no access",
    "02/03/2026 - awaiting parts",
  ]) == "tenant 27/1/2 {may_be_mention}"
  (leak, access) = ("02/03/2026 - Leak - kitchen sink", "09/03/2026 - no access")
  expect owners_outcome([leak, "04/03/2026 - Awaiting parts", access])
    == "tenant 22/3/5 {may_be_mention}"
  expect owners_outcome(["{leak}.", "04/03/2026 - awaiting parts", access]) == "tenant 22/3/5"
}

test "a paste of a note that holds on to its dates adds no entry" {
  (note, lead) = (offer.join("\n"), each("\n", " ", ", see\n", "\n> "))
  paste = lead + if lead == "\n> " { note.replace("\n", lead) } else { note }
  (older, newer) = each(("", ""), ("Jo - ", "Jo - "), ("Jo - ", ""))
  (quote, chased) = ("10/03/2026 - {older}Quote received.", "25/03/2026 - {newer}Chased")
  rang = ["26/03/2026 - Rang.", "27/03/2026 - Rang."]
  expected = "office 8/22/0 {may_be_stamp}"
  expect owners_outcome([note, quote, chased + paste, rang[0], rang[1]]) == expected
  if newer.is_empty() { return }
  expect owners_outcome([chased + paste, quote, note, "01/03/2026 - Rang.", "01/03/2026 - Wrote."])
    == expected
}

test "a paste with a heading doesn't swallow a note that's later than it" {
  leak = "02/03/2026 - Leak - awaiting parts"
  lines = ["05/03/2026 - no access", "04/03/2026 - rang", "03/03/2026 - rang", leak]
  for top in ["09/03/2026 - Update: chased", "09/03/2026 - Update: chased\n{leak}"] {
    expect owners_outcome([top] + lines) == "tenant 26/1/3 {may_be_mention}"
  }
}

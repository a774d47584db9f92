import ./event_table
import ./outcomes { days_waiting_on, summarized }
import ./samples { Scrap }
import ./staff

test "notes from after the --as-of date don't say who a job is waiting on" {
  summary = summarized(samples.job([
    "10/03/2026 JS: no access",
    "10/04/2026 JS: awaiting parts",
    "11/04/2026 JS: chased",
  ]))
  expect summary.waiting_on == "tenant"
  expect summary.check == "dated after the last day counted"
}

expect summarized(samples.job([], opened: "soon"))
  == Row { job: "R1", export_row: 2, check: "its opening date can't be read" }

// Works out a job's summary from nothing but its rows of the event table.
fn read_off(table: [event_table.Row]) -> Row {
  ending = table[table.size - 1]
  checks = table.flat_map(each => each.check.split_text("; ").map(check => "{check}"))
  found = Doubt.all.filter(doubt => checks.has("{doubt.message}")).map(doubt => doubt.message)
  check = ([ending.check[..]] + found).filter(each => not each.is_empty()).join("; ")
  if ending.kind == "not counted" {
    return Row { job: ending.job, export_row: ending.export_row, check }
  }

  // An entry from before the opening comes after that row, and says who the job starts out with.
  latest = table.last_where(each => {
    not each.waiting_on.is_empty()
      and (each.date, ending.date) is (some(date), some(end))
      and date <= end
  })

  Row {
    job: ending.job,
    export_row: ending.export_row,
    opened: table[0].date,
    closed: if ending.kind == "closed" { ending.date } else { none },
    waiting_on: if ending.kind == "closed" { "" } else { latest?.waiting_on else "nobody" },
    days_open: table.filter_map(each => each.days).sum(),
    tenant_days: days_waiting_on("tenant", table),
    office_days: days_waiting_on("office", table),
    contractor_days: days_waiting_on("contractor", table),
    check,
  }
}

fn checked_summary(job: Job, as_of: Date) -> Row {
  (story, found) = outcomes.examined(job, history.Settings { ..samples.settings(), as_of })
  summary = row(job, story, found)
  expect summary == read_off(event_table.rows(job, story, found))
  summary
}

test "the summary agrees with the event table" (scraps: List<Scrap>, has_opening: Bool) {
  cell = scraps.map(scrap => scrap.text).join("")
  job = samples.job([cell], opened: if has_opening { "01/03/2026" } else { "" })
  _ = checked_summary(job, samples.march(each(1, 10, 31)))
}

test "the summary agrees with the event table and with what the staff wrote" (seed: u64) {
  script = staff.even_script(seed)
  (job, written) = staff.write(script)
  summary = checked_summary(job, samples.march(script.as_of))
  truth = staff.truth(script, written) else {
    expect summary.days_open is none
    return
  }

  expect summary.waiting_on == if truth.is_closed { "" } else { truth.last_wait.name }
  expect summary.days_open == truth.ended - truth.opened
  expect summary.tenant_days == truth.waits.count(party => party == :tenant)
  expect summary.office_days == truth.waits.count(party => party == :office)
  expect summary.contractor_days == truth.waits.count(party => party == :contractor)
}

test "a closing date that's still to come is pointed out" {
  job = each(
    samples.job(["02/03/2026 JS: awaiting parts", "05/03/2062 AB: job done"]),
    samples.job(["02/03/2026 JS: awaiting parts"], closed: "31/12/9999"),
  )
  expect summarized(job).check == "it closed after the --as-of date"
}

test "days past the --as-of date are counted only with a warning" (seed: u64) {
  script = staff.even_script(seed)
  (job, written) = staff.write(script)
  summary = checked_summary(job, samples.march(script.as_of))
  truth = staff.truth(script, written) else return
  expect summary.check.contains("--as-of") == (truth.ended > script.as_of)
}

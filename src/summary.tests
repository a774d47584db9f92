import ./samples

fn summarized(job: Job) -> Row {
  story = history.of(job, samples.settings())
  row(job, story, doubts.about(job.notes, story, :day_first))
}

test "notes from after the --as-of date don't say who a job is waiting on" {
  summary = summarized(samples.job([
    "10/03/2026 JS: no access",
    "10/04/2026 JS: awaiting parts",
    "11/04/2026 JS: chased",
  ]))
  expect summary.waiting_on == "tenant"
  expect summary.check == "dated after the last day counted"
}

expect summarized(samples.job([], opened: "soon"))
  == Row { job: "R1", export_row: 2, check: "its opening date can't be read" }

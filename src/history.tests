import ./samples { job }

fn outcome(sample: Job) -> Text {
  match of(sample, samples.settings()).days {
    :not_counted(problem) => problem.name
    :counted(open) => {
      totals = open.account.totals
      state = if open.is_closed { "closed" } else { "open" }
      "{open.opened.day}-{open.ended.day} {state}: {totals.tenant} {totals.office} {totals.contractor}"
    }
  }
}

const parts = "03/03/2026 JS: awaiting parts"
const done = "10/03/2026 JS: job done"

expect outcome(job([])) == "1-31 open: 0 30 0"
expect outcome(job(["awaiting parts"])) == "1-31 open: 0 30 0"
expect outcome(job([parts, "10/03/2026 JS: chased"])) == "1-31 open: 0 2 28"
expect outcome(job([parts, "10/03/2026 No Access - left card"])) == "1-31 open: 21 2 7"

test "the notes stand in for dates that the export leaves blank" {
  expect outcome(job([parts, done, "12/03/2026 AB: job done, paid"], opened: ""))
    == "3-10 closed: 0 0 7"
  expect outcome(job([parts, done], closed: "15/03/2026")) == "1-15 closed: 0 7 7"
  expect outcome(job([parts, done, "12/03/2026 AB: leaks again, no access"])) == "1-31 open: 19 4 7"
}

test "a job whose dates make no sense isn't counted" {
  expect outcome(job([parts], opened: "soon")) == "unreadable_opening"
  expect outcome(job([parts], closed: "31/02/2026")) == "unreadable_closing"
  expect outcome(job([], opened: " ")) == "no_opening"
  expect outcome(job([], closed: "28/02/2026")) == "closed_before_opening"
  expect outcome(job([], opened: "01/04/2026")) == "opened_after_as_of"
}

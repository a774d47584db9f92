import ./outcomes { after_end, may_be_mention, may_be_stamp, outcome }
import ./samples { job }
import ./staff

const parts = "03/03/2026 JS: awaiting parts"
const done = "10/03/2026 JS: job done"

expect outcome(job([])) == "office 0/30/0"
expect outcome(job(["awaiting parts"])) == "office 0/30/0 no stamp covers this text"
expect outcome(job([parts, "10/03/2026 JS: chased"])) == "contractor 0/2/28"
expect outcome(job([parts, "10/03/2026 No Access - left card"])) == "tenant 21/2/7 {may_be_mention}"

test "the notes stand in for dates that the export leaves blank" {
  expect outcome(job([parts, done, "12/03/2026 AB: job done, paid"], opened: ""))
    == "closed 2026-03-10 0/0/7 {after_end}"
  expect outcome(job([parts, done], closed: "15/03/2026")) == "closed 2026-03-15 0/7/7"
  expect outcome(job([parts, done, "12/03/2026 AB: leaks again, no access"])) == "tenant 19/4/7"
}

test "a job whose dates make no sense isn't counted" {
  expect outcome(job([parts], opened: "soon")) == "not counted: its opening date can't be read"
  expect outcome(job([parts], closed: "31/02/2026"))
    == "not counted: its closing date can't be read"
  expect outcome(job([], opened: " "))
    == "not counted: it has no opening date, and no stamped entry"
  expect outcome(job([], closed: "28/02/2026")) == "not counted: it closed before it opened"
  expect outcome(job([], opened: "01/04/2026")) == "not counted: it opened after the --as-of date"
}

fn expect_true_history(script: staff.Script, is_patterned: Bool = false) {
  (sample, written) = staff.write(script, is_patterned)
  settings = samples.stamped(if is_patterned { staff.patterns_for(script) } else { [] })
  history = of(sample, Settings { ..settings, as_of: samples.march(script.as_of) })
  entries = history.events.filter(event => event.part.kind is not :pasted(_))
  expect entries.map(event => (event.stamp()?.when.date, event.note, event.phrase?.status))
    == written.map(note => (some(note.date), note.words, note.status))

  truth = staff.truth(script, written) else {
    expect history.days is :not_counted(_)
    return
  }

  :counted(open) = history.days else panic("the job's dates are sound")
  expect (open.opened, open.ended, open.is_closed)
    == (samples.march(truth.opened), samples.march(truth.ended), truth.is_closed)
  expect open.account.totals == waiting.Totals {
    tenant: truth.waits.count(party => party == :tenant),
    office: truth.waits.count(party => party == :office),
    contractor: truth.waits.count(party => party == :contractor),
  }
}

test "a job's history is what the staff wrote, whatever they paste and whichever end they write at" (
  script: staff.Script,
) {
  expect_true_history(script)
  expect_true_history(staff.Script { ..script, opened: 1, closed: none, as_of: 31 })
}

test "a job's history is what the staff wrote, in long and busy cells" (seed: u64) {
  expect_true_history(staff.even_script(seed))
}

test "a job's history is what the staff wrote, where patterns say what a stamp is" (
  script: staff.Script,
  seed: u64,
) {
  expect_true_history(script, is_patterned: true)
  expect_true_history(staff.even_script(seed), is_patterned: true)
}

test "a note at 2:30 p.m. comes after one at 9:30 a.m." {
  cell = ["05/03/2026 9:30 a.m. AB: no access", "05/03/2026 2:30 p.m. AB: awaiting parts"]
  expect outcome(job(cell)) == "contractor 0/4/26"
}

test "a time isn't taken for the year that a date lacks" {
  yearless = each("5 Mar 0930 AB: chased", "5 Mar 11AM AB: chased")
  expect outcome(job([parts, yearless], opened: "")) == "contractor 0/0/28 {may_be_stamp}"
}

// The summary: one row for each job.
import csv
import time { Date }
import ./doubts { Doubt }
import ./history { History, Job }

pub data Row {
  job: Text,
  export_row: Int,
  opened: Date? = none,
  closed: Date? = none,
  waiting_on: Text = "",  // of a job that's still open
  days_open: Int? = none,
  tenant_days: Int? = none,
  office_days: Int? = none,
  contractor_days: Int? = none,
  check: Text = "",
}

pub Row is csv.Csv

pub fn row(job: Job, story: History, doubts: [List<Doubt>]) -> Row {
  var summary = Row { job: job.id, export_row: job.row }
  var checks =
    Doubt.all.filter(doubt => doubts.any(found => found.has(doubt))).map(doubt => doubt.message)
  if story.days.check() is some(check) { checks.insert(0, check) }
  if story.days is :counted(open) {
    summary.opened = open.opened
    summary.days_open = time.days_between(open.opened, open.ended)
    summary.tenant_days = open.account.totals.tenant
    summary.office_days = open.account.totals.office
    summary.contractor_days = open.account.totals.contractor
    if open.is_closed {
      summary.closed = open.ended
    } else {
      entries_so_far =
        story.events.count(event => event.stamp() is some(stamp) and stamp.when.date <= open.ended)
      summary.waiting_on = open.account.periods[entries_so_far].party.name
    }
  }

  summary.check = checks.join("; ")
  summary
}

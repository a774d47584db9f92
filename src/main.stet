// The command: reads the two files, unpacks each job, and writes the table.
import cli
import csv
import io
import system
import time { Date }
import zone
import ./date_order
import ./dates { DateOrder }
import ./doubts { Doubt }
import ./event_table
import ./history { History, Job, Settings }
import ./inputs
import ./markers { Marker }
import ./patterns { Pattern }
import ./summary

// Breaks the notes in a maintenance export into dated events, and counts the days that each job
// waited on the tenant, the office or the contractor.
data Options {
  export: cli.File,               // a CSV file with a row for each job
  phrases: cli.File,              // a CSV file with the columns phrase and waiting_on
  out: cli.File?,                 // save the table instead of printing it
  summary: Bool,                  // write one row for each job, instead of its events
  as_of: Date?,                   // count open jobs up to this day, and not up to today
  date_order: DateOrder?,         // how to read 03/04/2026, if the export doesn't show
  stamp: List<cli.AnyText>,       // what a stamp looks like, as in "{author} ({date} {time}):"
  line_break: List<cli.AnyText>,  // what the notes have in place of a line break, as in "<br>"
  job_column: Text = "job",       // the column of job references
  notes_column: Text = "notes",   // the column of notes
  opened_column: Text?,           // the column of opening dates, if it isn't "opened"
  closed_column: Text?,           // the column of closing dates, if it isn't "closed"
}

Options is cli.Cli {
  export as "EXPORT",
  phrases as "PHRASES",
  out as "-o --out FILE",
  as_of as "--as-of YYYY-MM-DD",
  date_order as "--date-order",
  stamp as "--stamp PATTERN",
  line_break as "--line-break TEXT",
  job_column as "--job-column NAME",
  notes_column as "--notes-column NAME",
  opened_column as "--opened-column NAME",
  closed_column as "--closed-column NAME"
}

// Neither input is ever overwritten: a file is saved only once it's known to be neither of those
// that the command line names, and there's no other way to change one.
claim before io.save_or_print(saved, _) {
  any cli.read<Options>(_, _, _, _, _) returned options {
    saved is some(out)
      and io.is_same_file(out, options.export.path()) returned false
      and io.is_same_file(out, options.phrases.path()) returned false
  }
}

claim never uses files except [files.read, io.save_or_print]

type Failure = bad_input(Text) | write_failed(Text)

// Excel needs this at the start of a file, or it shows £ and é wrongly.
const byte_order_mark = "\u{feff}"

fn tell(message: Str) { Log.line("repair-notes: {system.unquoted_line(message)}") }

fn read_pattern(text: Str) -> Pattern {
  patterns.parse(text) catch fault {
    fail Failure.bad_input("--stamp \"{text}\": {fault.message()}")
  }
}

fn read_marker(text: Str) -> Marker {
  Marker.of(text) else fail Failure.bad_input("--line-break can't be empty")
}

// Reads and decodes a file, and has `parse` make sense of it. Every message has its `name`.
fn read_input<T: Owned>(
  path: Path,
  name: Str,
  parse: fn(Str, edit List<Text>) -> T fails inputs.Unusable,
) -> T {
  var warnings = List<Text>()
  bytes = io.read(path) catch e { fail Failure.bad_input("{e.unquoted()}") }
  parsed = {
    text = inputs.decode(bytes, edit warnings)
    parse(text, edit warnings)
  } catch e {
    fail Failure.bad_input("{name}: {e.message}")
  }

  for warning in warnings { tell("{name}: {warning}") }
  parsed
}

fn today() -> Date {
  local = zone.local(system.time_zone()) catch e { fail Failure.bad_input("{e}, so give --as-of") }
  local.to_local(Clock.now()).date
}

type Table { text: Text, problems: List<Text> }

fn tabulate<Row: csv.Csv>(
  jobs: [Job],
  settings: Settings,
  rows_for: fn(Job, History, [List<Doubt>]) -> List<Row>,
) -> Table {
  // A :general column is left as it is, unless a spreadsheet would run it as a formula.
  formats = csv.column_names<Row>().map(_ => csv.ColumnFormat.general)
  var writer = csv.Writer.for_people(',', formats, :lf), problems = List<Text>()
  writer.write_header<Row>()
  for job in jobs {
    story = history.of(job, settings)
    for row in rows_for(job, story, doubts.about(job, story, settings)) {
      writer.write_record(row) catch _ { panic("a row has only plain cells") }
    }

    if story.days is :not_counted(problem) {
      problems.push("row {job.row}: job {job.id} wasn't counted: {problem.message}")
    }
  }

  Table { text: writer.take_text(), problems }
}

fn save(out: Path, text: Str, export: Path, phrases: Path) {
  if io.is_same_file(out, export) or io.is_same_file(out, phrases) {
    fail Failure.bad_input("--out is one of the inputs")
  }

  io.save_or_print(out, add => {
    add(byte_order_mark)
    add(text)
  })
}

fn write(text: Str, options: Options) {
  out = options.out else return io.with_stdout(add => add(text))
  save(out.path(), text, options.export.path(), options.phrases.path())
}

fn run(options: Options) -> u8 {
  given = options.stamp.map(each => read_pattern(each.text()))
  line_breaks = options.line_break.map(each => read_marker(each.text()))
  phrases = read_input(options.phrases.path(), options.phrases.text(), (text, edit _warnings) => {
    inputs.read_phrases(text)
  })

  columns = inputs.Columns {
    job: options.job_column,
    notes: options.notes_column,
    opened: options.opened_column,
    closed: options.closed_column,
  }

  jobs = read_input(options.export.path(), options.export.text(), (text, edit warnings) => {
    inputs.read_jobs(text, columns, edit warnings, line_breaks)
  })

  order = (options.date_order else date_order.infer(jobs, given, phrases)) catch unclear {
    fail Failure.bad_input("{options.export.text()}: {unclear.message}, so give --date-order")
  }

  settings = Settings { phrases, order, as_of: options.as_of else today(), patterns: given }
  for pattern in settings.patterns {
    if not jobs.any(job => settings.dialect(job).matches_a_line(pattern, job.notes)) {
      tell("--stamp \"{pattern.text}\" matches no line in {options.export.text()}")
    }
  }

  table = if options.summary {
    tabulate<summary.Row>(jobs, settings, (job, story, found) => [summary.row(job, story, found)])
  } else {
    tabulate(jobs, settings, event_table.rows)
  }

  write(table.text, options) catch io.Error(e) {
    fail Failure.write_failed("the table wasn't written: {e.unquoted()}")
  }

  for problem in table.problems { tell(problem) }
  if table.problems.is_empty() { 0 } else { 1 }
}

fn main() -> u8 {
  options = cli.read<Options>("repair-notes") catch e { return cli.report(e) }
  run(options) catch failure {
    match failure {
      :bad_input(message) => {
        tell(message)
        2
      }
      :write_failed(message) => {
        tell(message)
        3
      }
    }
  }
}

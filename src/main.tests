// These tests run the real main on a simulated machine.
import server/scenarios {
  CommandResult, check_all_or_nothing, check_concurrent, read_file, run_command, write_file,
}
import ./outcomes { outcome_in }

const export: [u8] = embed "../examples/export.csv"
const phrase_table: [u8] = embed "../examples/phrases.csv"
const events: [u8] = embed "../examples/events.csv"
const own_stamps: [u8] = embed "../examples/own-stamps.csv"
const marked_breaks: [u8] = embed "../examples/line-breaks.csv"
const usual = "export.csv phrases.csv --as-of 2026-03-31"

fn with_tool(scene: fn()) {
  scenarios.run(
    main,
    autostart: false,
    files: [("export.csv", export), ("phrases.csv", phrase_table)],
    scene,
  )
}

fn refusal(message: Str) -> CommandResult {
  CommandResult { exit_code: 2, stderr: "repair-notes: {message}\n" }
}

test "the example is printed, or saved for a spreadsheet" with scenarios {
  with_tool(() => {
    expect run_command(usual) == CommandResult { stdout: events.utf8_lossy() }
    expect run_command("{usual} -o events.csv") == CommandResult {}
    expect read_file("events.csv") == "\u{feff}{events.utf8_lossy()}"
  })
}

test "the examples of --stamp and --line-break run as README.md shows" with scenarios {
  with_tool(() => {
    write_file("export.csv", own_stamps)
    stamps = `--stamp "{author} ({date} {time}):" --stamp "{initials} {shortdate}:"`
    expect rows_of(run_command("{usual} --summary --date-order day-first {stamps}"))
      == ["R-103,2,2026-03-01,,tenant,30,22,1,7,"]

    write_file("export.csv", marked_breaks)
    expect rows_of(run_command("{usual} --summary --line-break '<br>' --line-break '<br/>'"))
      == ["R-104,2,2026-03-01,,contractor,30,7,1,22,"]
  })
}

test "an open job is counted up to today" with scenarios {
  with_tool(() => {
    write_file("export.csv", "job,opened,closed,notes\nR1,1969-12-01,,\n")
    expect run_command("export.csv phrases.csv").stdout
      .contains("still open,,{time.date(Clock.now())},")
  })
}

test "an input is never overwritten" with scenarios {
  input = each("export.csv", "./phrases.csv")
  with_tool(() => {
    expect run_command("{usual} -o {input}") == refusal("--out is one of the inputs")
    expect read_file("export.csv") == export.utf8_lossy()
    expect read_file("phrases.csv") == phrase_table.utf8_lossy()
  })
}

test "an input that can't be used is named" with scenarios {
  with_tool(() => {
    expect run_command("lost.csv phrases.csv") == refusal("lost.csv: no such file or folder")
    expect run_command("{usual} --job-column Ref") == refusal(
      "export.csv: no column is called \"Ref\"; the columns are Job, Address, Opened, Closed, Notes"
    )
  })
}

test "a job with bad dates is unpacked and reported, and the rest are counted" with scenarios {
  with_tool(() => {
    write_file(
      "export.csv",
      "job,opened,closed,notes\nR1,soon,,2026-03-02 JS: rang\nR2,2026-03-01,,\n",
    )
    outcome = run_command(usual)
    expect outcome.exit_code == 1
    expect outcome.stderr
      == "repair-notes: row 2: job R1 wasn't counted: its opening date can't be read\n"
    expect csv.rows(outcome.stdout, ',').map(row => row[2])
      == ["kind", "entry", "not counted", "opened", "still open"]
  })
}

test "a note can't run as a formula" with scenarios {
  with_tool(() => {
    write_file("export.csv", "job,opened,closed,notes\nR1,,,2026-03-02 JS: @SUM(A1)\n")
    expect run_command(usual).stdout.contains("'@SUM(A1)")
  })
}

test "a full disk is reported" with scenarios {
  with_tool(() => {
    scenarios.set_disk_fault(:full)
    expect run_command("{usual} -o events.csv").exit_code == 3
  })
}

test "whatever fails, a saved table is the old one or the new one" with scenarios {
  with_tool(() => {
    write_file("events.csv", "old")
    check_all_or_nothing("{usual} -o events.csv")
  })
}

test "two runs that save to one file act as if one ran after the other" with scenarios {
  with_tool(
    () => check_concurrent(
      "{usual} -o events.csv",
      "export.csv phrases.csv --as-of 2026-04-30 -o events.csv",
    )
  )
}

test "the order of day and month is never guessed" with scenarios {
  with_tool(() => {
    write_file("export.csv", "job,opened,closed,notes\nR1,03/02/2026,,\n")
    expect run_command(usual)
      == refusal("export.csv: its dates could be day-first or month-first, so give --date-order")
    expect run_command("{usual} --date-order day-first").stdout.contains("2026-02-03")
    expect run_command("{usual} --date-order month-first").stdout.contains("2026-03-02")
  })
}

test "the summary has a row for each job" with scenarios {
  with_tool(() => {
    expect run_command("{usual} --summary").stdout.lines() == [
      "job,export_row,opened,closed,waiting_on,days_open,tenant_days,office_days,contractor_days,check",
      "R-101,2,2026-03-02,2026-03-20,,18,7,2,9,a date in this text may be a stamp",
      "R-102,3,2026-03-10,,contractor,21,0,8,13,",
    ]
  })
}

test "a phrase table that can't be used stops the run" with scenarios {
  with_tool(() => {
    write_file("phrases.csv", "phrase,waiting_on\nbooked,plumber\n")
    expect run_command(usual)
      == refusal("phrases.csv: row 2: \"plumber\" isn't tenant, office, contractor or closed")
  })
}

test "an old Windows export is read with warnings, and a stamp keeps its seconds" with scenarios {
  with_tool(() => {
    note = concat(["\"2026-03-02 09:05:07 JS: quoted\r\n", [0xa3], "40\""])
    write_file("export.csv", concat(["job,closed,notes\r\nR1,,", note, "\r\n"]))
    outcome = run_command(usual)
    expect outcome.stderr.lines() == [
      "repair-notes: export.csv: it isn't UTF-8, so it was read as Windows-1252",
      "repair-notes: export.csv: no column is called \"opened\", so that date comes from the notes; see --opened-column",
    ]
    expect outcome.stdout.lines()[2]
      == "R1,2,entry,1,2026-03-02,09:05:07,JS,office,29,,,1..35,quoted £40,,,,,"
  })
}

test "a signed note beneath a word such as on is an entry, with a check" with scenarios {
  with_tool(() => {
    cell = "02/03/2026 09:00 JS: Awaiting parts. Message passed on\n09/03/2026 10:00 AB: No access"
    write_file("export.csv", "job,opened,closed,notes\nR1,01/03/2026,,\"{cell}\"\n")
    expect run_command("{usual} --date-order day-first").stdout.lines()[1..] == [
      "R1,2,opened,,2026-03-01,,,office,1,,,,,,,,,",
      "R1,2,entry,1,2026-03-02,09:00,JS,contractor,7,awaiting parts,,1..55,Awaiting parts. Message passed on,,,,,",
      "R1,2,entry,2,2026-03-09,10:00,AB,tenant,22,no access,,56..85,No access,may be part of the sentence above,,,,",
      "R1,2,still open,,2026-03-31,,,,,,,,,,30,22,1,7",
    ]
  })
}

const owners_phrases = """
  phrase,waiting_on
  awaiting tenant,tenant
  no access,tenant
  awaiting approval,office
  awaiting parts,contractor
  booked,contractor
  rebooked,contractor
  job complete,closed
  any news?,contractor
  """

// Runs with the example's phrases, on an export that has the usual columns.
fn run_with_example_phrases(rows: Str, options: Str) -> CommandResult {
  write_file("export.csv", "job,opened,closed,notes\n{rows}\n")
  run_command("{usual} {options}")
}

fn run_on(rows: Str, options: Str) -> CommandResult {
  write_file("phrases.csv", owners_phrases)
  run_with_example_phrases(rows, options)
}

// The table from a run, which has to end with this exit code and report nothing else.
fn printed(outcome: CommandResult, exit_code: u8 = 0, message: Str = "") -> Text {
  expect (outcome.exit_code, outcome.stderr.trim()) == (exit_code, message)
  expect outcome.stdout.ends_with("\n") and not outcome.stdout.contains("\r")
  outcome.stdout
}

// That table's lines, without its header.
fn rows_of(outcome: CommandResult, exit_code: u8 = 0, message: Str = "") -> List<Text> {
  printed(outcome, exit_code, message).lines()[1..].map(line => "{line}")
}

test "patterns give each entry its date, time and author" with scenarios {
  with_tool(() => {
    rows = """
      R1,01/03/2026,,"Ann Lee-Brown (12/03/2026 08:15): Chased.
      Jo Smith (02/03/2026 14:30): Awaiting parts.
      j.smith2 (09/03/2026 2:05pm): No access.
      Jo Smith (02/03/2026 14:30): Awaiting parts."
      R2,01/03/2026,,"BOOKED IN BY Jo Smith on 3 Mar 2026 at 09:00
      Tap is dripping
      2026-03-10T14:30:05.123+01:00 abrown: Awaiting tenant"
      """
    expected = """
      R1,2,opened,,2026-03-01,,,office,1,,,,,,,,,
      R1,2,entry,1,2026-03-02,14:30,Jo Smith,contractor,7,awaiting parts,,129..172,Awaiting parts.,,,,,
      R1,2,entry,2,2026-03-09,14:05,j.smith2,tenant,3,no access,,88..128,No access.,,,,,
      R1,2,entry,3,2026-03-12,08:15,Ann Lee-Brown,tenant,19,,,1..42,Chased.,,,,,
      R1,2,copy,3,,,,,,,1,43..87,Jo Smith (02/03/2026 14:30): Awaiting parts.,,,,,
      R1,2,still open,,2026-03-31,,,,,,,,,,30,22,1,7
      R2,3,opened,,2026-03-01,,,office,2,,,,,,,,,
      R2,3,entry,1,2026-03-03,09:00,Jo Smith,office,7,,,1..61,Tap is dripping,,,,,
      R2,3,entry,2,2026-03-10,14:30:05,abrown,tenant,21,awaiting tenant,,62..114,Awaiting tenant,,,,,
      R2,3,still open,,2026-03-31,,,,,,,,,,30,21,9,0
      """
    outcome = run_on(
      rows,
      `--date-order day-first --stamp '{author} ({date} {time}):' --stamp 'Booked in by {author} on {date} at {time}' --stamp '{date}T{time} {author}:'`,
    )
    expect rows_of(outcome).join("\n") == expected
  })
}

test "with a pattern, pastes are copies and another author's note isn't" with scenarios {
  with_tool(() => {
    rows = """
      R1,01/03/2026,,"JS 02/03/2026: Awaiting parts.
      AB 09/03/2026: No access.
      CD 12/03/2026: Told her what JS 02/03/2026: Awaiting parts. Will chase."
      R2,01/03/2026,,"JS 02/03/2026: Awaiting parts.
      AB 09/03/2026: No access.
      CD 12/03/2026: Chased.
      > JS 02/03/2026: Awaiting parts."
      R3,01/03/2026,,"JS 02/03/2026: Awaiting parts.
      AB 09/03/2026: No access.
      CD 12/03/2026: Chased, see
      JS 02/03/2026: Awaiting parts.
      Will ring again."
      R4,01/03/2026,,"JS 02/03/2026: Awaiting parts.
      JS 09/03/2026: No access.
      AB 09/03/2026: Rebooked.
      CD 09/03/2026: No access.
      JS 12/03/2026: Chased."
      """
    expected = """
      R1,2,2026-03-01,,tenant,30,22,1,7,
      R2,3,2026-03-01,,tenant,30,22,1,7,
      R3,4,2026-03-01,,tenant,30,22,1,7,
      R4,5,2026-03-01,,tenant,30,22,1,7,
      """
    outcome = run_on(rows, `--date-order day-first --stamp '{author} {date}:' --summary`)
    expect rows_of(outcome).join("\n") == expected
  })
}

test "with a pattern, only matches start entries, and doubts are pointed out" with scenarios {
  with_tool(() => {
    rows = """
      R1,01/03/2026,,"02/03/2026 09:00 JS: Awaiting parts. Message passed on
      09/03/2026 10:00 AM: No access"
      R2,01/03/2026,,"02/03/2026 09:00 JS: Awaiting parts.
      05/03/2026 11:00 JS: The last certificate expired
      12/02/2026 EICR - awaiting approval"
      R3,01/03/2026,,"02/03/2026 09:00 JS: Plumber booked for
      14/03/2026 in the morning."
      R4,01/03/2026,,02/03/2026 09:00 JS: Awaiting parts. 09/03/2026 10:00 AB: No access.
      R5,01/03/2026,,"02/03/2026 09:00 JS: Awaiting parts.
      09/03/2026 AB: No access."
      R6,01/03/2026,,"02/03/2026 09:00 JS: Awaiting parts. Tenant says:
        09/03/2026   10:00 A.B.: No access."
      """
    expected = """
      R1,2,2026-03-01,,tenant,30,22,1,7,may be part of the sentence above
      R2,3,2026-03-01,,office,30,0,27,3,a date in this text may be a stamp
      R3,4,2026-03-01,,contractor,30,0,1,29,
      R4,5,2026-03-01,,tenant,30,29,1,0,a date in this text may be a stamp
      R5,6,2026-03-01,,tenant,30,29,1,0,a date in this text may be a stamp
      R6,7,2026-03-01,,tenant,30,22,1,7,
      """
    outcome = run_on(rows, `--date-order day-first --stamp '{date} {time} {initials}:' --summary`)
    expect rows_of(outcome).join("\n") == expected
  })
}

test "a date alone is a stamp before a capital, unless a sentence leads into it" with scenarios {
  with_tool(() => {
    rows = """
      R1,01/03/2026,,"02/03/2026 Plumber booked
      09/03/2026 09:00 - No Access
      12/03/2026 Rebooked. She said
      14/03/2026 would suit
      15/03/2026 Job complete"
      R2,01/03/2026,,"02/03/2026 Plumber booked for
      09/03/2026 Monday"
      """
    expected = """
      R1,2,opened,,2026-03-01,,,office,1,,,,,,,,,
      R1,2,entry,1,2026-03-02,,,contractor,7,booked,,1..26,Plumber booked,,,,,
      R1,2,entry,2,2026-03-09,09:00,,tenant,3,no access,,27..55,No Access,,,,,
      R1,2,entry,3,2026-03-12,,,contractor,3,rebooked,,56..107,Rebooked. She said 14/03/2026 would suit,,,,,
      R1,2,entry,4,2026-03-15,,,office,0,job complete,,108..130,Job complete,,,,,
      R1,2,closed,,2026-03-15,,,,,,,,,,14,3,1,10
      R2,3,opened,,2026-03-01,,,office,1,,,,,,,,,
      R2,3,entry,1,2026-03-02,,,contractor,29,booked,,1..47,Plumber booked for 09/03/2026 Monday,a date in this text may be a stamp,,,,
      R2,3,still open,,2026-03-31,,,,,,,,,,30,0,1,29
      """
    outcome = run_on(rows, `--date-order day-first --stamp '{date}' --stamp '{date} {time} -'`)
    expect rows_of(outcome).join("\n") == expected
  })
}

test "a short date takes its year from the job's opening" with scenarios {
  with_tool(() => {
    rows = """
      R1,20/12/2025,,"JS 20/12: Awaiting parts
      AB 5 Jan: No access
      JS 02/02: Job complete"
      R2,01/03/2025,,"JS 10/03: Awaiting parts
      AB 01/06: No access"
      R3,01/03/2026,,JS 30/01: Awaiting parts
      R4,01/03/2026,,JS 29/01: Awaiting parts
      R5,,,JS 02/03: Awaiting parts
      """
    expected = """
      R1,2,2025-12-20,2026-02-02,,44,28,0,16,
      R2,3,2025-03-01,,tenant,395,303,9,83,its year is a guess
      R3,4,2026-03-01,,contractor,30,0,0,30,dated before the job opened
      R4,5,2026-03-01,,office,30,0,30,0,dated after the last day counted
      "R5","6","","","","","","","","it has no opening date, and no stamped entry; no stamp covers this text; a date in this text may be a stamp"
      """
    outcome = run_on(rows, `--date-order day-first --stamp '{initials} {shortdate}:' --summary`)
    message =
      `repair-notes: row 6: job R5 wasn't counted: it has no opening date, and no stamped entry`
    expect rows_of(outcome, exit_code: 1, message: message).join("\n") == expected
  })
}

test "short dates show the date order, and an unused pattern gets a warning" with scenarios {
  with_tool(() => {
    rows = """
      R1,2026-03-01,,"JS 03/02: Awaiting parts
      AB 03/14: No access"
      """
    expected = """
      R1,2,2026-03-01,,tenant,30,17,1,12,
      """
    outcome = run_on(
      rows,
      `--stamp '{initials} {shortdate}:' --stamp 'Logged {date} by {initials}' --summary`,
    )
    message = `repair-notes: --stamp "Logged {date} by {initials}" matches no line in export.csv`
    expect rows_of(outcome, message: message).join("\n") == expected
  })
}

test "a pattern with a mistake is named with its fault, and no table is written" with scenarios {
  (pattern, fault) = each(
    (`{time} {author}:`, `it has no date, and needs a {date} or a {shortdate}`),
    (`{date} {shortdate}`, "it has more than one date"),
    (`{date} {time} {time}`, "it has more than one time"),
    (`{date} {author} {initials}`, "it has more than one author or initials field"),
    (
      `{date} {surname}:`,
      `{surname} is an unknown field; the fields are date, shortdate, time, initials, author`,
    ),
    (`-- {date`, "it has an unpaired brace"),
  )
  with_tool(() => {
    options = "--stamp '\{date} \{initials}:' --stamp '{pattern}'{each("", " -o events.csv")}"
    expect run_command("{usual} {options}") == refusal("--stamp \"{pattern}\": {fault}")
    expect read_file("events.csv") is none
  })
}

test "a pattern that matches a line gets no warning, even if another wins" with scenarios {
  with_tool(() => {
    options = `--stamp '{date} {initials}:' --stamp '{date}'`
    expect run_on("R1,2026-03-01,,2026-03-02 JS: rang", options).stderr.is_empty()
  })
}

test "each --line-break is a line break, and so is a real one" with scenarios {
  with_tool(() => {
    rows = """
      R1,01/03/2026,,"02/03/2026 JS: Awaiting parts.<br>09/03/2026 AB: No access.<br/>16/03/2026 JS: Booked.
      20/03/2026 AB: Job complete."
      R2,01/03/2026,,12/03/2026 AB: No access.<br>03/03/2026 JS: Valve ordered. Awaiting<br>parts.<br>03/03/2026 JS: Valve ordered. Awaiting<br>parts.
      """
    options = "--date-order day-first --summary --line-break '<br>' --line-break '<br/>'"
    expect rows_of(run_on(rows, options))
      == ["R1,2,2026-03-01,2026-03-20,,19,7,1,11,", "R2,3,2026-03-01,,tenant,30,19,2,9,"]
  })
}

test "a --line-break is a space in a note, and is left alone in other columns" with scenarios {
  with_tool(() => {
    rows = "R¶1,01/03/2026,,02/03/2026 JS: Valve ordered.¶Awaiting parts.¶09/03/2026 AB: No access."
    expect rows_of(run_on(rows, "--date-order day-first --line-break ¶")) == [
      "R¶1,2,opened,,2026-03-01,,,office,1,,,,,,,,,",
      "R¶1,2,entry,1,2026-03-02,,JS,contractor,7,awaiting parts,,1..46,Valve ordered. Awaiting parts.,,,,,",
      "R¶1,2,entry,2,2026-03-09,,AB,tenant,22,no access,,47..71,No access.,,,,,",
      "R¶1,2,still open,,2026-03-31,,,,,,,,,,30,22,1,7",
    ]
  })
}

test "characters are counted in the cell as it was exported" with scenarios {
  with_tool(() => {
    cell = "--2026-03-02 JS: a--£--\r\n2026-03-09 AB: b\r\n2026-03-02 JS: a £--"
    table = rows_of(run_on("R1,2026-03-01,,\"{cell}\"", "--line-break --"))
    expect table.map(row => "{row.split(',').list()[11]}") == ["", "1..25", "26..43", "44..63", ""]
  })
}

test "--line-break works with --stamp" with scenarios {
  with_tool(() => {
    rows = `R1,01/03/2026,,02/03/2026 14:30 Jo Smith\nAwaiting parts\n\n10/03/2026 09:00 Ann Lee\nNo access`
    options = `--date-order day-first --summary --stamp '{date} {time} {author}' --line-break '\n'`
    expect rows_of(run_on(rows, options)) == ["R1,2,2026-03-01,,tenant,30,21,1,8,"]
  })
}

test "the longest --line-break wins, and makes one break with a real one" with scenarios {
  with_tool(() => {
    rows = """
      R1,01/03/2026,,"02/03/2026 JS: No access, message passed on\\r\\n09/03/2026 AB: Booked."
      R2,01/03/2026,,"02/03/2026 JS: No access, message passed on\\r
      09/03/2026 AB: Booked."
      R3,01/03/2026,,"02/03/2026 JS: No access, message passed on\\n\\n09/03/2026 AB: Booked."
      """
    options = `--line-break '\r' --line-break '\n' --line-break '\r\n'`
    expect rows_of(run_on(rows, "--date-order day-first --summary {options}")) == [
      "R1,2,2026-03-01,,contractor,30,7,1,22,may be part of the sentence above",
      "R2,3,2026-03-01,,contractor,30,7,1,22,may be part of the sentence above",
      "R3,4,2026-03-01,,contractor,30,7,1,22,",
    ]
  })
}

test "a stamp after a --line-break shows the date order" with scenarios {
  with_tool(() => {
    rows = "R1,2026-03-01,,03/04/2026 JS: Awaiting parts.<br>03/16/2026 AB: No access."
    expect rows_of(run_on(rows, "--summary --line-break '<br>'"))
      == ["R1,2,2026-03-01,,tenant,30,15,3,12,"]
  })
}

test "a --line-break that's in no notes cell gets a warning" with scenarios {
  with_tool(() => {
    rows = """
      R1,01/03/2026,,"02/03/2026 JS: Valve ordered.<br>Awaiting parts.
      09/03/2026 AB: No access."
      """
    unused = each("<BR>", "R1", `\n`)
    options = "--date-order day-first --summary --line-break '<br>' --line-break '{unused}'"
    message = "repair-notes: export.csv: --line-break \"{unused}\" is in no notes cell"
    expect rows_of(run_on(rows, options), message: message)
      == ["R1,2,2026-03-01,,tenant,30,22,1,7,"]
  })
}

test "an empty --line-break is refused, and no table is written" with scenarios {
  with_tool(() => {
    expect run_command("{usual} --line-break ''{each("", " -o events.csv")}")
      == refusal("--line-break can't be empty")
    expect read_file("events.csv") is none
  })
}

test "an unsigned note is an entry beneath a whole copy, even one that ends in on" with scenarios {
  with_tool(() => {
    rows = """
      R1,01/03/2026,,"09/03/2026 - Chased.
      02/03/2026 - Awaiting parts, message passed on
      05/03/2026 - No access.
      02/03/2026 - Awaiting parts, message passed on"
      R2,01/03/2026,,"02/03/2026 - Awaiting parts, due on
      05/03/2026 - Acme say."
      """
    expect rows_of(run_on(rows, `--date-order day-first --summary --stamp '{date} -'`)) == [
      "R1,2,2026-03-01,,tenant,30,26,1,3,may be part of the sentence above",
      "R2,3,2026-03-01,,contractor,30,0,1,29,a date in this text may be a stamp",
    ]
  })
}

// The outcome of a job with each cell.
fn outcomes_of(cells: [Text], options: Str = "") -> List<Text> {
  rows = cells.map(cell => "R,01/03/2026,,\"{cell.replace("\"", "\"\"")}\"").join("\n")
  table = printed(run_on(rows, "--date-order day-first --summary {options}"))
  csv.decode<summary.Row>(table, ',').map(row => outcome_in(row))
}

// The outcomes of jobs that have one note on the 2nd, and each of some others on the 9th.
fn outcomes_after(first: Str, notes: [Str]) -> List<Text> {
  outcomes_of(notes.map(note => "02/03/2026 JS: {first}\n09/03/2026 AB: {note}"))
}

test "a question doesn't close a job, or change who it waits on" with scenarios {
  with_tool(() => {
    questions = ["Is the job complete?", "Job complete? Asked Acme.", "Is the job complete yet?"]
    expect outcomes_after("Booked.", questions) == List.filled(3, "contractor 0/1/29")
    others = [
      "No access. Has it been rebooked?",
      "Job complete. Invoice?",
      "No access can we try Friday?",
    ]
    expect outcomes_after("Booked.", others)
      == ["tenant 22/1/7", "closed 2026-03-09 0/1/7", "tenant 22/1/7"]
    expect outcomes_after("No access.", ["Asked Acme, any news?"]) == ["contractor 7/1/22"]
  })
}

test "a phrase isn't lost after punctuation" with scenarios {
  with_tool(() => {
    contractors = [
      "Fixed? Not yet – awaiting parts.",
      "Not yet (awaiting parts)",
      "Not yet: awaiting parts",
      "Plumber hasn't been – rebooked",
      "Plumber hasn't been\nRebooked",
    ]
    expect outcomes_after("No access.", contractors) == List.filled(5, "contractor 7/1/22")
    tenants = [
      "Knocked once… no access",
      "Knocked once / no access",
      "Asked for key, told no… awaiting tenant",
    ]
    expect outcomes_after("Booked.", tenants) == List.filled(3, "tenant 22/1/7")
    hedged = ["Not yet\nbooked", "PLUMBER TO BE\nBOOKED", "Not \"booked\""]
    expect outcomes_after("No access.", hedged) == List.filled(3, "tenant 29/1/0")
  })
}

test "a visit that's still to be re-booked isn't booked" with scenarios {
  with_tool(() => {
    notes = ["Needs to be re-booked.", "Not re-booked yet", "Hasn't been re-booked"]
    expect outcomes_after("No access.", notes) == List.filled(3, "tenant 29/1/0")
    expect outcomes_after("No access.", ["Re-booked for Friday"]) == ["contractor 7/1/22"]
  })
}

test "the full stop of Tues. or a.m. doesn't let a wrapped date start an entry" with scenarios {
  with_tool(() => {
    cells: List<Text> = [
      "02/03/2026 JS: Offered a visit on Tues.\n17/03/2026 - awaiting tenant.",
      "02/03/2026 JS: Offered a visit at 9 a.m.\n17/03/2026 - awaiting tenant.",
    ]
    expect outcomes_of(cells) == List.filled(2, "tenant 29/1/0 a date in this text may be a stamp")
    notes: List<Text> = [
      "02/03/2026 JS: Booked for Tues.\n09/03/2026 AB: No access.",
      "02/03/2026 - Booked for Tues.\n09/03/2026 - No access.",
    ]
    expect outcomes_of(notes) == List.filled(2, "tenant 22/1/7")
  })
}

test "a note may begin with a paste" with scenarios {
  with_tool(() => {
    cells = ["Now rebooked.", "Chased."].map(words => """
      02/03/2026 09:00 Awaiting parts.
      05/03/2026 10:00 No access.
      20/03/2026 11:00 02/03/2026 09:00 Awaiting parts. {words}
      """)
    expect outcomes_of(cells, each("", `--stamp '{date} {time}'`))
      == ["contractor 15/1/14", "tenant 26/1/3"]
  })
}

test "a note that holds a paste doesn't count again when it's pasted into a sentence"
    with scenarios {
  with_tool(() => {
    cell = """
      02/03/2026 JS: Boiler dead.
      04/03/2026 AB: Rang Acme.
      02/03/2026 JS: Boiler dead.
      Awaiting parts.
      09/03/2026 CD: No access.
      12/03/2026 JS: Chased. Please see 04/03/2026 AB: Rang Acme.
      02/03/2026 JS: Boiler dead.
      Awaiting parts.
      """
    options = each("", `--stamp '{date} {initials}:'`)
    expect outcomes_of([cell, "{cell}\nNow awaiting approval."], options)
      == ["tenant 22/3/5", "office 3/22/5"]
  })
}

test "an export may have semicolons, its own column names and the month first" with scenarios {
  with_tool(() => {
    write_file(
      "export.csv",
      """
        Ref;Raised;Done;Comments
        A1;03/01/2026;03/20/2026;"03/04/2026 JS: Awaiting parts.
        03/14/2026 AB: No access."
        """,
    )
    columns = "--job-column Ref --notes-column Comments --opened-column Raised --closed-column Done"
    expect rows_of(run_command("{usual} --summary {columns}"))
      == ["A1,2,2026-03-01,2026-03-20,,19,6,3,10,"]
  })
}

test "unstamped text and a short copy have rows of their own, with checks" with scenarios {
  with_tool(() => {
    rows = """
      R1,01/03/2026,,"Tap drips.
      02/03/2026 JS: Awaiting parts from Acme.
      09/03/2026 AB: No access.
      12/03/2026 CD: @Jo please chase.
      02/03/2026 JS: Awaiting parts"
      """
    expect rows_of(run_with_example_phrases(rows, "--date-order day-first")) == [
      "R1,2,opened,,2026-03-01,,,office,1,,,,,,,,,",
      "R1,2,entry,0,,,,,,,,1..11,Tap drips.,no stamp covers this text,,,,",
      "R1,2,entry,1,2026-03-02,,JS,contractor,7,awaiting parts,,12..52,Awaiting parts from Acme.,,,,,",
      "R1,2,entry,2,2026-03-09,,AB,tenant,3,no access,,53..78,No access.,,,,,",
      `"R1","2","entry","3","2026-03-12","","CD","tenant","19","","","79..111","'@Jo please chase.","","","","",""`,
      "R1,2,copy,3,,,,,,,1,112..140,02/03/2026 JS: Awaiting parts,shorter than its original,,,,",
      "R1,2,still open,,2026-03-31,,,,,,,,,,30,22,1,7",
    ]
  })
}

test "the summary points out quotations, guessed orders and edited copies" with scenarios {
  with_tool(() => {
    rows = """
      R1,01/03/2026,,"02/03/2026 JS: Booked.
      > Job complete at another flat"
      R2,01/03/2026,,"02/03/2026 JS: Booked.
      02/03/2026 AB: No access."
      R3,01/03/2026,,"02/03/2026 09:00 JS: Awaiting parts.
      09/03/2026 10:00 AB: No access.
      02/03/2026 09:00 JS: Awaiting quote."
      R4,01/03/2026,,"02/03/2026 JS: Awaiting parts.
      09/03/2026 AB: No access.
      12/03/2026 CD: Chased.
      On 02/03/2026, JS wrote:
      Awaiting parts."
      """
    expect rows_of(run_with_example_phrases(rows, "--date-order day-first --summary")) == [
      "R1,2,2026-03-01,,contractor,30,0,1,29,not matched to an entry",
      "R2,3,2026-03-01,,tenant,30,29,1,0,its order within the day is a guess",
      "R3,4,2026-03-01,,tenant,30,22,1,7,may be an edited copy",
      "R4,5,2026-03-01,,tenant,30,22,1,7,",
    ]
  })
}

test "a job's dates come from its columns, or else from its notes" with scenarios {
  with_tool(() => {
    rows = """
      R1,,,"03/03/2026 JS: Awaiting parts.
      10/03/2026 AB: Job complete."
      R2,01/03/2026,,"03/03/2026 JS: Awaiting parts.
      10/03/2026 AB: Job complete.
      12/03/2026 JS: Leaking again. No access."
      R3,01/03/2026,15/03/2026,"03/03/2026 JS: Awaiting parts.
      10/03/2026 AB: Job complete."
      R4,01/03/2026,05/04/2026,03/03/2026 JS: Awaiting parts.
      """
    expect rows_of(run_with_example_phrases(rows, "--date-order day-first --summary")) == [
      "R1,2,2026-03-03,2026-03-10,,7,0,0,7,",
      "R2,3,2026-03-01,,tenant,30,19,4,7,",
      "R3,4,2026-03-01,2026-03-15,,14,0,7,7,",
      `"R4","5","2026-03-01","2026-04-05","","35","0","2","33","it closed after the --as-of date"`,
    ]
  })
}

test "a job that ends before it opens isn't counted, and says why" with scenarios {
  with_tool(() => {
    rows = """
      R1,10/03/2026,05/03/2026,02/03/2026 JS: Booked.
      R2,01/04/2026,,
      R3,01/03/2026,,
      """
    outcome = run_with_example_phrases(rows, "--date-order day-first")
    expect outcome.stdout.lines()[1..] == [
      "R1,2,entry,1,2026-03-02,,JS,,,booked,,1..22,Booked.,,,,,",
      "R1,2,not counted,,,,,,,,,,,it closed before it opened,,,,",
      `"R2","3","not counted","","","","","","","","","","","it opened after the --as-of date","","","",""`,
      "R3,4,opened,,2026-03-01,,,office,30,,,,,,,,,",
      "R3,4,still open,,2026-03-31,,,,,,,,,,30,0,30,0",
    ]
    expect outcome.exit_code == 1
    expect outcome.stderr.lines() == [
      "repair-notes: row 2: job R1 wasn't counted: it closed before it opened",
      "repair-notes: row 3: job R2 wasn't counted: it opened after the --as-of date",
    ]
  })
}

test "a refused run writes no table, however sound its jobs are" with scenarios {
  with_tool(() => {
    rows = "R1,01/03/2026,,02/03/2026 JS: Booked."
    expect run_with_example_phrases(rows, "")
      == refusal("export.csv: its dates could be day-first or month-first, so give --date-order")
    expect run_with_example_phrases(rows, "--date-order day-first -o export.csv")
      == refusal("--out is one of the inputs")
    write_file("phrases.csv", "phrase,waiting_on\nbooked,contractor\nBooked,tenant\n")
    expect run_with_example_phrases(rows, "--date-order day-first")
      == refusal("phrases.csv: row 3: \"booked\" already means contractor")
  })
}

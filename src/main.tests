// These tests run the real main on a simulated machine.
import server/scenarios {
  CommandResult, check_all_or_nothing, check_concurrent, read_file, run_command, write_file,
}

const export: [u8] = embed "../examples/export.csv"
const phrase_table: [u8] = embed "../examples/phrases.csv"
const events: [u8] = embed "../examples/events.csv"
const usual = "export.csv phrases.csv --as-of 2026-03-31"

fn with_tool(scene: fn()) {
  scenarios.run(
    main,
    autostart: false,
    files: [("export.csv", export), ("phrases.csv", phrase_table)],
    scene,
  )
}

fn refusal(message: Str) -> CommandResult {
  CommandResult { exit_code: 2, stderr: "repair-notes: {message}\n" }
}

test "the example is printed, or saved for a spreadsheet" with scenarios {
  with_tool(() => {
    expect run_command(usual) == CommandResult { stdout: events.utf8_lossy() }
    expect run_command("{usual} -o events.csv") == CommandResult {}
    expect read_file("events.csv") == "\u{feff}{events.utf8_lossy()}"
  })
}

test "an open job is counted up to today" with scenarios {
  with_tool(() => {
    write_file("export.csv", "job,opened,closed,notes\nR1,1969-12-01,,\n")
    expect run_command("export.csv phrases.csv").stdout
      .contains("still open,,{time.date(Clock.now())},")
  })
}

test "an input is never overwritten" with scenarios {
  input = each("export.csv", "./phrases.csv")
  with_tool(() => {
    expect run_command("{usual} -o {input}") == refusal("--out is one of the inputs")
    expect read_file("export.csv") == export.utf8_lossy()
    expect read_file("phrases.csv") == phrase_table.utf8_lossy()
  })
}

test "an input that can't be used is named" with scenarios {
  with_tool(() => {
    expect run_command("lost.csv phrases.csv") == refusal("lost.csv: no such file or folder")
    expect run_command("{usual} --job-column Ref") == refusal(
      "export.csv: no column is called \"Ref\"; the columns are Job, Address, Opened, Closed, Notes"
    )
  })
}

test "a job with bad dates is unpacked and reported, and the rest are counted" with scenarios {
  with_tool(() => {
    write_file(
      "export.csv",
      "job,opened,closed,notes\nR1,soon,,2026-03-02 JS: rang\nR2,2026-03-01,,\n",
    )
    outcome = run_command(usual)
    expect outcome.exit_code == 1
    expect outcome.stderr
      == "repair-notes: row 2: job R1 wasn't counted: its opening date can't be read\n"
    expect csv.rows(outcome.stdout, ',').map(row => row[2])
      == ["kind", "entry", "not counted", "opened", "still open"]
  })
}

test "a note can't run as a formula" with scenarios {
  with_tool(() => {
    write_file("export.csv", "job,opened,closed,notes\nR1,,,2026-03-02 JS: @SUM(A1)\n")
    expect run_command(usual).stdout.contains("'@SUM(A1)")
  })
}

test "a full disk is reported" with scenarios {
  with_tool(() => {
    scenarios.set_disk_fault(:full)
    expect run_command("{usual} -o events.csv").exit_code == 3
  })
}

test "whatever fails, a saved table is the old one or the new one" with scenarios {
  with_tool(() => {
    write_file("events.csv", "old")
    check_all_or_nothing("{usual} -o events.csv")
  })
}

test "two runs that save to one file act as if one ran after the other" with scenarios {
  with_tool(
    () => check_concurrent(
      "{usual} -o events.csv",
      "export.csv phrases.csv --as-of 2026-04-30 -o events.csv",
    )
  )
}

test "the order of day and month is never guessed" with scenarios {
  with_tool(() => {
    write_file("export.csv", "job,opened,closed,notes\nR1,03/02/2026,,\n")
    expect run_command(usual)
      == refusal("export.csv: its dates could be day-first or month-first, so give --date-order")
    expect run_command("{usual} --date-order day-first").stdout.contains("2026-02-03")
    expect run_command("{usual} --date-order month-first").stdout.contains("2026-03-02")
  })
}

test "the summary has a row for each job" with scenarios {
  with_tool(() => {
    expect run_command("{usual} --summary").stdout.lines() == [
      "job,export_row,opened,closed,waiting_on,days_open,tenant_days,office_days,contractor_days,check",
      "R-101,2,2026-03-02,2026-03-20,,18,7,2,9,a date in this text may be a stamp",
      "R-102,3,2026-03-10,,contractor,21,0,8,13,",
    ]
  })
}

test "a phrase table that can't be used stops the run" with scenarios {
  with_tool(() => {
    write_file("phrases.csv", "phrase,waiting_on\nbooked,plumber\n")
    expect run_command(usual)
      == refusal("phrases.csv: row 2: \"plumber\" isn't tenant, office, contractor or closed")
  })
}

test "an old Windows export is read with warnings, and a stamp keeps its seconds" with scenarios {
  with_tool(() => {
    note = concat(["\"2026-03-02 09:05:07 JS: quoted\r\n", [0xa3], "40\""])
    write_file("export.csv", concat(["job,closed,notes\r\nR1,,", note, "\r\n"]))
    outcome = run_command(usual)
    expect outcome.stderr.lines() == [
      "repair-notes: export.csv: it isn't UTF-8, so it was read as Windows-1252",
      "repair-notes: export.csv: no column is called \"opened\", so that date comes from the notes; see --opened-column",
    ]
    expect outcome.stdout.lines()[2]
      == "R1,2,entry,1,2026-03-02,09:05:07,JS,office,29,,,1..35,quoted £40,,,,,"
  })
}

test "a signed note beneath a word such as on is an entry, with a check" with scenarios {
  with_tool(() => {
    cell = "02/03/2026 09:00 JS: Awaiting parts. Message passed on\n09/03/2026 10:00 AB: No access"
    write_file("export.csv", "job,opened,closed,notes\nR1,01/03/2026,,\"{cell}\"\n")
    expect run_command("{usual} --date-order day-first").stdout.lines()[1..] == [
      "R1,2,opened,,2026-03-01,,,office,1,,,,,,,,,",
      "R1,2,entry,1,2026-03-02,09:00,JS,contractor,7,awaiting parts,,1..55,Awaiting parts. Message passed on,,,,,",
      "R1,2,entry,2,2026-03-09,10:00,AB,tenant,22,no access,,56..85,No access,may be part of the sentence above,,,,",
      "R1,2,still open,,2026-03-31,,,,,,,,,,30,22,1,7",
    ]
  })
}

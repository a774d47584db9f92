fn export_refusal(text: Str, columns: Columns = Columns {}) -> Text {
  var warnings = List<Text>()
  _ = read_jobs(text, columns, edit warnings) catch e { return e.message }
  "accepted"
}

fn table_refusal(rows: Str) -> Text {
  _ = read_phrases("Phrase,Waiting on\n{rows}") catch e { return e.message }
  "accepted"
}

test "a notes cell is read exactly as it was written" {
  text = "\u{feff}Notes,,,Job No.,Opened\r\n,,,,\r\n\" a\r\n\"\"b\"\"\n\",,,R1,1/3/26\r\n"
  var warnings = List<Text>()
  expect read_jobs(
    text.replace(",", each(",", ";", "\t")),
    Columns { job: "job no" },
    edit warnings,
  ) == [Job { row: 3, id: "R1", opened: "1/3/26", closed: "", notes: " a\r\n\"b\"\n" }]
  expect warnings
    == ["no column is called \"closed\", so that date comes from the notes; see --closed-column"]
}

test "a row with only markers is blank, and a marker that loses to a longer one isn't unused" {
  text = "job,opened,closed,notes,address\n,,,<br><br>,\n,,,<br>,Flat 2\n"
  var warnings = List<Text>()
  jobs = read_jobs(text, Columns {}, edit warnings, ["<br>", "<br"])
  expect jobs.map(job => (job.row, job.notes)) == [(3, "\n")]
  expect warnings.is_empty()
}

test "an export that can't be trusted is refused" {
  expect export_refusal("") == "it's empty"
  expect export_refusal("ref,notes\n") == "no column is called \"job\"; the columns are ref, notes"
  expect export_refusal("job,notes\n", Columns { opened: "raised" })
    .starts_with("no column is called \"raised\"")
  expect export_refusal("job,notes,Notes\n") == "more than one column is called \"notes\""
  expect export_refusal("job,notes\n1,a,b\n") == "row 2: it has 3 cells, and the header has 2"
  expect export_refusal("job,notes\n1,\"a\n") == "a quote isn't closed, on line 2"
}

test "a phrase table is refused for an unknown party, a phrase with no words or a contradiction" {
  expect table_refusal("no access, Tenant \n") == "accepted"
  expect table_refusal("quote,landlord\n")
    == "row 2: \"landlord\" isn't tenant, office, contractor or closed"
  expect table_refusal("?,office\n") == "row 2: the phrase has no words"
  expect table_refusal("quote,office\nQuote,tenant\n") == "row 3: \"quote\" already means office"
}

test "a file that isn't UTF-8 is read as Windows-1252" {
  var warnings = List<Text>()
  expect decode("£5’", edit warnings) == "£5’" and warnings.is_empty()
  expect decode([0xa3, '5', 0x92, 0x80, 0x9f], edit warnings) == "£5’€Ÿ" and warnings.size == 1
  expect decode([0xff, 0xfe, 'j', 0], edit warnings) fails Unusable { .. }
}

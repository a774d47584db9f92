import ./samples { Scrap }

test "the table accounts for every character and every day" (scraps: List<Scrap>, noise: Text) {
  job = samples.job([scraps.map(scrap => scrap.text).join("") + noise])
  story = history.of(job, samples.settings())
  table = rows(job, story, doubts.about(job, story, samples.settings()))

  var positions = List<Int>()
  for row in table {
    expect (row.kind is "entry" | "copy") != row.characters.is_empty()
    for range in row.characters.words() {
      ends = range.split_text("..").filter_map(end => end.to_int())
      for position in ends[0]..=ends[1] { positions.push(position) }
    }
  }

  expect positions.sorted() == List.filled_by(job.notes.char_count(), index => index + 1)

  ending = table[table.size - 1]
  if ending.kind == "not counted" {
    expect ending.check == "it closed before it opened"
    return
  }

  expect ending.days_open == ending.date.map(ended => time.days_between(samples.march(1), ended))
  expect ending.days_open == table.filter_map(row => row.days).sum()
  expect ending.tenant_days == days_waiting_on("tenant", table)
  expect ending.office_days == days_waiting_on("office", table)
  expect ending.contractor_days == days_waiting_on("contractor", table)
}

fn days_waiting_on(party: Str, table: [Row]) -> Int {
  table.filter(row => row.waiting_on == party).filter_map(row => row.days).sum()
}

import random
import ./outcomes { days_waiting_on }
import ./samples { Scrap }
import ./staff

fn table_for(
  exported: Job,
  settings: history.Settings,
  line_breaks: [markers.Marker],
) -> List<Row> {
  reading = markers.read(exported.notes, line_breaks)
  job = Job { ..exported, notes: reading.text, shifts: reading.shifts }
  (story, found) = outcomes.examined(job, settings)
  rows(job, story, found)
}

test "the table accounts for every character and every day" (scraps: List<Scrap>, noise: Text) {
  cell = scraps.map(scrap => scrap.text).join("") + noise
  table = table_for(samples.job([cell]), samples.settings(), each([], ["£🔧", " - ", " for"]))

  var positions = List<Int>()
  for row in table {
    expect (row.kind is "entry" | "copy") != row.characters.is_empty()
    for range in row.characters.words() {
      ends = range.split_text("..").filter_map(end => end.to_int())
      for position in ends[0]..=ends[1] { positions.push(position) }
    }
  }

  expect positions.sorted() == List.filled_by(cell.char_count(), index => index + 1)

  ending = table[table.size - 1]
  if ending.kind == "not counted" {
    expect ending.check == "it closed before it opened"
    return
  }

  expect ending.days_open == ending.date.map(ended => time.days_between(samples.march(1), ended))
  expect ending.days_open == table.filter_map(row => row.days).sum()
  expect ending.tenant_days == days_waiting_on("tenant", table)
  expect ending.office_days == days_waiting_on("office", table)
  expect ending.contractor_days == days_waiting_on("contractor", table)
}

// Writes some of a cell's breaks as a marker, or as a marker and the break. A real break straight
// after a marker would be part of it.
fn with_markers(cell: Str, real: Str, seed: u64) -> Text {
  var rng = random.new(seed), text = ""
  for index, line in cell.split_text(real) {
    ways = ["¶", "<br>", "<br>{real}", "{real}"]
    is_after_marker = text.ends_with("¶") or text.ends_with("<br>")
    if index > 0 {
      text.add(ways[rng.below(if is_after_marker { 3 } else { 4 })])
    }

    text.add(line)
  }

  text
}

fn expect_same_with_markers(job: Job, real: Str, settings: history.Settings, seed: u64) {
  marked = Job { ..job, notes: with_markers(job.notes, real, seed) }
  expect table_for(marked, settings, ["¶", "<br>"]).map(row => Row { ..row, characters: "" })
    == table_for(job, settings, []).map(row => Row { ..row, characters: "" })
}

test "what the staff wrote reads the same with markers as with real breaks" (seed: u64) {
  (script, is_patterned) = (staff.even_script(seed), each(false, true))
  settings = samples.stamped(if is_patterned { staff.patterns_for(script) } else { [] })
  job = staff.write(script, is_patterned).0
  expect_same_with_markers(job, script.line_break.text, settings, seed)
}

test "any cell reads the same with markers as with real breaks" (scraps: List<Scrap>, seed: u64) {
  real = each("\n", "\r\n", "\r", "\u{b}")
  cell = scraps.map(scrap => scrap.text).join("").replace("\r", "\n").replace("\n", real)
  settings = samples.stamped(each([], [`{date} {author}:`, `{date}`]))
  expect_same_with_markers(samples.job([cell]), real, settings, seed)
}

import unicode
import ./outcomes { unpacked }
import ./samples { Scrap, first, second, third }
import ./stamps

expect unpacked([]).is_empty()
expect unpacked([" "]) == ["0: "]

test "entries come out oldest first" {
  expect unpacked(["Tap drips", third, first, second])
    == ["0: Tap drips", "1: {first}", "2: {second}", "3: {third}"]
}

test "an entry's text begins with its stamp" (scraps: List<Scrap>) {
  cell = scraps.map(scrap => scrap.text).join("")
  for part in unpack(cell, samples.usual(), samples.settings().phrases) {
    :stamped(stamp, start) = part.kind else continue
    first_span = part.spans[0]
    expect first_span.start == start
      or (first_span.start == 0 and unicode.trim(cell[..start]).is_empty())
    expect first_span.end >= start + stamp.when_size
    line = cell[start..].split_in(lines.breaks).first() else ""
    expect stamps.read(line.trim_end(), :day_first) == stamp
  }
}

test "where nothing shows the order of a day's notes, it's always guessed the same way" {
  (upper, lower) = ("15/03/2026 AB: rang", "15/03/2026 CD: wrote")
  expect unpacked([upper, lower]) == ["1: {upper}", "2: {lower}"]
  expect unpacked([upper, first, lower]) == ["1: {first}", "2: {lower}", "3: {upper}"]
}

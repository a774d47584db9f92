import ./blocks
import ./outcomes { block_texts, may_be_mention, may_be_stamp, outcome, owners_outcome }
import ./samples { job }

table Opening | text: Str {
  small       | "rang tenant"
  capital     | "Rang tenant"
  colon       | "Update: rang tenant"
  dash        | "Chased - no reply"
}

type Openings = List<Opening> where it.size <= 20

// With as many headings as plain notes, the headings might be names, and the rest wrapped lines.
test "unsigned notes are cut apart, wherever a few with headings are" (openings: Openings) {
  headings = openings.count(opening => opening is :colon | :dash)
  all = openings + List.filled(max(2 * headings + 1 - openings.size, 0), Opening.small)
  stamp = each("12/03/2026 - ", "12/03/2026 09:30 - ", "12 Mar 2026: ")
  lines = List.filled_by(all.size, index => "{stamp}{all[index].text} {index}")
  pastes = List.filled(3, lines[0])
  for cell in [lines, lines.reversed(), lines + pastes] {
    expect block_texts(cell.join("\n")) == cell.map(line => line[..])
  }
}

test "a name after a dash still holds on to the dates in its note" {
  cell = each(
    "12/03/2026 - Jo - it should be here\n14/03/2026 - will chase",
    "12/03/2026 - Jo - offered:\n14/03/2026 - morning\n15/03/2026 - noon\n16/03/2026 - morning",
    "12/03/2026 - JS - she can do\n14/03/2026 - morning\n15/03/2026 - noon",
    "12/03/2026 - Jo Smith - she can do\n14/03/2026 - morning\n15/03/2026 - noon",
    "12/03/2026 Jo: she can do\n14/03/2026 - morning\n15/03/2026 - noon",
  )
  expect block_texts(cell) == [cell]
}

type Day = Int where 10 <= it <= 13

table Words | text: Str   | is_small: Bool {
  small     | "but away"  | true
  accented  | "élan rang" | true
  capital   | "Rang her"  | false
  number    | "2 taps"    | false
}

data Dated { day: Day, words: Words, has_time: Bool }
type DatedLines = List<Dated> where it.size <= 6

test "a date stays in a note with a name or a heading, if it's later and its words are small" (
  above: Day?,
  written: Day,
  drawn: DatedLines,
) {
  name = each("Jo - ", "Update: ")
  headed =
    [above, written].filter_map(day => day).map(day => "{day}/03/2026 09:00 - {name}she can do")

  // The headings count as such only where more lines have none.
  lines = drawn + List.filled(3, Dated { day: 13, words: :small, has_time: false })
  dated = List.filled_by(lines.size, index => {
    clock = if lines[index].has_time { " 10:00" } else { "" }
    "{lines[index].day}/03/2026{clock} - {lines[index].words.text} {index} times"
  })

  kept = lines.find_where(line => line.day <= written or not line.words.is_small) else lines.size
  note = (headed.last_items(1) + dated[..kept]).join("\n")
  cell = (headed + dated).join("\n")
  expect block_texts(cell).join("|")
    == (headed[..headed.size - 1] + [note] + dated[kept..]).join("|")
  expect blocks.split(cell, samples.usual())
      .filter(block => block.may_be_mention)
      .map(block => block.start)
    == dated[kept..].first_items(1).filter_map(line => cell.find_bytes(line))
}

test "a note that begins with a heading doesn't swallow the unsigned ones beneath it" {
  cell = ["06/03/2026 - Update: chased", "05/03/2026 - no access", "02/03/2026 - awaiting parts"]
  expect outcome(job(cell)) == "tenant 26/1/3 {may_be_mention}"
}

const offer = [
  "02/03/2026 - Jo - Acme offered Friday or else",
  "14/03/2026 - but she is on holiday and gets home",
  "20/03/2026 - so awaiting tenant.",
]

test "dates in a sentence don't start entries because a name could be a heading" {
  expect owners_outcome(offer) == "tenant 29/1/0 {may_be_stamp}"
}

test "an earlier date or a capital interrupts a note with a heading, and is pointed out" {
  expect owners_outcome([
    "09/03/2026 - Update: chased",
    "04/03/2026 - no access",
    "02/03/2026 - awaiting parts",
  ]) == "tenant 27/1/2 {may_be_mention}"
  (leak, access) = ("02/03/2026 - Leak - kitchen sink", "09/03/2026 - no access")
  expect owners_outcome([leak, "04/03/2026 - Awaiting parts", access])
    == "tenant 22/3/5 {may_be_mention}"
  expect owners_outcome(["{leak}.", "04/03/2026 - awaiting parts", access]) == "tenant 22/3/5"
}

test "a paste of a note that holds on to its dates adds no entry" {
  (note, lead) = (offer.join("\n"), each("\n", " ", ", see\n", "\n> "))
  paste = lead + if lead == "\n> " { note.replace("\n", lead) } else { note }
  (older, newer) = each(("", ""), ("Jo - ", "Jo - "), ("Jo - ", ""))
  (quote, chased) = ("10/03/2026 - {older}Quote received.", "25/03/2026 - {newer}Chased")
  rang = ["26/03/2026 - Rang.", "27/03/2026 - Rang."]
  expected = "office 8/22/0 {may_be_stamp}"
  expect owners_outcome([note, quote, chased + paste, rang[0], rang[1]]) == expected
  if newer.is_empty() { return }
  expect owners_outcome([chased + paste, quote, note, "01/03/2026 - Rang.", "01/03/2026 - Wrote."])
    == expected
}

test "a paste with a heading doesn't swallow a note that's later than it" {
  leak = "02/03/2026 - Leak - awaiting parts"
  lines = ["05/03/2026 - no access", "04/03/2026 - rang", "03/03/2026 - rang", leak]
  for top in ["09/03/2026 - Update: chased", "09/03/2026 - Update: chased\n{leak}"] {
    expect owners_outcome([top] + lines) == "tenant 26/1/3 {may_be_mention}"
  }
}

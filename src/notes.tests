import unicode
import ./outcomes { entries_of }
import ./samples { Scrap }
import ./stamps

fn described(cell: Str, part: Part) -> Text {
  label = match part.kind {
    :stamped(_, _) | :undated => "{part.entry}"
    :pasted(some(original)) => "{part.entry} copies {original}"
    :pasted(none) => "{part.entry} quotes"
  }

  "{label}: {part.spans.map(span => cell[span.start..span.end].trim()).join(" + ")}"
}

fn unpacked(lines: [Str]) -> List<Text> {
  cell = lines.join("\n")
  unpack(cell, samples.usual(), samples.settings().phrases).map(part => described(cell, part))
}

const first = "10/03/2026 JS: awaiting parts"
const second = "15/03/2026 AB: chased"
const third = "20/03/2026 CD: chased again"

expect unpacked([]).is_empty()
expect unpacked([" "]) == ["0: "]

test "entries come out oldest first" {
  expect unpacked(["Tap drips", third, first, second])
    == ["0: Tap drips", "1: {first}", "2: {second}", "3: {third}"]
}

test "a paste is a copy, even if it's wrapped again or cut short" {
  paste = each(first, "10 Mar 2026 JS - Awaiting\n  parts.", "10/03/2026 JS: awaiting")
  expected = ["1: {first}", "2: {second}", "2 copies 1: {paste}"]
  expect unpacked([first, second, paste]) == expected
  expect unpacked([second, paste, first]) == expected
}

test "the lines beneath a copy belong to whoever pasted it" {
  paste = each(first, "> 10/03/2026 JS: awaiting\n> parts")
  expected = ["1: {first}", "2: {second} + They came", "2 copies 1: {paste}"]
  expect unpacked([first, second, paste, "They came"]) == expected
  expect unpacked([second, paste, "They came", first]) == expected
}

test "lines beneath a copy aren't given to an entry that's older than the copy" {
  expect unpacked([second, first, "> {second}", "They came"])
    == ["0: They came", "0 copies 2: > {second}", "1: {first}", "2: {second}"]
}

test "a note on both sides of the oldest one was written below, and pasted above" {
  expect unpacked([second, first, second, "They came"])
    == ["0 copies 2: {second}", "1: {first}", "2: {second}\nThey came"]
}

test "a quotation is a copy, even with no original" {
  expect unpacked([second, "> {first}"]) == ["1: {second}", "1 quotes: > {first}"]
}

test "a note that only resembles another is an entry" {
  similar = each(
    "11/03/2026 JS: awaiting parts",
    "10/03/2026 AB: awaiting parts",
    "10/03/2026 JS: awaiting parts again",
    "10/03/2026 JS: awaiting tenant",
  )
  expect unpacked([first, similar]) == ["1: {first}", "2: {similar}"]
}

test "a note that's pasted into a sentence is a copy" {
  expect unpacked([first, "{second} re \"{first}\" today"])
    == ["1: {first}", "2: {second} re \" + \" today", "2 copies 1: {first}"]
  expect unpacked([first, "15/03/2026 AB: {first}"])
    == ["1: {first}", "2: 15/03/2026 AB:", "2 copies 1: {first}"]
  expect unpacked(["{second}, see", first, first])
    == ["1: {first}", "2: {second}, see", "2 copies 1: {first}"]
}

test "a sentence that repeats a note's date and words isn't a copy" {
  lines = ["10/03/2026 - awaiting parts", "15/03/2026 - since 10/03/2026 awaiting parts"]
  expect unpacked(lines) == ["1: {lines[0]}", "2: {lines[1]}"]
}

test "when an entry is pasted with the copy in it, its continuation is a copy too" {
  nested = "{second}\n{first}\nThey came"
  expected = [
    "1: {first}",
    "2: {second} + They came",
    "2 copies 1: {first}",
    "3: {third} + Fitted",
    "3 copies 2: {second}",
    "3 copies 1: {first}",
    "3 copies 2: They came",
  ]
  expect unpacked([first, nested, third, nested, "Fitted"]) == expected
  expect unpacked([third, nested, "Fitted", nested, first]) == expected
}

test "a note that's pasted into a sentence takes its frame with it" {
  framed = each("*** 10/03/2026 JS *** rang", "[10/03/2026] rang")
  expect unpacked([framed, "{second} {framed}"])
    == ["1: {framed}", "2: {second}", "2 copies 1: {framed}"]
}

test "where either of two notes could be the original, the cell is taken to have grown one way" {
  expect unpacked([third, first, second, first, "They came"])
    == ["1: {first}\nThey came", "2: {second}", "3: {third}", "3 copies 1: {first}"]
}

test "a paste may leave out what its original had pasted" {
  expect unpacked([first, "{second} {first}", third, second, "They came"]).last_items(2)
    == ["3: {third} + They came", "3 copies 2: {second}"]
}

test "an entry may end in the same words as one that it pastes" {
  nested = "{second}\n{first}\nNo reply"
  paste = each(second, nested, "> {nested.replace("\n", "\n> ")}")
  expect unpacked([first, nested, third, paste, "No reply"]).has("3: {third} + No reply")
}

test "a stamp alone doesn't make a note a copy" {
  later = "15/03/2026 AB:\nThey came"
  expect unpacked([first, "15/03/2026 AB:", first, later]).last() == "3: {later}"
}

test "a paste that's introduced as in an email is a copy" {
  paste = "10/03/2026 JS wrote:\nawaiting parts"
  expect unpacked([first, second, "On {paste}"]).last() == "2 copies 1: {paste}"
}

test "a paste may stop short inside a sentence" {
  original = "10/03/2026 JS: Boiler dead. Awaiting parts from Acme"
  paste = each("10/03/2026 JS: Boiler", "10/03/2026 JS: Boiler dead. Awaiting parts")
  rest = each(". Will chase", " so will chase")
  expect unpacked([original, "{second} {paste}{rest}"])
    == ["1: {original}", "2: {second} + {rest.trim()}", "2 copies 1: {paste}"]
}

test "a paste that stops short doesn't take the start of a new phrase" {
  paste = "10/03/2026 JS: Boiler dead"
  (went_on, new) = each(
    ("Awaiting quote", "Awaiting parts"),
    ("Not yet seen", "Not yet been awaiting parts"),
    ("Not be seen", "Not be awaiting parts"),
    ("Once seen", "Once job done"),
  )
  expect unpacked(["{paste}. {went_on}", "{second} {paste}. {new}"]).last_items(2)
    == ["2: {second} + . {new}", "2 copies 1: {paste}"]
}

test "a mention of a note's date isn't a paste, though the same words follow it" {
  lines = each(
    ["10/03/2026 - tenant rang", "15/03/2026 - visited 10/03/2026 - tenant out"],
    ["02/03/2026 - will ring 10/03/2026 - awaiting parts", "10/03/2026 - awaiting parts still"],
  )
  expect unpacked(lines) == ["1: {lines[0]}", "2: {lines[1]}"]
}

test "the lines beneath a paste that stops short belong to whoever pasted it" {
  original = "{first} from Acme"
  expected = ["1: {original}", "2: {second}", "3: {third} + They came", "3 copies 1: {first}"]
  expect unpacked([original, second, third, first, "They came"]) == expected
  expect unpacked([third, first, "They came", second, original]) == expected
}

test "two notes of one day may have the same first line" {
  (one, other) = ("10/03/2026 JS: rang\nno reply", "10/03/2026 JS: rang\nshe is in")
  expected = ["1: {one}", "2: {other}", "3: {second}"]
  expect unpacked([one, other, second]) == expected
  expect unpacked([second, other, one]) == expected
}

test "two untimed notes of one day aren't taken for a note and its copy" {
  again = "15/03/2026 AB: no reply"
  expect unpacked([again, first, "They came", second, first, first]) == [
    "1: {first}",
    "2: {second}",
    "2 copies 1: {first}",
    "3: {again} + They came",
    "3 copies 1: {first}",
  ]
}

test "a paste that stops in mid-line isn't taken for the original" {
  expect unpacked([third, "{first} from Acme", second, first])
    == ["1: {first} from Acme", "2: {second}", "2 copies 1: {first}", "3: {third}"]
}

test "a paste whose phrase was edited is another entry" {
  (original, edited) =
    ("10/03/2026 JS: rang\nawaiting quote", "10/03/2026 JS: rang\nawaiting parts")
  expect unpacked([original, second, edited]) == ["1: {original}", "2: {edited}", "3: {second}"]
}

test "a note whose stamp is a bare date can be pasted into a sentence" {
  original = "10/03/2026 awaiting parts"
  expect unpacked([original, "15/03/2026 chased, as noted {original}"])
    == ["1: {original}", "2: 15/03/2026 chased, as noted", "2 copies 1: {original}"]
}

test "an entry's text begins with its stamp" (scraps: List<Scrap>) {
  cell = scraps.map(scrap => scrap.text).join("")
  for part in unpack(cell, samples.usual(), samples.settings().phrases) {
    :stamped(stamp, start) = part.kind else continue
    first_span = part.spans[0]
    expect first_span.start == start
      or (first_span.start == 0 and unicode.trim(cell[..start]).is_empty())
    expect first_span.end >= start + stamp.when_size
    line = cell[start..].split_in(lines.breaks).first() else ""
    expect stamps.read(line.trim_end(), :day_first) == stamp
  }
}

test "where nothing shows the order of a day's notes, it's always guessed the same way" {
  (upper, lower) = ("15/03/2026 AB: rang", "15/03/2026 CD: wrote")
  expect unpacked([upper, lower]) == ["1: {upper}", "2: {lower}"]
  expect unpacked([upper, first, lower]) == ["1: {first}", "2: {lower}", "3: {upper}"]
}

test "a quotation that's introduced by a word such as see is matched to its original" {
  expect unpacked([first, "{second}, see", "> {first}"]).last() == "2 copies 1: > {first}"
}

type Layout = own_lines | one_line | in_sentence | email | email_with_comma | quoted_email
type Source = Int where 0 <= it <= 2
type Sources = List<Source> where 1 <= it.size <= 4

data Original { when: Text, author: Text, words: Text }

fn Original.line(self) -> Text { "{@when} {@author}: {@words}" }

fn laid_out(layout: Layout, pasted: [Original]) -> Text {
  match layout {
    :own_lines => pasted.map(note => "\n{note.line()}").join("")
    :one_line => "\n" + pasted.map(note => note.line()).join(" ")
    :in_sentence => pasted.map(note => " {note.line()}").join("")
    :email => pasted.map(note => "\nOn {note.when} {note.author} wrote:\n{note.words}").join("")
    :email_with_comma =>
      pasted.map(note => "\nOn {note.when}, {note.author} wrote:\n{note.words}").join("")
    :quoted_email =>
      pasted.map(note => "\nOn {note.when}, {note.author} wrote:\n> {note.words}").join("")
  }
}

test "however unedited notes are pasted, they add no entry and no phrase" (
  layout: Layout,
  sources: Sources,
  has_times: Bool,
  grows_upward: Bool,
) {
  author = each("JS", "Jo Smith")
  said = ["awaiting parts", "no access", "quote received"]
  originals = List.filled_by(3, index => {
    clock = if has_times { " 1{index}:00" } else { "" }
    Original { when: "1{(index + 1) / 2}/03/2026{clock}", author, words: said[index] }
  })

  paste = laid_out(layout, sources.map(source => originals[source]))
  lines = originals.map(note => note.line()) + ["20/03/2026 CD: chased{paste}"]
  job = samples.job(if grows_upward { lines.reversed() } else { lines })
  expect entries_of(job).map(event => "{event.phrase?.text else "-"}").join(", ")
    == "{said.join(", ")}, -"
}

type LastWord = on | see | to | be | until | booked | her | today

test "whatever word comes before it, a paste adds no entry and no phrase" (
  before: LastWord,
  endings: [LastWord; 3],
  source: Source,
  layout: Layout,
  grows_upward: Bool,
) {
  said = ["awaiting parts", "no access", "quote received"]
  originals = List.filled_by(3, index => {
    Original { when: "1{index}/03/2026", author: "JS", words: "{said[index]}, {endings[index]}" }
  })

  // The note that pastes may be pasted in its turn, with words of its own after the first paste.
  host = "20/03/2026 CD: chased {before}{laid_out(layout, [originals[source]])}"
  is_in_sentence = layout == :own_lines and before is :on | :see | :to | :be | :until
  new_words = if is_in_sentence { ". Now job done" } else { "\nNow job done" }
  again = each("\n", " ") + host + if is_in_sentence { new_words } else { "" }
  lines = originals.map(note => note.line()) + [host + new_words, "25/03/2026 EF: paid, see{again}"]
  job = samples.job(if grows_upward { lines.reversed() } else { lines })
  expect entries_of(job).map(event => "{event.phrase?.text else "-"}").join(", ")
    == "{said.join(", ")}, job done, -"
}

test "a note beneath a word such as on is the original of its later pastes" {
  (middle, paste) = ("{second}, passed on", "{first}\nThey came")
  expect unpacked([third, paste, middle, first])
    == ["1: {first}", "2: {middle}", "3: {third} + They came", "3 copies 1: {first}"]

  // With the paste for an original, the cell would have grown downward, and these two would swap.
  later = "15/03/2026 CD: no access"
  expect unpacked([third, first, later, middle, first])
    == ["1: {first}", "2: {middle}", "3: {later}", "4: {third}", "4 copies 1: {first}"]
}

test "a paste with new words after it isn't taken for the note that the cell grew from" {
  expect unpacked([third, first, "{second}, see", "{first}. They came"])
    == ["1: {first}", "2: {second}, see + . They came", "2 copies 1: {first}", "3: {third}"]
}

test "a second note of one day isn't taken for a paste because it begins like the first" {
  (one, other) = ("10/03/2026 JS: rang her at home, passed on", "10/03/2026 JS: rang her at work")
  expect unpacked([one, other]) == ["1: {one}", "2: {other}"]
  expect unpacked(["{second}, passed on", other, one])
    == ["1: {one}", "2: {other}", "3: {second}, passed on"]
  expect unpacked(["{first}. Passed on", "{first}. Rang"])
    == ["1: {first}. Passed on", "2: {first}. Rang"]
}

test "a paste that stops short beneath a word such as see is a copy, even where a note could be" {
  (paste, rest) = each((first, " so will chase"), ("10/03/2026 JS: awaiting parts from", ". Rang"))
  expect unpacked(["{second}, see", paste + rest, "{first} from Acme"]).last_items(2)
    == ["2: {second}, see + {rest.trim()}", "2 copies 1: {paste}"]
}

test "a paste isn't cut where it's wrapped at a signed date of its own" {
  letter = "{each("01", "25")}/03/2026 AB: no access"
  (original, paste) = ("{first}, letter dated {letter}", "{first}, letter dated\n{letter}")
  expected = ["1: {original}", "2: {second}", "2 copies 1: {paste}"]
  expect unpacked([original, second, paste]) == expected
  expect unpacked([second, paste, original]) == expected
}

test "a quotation is cut beneath a word such as see only where its original was" {
  (own, quoted) = ("{second}, see\n{first}. They came", "> {second}, see\n> {first}. They came")
  expect unpacked([first, own, third, quoted]).last_items(2)
    == ["3: {third}", "3 copies 2: {quoted}"]
  expect unpacked(["{first} to", second, third, "> {first} to", "> {second}"]).last_items(2)
    == ["3 copies 1: > {first} to", "3 copies 2: > {second}"]
}

// Lines from so few words are often pastes of one another: whole, cut short, edited or run
// together.
table Piece | text: Str {
  older     | "\n10/03/2026 JS: rang"
  newer     | "\n15/03/2026 AB: rang"
  timed     | "\n15/03/2026 09:00 AB:"
  mid_line  | " 15/03/2026 AB: rang"
  on        | " on"
  phrase    | " no access"
  stop      | "."
  beneath   | "\nnot"
}

fn expect_no_lost_line(pieces: [Piece]) {
  cell = pieces.map(piece => piece.text).join("")
  parts = unpack(cell, samples.usual(), samples.settings().phrases)
  for at in 1..cell.size {
    if not cell[at - 1..].starts_with("\n1") { continue }
    expect parts.any(part => match part.kind {
      :stamped(_, start) => start == at
      :pasted(_) => part.spans.any(span => span.start <= at < span.end)
      :undated => false
    })
  }
}

test "a line with a date, initials and a colon begins an entry or a copy" (pieces: List<Piece>) {
  expect_no_lost_line(pieces)
}

test "a signed line isn't lost for seeming to be a paste, of a note that's really a copy" {
  expect_no_lost_line([
    :older,
    :on,
    :timed,
    :on,
    :timed,
    :beneath,
    :phrase,
    :timed,
    :beneath,
    :beneath,
    :timed,
    :on,
    :on,
    :newer,
    :older,
    :phrase,
    :newer,
    :newer,
    :timed,
    :on,
    :mid_line,
    :timed,
    :beneath,
  ])
}

test "a paste of a stamp that has only pastes after it is still a copy" {
  (rang, timed) = ("15/03/2026 AB: rang", "15/03/2026 09:00 AB:")
  lines = ["{rang} on", "{timed} {rang} on", rang, "{timed} {rang} {rang}", "10/03/2026 JS: rang"]
  expect unpacked(lines).last() == "4 copies 2: {timed} {rang}"
}

test "beneath a word such as on, the first day's notes can all read as pastes of a shorter copy" {
  (day, paste) = ("10/03/2026 JS: rang", "10/03/2026 JS: rang.")
  lines = ["{third} on", "{day} Acme on", "{day} her on", "{second} on", paste]
  expect unpacked(lines)[0] == "1: {paste}"
}

test "all that came with an entry that's pasted into a sentence is a copy, and the rest is new" {
  nested = "{second}\n{first}\nThey came"
  paste = each(nested, nested.replace("\n", " "))
  expect unpacked([first, nested, "{third}, see {paste} today"])[3..] == [
    "3: {third}, see + today",
    "3 copies 2: {second}",
    "3 copies 1: {first}",
    "3 copies 2: They came",
  ]
}

test "where a nested paste stops short, its last words are a copy only if they hold a phrase" {
  host = "{third}, see {second}\n{first}"
  nested = "{second}\n{first}\nThey had no access today"
  expect unpacked([first, nested, host, "They had no access. Rang"]).last()
    == "3 copies 2: They had no access"
  expect unpacked([first, nested, host, "They had no key"])[3]
    == "3: {third}, see + They had no key"
}

test "a sentence may go on in the last line of a nested paste" {
  nested = "{second}\n{first}"
  expect unpacked([first, nested, "{third}, see {nested}. They came"])[3..]
    == ["3: {third}, see + . They came", "3 copies 2: {second}", "3 copies 1: {first}"]
}

test "a nested paste's last line reads as the original, if the whole cell could have grown from it" {
  nested = "{second}\n{first}"
  expect unpacked(["{third}, see {nested}. They came", nested, first])[0] == "1: {first}. They came"
}

test "a line isn't lost for seeming to repeat the entry that it would be in" {
  expect_no_lost_line([:newer, :timed, :newer, :timed, :mid_line, :mid_line])
  expect_no_lost_line([
    :newer,
    :timed,
    :newer,
    :newer,
    :timed,
    :mid_line,
    :phrase,
    :timed,
    :mid_line,
    :timed,
  ])
}

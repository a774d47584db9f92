import ./endings { lead_in_words, possible_lead_ins }
import ./outcomes { block_texts, cut_short, may_be_mention, may_be_stamp, outcome, owners_outcome }
import ./samples { job }

test "stamped notes are cut apart, with or without full stops" {
  style = each(" JS: rang", " 09:30 Jo Smith - rang", " - rang", " Rang", " rang", " 09:30 rang")
  first = "12/03/2026{style} tenant" + each("", ".")
  second = "13/03/2026{style} plumber"
  expect block_texts(first + each("\n", "\r\n", "\r", "\u{b}", "\n\n") + second)
    == [first[..], second[..]]
}

test "a date never starts a block, wherever its sentence is wrapped" {
  sentence = each(
    "plumber booked for 14/03/2026 between 9 and 12",
    "plumber booked for 14/03/2026 10:00 Acme Plumbing - tenant aware",
    "plumber booked for Saturday 14/03/2026 - tenant aware",
    "plumber will attend 14/03/2026 PM - tenant aware",
    "plumber will attend 14/03/2026 Acme Ltd - tenant aware",
    "plumber will attend 14/03/2026 09:00 - 12:00",
    "plumber will attend 14/03/2026 (TBC) to fix it",
    "her tenancy ends 14 March 2026",
    "booked. 14/03/2026 Bob will attend",
    "booked. 14/03/2026 is the earliest slot",
    "parts in approx. 14/03/2026 - maybe later",
    "as in the note dated 10/03/2026 09:00 Al Bell: rang her",
    "she is free: 14/03/2026 - morning, 15/03/2026 - afternoon",
  )
  line_break = each("\n", "\r\n")
  for at in 0..sentence.size {
    if sentence[at] != ' ' { continue }
    cell = "12/03/2026 JS: {sentence[..at]}{line_break}{sentence[at + 1..]}"
    expect block_texts(cell) == [cell[..]]
  }
}

test "a lead-in holds on to a date where nobody signs their notes" {
  ending =
    each("booked for", "booked for\n", "options:", "parts due", "will attend", "coming Friday")
  expect block_texts("12/03/2026 - {ending}\n14/03/2026 - tenant aware").size == 1
}

test "a signed stamp can follow what might have been a lead-in" {
  ending = each("heating back on", "tenant spoken to", "see below:", "will ring Friday")
  expect block_texts("12/03/2026 JS: {ending}\n13/03/2026 AB: rang").size == 2
}

// The first is one wrapped sentence and the second is two notes, but nothing in them says so.
test "a booking with a time and a name reads as a stamp, below a line that may have ended" {
  line = each("14/03/2026 10:00 Acme Plumbing - tenant aware", "14/03/2026 10:00 Jo Smith - done")
  expect block_texts("12/03/2026 09:00 Jo Smith - booked for Saturday\n{line}").size == 2
}

test "a quotation is cut from the text around it, and at its own stamps" {
  lines = [
    "15/03/2026 AB: chased",
    "> 12/03/2026 JS: rang\n> twice",
    "> 13/03/2026 JS: rang",
    "no luck",
  ]
  expect block_texts(lines.join("\n")) == lines
}

expect block_texts(" \n\n").is_empty()
expect block_texts("\nTap drips\n12/03/2026 - rang") == ["Tap drips", "12/03/2026 - rang"]
expect block_texts("12/03/2026 JS: booked.\n\n14/03/2026 seems likeliest").size == 1

test "whatever word comes last, a signed note and a quotation don't run into each other" {
  line_break = each("\n", "\n\n")
  for last in lead_in_words[..] + possible_lead_ins + ["rang", "rang.", "rang:"] {
    (own, quoted) = ("15/03/2026 AB: chased {last}", "> 12/03/2026 JS: rang {last}")
    lines = [own[..], quoted[..], "16/03/2026 JS: no access"]
    cell = lines.join(line_break)
    expect block_texts(cell) == lines
    expect split(cell, samples.usual()).all(block => block.stamp is not none)
  }
}

test "a quoted sentence holds on to its date, even if the date's line has lost its mark" {
  cell = "15/03/2026 - chased\n> booked for\n{each("> ", "")}19/03/2026 - morning"
  expect split(cell, samples.usual()).count(block => block.stamp is not none) == 1
}

test "initials and a colon start a block, whatever word is above them" {
  stamp = each(
    "13/03/2026 AB:",
    "13/03/2026 09:30 ABC:",
    "13 Mar 2026 - ÉB :",
    "[13/03/2026 AB]:",
    "13/03/2026 (AB):",
    "  13/03/2026 A.B.:",
  )
  above = each("Reported", "12/03/2026 JS: rang", "12/03/2026 - rang")
  for last in lead_in_words[..] + possible_lead_ins + ["her", "her.", "her:", "her,", "Friday"] {
    blocks = split("{above} {last}\n{stamp} no access", samples.usual())
    expect blocks.size == 2 and blocks[1].stamp is not none
    expect blocks[1].may_be_mention or not lead_in_words.has(last)
  }
}

test "only initials and a colon start a block beneath a word that leads in" {
  rest = each(
    "AM:",
    "PM:",
    "ETA:",
    "TBC:",
    "TBD:",
    "NB:",
    "N.B.:",
    "SAT:",
    "- NB:",
    "14:00 PM:",
    "Jo:",
    "Jo Smith:",
    "10:00 Acme Plumbing:",
    "10:00 jsmith:",
    "AB -",
    "- AB -",
    "AB",
    "-",
    ":",
  )
  for last in lead_in_words {
    expect block_texts("12/03/2026 JS: booked {last}\n14/03/2026 {rest} bring a ladder").size == 1
  }
}

table Signing | text: Str                   | has_author: Bool {
  initials    | "12/03/2026 JS: "           | true
  name        | "12/03/2026 Jo Smith - "    | true
  login       | "12/03/2026 09:00 jsmith: " | true
  loose       | "12/03/2026 JS "            | true
  dash        | "12/03/2026 - "             | false
  frame       | "[12/03/2026] "             | false
  afternoon   | "12/03/2026 PM - "          | false
}

// Each block's stamp and doubt, beneath notes whose last line ends in these words.
fn cut_beneath(
  above: [Signing],
  ending: Str,
  next: Str,
  dialect: Dialect = samples.usual(),
) -> List<(Stamp?, Bool)> {
  cell = above.map(signing => "{signing.text}Offered a visit").join("\n\n") + " {ending}\n{next}"
  split(cell, dialect).map(block => (block.stamp, block.may_be_mention))
}

test "a shortened day or time ends a sentence only beneath a stamp with no author" (
  first: Signing?,
  next: Signing,
) {
  above = [first].filter_map(signing => signing)
  lines = ["{next.text}rang", "\n{next.text}rang", "17/03/2026 Rang", "17/03/2026 rang"]
  days = [
    "Mon", "Tue", "Tues", "wed", "Weds", "Thu", "Thur", "THURS", "Fri", "Sat", "Sun", "Mon-Fri",
  ]
  endings = days.map(day => "on {day}.")
    + ["at 9 a.m.", "at 2.30P.M.", "at 9.a.m.", "(Tues.)", "\"9 a.m.\""]
  for line in lines {
    as_sentence = cut_beneath(above, "today.", line)
    for ending in endings {
      without_stops = cut_beneath(above, ending.replace(".", ""), line)
      expect cut_beneath(above, ending, line)
        == if first?.has_author == true { without_stops } else { as_sentence }
    }

    for ending in ["on Tuesday.", "at 9am.", "on Tues...", "at the demon.", "at the spa.m."] {
      expect cut_beneath(above, ending, line) == as_sentence
    }
  }
}

test "a shortened day ends a sentence beneath just one stamp with no author, or beneath a heading" {
  wrapped = "17/03/2026 - awaiting tenant"
  above = each([Signing.dash, :initials], [Signing.frame, :initials], [Signing.initials, :frame])
  expect cut_beneath(above, "on Tues.", wrapped).size == 3
  expect block_texts("12/03/2026 - Update: booked for Tues.\n{wrapped}.\n18/03/2026 - rang").size
    == 3
}

test "with patterns, the full stop of a shortened day makes no difference" {
  dialect = Dialect {
    order: :day_first,
    patterns: samples.stamped([`{date} {initials}:`, `{date} -`]).patterns,
  }

  expect cut_beneath([:initials], "on Tues.", "17/03/2026 - rang", dialect).size == 2
}

const parts = "02/03/2026 JS: Awaiting parts"

test "a signed note doesn't disappear into one that ends in a word such as on" {
  lines = each(
    ["09/03/2026 AB: No access. Nobody to speak to", parts],
    ["02/03/2026 - JS: Awaiting parts. Heating left on", "09/03/2026 - AB: No access"],
  )
  expect owners_outcome(lines) == "tenant 22/1/7 {may_be_mention}"
}

test "a booking isn't a signed note" {
  booking = each("NB", "AM", "10:00 Acme Plumbing")
  expect owners_outcome([
    "02/03/2026 JS: Plumber booked for",
    "14/03/2026 {booking}: bring a ladder",
  ]) == "contractor 0/1/29 {may_be_stamp}"
}

test "a quotation that stops at a word such as from doesn't swallow the next note" {
  cell = [
    "03/03/2026 JS: awaiting parts from Acme",
    "05/03/2026 AB: chased",
    "> 03/03/2026 JS: awaiting parts from",
    "12/03/2026 JS: no access",
  ]
  expect outcome(job(cell)) == "tenant 19/2/9 {cut_short}"
}

import ./outcomes { doubts_about }
import ./samples

fn doubts_in(lines: [Str]) -> List<Doubt> { doubts_about(samples.job(lines)) }

const parts = "10/03/2026 JS: awaiting parts"
const access = "10/03/2026 AB: no access"
const chased = "15/03/2026 AB: chased, due on 20/03/2026"

expect doubts_in([" "]).is_empty()
expect doubts_in([parts, access, chased, parts]).is_empty()
expect doubts_in(["Tap drips", parts]) == [:no_stamp]
expect doubts_in([chased, "> {parts}"]) == [:no_original]
expect doubts_in([parts, "from Leeds", chased, parts]) == [:cut_short]
expect doubts_in([parts, chased, "{parts} - they came"]) == [:repeated_stamp]
expect doubts_in([parts, access]) == [:guessed_order]
expect doubts_in(["10/03/2025 JS: rang", "10/03/2062 JS: rang"]) == [:before_opening, :after_end]

test "a stamp that wasn't taken as one is pointed out" {
  missed = each(
    "\n31/02/2026 AB: rang",
    "\n12/03 AB: rang",
    "\nAB 12/03/2026: rang",
    "\n12/03/2026 rang",
    " 12/03/2026 AB: rang",
    " for\n12/03/2026 Al Bell: rang",
  )
  expect doubts_in([parts + missed]) == [:possible_stamp]
}

test "a missed stamp that starts with a name, a bullet or a month is pointed out" {
  missed =
    each("Al Bell 12/03/2026 - no access", "- 12/03/2026 - no access", "Mar 12 AB: no access")
  expect doubts_in([parts, missed]) == [:possible_stamp]
}

test "a line that's headed by a date is an entry, or else is pointed out" {
  for before in ["", "- ", "* ", "• ", "(", "AB ", "AB - ", "Al Bell ", "Al Bell: ", "09:30 "] {
    for date in ["12/03/2026", "12 Mar 2026", "12/03", "12 Mar", "Mar 12", "Thu 12/3"] {
      for after in [" - ", ": ", " AB: ", " 09:30 - ", ") "] {
        job = samples.job([parts, "{before}{date}{after}no access"])
        is_entry = history.of(job, samples.settings()).events.size == 2
        expect is_entry or doubts_in([job.notes]) == [:possible_stamp]
      }
    }
  }
}

test "ordinary lines aren't taken for stamps" {
  line = each(
    "Booked 14/03/2026",
    "Due 14 March at the latest",
    "- 2 taps",
    "May need 2 visits",
    "Flat 12: keys at office",
    "(see 10/03/2026)",
  )
  expect doubts_in([parts, line]).is_empty()
}

test "a wrapped booking that's read as an entry is pointed out" {
  lines = each(
    ["{parts}, plumber says he can do", "14/03/2026 Acme Plumbing - tenant aware"],
    ["{parts}, booked for Saturday", "14/03/2026 10:00 Acme Plumbing - tenant aware"],
  )
  expect doubts_in(lines).map(doubt => doubt.message) == ["may be part of the sentence above"]
}

test "wherever a booking is wrapped, it's one entry or there's something to check" {
  lead_in = each("booked for", "booked for Saturday", "booked for:", "will attend", "he can do")
  booking =
    each("Acme Plumbing - tenant aware", "Acme - tenant aware", "- morning", "Bob will ring")

  // With a time and a name, and no word that leads into it, it's just like the notes in the next
  // test.
  clock = if lead_in == "he can do" { "" } else { each("", " 10:00") }
  sentence = "plumber {lead_in} 14/03/2026{clock} {booking}"
  for at in 0..sentence.size {
    if sentence[at] != ' ' { continue }
    job = samples.job(["{parts}, {sentence[..at]}", sentence[at + 1..]])
    expect history.of(job, samples.settings()).events.size == 1
      or not doubts_in([job.notes]).is_empty()
  }
}

test "a note isn't doubted for following one with no full stop" {
  author = each("AB:", "Al Bell:", "10:00 Al Bell -")
  expect doubts_in([parts, "12/03/2026 {author} rang"]).is_empty()
  expect doubts_in(["10/03/2026 JS: plumber booked", "12/03/2026 AB: rang"]).is_empty()
  expect doubts_in(["10/03/2026 Jo Smith - rang", "12/03/2026 Al Bell - rang"]).is_empty()
}

fn doubts_with(patterns: [Str], job: Job) -> List<Doubt> {
  doubts_about(job, samples.stamped(patterns))
}

// The doubts about a note that goes on with this text.
fn doubts_after(text: Str) -> List<Doubt> {
  doubts_with([`{initials} {date}:`, `{date} /`], samples.job(["JS 10/03/2026: rang{text}"]))
}

test "with patterns, only a signed match beneath a word such as for may be part of a sentence" {
  expect doubts_after(" for\nAB 12/03/2026: wrote") == [:possible_mention]
  above = each("", ":", ",", ", due", ", back on", " for\n")
  expect doubts_after("{above}\n{each("AB 12/03/2026:", "12/03/2026 /")} wrote").is_empty()
}

test "with patterns, a wrapped date raises no doubt" {
  text = each(
    ", she said\n14/03/2026 would suit",
    ", booked for\n14/03/2026 in the morning.",
    ", booked for\n  Sat 14 Mar 2026 - she knows",
    ", booked for\n[14/03/2026] morning",
    ", booked for\n14/03/2026\nAcme: ring first",
    ", away\n14/03/2026 - 16/03/2026",
    ", booked 14/03/2026 / morning",
  )
  expect doubts_after(text).is_empty()
}

test "with patterns, what may have been meant as a stamp is pointed out" {
  text = each(
    ", booked for\n14/03/2026 Acme Plumbing - tenant aware",  // It has an author.
    ".\n14/03/2026 - wrote",  // It would start an entry.
    ", booked for\n14/03/2026 / morning",  // It matches, and stays in the sentence.
    ". AB 12/03/2026: wrote",  // It's a signed match in mid-line.
    ", booked for\n14/03/2026 in the morning. 12/03/2026 AB: wrote",
    "\n31/02/2026 is fine",
    "\n12/03 AB: wrote",
    "\nAl Bell 12/03/2026 - wrote",
  )
  expect doubts_after(text) == [:possible_stamp]
}

test "with patterns, a paste isn't taken for a missed stamp" {
  (first, before) = (each("JS 02/03/2026: rang", "02/03/2026 / rang"), each(" ", ", see\n", "\n"))
  job = samples.job([first, "AB 09/03/2026: chased{before}{first}"])
  expect doubts_with([`{initials} {date}:`, `{date} /`], job).is_empty()
}

test "a short date's year is a guess if the job was open on that day a year later" {
  patterns = [`{initials} {shortdate}:`, `{initials} {date}:`]
  (opened, guess) = ("01/03/2025", [Doubt.guessed_year])
  expect doubts_with(patterns, samples.job(["JS 31/03: rang"], opened)) == guess
  expect doubts_with(patterns, samples.job(["JS 01/04: rang"], opened)).is_empty()
  expect doubts_with(patterns, samples.job(["JS 10/03/2025: rang"], opened)).is_empty()
  expect doubts_with(patterns, samples.job(["JS 10/03: rang"], opened, "10/03/2026")) == guess
  expect doubts_with(patterns, samples.job(["JS 10/03: rang"], opened, "09/03/2026")).is_empty()
  expect doubts_with(patterns, samples.job(["JS 10/03: job done"], opened)).is_empty()
}

import ./samples

expect parse(` [{date}  {time}]`).pieces
  == [Piece.literal("["), :field(:date), :space, :field(:time), :literal("]")]

expect parse(each("", "JS:", `{time} {author}:`)) fails :no_date
expect parse(each(`{date} {date}`, `{date} {shortdate}`, `{shortdate}{shortdate}`)) fails :two_dates
expect parse(`{date} {time}-{time}`) fails :two_times
expect parse(each(`{author} {date} {initials}`, `{initials}/{initials} {date}`)) fails :two_authors
expect parse(`{date} {surname}:`) fails :unknown_field("surname")
expect parse(each(`{Date}`, `{date} {}`, `{date} { time }`)) fails :unknown_field(_)

expect parse(
  each(`{date`, `date}`, `{date} {`, `{date}}`, `{{date}}`, `{date {time}`)
) fails :unpaired_brace

test "a pattern is accepted just if it has one date, and no second time or author" (
  fields: List<Field>,
) {
  text = fields.map(field => "\{{field.name}}").join(each(" ", "", "é-"))
  is_accepted = { parse(text).text == text } catch _ { false }
  expect is_accepted
    == (text.count("date}") == 1
      and text.count("time") < 2
      and text.count("author") + text.count("initials") < 2)
}

// What a pattern makes of a line, as "date time/author/note".
fn matched(pattern: Str, line: Str, below: Str = "") -> Text {
  subject = Subject { text: line, order: :day_first, opened: samples.march(1) }
  stamp = parse(pattern).read(subject, 0, below) else return "no match"
  clock = stamp.when.time.map(time => " {time.hour}:{time.minute.zero_pad(2)}") else ""
  "{stamp.when.date}{clock}/{stamp.author}/{line[stamp.size..].trim()}"
}

test "an author is one to three capitalized words, or a login" {
  author = each(
    "Jo",
    "JS",
    "J. Smith",
    "Mrs. Ann Lee-Brown",
    "Zoë O'Neil",
    "Will May",
    "j.smith2",
    "abrown",
    "jo@acme.example",
  )
  (pattern, line) = each(
    (`{author} ({date}):`, "{author} (02/03/2026): rang"),
    (`{author} {date}:`, "{author} Mon 2 Mar 2026: rang"),
    (`{author} {date}:`, "{author} Mar 2, 2026: rang"),
    (`{author} {shortdate}`, "{author} 02/03 rang"),
    (`{author}-{date}`, "{author}-02/03/2026 rang"),
    (`{date} {author} -`, "02/03/2026 {author} - rang"),
  )
  expect matched(pattern, line) == "2026-03-02/{author}/rang"
}

test "other words aren't an author" {
  author = each("on", "For", "ON", "Booked For", "Al Bo Cy Di", "jo smith", "Chased. JS", "2", "")
  expect matched(`{author} {date}:`, "{author} 02/03/2026: rang") == "no match"
}

test "an author that ends its pattern has to end the line" {
  pattern = each(`{date} {author}`, `{date} {author} `)
  expect matched(pattern, "02/03/2026 Jo Smith" + each("", " \t")) == "2026-03-02/Jo Smith/"
  expect matched(pattern, "02/03/2026 " + each("Jo rang", "would suit", "Chased.")) == "no match"
}

test "initials are two or three capitals" {
  initials = each("JS", "J.S.", "J.S", "ABC", "ÉB", "AM", "PM", "NB", "SAT")
  expect matched(`{date} {time} {initials}:`, "02/03/2026 10:00 {initials}: rang")
    == "2026-03-02 10:00/{initials}/rang"
}

expect matched(
  `{date} {initials}`,
  "02/03/2026 {each("J", "js", "EICR", "JSmith", "JS's", "JS2")} van",
) == "no match"

test "PM is part of the time if the pattern still matches" {
  pattern = each(`{date} {time} {initials}:`, `{date} {time} {author}:`)
  expect matched(pattern, "02/03/2026 2:30 PM JS: rang") == "2026-03-02 14:30/JS/rang"
  expect matched(pattern, "02/03/2026 2:30 PM AM: rang") == "2026-03-02 14:30/AM/rang"
  expect matched(pattern, "02/03/2026 2:30 PM: rang") == "2026-03-02 2:30/PM/rang"
}

test "a fraction and a zone are ignored, whether or not the pattern spells them out" {
  pattern = each(`{date}T{time} {author}:`, `{date}t{time}Z {author}:`)
  expect matched(pattern, "2026-03-02T14:30:05.123Z jo: rang") == "2026-03-02 14:30/jo/rang"
}

test "a space is any run of spaces or tabs, and the rest matches itself in either case" {
  pattern = `Créé  le {date} [{initials}]`
  expect matched(pattern, "CRÉÉ\t le\u{a0}02/03/2026   [JS]rang") == "2026-03-02/JS/rang"
  expect matched(pattern, each("Crééle 02/03/2026 [JS]", "Créé le 02/03/2026 (JS)")) == "no match"
}

expect matched(`{date} note`, "02/03/2026 notes lost") == "no match"
expect matched(`{date} - `, "02/03/2026 -5 degrees") == "no match"
expect matched(`{initials} {shortdate}`, "JS 02/03/2026 rang") == "no match"
expect matched(`{initials} {date}`, "JS 02/03 rang") == "no match"

test "a date alone needs a capital after it" {
  (pattern, stamp, when) = each(
    (`{date}`, "02/03/2026", "2026-03-02"),
    (`{shortdate}`, "2 Mar", "2026-03-02"),
    (`{date} {time}`, "02/03/2026 10:00 AM", "2026-03-02 10:00"),
  )
  expect matched(pattern, "{stamp} Rang") == "{when}//Rang"
  expect matched(pattern, stamp, below: "\n\n  Rang") == "{when}//"
  for rest in ["", " suits her", ". Rang", " - Rang", " 2 taps"] {
    expect matched(pattern, stamp + rest, below: "\nrang") == "no match"
  }
}

test "a short date matches nothing if its job has no opening date" {
  subject = Subject { text: "JS 02/03: rang", order: :day_first, opened: none }
  expect parse(`{initials} {shortdate}:`).read(subject, 0, "") is none
}

test "a stamp ends inside its text, whatever is around its date" (before: Text, after: Text) {
  pattern = parse(each(`{author} {date}`, `{date} {author}`, `{initials}{date}{time}`, `{date}é`))
  text = "{before}{each("", "Jo ")}02/03/2026{each("", " Zoë")}{after}"
  for stamp in pattern.readings(Subject { text, order: :day_first, opened: none }, 0) {
    expect stamp.date_start < stamp.size and text.is_boundary(stamp.size)
  }
}

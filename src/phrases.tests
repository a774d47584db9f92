import ./history
import ./outcomes { outcome, owners_outcome }
import ./samples { job }

fn sample() -> Phrases {
  var phrases = Phrases()
  phrases.add(Phrase { text: "awaiting parts", status: :contractor })
  phrases.add(Phrase { text: "no access", status: :tenant })
  phrases.add(Phrase { text: "access", status: :contractor })
  phrases.add(Phrase { text: "quote", status: :office })
  phrases.add(Phrase { text: "quote approved", status: :contractor })
  phrases.add(Phrase { text: "appt. booked", status: :contractor })
  phrases.add(Phrase { text: "completed", status: :closed })
  phrases
}

fn status_of(note: Str) -> Status? { sample().last_in(note)?.status }

test "case and wrapping make no difference" {
  expect status_of(each("AWAITING\r\n  Parts.", "(awaiting parts)", "appt. booked", "appt booked"))
    == :contractor
}

test "a phrase is whole words in one clause" {
  expect status_of(each("", "misquoted", "quotes", "still awaiting. Parts are dear")) is none
}

test "the last phrase counts, and then the longest" {
  expect status_of("was awaiting parts, now no access") == :tenant
  expect status_of("no access, awaiting parts anyway") == :contractor
  expect status_of("quote approved") == :contractor
}

test "a negated phrase doesn't count" {
  expect status_of(each("no longer awaiting parts", "hasn't yet been completed")) is none
  expect status_of("no access so not completed") == :tenant
  expect status_of("fixed? No, awaiting parts") == :contractor
}

test "a phrase has words, and one meaning" {
  var phrases = sample()
  phrases.add(Phrase { text: "Quote", status: :office })
  expect phrases.add(Phrase { text: "QUOTE!", status: :tenant }) fails :contradicts(_)
  expect phrases.add(Phrase { text: " - ", status: :tenant }) fails :no_words
}

test "a shorter phrase inside a negated one doesn't count" {
  var phrases = sample()
  phrases.add(Phrase { text: "awaiting quote approval", status: :office })
  expect phrases.last_in("no longer awaiting quote approval") is none
}

table Verb | affirmed: Str | shortened: Str {
  is_now   | "is"          | "isn't"
  are_now  | "are"         | "aren't"
  was      | "was"         | "wasn't"
  were     | "were"        | "weren't"
  has      | "has"         | "hasn't"
  have     | "have"        | "haven't"
  had      | "had"         | "hadn't"
  does     | "does"        | "doesn't"
  do       | "do"          | "don't"
  did      | "did"         | "didn't"
  can      | "can"         | "can’t"
  could    | "could"       | "couldn't"
  will     | "will"        | "won't"
  would    | "would"       | "wouldn't"
  should   | "should"      | "shouldn't"
}

type Filler = be | been | being | yet | fully
type Fillers = List<Filler> where it.size <= 3
type Term = awaiting | quote | approval
type Terms = List<Term> where 1 <= it.size <= 3

// With so few words, the table's phrases often lie inside one another.
test "a phrase that's denied has no say" (
  verb: Verb,
  fillers: Fillers,
  said: Terms,
  others: List<Terms>,
) {
  var phrases = Phrases()
  phrases.add(Phrase { text: "no access", status: :tenant })
  for terms in others + [said] {
    phrases.add(Phrase { text: terms.map(term => term.name).join(" "), status: :office })
  }

  rest = (fillers.map(filler => filler.name) + said.map(term => term.name)).join(" ")
  affirmed: Status = if fillers.has(:be) { :tenant } else { :office }
  expect phrases.last_in("no access. It {verb.affirmed} {rest}")?.status == affirmed
  for denial in ["{verb.affirmed} not", "{verb.shortened}", "cannot", "is no longer", "never"] {
    expect phrases.last_in("no access. It {denial} {rest}")?.status == :tenant
  }
}

table Space | text: Str {
  plain     | " "
  wrapped   | "\n"
  indented  | "\r\n  "
  unbroken  | "\u{a0}"
}

test "a negation reaches over wrapping, and not over punctuation" (before: Space, after: Space) {
  negation = each("no", "not", "can't")
  mark = each(".", ",", ";", "!", "?", ":", "-", "–", "—", "(", ")", "[", "]", "|")
  expect status_of("{negation}{before.text}{mark}{after.text}awaiting parts") == :contractor
  expect status_of("{negation}{before.text}{after.text}awaiting parts") is none
}

test "a capital on a new line starts afresh, unless it follows a not" (space: Space) {
  is_new_line = space.text.has('\n')
  expect (status_of("{each("no", "No", "can't")}{space.text}Completed") is none) != is_new_line
  expect status_of("{each("Job Not", "Hasn't Been")}{space.text}Completed") is none
  expect status_of("NO LONGER{space.text}AWAITING PARTS, WASN'T{space.text}COMPLETED") is none
}

expect status_of(each("not (yet) completed", "not-completed", "not \"completed\"")) is none

const words_of_plans = ["be", "once", "when", "if", "until", "unless"]

test "a phrase that's only planned has no say, unless the table has the plan" (
  fillers: Fillers,
  said: Terms,
  others: List<Terms>,
  space: Space,
) {
  var phrases = Phrases()
  phrases.add(Phrase { text: "no access", status: :tenant })
  for terms in others + [said] {
    phrases.add(Phrase { text: terms.map(term => term.name).join(" "), status: :closed })
  }

  rest = (fillers.map(filler => filler.name) + said.map(term => term.name)).join(" ")
  for word in words_of_plans {
    note = "no access. Pay {word}{space.text}{rest}"
    expect phrases.last_in(note)?.status == :tenant
    expect phrases.last_in(note.upper_ascii())?.status == :tenant
    expect phrases.last_in("pay {word} {rest} but no access")?.status == :tenant

    var with_plan = copy phrases
    with_plan.add(Phrase { text: "{word} {rest}", status: :office })
    expect with_plan.last_in(note)?.status == :office
  }
}

test "a plan reaches over wrapping, and not over punctuation or to a fresh line" (space: Space) {
  for word in words_of_plans {
    for filler in ["", "fully "] {
      for mark in [".", ",", ";", "!", "?", ":", " -", "–", "—", "(", ")", "[", "]", "|"] {
        expect status_of("{word}{mark}{space.text}{filler}completed") == :closed
      }

      expect status_of("{word}{space.text}{filler}completed") is none
      expect (status_of("{word} {filler}{space.text}Completed") is none) != space.text.has('\n')
    }
  }
}

expect status_of(each("can't be\nCompleted", "not to be completed", "if not completed")) is none

table Ending | text: Str | asks: Bool {
  mark       | "?"       | true
  marks      | "?!"      | true
  quoted     | "”?"      | true
  yet        | "yet?"    | true
  spaced_yet | "YET ?"   | true
  nothing    | ""        | false
  stop       | ". Paid?" | false
  more_words | "today?"  | false
  yet_stop   | "yet."    | false
  own_clause | ", yet?"  | false
  aside      | "(Acme?)" | false
}

test "a phrase that's asked about has no say, unless the table has the question" (
  said: Terms,
  others: List<Terms>,
  status: Status,
  ending: Ending,
  space: Space?,
) {
  var phrases = Phrases()
  phrases.add(Phrase { text: "no access", status: :tenant })
  for terms in others + [said] {
    phrases.add(Phrase { text: terms.map(term => term.name).join(" "), status })
  }

  rest = said.map(term => term.name).join(" ")
  gap = space?.text else if ending.text[..].get(0) is some(b) and b.is_letter() { " " } else { "" }
  question = "Is it {rest}{gap}{ending.text}"
  expect (phrases.last_in("{question} Yes") is none) == ending.asks
  expect phrases.last_in("No access. {question}")?.text
    == if ending.asks { "no access" } else { rest[..] }
  expect phrases.last_in("{question} No access")?.text == "no access"

  // The table's question may be the whole phrase, or the end of it.
  for terms in [said[..], said.last_items(1)] {
    var with_question = copy phrases
    text = terms.map(term => term.name).join(" ") + "?"
    with_question.add(Phrase { text, status })
    expect with_question.last_in("No access. {question}")?.text
      == if ending.asks { text[..] } else { rest[..] }
    expect with_question.last_in("Is it not {rest}{gap}{ending.text}") is none
  }
}

const punctuation = [
  ".",
  ",",
  ";",
  "!",
  "?",
  ":",
  "…",
  "/",
  "\\",
  "|",
  "•",
  " - ",
  "--",
  "‒",
  "–",
  "—",
  "―",
  "(",
  ")",
  "[",
  "]",
  "\{",
  "}",
]

test "no negation or plan reaches across punctuation, wherever that is" (
  verb: Verb,
  above: Fillers,
  below: Fillers,
  before: Space?,
  after: Space?,
) {
  // A "be" after the mark would be a plan of its own.
  rest = below.filter(filler => filler != :be).map(filler => "{filler.name} ").join("")
  for hedge in ["no", "not", "no longer", "never", verb.shortened][..] + words_of_plans {
    head = hedge + above.map(filler => " {filler.name}").join("")
    expect status_of("{head} {rest}completed") is none
    for mark in punctuation {
      gap = "{before?.text else ""}{mark}{after?.text else ""}"
      expect status_of("{head}{gap}{rest}completed") == :closed
    }
  }
}

test "a capital on a new line starts afresh after a negation of several words" (
  verb: Verb,
  fillers: Fillers,
) {
  last = each("yet", "been", "longer", "fully")
  for negation in ["no", "not", "{verb.affirmed} not", verb.shortened] {
    head = "It {negation}{fillers.map(filler => " {filler.name}").join("")} {last}"
    expect status_of("{head}\nAwaiting parts") == :contractor
    expect status_of("{head}{each("\nawaiting parts", "\nAWAITING PARTS", " Awaiting parts")}")
      is none
  }
}

test "a negation reaches past emphasis, and past its own words in brackets" {
  note = each(
    "not *completed*",
    "not “completed”",
    "hasn't [yet] been completed",
    "not yet (fully) completed",
  )
  expect status_of(note) is none
  expect status_of(each("not (yet) – completed", "not (yet)\nCompleted", "(not yet) completed"))
    == :closed
}

expect status_of(each("awaiting… parts", "awaiting / parts")) == :contractor

table Lead  | text: Str {
  no        | "no"
  denied    | "not"
  shortened | "hasn't"
  been      | "been"
  titled    | "Been"
  yet       | "yet"
  be        | "be"
  once      | "once"
  plumber   | "plumber"
}

table Join | text: Str {
  space    | " "
  line     | "\n"
  comma    | ", "
  dash     | " – "
  opening  | " ("
  closing  | ") "
}

test "a phrase with re- counts just where it would with no hyphen" (before: List<(Lead, Join)>) {
  var phrases = Phrases()
  for text in ["booked", "rebooked"] { phrases.add(Phrase { text, status: :contractor }) }
  head = before.last_items(4).map(((lead, join)) => lead.text + join.text).join("")
  for (prefix, word) in [("re", "booked"), ("Re", "booked"), ("RE", "BOOKED")] {
    for hyphen in ["-", "‑", "-\n"] {
      for ending in ["", "?"] {
        expect phrases.last_in("{head}{prefix}{hyphen}{word}{ending}")?.status
          == phrases.last_in("{head}{prefix}{word}{ending}")?.status
      }
    }
  }
}

expect status_of("not {each("re ", "re: ", "re - ", "pre-")}completed") == :closed

const parts = "02/03/2026 JS: Awaiting parts"

test "planned work doesn't close a job" {
  plan = each(
    "Work to be completed next week",
    "Will invoice once job complete",
    "Pay when fully completed",
    "Hold the invoice unless completed",
  )
  expect owners_outcome([parts, "09/03/2026 AB: {plan}"]) == "contractor 0/1/29"
}

test "the phrase before a plan counts" {
  note =
    each("Quote received. Plumber to be booked", "Quote received, on hold until quote approved")
  expect owners_outcome(["02/03/2026 JS: Awaiting quote", "09/03/2026 AB: {note}"])
    == "office 0/23/7"
  expect owners_outcome(["02/03/2026 JS: Plumber booked. If no access ring the office"])
    == "contractor 0/1/29"
}

test "what has happened still counts, and so does a plan that's in the table" {
  table = [Phrase { text: "to be booked", status: :office }]
  expect owners_outcome([parts, "09/03/2026 AB: Knocked once{each(", no", "\nNo")} access"], table)
    == "tenant 22/1/7"
  expect owners_outcome([parts, "09/03/2026 AB: Parts here. Plumber to be booked"], table)
    == "office 0/23/7"
  expect owners_outcome([parts, "09/03/2026 AB: Work has been completed"], table)
    == "closed 2026-03-09 0/1/7"
}

test "a note that says the job couldn't be done doesn't close it" {
  var settings = samples.settings()
  settings.phrases.add(Phrase { text: "completed", status: :closed })
  story = history.of(
    job(["03/03/2026 JS: awaiting parts", "05/03/2026 AB: could not be completed"]),
    settings,
  )
  expect story.days is :counted(open) and not open.is_closed
}

test "a no that answers something else doesn't cancel the next phrase" {
  note = each(
    "Tenant in? No\nAwaiting parts",
    "asked, she said no – awaiting parts",
    "asked, she said no -\nawaiting parts",
    "urgent or not: awaiting parts",
  )
  expect outcome(job(["03/03/2026 JS: {note}"])) == "contractor 0/2/28"
}

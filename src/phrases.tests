fn sample() -> Phrases {
  var phrases = Phrases()
  phrases.add(Phrase { text: "awaiting parts", status: :contractor })
  phrases.add(Phrase { text: "no access", status: :tenant })
  phrases.add(Phrase { text: "access", status: :contractor })
  phrases.add(Phrase { text: "quote", status: :office })
  phrases.add(Phrase { text: "quote approved", status: :contractor })
  phrases.add(Phrase { text: "appt. booked", status: :contractor })
  phrases.add(Phrase { text: "completed", status: :closed })
  phrases
}

fn status_of(note: Str) -> Status? { sample().last_in(note)?.status }

test "case and wrapping make no difference" {
  expect status_of(each("AWAITING\r\n  Parts.", "(awaiting parts)", "appt. booked", "appt booked"))
    == :contractor
}

test "a phrase is whole words in one clause" {
  expect status_of(each("", "misquoted", "quotes", "still awaiting. Parts are dear")) is none
}

test "the last phrase counts, and then the longest" {
  expect status_of("was awaiting parts, now no access") == :tenant
  expect status_of("no access, awaiting parts anyway") == :contractor
  expect status_of("quote approved") == :contractor
}

test "a negated phrase doesn't count" {
  expect status_of(each("no longer awaiting parts", "hasn't yet been completed")) is none
  expect status_of("no access so not completed") == :tenant
  expect status_of("fixed? No, awaiting parts") == :contractor
}

test "a phrase has words, and one meaning" {
  var phrases = sample()
  phrases.add(Phrase { text: "Quote", status: :office })
  expect phrases.add(Phrase { text: "QUOTE!", status: :tenant }) fails :contradicts(_)
  expect phrases.add(Phrase { text: " - ", status: :tenant }) fails :no_words
}

test "a shorter phrase inside a negated one doesn't count" {
  var phrases = sample()
  phrases.add(Phrase { text: "awaiting quote approval", status: :office })
  expect phrases.last_in("no longer awaiting quote approval") is none
}

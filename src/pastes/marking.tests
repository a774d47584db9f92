import ../outcomes { unpacked }
import ../samples { first, second, third }

test "the lines beneath a copy belong to whoever pasted it" {
  paste = each(first, "> 10/03/2026 JS: awaiting\n> parts")
  expected = ["1: {first}", "2: {second} + They came", "2 copies 1: {paste}"]
  expect unpacked([first, second, paste, "They came"]) == expected
  expect unpacked([second, paste, "They came", first]) == expected
}

test "lines beneath a copy aren't given to an entry that's older than the copy" {
  expect unpacked([second, first, "> {second}", "They came"])
    == ["0: They came", "0 copies 2: > {second}", "1: {first}", "2: {second}"]
}

test "the lines beneath a paste that stops short belong to whoever pasted it" {
  original = "{first} from Acme"
  expected = ["1: {original}", "2: {second}", "3: {third} + They came", "3 copies 1: {first}"]
  expect unpacked([original, second, third, first, "They came"]) == expected
  expect unpacked([third, first, "They came", second, original]) == expected
}

test "when an entry is pasted with the copy in it, its continuation is a copy too" {
  nested = "{second}\n{first}\nThey came"
  expected = [
    "1: {first}",
    "2: {second} + They came",
    "2 copies 1: {first}",
    "3: {third} + Fitted",
    "3 copies 2: {second}",
    "3 copies 1: {first}",
    "3 copies 2: They came",
  ]
  expect unpacked([first, nested, third, nested, "Fitted"]) == expected
  expect unpacked([third, nested, "Fitted", nested, first]) == expected
}

test "an entry may end in the same words as one that it pastes" {
  nested = "{second}\n{first}\nNo reply"
  paste = each(second, nested, "> {nested.replace("\n", "\n> ")}")
  expect unpacked([first, nested, third, paste, "No reply"]).has("3: {third} + No reply")
}

test "all that came with an entry that's pasted into a sentence is a copy, and the rest is new" {
  nested = "{second}\n{first}\nThey came"
  paste = each(nested, nested.replace("\n", " "))
  expect unpacked([first, nested, "{third}, see {paste} today"])[3..] == [
    "3: {third}, see + today",
    "3 copies 2: {second}",
    "3 copies 1: {first}",
    "3 copies 2: They came",
  ]
}

test "where a nested paste stops short, its last words are a copy only if they hold a phrase" {
  host = "{third}, see {second}\n{first}"
  nested = "{second}\n{first}\nThey had no access today"
  expect unpacked([first, nested, host, "They had no access. Rang"]).last()
    == "3 copies 2: They had no access"
  expect unpacked([first, nested, host, "They had no key"])[3]
    == "3: {third}, see + They had no key"
}

test "a sentence may go on in the last line of a nested paste" {
  nested = "{second}\n{first}"
  expect unpacked([first, nested, "{third}, see {nested}. They came"])[3..]
    == ["3: {third}, see + . They came", "3 copies 2: {second}", "3 copies 1: {first}"]
}

import ../outcomes { owners_outcome, unpacked }
import ../samples { first, second, third }

const parts = "02/03/2026 JS: Awaiting parts"

test "a paste beneath a word such as see is a copy, and the words after it are new" {
  (access, chased) = ("05/03/2026 AB: No access", "09/03/2026 CD: Chased, see")
  expect owners_outcome([parts, access, chased, parts]) == "tenant 26/1/3"
  expect owners_outcome([chased, parts, access, parts]) == "tenant 26/1/3"
  expect owners_outcome([
    "{parts}.",
    "05/03/2026 AB: Quote received.",
    "08/03/2026 CD: As noted on",
    "{parts}. Now here but no access",
  ]) == "tenant 23/4/3"
}

test "a paste that stops short beneath a word such as see is a copy, even where a note could be" {
  (paste, rest) = each((first, " so will chase"), ("10/03/2026 JS: awaiting parts from", ". Rang"))
  expect unpacked(["{second}, see", paste + rest, "{first} from Acme"]).last_items(2)
    == ["2: {second}, see + {rest.trim()}", "2 copies 1: {paste}"]
}

test "a paste isn't cut where it's wrapped at a signed date of its own" {
  letter = "{each("01", "25")}/03/2026 AB: no access"
  (original, paste) = ("{first}, letter dated {letter}", "{first}, letter dated\n{letter}")
  expected = ["1: {original}", "2: {second}", "2 copies 1: {paste}"]
  expect unpacked([original, second, paste]) == expected
  expect unpacked([second, paste, original]) == expected
}

test "a quotation is cut beneath a word such as see only where its original was" {
  (own, quoted) = ("{second}, see\n{first}. They came", "> {second}, see\n> {first}. They came")
  expect unpacked([first, own, third, quoted]).last_items(2)
    == ["3: {third}", "3 copies 2: {quoted}"]
  expect unpacked(["{first} to", second, third, "> {first} to", "> {second}"]).last_items(2)
    == ["3 copies 1: > {first} to", "3 copies 2: > {second}"]
}

import ../outcomes { owners_outcome }

const parts = "02/03/2026 JS: Awaiting parts"

test "a paste beneath a word such as see is a copy, and the words after it are new" {
  (access, chased) = ("05/03/2026 AB: No access", "09/03/2026 CD: Chased, see")
  expect owners_outcome([parts, access, chased, parts]) == "tenant 26/1/3"
  expect owners_outcome([chased, parts, access, parts]) == "tenant 26/1/3"
  expect owners_outcome([
    "{parts}.",
    "05/03/2026 AB: Quote received.",
    "08/03/2026 CD: As noted on",
    "{parts}. Now here but no access",
  ]) == "tenant 23/4/3"
}

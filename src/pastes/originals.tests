import ../outcomes { events, unpacked }
import ../samples { first, second, signed, third }

test "a note on both sides of the oldest one was written below, and pasted above" {
  expect unpacked([second, first, second, "They came"])
    == ["0 copies 2: {second}", "1: {first}", "2: {second}\nThey came"]
}

test "where either of two notes could be the original, the cell is taken to have grown one way" {
  expect unpacked([third, first, second, first, "They came"])
    == ["1: {first}\nThey came", "2: {second}", "3: {third}", "3 copies 1: {first}"]
}

test "two notes of one day may have the same first line" {
  (one, other) = ("10/03/2026 JS: rang\nno reply", "10/03/2026 JS: rang\nshe is in")
  expected = ["1: {one}", "2: {other}", "3: {second}"]
  expect unpacked([one, other, second]) == expected
  expect unpacked([second, other, one]) == expected
}

test "two untimed notes of one day aren't taken for a note and its copy" {
  again = "15/03/2026 AB: no reply"
  expect unpacked([again, first, "They came", second, first, first]) == [
    "1: {first}",
    "2: {second}",
    "2 copies 1: {first}",
    "3: {again} + They came",
    "3 copies 1: {first}",
  ]
}

test "a paste that stops in mid-line isn't taken for the original" {
  expect unpacked([third, "{first} from Acme", second, first])
    == ["1: {first} from Acme", "2: {second}", "2 copies 1: {first}", "3: {third}"]
}

test "a note beneath a word such as on is the original of its later pastes" {
  (middle, paste) = ("{second}, passed on", "{first}\nThey came")
  expect unpacked([third, paste, middle, first])
    == ["1: {first}", "2: {middle}", "3: {third} + They came", "3 copies 1: {first}"]

  // With the paste for an original, the cell would have grown downward, and these two would swap.
  later = "15/03/2026 CD: no access"
  expect unpacked([third, first, later, middle, first])
    == ["1: {first}", "2: {middle}", "3: {later}", "4: {third}", "4 copies 1: {first}"]
}

test "a paste with new words after it isn't taken for the note that the cell grew from" {
  expect unpacked([third, first, "{second}, see", "{first}. They came"])
    == ["1: {first}", "2: {second}, see + . They came", "2 copies 1: {first}", "3: {third}"]
}

test "a second note of one day isn't taken for a paste because it begins like the first" {
  (one, other) = ("10/03/2026 JS: rang her at home, passed on", "10/03/2026 JS: rang her at work")
  expect unpacked([one, other]) == ["1: {one}", "2: {other}"]
  expect unpacked(["{second}, passed on", other, one])
    == ["1: {one}", "2: {other}", "3: {second}, passed on"]
  expect unpacked(["{first}. Passed on", "{first}. Rang"])
    == ["1: {first}. Passed on", "2: {first}. Rang"]
}

test "beneath a word such as on, the first day's notes can all read as pastes of a shorter copy" {
  (day, paste) = ("10/03/2026 JS: rang", "10/03/2026 JS: rang.")
  lines = ["{third} on", "{day} Acme on", "{day} her on", "{second} on", paste]
  expect unpacked(lines)[0] == "1: {paste}"
}

test "a nested paste's last line reads as the original, if the whole cell could have grown from it" {
  nested = "{second}\n{first}"
  expect unpacked(["{third}, see {nested}. They came", nested, first])[0] == "1: {first}. They came"
}

test "the words before a paste aren't taken for its author" {
  (oldest, newer) = ("JS 02/03/2026: awaiting parts", "AB 09/03/2026: rang")
  (before, after) = (each("Told", "Told Ann"), each("", " today", "\ntoday"))
  expected = [
    "2 JS: awaiting parts (awaiting parts)",
    "9 AB: rang {before}{after.replace("\n", " ")}",
    "copy of 1: {oldest}",
  ]
  expect events([signed], [oldest, newer, "{before} {oldest}{after}"]) == expected
  expect events([signed], [newer, "{before} {oldest}{after}", oldest]) == expected
}

test "the words before a paste aren't taken for its author on the day of its original" {
  oldest = "JS 02/03/2026: awaiting parts"
  expect events([signed], [oldest, "AB 02/03/2026: no access", "Told {oldest}"])[1..]
    == ["2 AB: no access Told (no access)", "copy of 1: {oldest}"]
}

test "two people whose names end alike may write on one day" {
  expect events([signed], ["Lee 02/03/2026: rang her", "Ann Lee 02/03/2026: rang Acme"])
    == ["2 Lee: rang her", "2 Ann Lee: rang Acme"]
  expect events([signed], ["Ann Lee 02/03/2026: rang", "Lee 02/03/2026: rang"])
    == ["2 Ann Lee: rang", "2 Lee: rang"]
}

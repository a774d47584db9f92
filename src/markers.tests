expect read("a<br>b<br/>c\nd", ["<br>", "<br/>"]).text == "a\nb\nc\nd"
expect read("¶é¶", ["¶"]).text == "\né\n"

test "a marker matches exactly as it's given" {
  expect read("a<BR>b<br >c<br>d", ["<br>"]).text == "a<BR>b<br >c\nd"
  expect read(`a\nb\\nc`, [`\n`]).text == "a\nb\\\nc"
}

test "matches go from left to right, and the longest at one place wins" {
  expect read(`a\r\nb`, each([`\r`, `\n`, `\r\n`], [`\r\n`, `\n`, `\r`])).text == "a\nb"
  expect read("a|||b", ["||"]).text == "a\n|b"
  expect read("axyzzb", ["yzz", "xy"]).text == "a\nzzb"
}

test "a marker makes one break with a real one straight after it, and with nothing else" {
  real = each("\n", "\r\n", "\r", "\u{b}")
  expect read("a<br>{real}b", ["<br>"]).text == "a\nb"
  expect read("a<br> {real}b", ["<br>"]).text == "a\n \nb"
  two = each(
    "<br><br>",
    "{real}<br>",
    "<br><br>{real}",
    "<br>{real}{real}",
    "<br>{real}<br>{real}",
    "{real}<br>\n",
  )
  expect read("a{two}b", ["<br>"]).text == "a\n\nb"
}

test "a marker may hold a real break" {
  expect read("a\n\nb\r\nc", [each("\n", "\r")]).text == "a\n\nb\nc"
  expect read("a\r\n<br>b", ["\n<br>"]).text == "a\nb"
}

test "a cell with no marker is left as it is" {
  expect read("a\r\nb\u{b}", each([], ["<br>"])) == Reading { text: "a\r\nb\u{b}" }
}

table Break  | text: Str {
  tag        | "<br>"
  pilcrow    | "¶"
  tag_and_lf | "<br>\n"
  tag_and_cr | "<br>\r"
  and_crlf   | "¶\r\n"
}

table Line | text: Str {
  blank    | ""
  plain    | "rang"
  wide     | "£🔧"
  near     | "<br"
}

test "each line is kept, and can be found again in the export" (lines: List<(Line, Break)>) {
  cell = lines.map(((line, ending)) => line.text + ending.text).join("")
  reading = read(cell, ["<br>", "¶"])
  var text = "", exported = 0
  for (line, ending) in lines {
    text.add(line.text)
    exported += line.text.char_count()
    expect text.char_count() + shift_at(reading.shifts, text.size) == exported

    text.add("\n")
    exported += ending.text.char_count()
    expect text.char_count() + shift_at(reading.shifts, text.size) == exported
  }

  expect reading.text == text
}

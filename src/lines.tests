test "a line ends just past its break, and CR LF is one break" {
  line_break = each("\n", "\r\n", "\r", "\u{b}")
  cell = "rang{line_break}{line_break}wrote"
  found = of(cell)
  expect found.map(line => "{cell[line.start..line.end]}")
    == ["rang{line_break}", "{line_break}", "wrote"]
  expect found.all(line => is_boundary(cell, line.start) and is_boundary(cell, line.end))
  expect not is_boundary(cell, each(1, 4, cell.size - 1))
}

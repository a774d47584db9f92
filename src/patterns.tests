expect parse(` [{date}  {time}]`).pieces
  == [Piece.literal("["), :field(:date), :space, :field(:time), :literal("]")]

expect parse(each("", "JS:", `{time} {author}:`)) fails :no_date
expect parse(each(`{date} {date}`, `{date} {shortdate}`, `{shortdate}{shortdate}`)) fails :two_dates
expect parse(`{date} {time}-{time}`) fails :two_times
expect parse(each(`{author} {date} {initials}`, `{initials}/{initials} {date}`)) fails :two_authors
expect parse(`{date} {surname}:`) fails :unknown_field("surname")
expect parse(each(`{Date}`, `{date} {}`, `{date} { time }`)) fails :unknown_field(_)

expect parse(
  each(`{date`, `date}`, `{date} {`, `{date}}`, `{{date}}`, `{date {time}`)
) fails :unpaired_brace

test "a pattern is accepted just if it has one date, and no second time or author" (
  fields: List<Field>,
) {
  text = fields.map(field => "\{{field.name}}").join(each(" ", "", "é-"))
  is_accepted = { parse(text).text == text } catch _ { false }
  expect is_accepted
    == (text.count("date}") == 1
      and text.count("time") < 2
      and text.count("author") + text.count("initials") < 2)
}

fn days(opened: DayNumber, ended: DayNumber, turns: [(Int, Party)]) -> List<Int> {
  account(opened, ended, turns.map(((day, party)) => Turn { day, party })).periods
    .map(period => period.days)
}

expect account(10, 20, []).totals == Totals { tenant: 0, office: 10, contractor: 0 }
expect days(10, 10, [(10, :tenant)]) == [0, 0]

test "the last turn of a day takes that day" {
  expect days(10, 20, [(12, :tenant), (12, :contractor), (17, :office)]) == [2, 0, 5, 3]
}

test "turns from outside the time open add no days" {
  expect days(10, 20, [(1, :contractor), (5, :tenant), (900_000, :contractor)]) == [0, 0, 10, 0]
}

test "an address names a day of the season or a date, and anything else names none" {
  expect day_named("12", none) == :season(12)
  expect day_named(none, "2027-01-09") == :dated(Date { year: 2027, month: 1, day: 9 })
  expect day_named(each("0", "13", "-1", "two", ""), none) is none
  expect day_named(none, "2027-02-30") is none and day_named(none, none) is none
}

test "a fifth farmer comes on Saturday and Sunday" {
  friday_to_monday = [8, 9, 10, 11].map(day => Day.dated(Date { year: 2027, month: 1, day }))
  expect friday_to_monday.map(day => day.chapter().puzzle.farmers.size) == [4, 5, 5, 4]
}

test "the earliest and latest dates have puzzles" {
  day = day_named(none, each("0001-01-01", "1969-12-31", "9999-12-31")) else panic("not a date")
  expect day.chapter().puzzle.farmers.size >= 4
}

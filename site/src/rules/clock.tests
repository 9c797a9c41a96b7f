const morning = Stretch { first: 4, last: 9 }
const past_midnight = Stretch { first: 22, last: 2 }

test "a stretch counts its first hour and its last" {
  expect morning.hours() == 6
  expect past_midnight.hours() == 5
  expect Stretch { first: 7, last: 7 }.hours() == 1
  expect Stretch { first: 7, last: 6 }.hours() == 24
}

test "night runs from hour 18 through hour 5" {
  expect morning.night_hours() == 2
  expect past_midnight.night_hours() == 5
  expect Stretch { first: 6, last: 17 }.night_hours() == 0
  expect Stretch { first: 17, last: 6 }.night_hours() == 12
}

test "stretches overlap if they have even one hour in common" {
  expect past_midnight.overlaps(Stretch { first: 2, last: 5 })
  expect past_midnight.overlaps(Stretch { first: 19, last: 22 })
  expect past_midnight.overlaps(Stretch { first: 23, last: 0 })
  expect not past_midnight.overlaps(Stretch { first: 3, last: 21 })
}

test "time runs clockwise from the bottom" {
  expect [0.0, 6.0, 12.0, 18.0, 30.0].map(time => placed_at(100.0, time)) == [
    "translate(0 100)", "translate(-100 0)", "translate(0 -100)", "translate(100 0)",
    "translate(-100 0)",
  ]
}

test "an arc takes the long way round only if it's over twelve hours" {
  expect arc(100.0, 18.0, 24.0) == "M 100 0 A 100 100 0 0 1 0 100"
  expect arc(100.0, 18.0, 36.0) == "M 100 0 A 100 100 0 1 1 0 -100"
  expect arc(100.0, 24.0, 18.0) == "M 0 100 A 100 100 0 0 0 100 0"
}

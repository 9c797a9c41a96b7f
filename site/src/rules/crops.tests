fn melons_on(first: Int, last: Int) -> Health { Crop.melons.health_on(Stretch { first, last }) }

test "melons take six or seven hours" {
  expect melons_on(22, 2) == :dry(1)
  expect melons_on(22, 3) == :thriving
  expect melons_on(22, 4) == :thriving
  expect melons_on(22, 6) == :flooded(2)
}

test "five of those hours have to be at night" {
  expect melons_on(16, 22) == :thriving
  expect melons_on(15, 21) == :scorched(1)
  expect melons_on(8, 13) == :scorched(5)
}

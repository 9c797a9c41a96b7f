test "a generated puzzle can be solved, and each of its words fits the dial" (
  seed: Int,
  count: FarmerCount,
) {
  set_time_limit(120s)
  puzzle = generate(seed, count)
  expect puzzle.farmers.size == count and puzzle.farmers.any(farmer => farmer.crop.at_night > 0)
  expect not solutions(puzzle).is_empty()
  expect Set.of(puzzle.words).size == puzzle.words.size
  expect puzzle.words.all(
    word => lexicon.has(word) and not stretches_for(puzzle.dial, word).is_empty()
  )
}

test "a seed always gives the same puzzle, so that friends can compare" {
  expect generate(7, 4).dial == "EWELPSIANGFEARJMABMAURNO"
}

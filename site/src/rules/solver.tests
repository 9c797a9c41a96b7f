import ./board { Board }
import ./samples { sample, share_of }

test "the sample has two solutions, and the better has eight letters" {
  found = solutions(sample)
  expect found == [
    [share_of("WATER", 21, 3), share_of("FIG", 8, 12)],
    [share_of("TEA", 0, 5), share_of("FIG", 8, 12)],
  ]
  expect most_letters(found) == 8
}

test "each solution can be played on a board" {
  for plan in solutions(sample) {
    var board = Board(sample)
    for farmer, share in plan { board.give(farmer, share) }
    expect board.is_solved() and board.letters() == letters_in(plan)
  }
}

test "there's no solution if the only words that suit overlap" {
  crowded = Puzzle { ..sample, farmers: [sample.farmers[0], sample.farmers[0]] }
  expect solutions(crowded) == []
}

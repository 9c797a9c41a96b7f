import ./samples { sample, share_of }

test "each stretch is offered with what it would do to the crop" {
  offers = offers_for(Board(sample), 1, "FIG")
  expect offers.map(offer => offer.share) == [share_of("FIG", 8, 10), share_of("FIG", 8, 12)]
  expect offers.map(offer => offer.health) == [:dry(1), :thriving]
}

test "a stretch that's partly taken is listed with its refusal" {
  var board = Board(sample)
  board.give(0, share_of("WATER", 21, 3))
  expect offers_for(board, 1, "TEA").first()?.refusal == :hours_taken(0)
}

test "a farmer with no water comes before one with the wrong amount" {
  var board = Board(sample)
  board.give(1, share_of("FIG", 8, 10))
  expect next_in_need(board, 1) == 0
  board.give(0, share_of("WATER", 21, 3))
  expect next_in_need(board, 0) == 1
  board.give(1, share_of("FIG", 8, 12))
  expect next_in_need(board, 0) is none
}

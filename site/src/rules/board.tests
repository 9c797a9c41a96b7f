import ./samples { sample, share_of }

test "a farmer gets the skipped hours too, on both sides of midnight" {
  var board = Board(sample)
  board.give(0, share_of("WATER", 21, 3))
  expect [20, 21, 23, 0, 2, 3, 4].map(hour => board.owner_of(hour)) == [none, 0, 0, 0, 0, 0, none]
  expect board.spare_hours() == 17 and board.letters() == 5
}

test "a share is refused if even one of its hours is somebody else's" {
  var board = Board(sample)
  board.give(0, share_of("WATER", 21, 3))
  expect board.give(1, share_of("RAIN", 3, 13)) fails Refusal.hours_taken(0)
  expect board.give(1, share_of("TEA", 0, 5)) fails Refusal.hours_taken(0)
  board.take_back(0)
  board.give(1, share_of("TEA", 0, 5))
}

test "a new share replaces the farmer's own" {
  var board = Board(sample)
  board.give(0, share_of("WATER", 21, 3))
  board.give(0, share_of("TEA", 0, 5))
  expect board.owner_of(21) is none and board.owner_of(5) == 0
}

test "a word has to be in the basket, fit its stretch, and be free" {
  var board = Board(sample)
  expect board.give(0, share_of("WAR", 21, 3)) fails Refusal.not_on_offer
  expect board.give(0, share_of("WATER", 21, 4)) fails Refusal.not_on_offer
  board.give(1, share_of("FIG", 8, 10))
  expect board.give(0, share_of("FIG", 8, 12)) fails Refusal.word_taken(1)
}

test "the day is solved once every crop thrives" {
  var board = Board(sample)
  board.give(0, share_of("WATER", 21, 3))
  expect not board.is_solved()
  board.give(1, share_of("FIG", 8, 10))
  expect board.health_of(1) == :dry(1) and not board.is_solved()
  board.give(1, share_of("FIG", 8, 12))
  expect board.is_solved()
}

test "a board comes back from its save, whatever was played" (moves: List<(Bool, u8)>) {
  choices = [
    share_of("WATER", 21, 3), share_of("TEA", 0, 5), share_of("FIG", 8, 10), share_of("FIG", 8, 12),
    share_of("RAIN", 3, 13),
  ]
  var board = Board(sample)
  for (is_first, pick) in moves {
    board = board.after_giving(if is_first { 0 } else { 1 }, choices[pick % 5])
  }

  expect Board.restored(sample, board.shares).shares == board.shares
}

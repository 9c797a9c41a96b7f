import ./offers { offers_for }
import ./puzzle { Puzzle }
import ./samples { sample, share_of }
import ./season { chapters }
import ./solver { solutions }

test "a hint builds on what the player has, unless the aim is the finest harvest" {
  var board = Board(sample)
  board.give(0, share_of("TEA", 0, 5))
  expect hint_for(board, solutions(sample)) == :try_share(1, share_of("FIG", 8, 12))
  expect hint_for(board, finest_of(solutions(sample), 8)) == :take_back(0)
}

test "a hint for the finest harvest settles for any board that earns it" {
  // WATER and FIG make the basket's eight letters. WATER and FIGG would make nine.
  puzzle = Puzzle { ..sample, found: ["FIGG"] }
  var board = Board(puzzle)
  board.give(1, share_of(each("FIG", "FIGG"), 8, 12))
  expect hint_for(board, finest_of(solutions(puzzle), 8)) == :try_share(0, share_of("WATER", 21, 3))
}

test "following the hints solves any day, from any muddle" (day: u8, moves: List<(u8, u8, u8)>) {
  puzzle = chapters[day % chapters.size].puzzle
  var board = Board(puzzle)
  for (who, which, way) in moves {
    farmer = who % puzzle.farmers.size
    offers = offers_for(board, farmer, puzzle.words[which % puzzle.words.size])
    board = board.after_giving(farmer, offers[way % offers.size].share)
  }

  plans = solutions(puzzle)
  for _ in 0..2 * puzzle.farmers.size {
    hint = hint_for(board, plans) else break
    match hint {
      :try_share(farmer, share) => board.give(farmer, share)
      :take_back(farmer) => board.take_back(farmer)
    }
  }

  expect board.is_solved()
}

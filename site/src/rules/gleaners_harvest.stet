// The medal for winning with the most found words. `whole` is the day's fully gleaned puzzle.
import ./board { Board }
import ./puzzle { Puzzle, Share }
import ./solver { a_solution_wins, a_won_board_is_a_solution, follows, solutions }

// How many of the board's shares are found words. A word in the basket is never one.
pub fn found_on(board: Board) -> Int {
  claim result == board.shares.count(entry => {
    entry is some(share)
      and board.puzzle.found.has(share.word)
      and not board.puzzle.words.has(share.word)
  })

  board.shares.count(entry => entry is some(share) and not board.puzzle.words.has(share.word))
}

// The same for a plan. Only the puzzle's basket matters, and not what has been found in it.
pub fn found_in(plan: [Share], puzzle: Puzzle) -> Int {
  plan.count(share => not puzzle.words.has(share.word))
}

// The most found words that any of these solutions has. A day has no medal if that's 0.
pub fn most_found(plans: [List<Share>], whole: Puzzle) -> Int {
  claim every plan in plans { found_in(plan, whole) <= result }
  claim if plans.is_empty() {
    result == 0
  } else {
    any plan in plans { found_in(plan, whole) == result }
  }

  plans.map(plan => found_in(plan, whole)).max() else 0
}

pub fn earns_gleaners_harvest(board: Board, target: Int) -> Bool {
  target > 0 and board.is_solved() and found_on(board) >= target
}

// Whether the board wins this day, with whatever words its player has found.
spec fn wins_the_day(board: Board, whole: Puzzle) -> Bool {
  board.puzzle.grows_into(whole) and board.is_solved()
}

// No won board beats the target, and if the day can be won, the target can be reached.
pub proof fn the_gleaners_target_is_right(whole: Puzzle, target: Int) {
  require target == most_found(solutions(whole), whole)
  claim every board: Board {
    if wins_the_day(board, whole) { found_on(board) <= target }
  }

  claim if target > 0 or any board: Board { wins_the_day(board, whole) } {
    any board: Board { wins_the_day(board, whole) and found_on(board) == target }
  }

  spec plans = solutions(whole)
  prove every board: Board {
    if wins_the_day(board, whole) { not plans.is_empty() and found_on(board) <= target }
  } by {
    if wins_the_day(board, whole) { a_won_board_is_a_solution(board, whole) }
  }

  prove every plan in plans {
    any board: Board {
      wins_the_day(board, whole) and found_on(board) == found_in(plan, whole)
    }
  } by {
    a_solution_wins(whole, plan)

    // A board has as many found words as the plan that it follows.
    prove every board: Board {
      if board.puzzle == whole and follows(board, plan) { found_on(board) == found_in(plan, whole) }
    }
  }
}

// The medal goes to exactly the won boards that use a found word, and that no won board outdoes.
pub proof fn the_gleaner_is_unbeaten(board: Board, whole: Puzzle, target: Int) {
  require board.puzzle.grows_into(whole) and target == most_found(solutions(whole), whole)
  claim earns_gleaners_harvest(board, target)
    == (board.is_solved() and target > 0 and found_on(board) == target)
  claim earns_gleaners_harvest(board, target)
    == (board.is_solved() and found_on(board) > 0 and every rival: Board {
      if wins_the_day(rival, whole) { found_on(rival) <= found_on(board) }
    })

  the_gleaners_target_is_right(whole, target)
}

// A nudge toward whichever solution is nearest to what the player has done.
import ./board { Board }
import ./puzzle { Share }
import ./solver { a_won_board_is_a_solution, follows, letters_in, score_of, solutions }

pub type Hint = try_share(farmer: Int, share: Share) | take_back(farmer: Int)

// `plans` are the solutions to aim for. This is none if the board already has one of them.
pub fn hint_for(board: Board, plans: [List<Share>]) -> Hint? {
  require every plan in plans { plan.size == board.shares.size }

  // There's always a hint, unless there's nothing to aim for or the player is there already.
  claim (result is none) == (plans.is_empty() or any plan in plans { follows(board, plan) })

  // A player is never told to take a word back while there's a way to finish without that.
  claim if result is some(:take_back(_)) {
    every plan in plans { not keeps_all(board, plan) }
  }

  // The word to take back is one that has to go, on the way that takes back the fewest.
  claim if result is some(:take_back(farmer)) {
    0 <= farmer < board.shares.size and any plan in plans {
      is_astray(board, plan, farmer)
        and every other in plans { stray_count(board, plan) <= stray_count(board, other) }
    }
  }

  // A share that's suggested is part of a solution that keeps all of the player's shares.
  claim if result is some(:try_share(farmer, share)) {
    any plan in plans { plan[farmer] == share and keeps_all(board, plan) }
  }

  // It's for a farmer who has none yet.
  claim if result is some(:try_share(farmer, _)) {
    0 <= farmer < board.shares.size and board.shares[farmer] is none
  }

  nearest = try plans.min_by(plan => strays(board, plan).size)
  if strays(board, nearest).first() is some(farmer) { return :take_back(farmer) }

  waiting = try board.shares.find_where(entry => entry is none)
  :try_share(waiting, nearest[waiting])
}

spec fn keeps_all(board: Board, plan: [Share]) -> Bool {
  every farmer, entry in board.shares { entry is none or entry == plan[farmer] }
}

// Whether the farmer holds a share that the plan doesn't give them.
spec fn is_astray(board: Board, plan: [Share], farmer: Int) -> Bool {
  board.shares[farmer] is some(share) and share != plan[farmer]
}

spec fn stray_count(board: Board, plan: [Share]) -> Int {
  range_list(0, board.shares.size).count(farmer => is_astray(board, plan, farmer))
}

fn strays(board: Board, plan: [Share]) -> List<Int> {
  require plan.size == board.shares.size
  claim result.is_empty() == keeps_all(board, plan)
  claim result.size == stray_count(board, plan)
  claim every farmer in result { 0 <= farmer < plan.size and is_astray(board, plan, farmer) }

  var farmers = List<Int>()
  for farmer, entry in board.shares {
    if entry is some(share) and share != plan[farmer] { farmers.push(farmer) }
  }

  farmers
}

// The plans that earn the finest harvest. With found words, one may have more than `best_score`.
pub fn finest_of(plans: [List<Share>], best_score: Int) -> List<List<Share>> {
  claim every plan: List<Share> {
    result.has(plan) == (plans.has(plan) and score_of(plan) >= best_score)
  }

  plans.filter(plan => letters_in(plan) >= best_score)
}

// A share that's suggested is never refused, its crop thrives on it, and the player has its word.
pub proof fn a_suggestion_can_be_taken(
  board: Board,
  plans: [List<Share>],
  farmer: Int,
  share: Share,
) {
  require every plan in plans { solutions(board.puzzle).has(plan) }
  require hint_for(board, plans) == :try_share(farmer, share)
  claim board.allows(farmer, share) and board.puzzle.has_word(share.word)
  claim board.puzzle.farmers[farmer].crop.health_on(share.stretch) == :thriving
}

// "You can't water everyone from here with the words you have" is true: each board that's won with
// those words lacks one of the player's shares.
pub proof fn a_dead_end_is_real(board: Board, won: Board) {
  require won.puzzle == board.puzzle and won.is_solved()
  require hint_for(board, solutions(board.puzzle)) is some(:take_back(_))
  claim any farmer, entry in board.shares { entry is not none and entry != won.shares[farmer] }

  a_won_board_is_a_solution(won, board.puzzle)
}

// So is "You can't reach the finest harvest from here".
pub proof fn a_dead_end_for_the_finest_is_real(board: Board, finest: Board, best: Int) {
  require finest.puzzle == board.puzzle and finest.is_solved()
  require finest.score() >= best
  require hint_for(board, finest_of(solutions(board.puzzle), best)) is some(:take_back(_))
  claim any farmer, entry in board.shares { entry is not none and entry != finest.shares[farmer] }

  a_won_board_is_a_solution(finest, board.puzzle)
}

// A nudge toward whichever solution is nearest to what the player has done.
import ./board { Board }
import ./puzzle { Share }
import ./solver { letters_in, most_letters, score_of }

pub type Hint = try_share(farmer: Int, share: Share) | take_back(farmer: Int)

// `plans` are the solutions to aim for. This is none if the board already has one of them.
pub fn hint_for(board: Board, plans: [List<Share>]) -> Hint? {
  require every plan in plans { plan.size == board.shares.size }

  // A player is never told to take a word back while there's a way to finish without that.
  claim if result is some(:take_back(_)) {
    every plan in plans { not keeps_all(board, plan) }
  }

  // A share that's suggested is part of a solution that keeps all of the player's shares.
  claim if result is some(:try_share(farmer, share)) {
    any plan in plans { plan[farmer] == share and keeps_all(board, plan) }
  }

  nearest = try plans.min_by(plan => strays(board, plan).size)
  if strays(board, nearest).first() is some(farmer) { return :take_back(farmer) }

  waiting = try board.shares.find_where(entry => entry is none)
  :try_share(waiting, nearest[waiting])
}

spec fn keeps_all(board: Board, plan: [Share]) -> Bool {
  every farmer, entry in board.shares { entry is none or entry == plan[farmer] }
}

// The farmers who hold a share that the plan doesn't give them.
fn strays(board: Board, plan: [Share]) -> List<Int> {
  require plan.size == board.shares.size
  claim result.is_empty() == keeps_all(board, plan)

  var farmers = List<Int>()
  for farmer, entry in board.shares {
    if entry is some(share) and share != plan[farmer] { farmers.push(farmer) }
  }

  farmers
}

pub fn finest_of(plans: [List<Share>]) -> List<List<Share>> {
  claim every plan: List<Share> {
    result.has(plan)
      == (plans.has(plan) and every other in plans { score_of(other) <= score_of(plan) })
  }

  best = most_letters(plans)
  plans.filter(plan => letters_in(plan) == best)
}

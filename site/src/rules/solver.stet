// Finds every way to water a village. The best score, the hints and new puzzles all rest on this.
import ./board { Board, are_apart, is_on_offer }
import ./crops { Crop }
import ./puzzle { Puzzle, Share }
import ./spelling { Dial, Word, fits, stretches_for }

// Whether `plan` gives the first `count` farmers shares that the board allows and their crops like.
spec fn waters(puzzle: Puzzle, plan: [Share], count: Int) -> Bool {
  plan.size == count
    and every i in 0..count { suits(puzzle, puzzle.farmers[i].crop, plan[i]) }
    and every i in 0..count {
      every earlier in 0..i { are_apart(plan[earlier], plan[i]) }
    }
}

spec fn suits(puzzle: Puzzle, crop: Crop, share: Share) -> Bool {
  is_on_offer(puzzle, share) and crop.health_on(share.stretch) == :thriving
}

// Each solution has a share for each farmer, in the farmers' order.
pub fn solutions(puzzle: Puzzle) -> List<List<Share>> {
  claim every plan: List<Share> {
    result.has(plan) == waters(puzzle, plan, puzzle.farmers.size)
  }

  shares = possible_shares(puzzle)
  var plans: List<List<Share>> = [[]]
  for count, farmer in puzzle.farmers {
    // The plans so far are all the ways to water the farmers so far.
    invariant every plan: List<Share> { plans.has(plan) == waters(puzzle, plan, count) }

    suitable = shares.filter(share => farmer.crop.health_on(share.stretch) == :thriving)
    plans = extended(plans, suitable)
  }

  plans
}

fn possible_shares(puzzle: Puzzle) -> List<Share> {
  claim every share: Share { result.has(share) == is_on_offer(puzzle, share) }

  shares_of(puzzle.dial, puzzle.words) + shares_of(puzzle.dial, puzzle.found)
}

fn shares_of(dial: Dial, words: [Word]) -> List<Share> {
  claim every share: Share {
    result.has(share) == (words.has(share.word) and fits(dial, share.word, share.stretch))
  }

  words.flat_map(word => stretches_for(dial, word).map(stretch => Share { word, stretch }))
}

// Every way to add one of `shares` to one of `plans`.
fn extended(plans: [List<Share>], shares: [Share]) -> List<List<Share>> {
  claim every plan: List<Share> {
    result.has(plan)
      == (plan.size > 0
        and plans.has(plan[..plan.size - 1])
        and shares.has(plan[plan.size - 1])
        and has_room(plan[..plan.size - 1], plan[plan.size - 1]))
  }

  plans.flat_map(plan => shares.filter(share => has_room(plan, share)).map(share => plan + [share]))
}

fn has_room(plan: [Share], share: Share) -> Bool {
  claim result == every held in plan { are_apart(held, share) }

  plan.all(held => held.word != share.word and not held.stretch.overlaps(share.stretch))
}

// What a board that follows this plan would score.
pub spec fn score_of(plan: [Share]) -> Int { plan.sum(share => share.word.size) }

pub fn letters_in(plan: [Share]) -> Int {
  claim result == score_of(plan)

  plan.sum(share => share.word.size)
}

// The highest score that any of these solutions has, or 0 if there are none.
pub fn most_letters(plans: [List<Share>]) -> Int {
  claim every plan in plans { score_of(plan) <= result }
  claim if plans.is_empty() {
    result == 0
  } else {
    any plan in plans { score_of(plan) == result }
  }

  plans.map(plan => letters_in(plan)).max() else 0
}

// Whether the board gives every farmer just the share that the plan does.
pub spec fn follows(board: Board, plan: [Share]) -> Bool {
  plan.size == board.shares.size and every farmer, entry in board.shares { entry == plan[farmer] }
}

// The solver and the board agree on what wins the day, and on the score. Finding more words takes
// away no way of winning.
pub proof fn a_won_board_is_a_solution(board: Board, puzzle: Puzzle) {
  require board.is_solved() and board.puzzle.grows_into(puzzle)
  claim any plan in solutions(puzzle) { follows(board, plan) and score_of(plan) == board.score() }

  spec plan = board.shares.filter_map(entry => entry)
  all_present(board.shares)

  // The board's own shares are the plan.
  prove follows(board, plan)
  prove solutions(puzzle).has(plan)
}

pub proof fn a_solution_wins(puzzle: Puzzle, plan: List<Share>) {
  require solutions(puzzle).has(plan)
  claim any board: Board {
    board.puzzle == puzzle
      and follows(board, plan)
      and board.is_solved()
      and board.score() == score_of(plan)
  }

  spec board = Board.restored(puzzle, plan.map(share => some(share)))
  prove follows(board, plan)
  prove board.is_solved()
  scores_agree(board.shares, plan)
  prove board.score() == score_of(plan)
}

proof fn all_present(entries: [Share?]) {
  require every entry in entries { entry is not none }

  spec plan = entries.filter_map(entry => entry)
  claim plan.size == entries.size and every i, entry in entries { entry == plan[i] }

  if entries.size > 0 { all_present(entries[..entries.size - 1]) }
}

proof fn scores_agree(entries: [Share?], plan: [Share]) {
  require plan.size == entries.size and every i, entry in entries { entry == plan[i] }
  claim entries.sum(entry => entry?.word.size else 0) == score_of(plan)

  if plan.size > 0 {
    scores_agree(entries[..plan.size - 1], plan[..plan.size - 1])
  }
}

// A pointer to a word that the gleaner's harvest needs. It has no room for the word itself.
import ./board { Board }
import ./clock { Hour }
import ./gleaners_harvest { earns_gleaners_harvest, found_in }
import ./puzzle { Puzzle, Share }
import ./solver { a_won_board_is_a_solution, follows, solutions }

pub type Clue = look_from(hour: Hour, letters: Int) | none_missing

// `plans` are the solutions of the fully gleaned puzzle, and `so_far` has the words that are found.
// The board has no say, so the clue stays the same until another word is found.
pub fn clue_for(so_far: Puzzle, plans: [List<Share>], target: Int) -> Clue? {
  // There's a clue on just the days that have the medal.
  claim (result is not none) == any plan in plans { earns(plan, so_far, target) }

  claim (result == :none_missing) == any plan in plans {
    earns(plan, so_far, target) and every share in plan { so_far.has_word(share.word) }
  }

  // It's of an unfound word, on a board that earns the medal with the fewest of those.
  claim if result is some(:look_from(hour, letters)) {
    any plan in plans {
      earns(plan, so_far, target)
        and every other in plans {
          if earns(other, so_far, target) {
            unfound_count(plan, so_far) <= unfound_count(other, so_far)
          }
        }
        and any share in plan {
          not so_far.has_word(share.word)
            and share.stretch.first == hour
            and share.word.size == letters
        }
    }
  }

  earners = plans.filter(plan => earns(plan, so_far, target))
  nearest = try earners.min_by(plan => unfound_count(plan, so_far))
  missing = nearest.first_where(share => not so_far.has_word(share.word)) else return :none_missing
  :look_from(missing.stretch.first, missing.word.size)
}

fn earns(plan: [Share], puzzle: Puzzle, target: Int) -> Bool {
  target > 0 and found_in(plan, puzzle) >= target
}

fn unfound_count(plan: [Share], so_far: Puzzle) -> Int {
  plan.count(share => not so_far.has_word(share.word))
}

// A player who can earn the medal with the words that they have isn't sent to look for another.
pub proof fn no_clue_is_needless(board: Board, whole: Puzzle, target: Int) {
  require board.puzzle.grows_into(whole) and earns_gleaners_harvest(board, target)
  claim clue_for(board.puzzle, solutions(whole), target) == :none_missing

  a_won_board_is_a_solution(board, whole)
}

// And one who's told that they have all the words they need can earn it.
pub proof fn none_missing_is_true(so_far: Puzzle, whole: Puzzle, target: Int) {
  require so_far.grows_into(whole)
  require clue_for(so_far, solutions(whole), target) == :none_missing
  claim any board: Board {
    board.puzzle == so_far and earns_gleaners_harvest(board, target)
  }

  prove every plan in solutions(whole) {
    if earns(plan, so_far, target) and every share in plan { so_far.has_word(share.word) } {
      any board: Board {
        board.puzzle == so_far and earns_gleaners_harvest(board, target)
      }
    }
  } by {
    if earns(plan, so_far, target) and every share in plan { so_far.has_word(share.word) } {
      spec board = Board.restored(so_far, plan.map(share => some(share)))
      prove follows(board, plan)
      prove board.is_solved()
      prove earns_gleaners_harvest(board, target)
    }
  }
}

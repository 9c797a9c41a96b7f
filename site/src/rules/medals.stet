// What a finished day earns.
import json { Json }
import ./board { Board }
import ./puzzle { Puzzle }
import ./solver { a_solution_wins, a_won_board_is_a_solution, most_letters, score_of, solutions }

pub table Medal | title: Str {
  watered       | "Every plot watered"
  finest        | "The finest harvest"
}

Medal is Json

// `best_score` is the most letters that the basket alone allows.
pub fn medal_for(board: Board, best_score: Int) -> Medal? {
  claim (result is not none) == board.is_solved()
  claim (result == :finest) == (board.is_solved() and board.score() >= best_score)

  if not board.is_solved() { return none }
  if board.letters() >= best_score { :finest } else { :watered }
}

// The finest harvest goes to a won board, whatever its words, exactly when no way of watering
// everyone from the basket has more letters. `basket` is the puzzle before anything is found.
pub proof fn the_finest_is_unbeaten(board: Board, basket: Puzzle, best: Int) {
  require best == most_letters(solutions(basket))
  claim (medal_for(board, best) == :finest)
    == (board.is_solved() and every rival: Board {
      if wins(rival, basket) { rival.score() <= board.score() }
    })

  the_best_score_is_right(basket, best)
}

// When the page says "No way of watering everyone has more", that's so whatever words are found.
// `whole` is the fully gleaned puzzle.
pub proof fn no_way_has_more(board: Board, whole: Puzzle, rival: Board) {
  require board.letters() >= most_letters(solutions(whole))
  require rival.puzzle.grows_into(whole) and rival.is_solved()
  claim rival.score() <= board.score()

  a_won_board_is_a_solution(rival, whole)
}

// The score that the player is asked to reach can't be beaten, and can be reached.
pub proof fn the_best_score_is_right(puzzle: Puzzle, best: Int) {
  require best == most_letters(solutions(puzzle))
  claim every board: Board {
    if wins(board, puzzle) { board.score() <= best }
  }

  claim if best > 0 or any board: Board { wins(board, puzzle) } {
    any board: Board { wins(board, puzzle) and board.score() == best }
  }

  spec plans = solutions(puzzle)
  prove every board: Board {
    if wins(board, puzzle) { not plans.is_empty() and board.score() <= best }
  } by {
    if wins(board, puzzle) { a_won_board_is_a_solution(board, puzzle) }
  }

  prove every plan in plans {
    any board: Board { wins(board, puzzle) and board.score() == score_of(plan) }
  } by {
    a_solution_wins(puzzle, plan)
  }
}

spec fn wins(board: Board, puzzle: Puzzle) -> Bool { board.puzzle == puzzle and board.is_solved() }

// Playing a day again never loses its medal.
pub fn better_of(held: Medal?, won: Medal) -> Medal {
  claim (result == :finest) == (held == :finest or won == :finest)

  if held == :finest { :finest } else { won }
}

// Each day's better medal, out of two collections.
pub fn best_of_both(held: Map<Text, Medal>, won: Map<Text, Medal>) -> Map<Text, Medal> {
  // No day loses its medal or gets a worse one, and none gets a medal that it hadn't won.
  claim every day: Text { result.has(day) == (held.has(day) or won.has(day)) }
  claim every day: Text {
    (result.get(day) == :finest) == (held.get(day) == :finest or won.get(day) == :finest)
  }

  var best = copy held
  for day, medal in won { best[day] = better_of(held.get(day), medal) }
  best
}

// What a day's puzzle allows, whatever the player has done.
import ../generator/lexicon { lexicon }
import ../rules/gleaners_harvest { most_found }
import ../rules/gleaning { fully_gleaned, useful_count }
import ../rules/puzzle { Puzzle }
import ../rules/solver { most_letters, solutions }

pub helper day_goals(puzzle: Puzzle) {
  // The puzzle as it would be were every built-in word found, and all the ways to win that.
  pub live whole = fully_gleaned(puzzle, lexicon)
  pub live all_plans = solutions(@whole)

  // The most letters that the basket alone allows, and that every built-in word does.
  pub live best_score = most_letters(solutions(puzzle))
  pub live unbeatable_score = most_letters(@all_plans)

  pub live gleaners_target = most_found(@all_plans, @whole)
  pub live useful_words = useful_count(@whole)
}

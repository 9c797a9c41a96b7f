// A pointer to a word that the gleaner's harvest needs. It has no room for the word itself.
import ./clock { Hour }
import ./gleaner { found_in }
import ./puzzle { Puzzle, Share }

pub type Clue = look_from(hour: Hour, letters: Int) | none_missing

// `plans` are the solutions of the fully gleaned puzzle, and `so_far` has the words that are found.
// The board has no say, so the clue stays the same until another word is found.
pub fn clue_for(so_far: Puzzle, plans: [List<Share>], target: Int) -> Clue? {
  // There's a clue on just the days that have the medal.
  claim (result is not none) == any plan in plans { earns(plan, so_far, target) }

  claim (result == :none_missing) == any plan in plans {
    earns(plan, so_far, target) and every share in plan { so_far.has_word(share.word) }
  }

  // It's of an unfound word, on a board that earns the medal with the fewest of those.
  claim if result is some(:look_from(hour, letters)) {
    any plan in plans {
      earns(plan, so_far, target)
        and every other in plans {
          if earns(other, so_far, target) {
            unfound_count(plan, so_far) <= unfound_count(other, so_far)
          }
        }
        and any share in plan {
          not so_far.has_word(share.word)
            and share.stretch.first == hour
            and share.word.size == letters
        }
    }
  }

  earners = plans.filter(plan => earns(plan, so_far, target))
  nearest = try earners.min_by(plan => unfound_count(plan, so_far))
  missing = nearest.first_where(share => not so_far.has_word(share.word)) else return :none_missing
  :look_from(missing.stretch.first, missing.word.size)
}

fn earns(plan: [Share], puzzle: Puzzle, target: Int) -> Bool {
  target > 0 and found_in(plan, puzzle) >= target
}

fn unfound_count(plan: [Share], so_far: Puzzle) -> Int {
  plan.count(share => not so_far.has_word(share.word))
}

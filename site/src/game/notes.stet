// The hint and the clue that the player has asked for.
import ../days { Day }
import ../progress
import ../rules/clues { Clue, clue_for }
import ../rules/hints { Hint, finest_of, hint_for }
import ../rules/solver { solutions }
import ./goals { day_goals }
import ./hand { players_hand }
import ./ledger { day_ledger }

pub helper day_notes(day: Day, goals: day_goals, ledger: day_ledger, hand: players_hand) {
  var wants_hint = false
  live plans = solutions(ledger.so_far)
  pub live aims_for_finest = ledger.board.is_solved() or progress.medal_of(day) is not none

  pub live hint: Hint? = if @wants_hint {
    hint_for(
      ledger.board,
      if @aims_for_finest { finest_of(@plans, goals.best_score) } else { @plans },
    )
  } else {
    none
  }

  pub fn ask_for_hint() {
    @wants_hint = true
    hand.put_down()
    advice = copy (@hint else return)
    match advice {
      :try_share(farmer, share) => hand.pick_up(share.word, farmer)
      :take_back(farmer) => hand.choose_farmer(farmer)
    }
  }

  pub fn put_hint_away() { @wants_hint = false }

  live next_clue: Clue? = clue_for(ledger.so_far, goals.all_plans, goals.gleaners_target)
  var asked_clue: Clue? = none

  // Once a clue is answered, the next isn't given away unasked, unless it's that none is missing.
  pub live clue: Clue? = if @asked_clue is none {
    none
  } else if @next_clue == @asked_clue or @next_clue == :none_missing {
    @next_clue
  } else {
    none
  }

  pub fn ask_for_clue() { @asked_clue = @next_clue }

  // A clue to a word outlasts any move, since the word is still to be found.
  pub fn follow_move() {
    put_hint_away()
    if @clue == :none_missing { @asked_clue = none }
  }
}

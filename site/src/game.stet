// One day's game, which is made of the parts in game/.
import ./days { Day }
import ./game/field { word_field }
import ./game/goals { day_goals }
import ./game/hand { players_hand }
import ./game/ledger { day_ledger }
import ./game/moves { players_moves }
import ./game/notes { day_notes }
import ./rules/gleaners_harvest { earns_gleaners_harvest }
import ./rules/gleaning { useful_count }
import ./rules/medals { Medal, medal_for }
import ./rules/puzzle { Puzzle }

pub helper game(day: Day, puzzle: Puzzle) {
  pub live goals = day_goals(puzzle)

  live ledger = day_ledger(
    day,
    @goals,
    on.save_shares: @notes.follow_move(),
    on.find: @notes.put_hint_away(),
    on.other_tabs_move: follow_other_tab(),
  )

  pub live hand = players_hand(@ledger)
  pub live notes = day_notes(day, @goals, @ledger, @hand)
  pub live moves = players_moves(@ledger, @hand)
  pub live field = word_field(puzzle.dial, @ledger, @hand, @moves)

  // How the day stands.
  pub live board = @ledger.board
  pub live useful_found = useful_count(@ledger.so_far)
  pub live medal: Medal? = medal_for(@board, @goals.best_score)
  pub live is_unbeatable = @board.letters() >= @goals.unbeatable_score
  pub live is_gleaners_harvest = earns_gleaners_harvest(@board, @goals.gleaners_target)

  // After another tab has played, Undo here would erase its moves, and a hint would be unasked for.
  fn follow_other_tab() {
    @moves.forget_history()
    @notes.put_hint_away()
  }
}

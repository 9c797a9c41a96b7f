// The state of one day's game: the board, and what the player is looking at.
import ./days { Day }
import ./game/goals { day_goals }
import ./game/hand { players_hand }
import ./game/ledger { day_ledger }
import ./game/moves { players_moves }
import ./game/notes { day_notes }
import ./generator/lexicon { lexicon }
import ./rules/draft { Letter, edited, rubbed_out, text_of, touched_stretch }
import ./rules/gift { Fate, Gift }
import ./rules/gleaner { earns_gleaners_harvest }
import ./rules/gleaning { Outcome, outcome_of, useful_count }
import ./rules/medals { Medal, medal_for }
import ./rules/puzzle { Puzzle, Share }

pub helper game(day: Day, puzzle: Puzzle) {
  pub live goals = day_goals(puzzle)

  live ledger = day_ledger(
    day,
    @goals,
    on.save_shares: @notes.follow_move(),
    on.find: @notes.put_hint_away(),
    on.other_tabs_move: follow_other_tab(),
  )

  pub live board = @ledger.board
  pub live useful_found = useful_count(@ledger.so_far)

  pub live medal: Medal? = medal_for(@board, @goals.best_score)
  pub live is_unbeatable = @board.letters() >= @goals.unbeatable_score
  pub live is_gleaners_harvest = earns_gleaners_harvest(@board, @goals.gleaners_target)

  pub live hand = players_hand(@ledger)
  pub live notes = day_notes(day, @goals, @ledger, @hand)
  pub live moves = players_moves(@ledger, @hand)

  // The word so far, and what came of the last one that was tried, and of giving it.
  pub var draft = List<Letter>()
  pub live spelling = text_of(@draft, puzzle.dial)
  pub live can_give = touched_stretch(@draft) is not none
  pub var outcome: Outcome? = none
  pub var gift: Gift? = none

  pub fn add_letter(letter: Letter) { @draft.push(letter) }

  pub fn edit_word(chars: [Char], from: Int, caret: Int) {
    @draft = edited(@draft, puzzle.dial, chars, from, caret)
  }

  pub fn rub_out() { @draft = rubbed_out(@draft) }

  pub fn try_word() {
    letters = @spelling.trim().upper_ascii()
    if letters.is_empty() { return }

    @ledger.catch_up_on_words()
    tried = outcome_of(@ledger.so_far, lexicon, letters)
    if tried is :found(word) { @ledger.add_found(word) }
    if tried is :found(word) | :known(word) { @hand.pick_up(word, @hand.farmer_for(word)) }

    @outcome = tried
    @gift = none
    @draft.clear()
  }

  pub fn give_word() {
    stretch = touched_stretch(@draft) else return
    (chosen, seen) = (@hand.farmer, copy @board.shares)
    try_word()
    some(:found(spelled) | :known(spelled)) = copy @outcome else return

    // Trying a word turns to its holder, whose share the next Give would then replace.
    if @hand.farmer != chosen { @hand.choose_farmer(chosen) }

    share = Share { word: spelled, stretch }
    fate: Fate = if @board.shares == seen { @moves.give(chosen, share) } else { :overtaken }
    @gift = Gift { farmer: chosen, share, fate }
  }

  // After another tab has played, Undo here would erase its moves, and a hint would be unasked for.
  fn follow_other_tab() {
    @moves.forget_history()
    @notes.put_hint_away()
  }
}

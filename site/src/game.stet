// The state of one day's game: the board, and what the player is looking at.
import extra/undo { History }
import ./days { Day }
import ./game/goals { day_goals }
import ./game/hand { players_hand }
import ./game/ledger { day_ledger }
import ./game/notes { day_notes }
import ./generator/lexicon { lexicon }
import ./rules/board { Board }
import ./rules/draft { Letter, edited, rubbed_out, text_of, touched_stretch }
import ./rules/gift { Fate, Gift }
import ./rules/gleaner { earns_gleaners_harvest }
import ./rules/gleaning { Outcome, outcome_of, useful_count }
import ./rules/medals { Medal, medal_for }
import ./rules/offers { Offer }
import ./rules/puzzle { Puzzle, Share }

pub helper game(day: Day, puzzle: Puzzle) {
  var history = History<List<Share?>>.new()
  pub live can_undo = @history.can_undo()
  pub live can_redo = @history.can_redo()

  pub live goals = day_goals(puzzle)

  live ledger = day_ledger(
    day,
    @goals,
    on.save_shares: @notes.follow_move(),
    on.find: @notes.put_hint_away(),
    on.other_tabs_move: follow_other_tab(),
  )

  pub live board = @ledger.board
  pub live useful_found = useful_count(@ledger.so_far)

  pub live medal: Medal? = medal_for(@board, @goals.best_score)
  pub live is_unbeatable = @board.letters() >= @goals.unbeatable_score
  pub live is_gleaners_harvest = earns_gleaners_harvest(@board, @goals.gleaners_target)

  pub live hand = players_hand(@ledger)
  pub live notes = day_notes(day, @goals, @ledger, @hand)

  // The word so far, and what came of the last one that was tried, and of giving it.
  pub var draft = List<Letter>()
  pub live spelling = text_of(@draft, puzzle.dial)
  pub live can_give = touched_stretch(@draft) is not none
  pub var outcome: Outcome? = none
  pub var gift: Gift? = none

  pub fn add_letter(letter: Letter) { @draft.push(letter) }

  pub fn edit_word(chars: [Char], from: Int, caret: Int) {
    @draft = edited(@draft, puzzle.dial, chars, from, caret)
  }

  pub fn rub_out() { @draft = rubbed_out(@draft) }

  pub fn try_word() {
    letters = @spelling.trim().upper_ascii()
    if letters.is_empty() { return }

    @ledger.catch_up_on_words()
    tried = outcome_of(@ledger.so_far, lexicon, letters)
    if tried is :found(word) { @ledger.add_found(word) }
    if tried is :found(word) | :known(word) { @hand.pick_up(word, @hand.farmer_for(word)) }

    @outcome = tried
    @gift = none
    @draft.clear()
  }

  pub fn give_word() {
    stretch = touched_stretch(@draft) else return
    (chosen, seen) = (@hand.farmer, copy @board.shares)
    try_word()
    some(:found(spelled) | :known(spelled)) = copy @outcome else return

    // Trying a word turns to its holder, whose share the next Give would then replace.
    if @hand.farmer != chosen { @hand.choose_farmer(chosen) }

    share = Share { word: spelled, stretch }
    fate: Fate = if @board.shares == seen { give_share(chosen, share) } else { :overtaken }
    @gift = Gift { farmer: chosen, share, fate }
  }

  // The list of offers already says why a stretch is refused.
  pub fn give(offer: Offer) { _ = give_share(offer.farmer, offer.share) }

  fn give_share(farmer: Int, share: Share) -> Fate {
    var changed = copy @board
    changed.give(farmer, share) catch refusal { return :refused(refusal) }
    if not make_move(changed) { return :overtaken }

    @hand.move_on(farmer)
    :given
  }

  pub fn take_back(farmer: Int) {
    var changed = copy @board
    changed.take_back(farmer)
    if make_move(changed) { @hand.choose_farmer(farmer) }
  }

  pub fn start_over() {
    if make_move(Board(@ledger.so_far)) { @hand.move_on(0) }
  }

  pub fn undo() {
    var shares = copy @board.shares
    if @history.undo(edit shares) { return_to(shares) }
  }

  pub fn redo() {
    var shares = copy @board.shares
    if @history.redo(edit shares) { return_to(shares) }
  }

  fn make_move(changed: Board) -> Bool {
    if changed.shares != @board.shares { @history.record(@board.shares) }
    play_out(changed.shares)
  }

  fn return_to(shares: List<Share?>) {
    if play_out(shares) { @hand.move_on(0) }
  }

  // How many moves have been made in this tab, including Undo and Redo.
  pub var moves = 0

  fn play_out(shares: List<Share?>) -> Bool {
    if @ledger.catch_up_on_moves() { return false }

    @ledger.save_shares(shares)
    @moves += 1
    true
  }

  // After another tab has played, Undo here would erase its moves, and a hint would be unasked for.
  fn follow_other_tab() {
    @history.clear()
    @notes.put_hint_away()
  }
}

// The state of one day's game: the board, and what the player is looking at.
import extra/undo { History }
import ./days { Day }
import ./game/goals { day_goals }
import ./game/ledger { day_ledger }
import ./generator/lexicon { lexicon }
import ./progress
import ./rules/board { Board }
import ./rules/clues { Clue, clue_for }
import ./rules/draft { Letter, edited, rubbed_out, text_of, touched_stretch }
import ./rules/gift { Fate, Gift }
import ./rules/gleaner { earns_gleaners_harvest }
import ./rules/gleaning { Outcome, outcome_of, useful_count }
import ./rules/hints { Hint, finest_of, hint_for }
import ./rules/medals { Medal, medal_for }
import ./rules/offers { Offer, next_in_need, offers_for }
import ./rules/puzzle { Puzzle, Share }
import ./rules/solver { solutions }
import ./rules/spelling { Word }

pub helper game(day: Day, puzzle: Puzzle) {
  var history = History<List<Share?>>.new()
  pub live can_undo = @history.can_undo()
  pub live can_redo = @history.can_redo()

  pub live goals = day_goals(puzzle)

  live ledger = day_ledger(
    day,
    @goals,
    on.save_shares: put_notes_away(),
    on.find: put_hint_away(),
    on.other_tabs_move: follow_other_tab(),
  )

  pub live board = @ledger.board
  live plans = solutions(@ledger.so_far)
  pub live useful_found = useful_count(@ledger.so_far)

  pub live medal: Medal? = medal_for(@board, @goals.best_score)
  pub live is_unbeatable = @board.letters() >= @goals.unbeatable_score
  pub live is_gleaners_harvest = earns_gleaners_harvest(@board, @goals.gleaners_target)

  var wants_hint = false
  pub live aims_for_finest = @medal is not none or progress.medal_of(day) is not none

  pub live hint: Hint? = if @wants_hint {
    hint_for(@board, if @aims_for_finest { finest_of(@plans, @goals.best_score) } else { @plans })
  } else {
    none
  }

  live next_clue: Clue? = clue_for(@ledger.so_far, @goals.all_plans, @goals.gleaners_target)
  var asked_clue: Clue? = none

  // Once a clue is answered, the next isn't given away unasked, unless it's that none is missing.
  pub live clue: Clue? = if @asked_clue is none {
    none
  } else if @next_clue == @asked_clue or @next_clue == :none_missing {
    @next_clue
  } else {
    none
  }

  pub fn ask_for_clue() { @asked_clue = @next_clue }

  // The farmer who gets the next share, and the word whose stretches are on offer.
  pub var farmer: Int = next_in_need(@board, 0) else 0
  pub var word: Word? = none

  pub live offers: List<Offer> = if @word is some(word) {
    offers_for(@board, @farmer, word)
  } else {
    []
  }

  // The word and the offer that the pointer or the focus is on. The dial shows them in passing.
  var glanced_word: Word? = none
  var pointed_share: Share? = none

  // A word that has been given out is judged for its holder, since picking it leads to them.
  pub live drawn_offers: List<Offer> = if @glanced_word is some(word) {
    offers_for(@board, @board.holder_of(word) else @farmer, word)
  } else {
    @offers
  }

  // An offer can go while it's pointed at, so the preview only counts if it's still open.
  pub live preview: Share? =
    @offers.first_where(offer => offer.share == @pointed_share and offer.refusal is none)?.share

  pub live previewed_board = if @preview is some(share) {
    @board.after_giving(@farmer, share)
  } else {
    @board
  }

  // The pointer and the focus may be on different things, and the dial follows the later one.
  pub fn glance_at(word: Word?) {
    @glanced_word = word
    if word is not none { @pointed_share = none }
  }

  pub fn point_at(share: Share?) {
    @pointed_share = share
    if share is some(pointed) and @glanced_word != pointed.word { @glanced_word = none }
  }

  // A word that's in hand stays there, so that it can be tried on one farmer after another.
  pub fn choose_farmer(farmer: Int) {
    @farmer = farmer
    if @word is some(word) and @board.holder_of(word) is not none { @word = none }
  }

  // A word that has been given out leads to its farmer, who may move to another of its stretches.
  pub fn choose_word(word: Word) {
    pick_up(if @word == word { none } else { word })
    turn_to_holder(word)
  }

  fn turn_to_holder(word: Word) {
    if @board.holder_of(word) is some(holder) { @farmer = holder }
  }

  // The offers that go aren't told that the pointer has left them.
  fn pick_up(word: Word?) {
    @word = word
    @glanced_word = none
    @pointed_share = none
  }

  pub fn put_down() {
    @word = none
    @pointed_share = none
  }

  // The word so far, and what came of the last one that was tried, and of giving it.
  pub var draft = List<Letter>()
  pub live spelling = text_of(@draft, puzzle.dial)
  pub live can_give = touched_stretch(@draft) is not none
  pub var outcome: Outcome? = none
  pub var gift: Gift? = none

  pub fn add_letter(letter: Letter) { @draft.push(letter) }

  pub fn edit_word(chars: [Char], from: Int, caret: Int) {
    @draft = edited(@draft, puzzle.dial, chars, from, caret)
  }

  pub fn rub_out() { @draft = rubbed_out(@draft) }

  pub fn try_word() {
    letters = @spelling.trim().upper_ascii()
    if letters.is_empty() { return }

    @ledger.catch_up_on_words()
    tried = outcome_of(@ledger.so_far, lexicon, letters)
    if tried is :found(word) { @ledger.add_found(word) }
    if tried is :found(word) | :known(word) {
      pick_up(word)
      turn_to_holder(word)
    }

    @outcome = tried
    @gift = none
    @draft.clear()
  }

  pub fn give_word() {
    stretch = touched_stretch(@draft) else return
    (chosen, seen) = (@farmer, copy @board.shares)
    try_word()
    some(:found(spelled) | :known(spelled)) = copy @outcome else return

    // Trying a word turns to its holder, whose share the next Give would then replace.
    if @farmer != chosen { choose_farmer(chosen) }

    share = Share { word: spelled, stretch }
    fate: Fate = if @board.shares == seen { give_share(chosen, share) } else { :overtaken }
    @gift = Gift { farmer: chosen, share, fate }
  }

  fn put_hint_away() { @wants_hint = false }

  pub fn ask_for_hint() {
    @wants_hint = true
    put_down()
    advice = copy (@hint else return)
    match advice {
      :try_share(farmer, share) => {
        @farmer = farmer
        pick_up(share.word)
      }
      :take_back(farmer) => @farmer = farmer
    }
  }

  // The list of offers already says why a stretch is refused.
  pub fn give(offer: Offer) { _ = give_share(offer.farmer, offer.share) }

  fn give_share(farmer: Int, share: Share) -> Fate {
    var changed = copy @board
    changed.give(farmer, share) catch refusal { return :refused(refusal) }
    if not make_move(changed) { return :overtaken }

    move_on(farmer)
    :given
  }

  pub fn take_back(farmer: Int) {
    var changed = copy @board
    changed.take_back(farmer)
    if make_move(changed) { choose_farmer(farmer) }
  }

  pub fn start_over() {
    if make_move(Board(@ledger.so_far)) { move_on(0) }
  }

  pub fn undo() {
    var shares = copy @board.shares
    if @history.undo(edit shares) { return_to(shares) }
  }

  pub fn redo() {
    var shares = copy @board.shares
    if @history.redo(edit shares) { return_to(shares) }
  }

  fn make_move(changed: Board) -> Bool {
    if changed.shares != @board.shares { @history.record(@board.shares) }
    play_out(changed.shares)
  }

  fn return_to(shares: List<Share?>) {
    if play_out(shares) { move_on(0) }
  }

  // How many moves have been made in this tab, including Undo and Redo.
  pub var moves = 0

  fn play_out(shares: List<Share?>) -> Bool {
    if @ledger.catch_up_on_moves() { return false }

    @ledger.save_shares(shares)
    @moves += 1
    true
  }

  fn move_on(from: Int) {
    put_down()
    @farmer = next_in_need(@board, from) else @farmer
  }

  // After another tab has played, Undo here would erase its moves, and a hint would be unasked for.
  fn follow_other_tab() {
    @history.clear()
    put_hint_away()
  }

  fn put_notes_away() {
    put_hint_away()
    if @clue == :none_missing { @asked_clue = none }
  }
}

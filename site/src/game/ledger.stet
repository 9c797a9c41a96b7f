// A day's shares and found words. They're always read from the saves, which other tabs write too.
import ../days { Day }
import ../progress
import ../rules/board { Board }
import ../rules/gleaners_harvest { earns_gleaners_harvest }
import ../rules/gleaning { gleaned_so_far }
import ../rules/medals { medal_for }
import ../rules/puzzle { Share }
import ../rules/spelling { Word }
import ../saves { day_saves }
import ./goals { day_goals }

// `on.save_shares` is for this tab's shares, and `on.find` for any tab's words.
pub helper day_ledger(day: Day, goals: day_goals, on.save_shares, on.find, on.other_tabs_move) {
  live saved = day_saves(day, on.other_tabs_move: follow_other_tab(), on.other_tabs_find: on.find())

  // The puzzle with the words that have been found.
  pub live so_far = gleaned_so_far(goals.whole, @saved.found.value)
  pub live board = Board.restored(@so_far, @saved.shares.value)

  fn follow_other_tab() {
    on.other_tabs_move()

    // Its shares may use a word that it found while this tab was asleep.
    catch_up_on_words()
  }

  // A tab that was asleep may have missed what another has saved.
  pub fn catch_up_on_words() { @saved.found.read_again() }

  // Returns true if there were moves to catch up on. Shares that were chosen without seeing those
  // mustn't be saved.
  pub fn catch_up_on_moves() -> Bool {
    seen = copy @saved.shares.value
    @saved.shares.read_again()
    @saved.shares.value != seen
  }

  pub fn save_shares(shares: List<Share?>) {
    // If there isn't room for everything, the medals come first.
    award_medals(Board.restored(@so_far, shares))

    // A share only comes back if its word does.
    if @saved.found.has_failed { @saved.found.save_again() }
    @saved.shares.set(shares)

    // Fewer shares leave more room.
    progress.retry_unsaved_medals()
    on.save_shares()
  }

  pub fn add_found(word: Word) {
    // The save may have a share that was left out for want of this word, and it mustn't come back.
    was_left_out = @saved.shares.value.any(entry => entry?.word == word)
    if was_left_out and not catch_up_on_moves() { save_shares(@board.shares) }

    @saved.found.add([word])
    progress.retry_unsaved_medals()
    on.find()
  }

  // A day may open already won, if the browser had room for its shares and not for its medal.
  task award_missing_medals { award_medals(@board) }

  fn award_medals(board: Board) {
    is_gleaned = earns_gleaners_harvest(board, goals.gleaners_target)
    progress.award(day, medal_for(board, goals.best_score), is_gleaned)
  }
}

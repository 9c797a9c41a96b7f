// The word so far, and what comes of pressing Try or Give.
import ../generator/lexicon { lexicon }
import ../rules/draft { Letter, edited, rubbed_out, text_of, touched_stretch }
import ../rules/gift { Fate, Gift }
import ../rules/gleaning { Outcome, outcome_of }
import ../rules/puzzle { Share }
import ../rules/spelling { Dial }
import ./hand { players_hand }
import ./ledger { day_ledger }
import ./moves { players_moves }

// Give replies with a gift, unless its word is one that Try would refuse.
pub type Reply = outcome(Outcome) | gift(Gift)

pub helper word_field(dial: Dial, ledger: day_ledger, hand: players_hand, moves: players_moves) {
  pub var draft = List<Letter>()
  pub live text = text_of(@draft, dial)
  pub live can_give = touched_stretch(@draft) is not none
  pub var reply: Reply? = none

  pub fn add_letter(letter: Letter) { @draft.push(letter) }

  pub fn edit_word(chars: [Char], from: Int, caret: Int) {
    @draft = edited(@draft, dial, chars, from, caret)
  }

  pub fn rub_out() { @draft = rubbed_out(@draft) }

  pub fn try_word() {
    if @text.trim().is_empty() { return }

    outcome = hand_in_word()
    if outcome is :found(word) | :known(word) { hand.pick_up(word, hand.farmer_for(word)) }
    @reply = :outcome(outcome)
  }

  pub fn give_word() {
    stretch = touched_stretch(@draft) else return
    (farmer, seen) = (hand.farmer, copy ledger.board.shares)
    outcome = hand_in_word()
    :found(word) | :known(word) = outcome else {
      @reply = :outcome(outcome)
      return
    }

    // If the share isn't given, the word's stretches are on offer, unless it's another farmer's.
    hand.pick_up(word, farmer)
    if hand.farmer_for(word) != farmer { hand.put_down() }

    // Handing the word in may have caught this tab up with another, whose shares were unseen.
    share = Share { word, stretch }
    fate: Fate = if ledger.board.shares == seen { moves.give(farmer, share) } else { :overtaken }
    @reply = :gift(Gift { farmer, share, is_new_word: outcome is :found(_), fate })
  }

  // Empties the field, and adds its word to the found ones if it can be found.
  fn hand_in_word() -> Outcome {
    ledger.catch_up_on_words()
    outcome = outcome_of(ledger.so_far, lexicon, @text.trim().upper_ascii())
    if outcome is :found(word) { ledger.add_found(word) }
    @draft.clear()
    outcome
  }
}

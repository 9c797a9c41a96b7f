// What comes of pressing Give, once its word has been accepted.
import ./board { Board, Refusal }
import ./puzzle { Share }

// A gift is `overtaken` if the tab had slept through another's moves, and caught up instead.
pub type Fate = given | refused(Refusal) | overtaken

// `is_new_word` is true if the same press found the word.
pub data Gift { farmer: Int, share: Share, is_new_word: Bool, fate: Fate }

// A later move can take the share away, or clear what was in its way.
pub fn Gift.is_still_true(self, board: Board) -> Bool {
  match @fate {
    :given => board.shares[@farmer] == @share
    :refused(reason) => board.refusal(@farmer, @share) == reason
    :overtaken => true
  }
}

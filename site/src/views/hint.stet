// The notes that a hint and a clue are written on.
import ../game { game }
import ../rules/clues { Clue }
import ../rules/hints { Hint }
import ./wording { ends_text }

pub view HintNote(play: game, hint: Hint) {
  live farmers = play.board.puzzle.farmers
  live aim = if play.notes.aims_for_finest { "reach the finest harvest" } else { "water everyone" }

  <p class="hint" id="hint">
    match hint {
      :try_share(
        farmer, share,
      ) => "Try {share.word} for {@farmers[farmer].name}, from {ends_text(share.stretch)}."
      :take_back(farmer) => {
        "You can’t {@aim} from here with the words you have. "
        "Take back {@farmers[farmer].name}’s word."
      }
    }
  </p>
}

pub view ClueNote(clue: Clue) {
  <p class="clue" id="clue">
    match clue {
      :look_from(
        hour, letters,
      ) => "Look for a word of {letters} letters that starts at hour {hour}."
      :none_missing => "You have all the words you need for the gleaner’s harvest."
    }
  </p>
}

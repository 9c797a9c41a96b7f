// The note that a hint is written on.
import ../game { game }
import ../rules/hints { Hint }
import ./wording { ends_text }

pub view HintNote(play: game, hint: Hint) {
  live farmers = play.board.puzzle.farmers
  live aim = if play.aims_for_finest { "reach the finest harvest" } else { "water everyone" }

  <p class="hint" id="hint">
    match hint {
      :try_share(
        farmer, share,
      ) => "Try {share.word} for {@farmers[farmer].name}, from {ends_text(share.stretch)}."
      :take_back(farmer) => {
        "You can’t {@aim} from here with the words you have. "
        "Take back {@farmers[farmer].name}’s word."
      }
    }
  </p>
}

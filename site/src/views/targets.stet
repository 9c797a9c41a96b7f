// The board's letters and found words, against what the two harvests ask for.
import icons { Icon }
import ../game { game }
import ../rules/gleaners_harvest { found_on }

pub view Targets(play: game) {
  live letters = play.board.letters().with_noun("letter", "letters")
  live found = found_on(play.board).with_noun("found word", "found words")

  <ul class="targets" aria-label="Targets">
    <li>
      <Icon name={icons.wheat}/>
      if play.board.letters() > play.goals.best_score {
        <b>"{@letters} against a target of {play.goals.best_score}"</b>
      } else {
        <b>"{@letters} of {play.goals.best_score}"</b>
      }
      " " <small>"for the finest harvest"</small>
    </li>
    <li>
      <Icon name={icons.sprout}/>
      if play.goals.gleaners_target > 0 {
        <b>"{@found} of {play.goals.gleaners_target}"</b>" "
        <small>"for the gleaner’s harvest"</small>
      } else {
        <b>{@found}</b>" "<small>"This day has no gleaner’s harvest."</small>
      }
    </li>
  </ul>
}

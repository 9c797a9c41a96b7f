// The buttons under the dial.
import icons { Icon }
import ../game { game }
import ./scrolling { scroller }

pub fn show_hint(play: game) {
  play.notes.ask_for_hint()
  scrolling.to_hint()
}

fn show_clue(play: game) {
  play.notes.ask_for_clue()
  scrolling.to_clue()
}

pub view Toolbar(play: game, scroller: scroller) {
  <div class="toolbar">
    <MoveButton scroller={scroller} disabled={not play.moves.can_undo} on.press={play.moves.undo()}>
      <Icon name={icons.undo_2}/>"Undo"
    </MoveButton>
    <MoveButton scroller={scroller} disabled={not play.moves.can_redo} on.press={play.moves.redo()}>
      <Icon name={icons.redo_2}/>"Redo"
    </MoveButton>
    <MoveButton
      scroller={scroller}
      disabled={play.board.letters() == 0}
      on.press={play.moves.clear()}
    >
      <Icon name={icons.eraser}/>"Clear"
    </MoveButton>
    <button disabled={play.medal == :finest} on.click={show_hint(play)}>
      <Icon name={icons.lightbulb}/>"Hint"
    </button>
    if play.goals.gleaners_target > 0 {
      <button on.click={show_clue(play)}><Icon name={icons.sprout}/>"Clue"</button>
    }
  </div>
}

// A button that makes a move, and stays under the pointer so that it can be pressed again.
view MoveButton(scroller: scroller, disabled: Bool, on.press, children: view()) {
  <button
    disabled={disabled}
    on.click={
      on.press()
      scroller.hold_toolbar()
    }
  >
    children()
  </button>
}

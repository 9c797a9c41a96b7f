// The buttons under the dial, and the keys that do the same jobs.
import icons { Icon }
import widgets/shortcuts { Command }
import ../game { game }
import ./anchor { anchor }

pub type Order = hint | undo | redo | put_down

pub const commands = [
  Command { id: Order.hint, label: "Hint", keys: "?" },
  Command { id: Order.undo, label: "Undo", keys: "mod+z" },
  Command { id: Order.redo, label: "Redo", keys: "mod+shift+z" },
  Command { id: Order.put_down, label: "Put the word down", keys: "escape" },
]

pub fn carry_out(play: game, order: Order) {
  match order {
    :hint => show_hint(play)
    :undo => play.undo()
    :redo => play.redo()
    :put_down => play.put_down()
  }
}

// The note is under the basket, which on a small screen is out of sight.
fn show_hint(play: game) {
  play.ask_for_hint()
  Window.scroll_into_view("hint")
}

fn show_clue(play: game) {
  play.ask_for_clue()
  Window.scroll_into_view("clue")
}

pub view Toolbar(play: game, layout: anchor) {
  <div class="toolbar">
    <button
      disabled={not play.can_undo}
      on.click={
        play.undo()
        layout.hold_toolbar()
      }
    >
      <Icon name={icons.undo_2}/>"Undo"
    </button>
    <button
      disabled={not play.can_redo}
      on.click={
        play.redo()
        layout.hold_toolbar()
      }
    >
      <Icon name={icons.redo_2}/>"Redo"
    </button>
    <button
      disabled={play.board.letters() == 0}
      on.click={
        play.start_over()
        layout.hold_toolbar()
      }
    >
      <Icon name={icons.eraser}/>"Clear"
    </button>
    <button disabled={play.medal == :finest} on.click={show_hint(play)}>
      <Icon name={icons.lightbulb}/>"Hint"
    </button>
    if play.gleaners_target > 0 {
      <button on.click={show_clue(play)}><Icon name={icons.sprout}/>"Clue"</button>
    }
  </div>
}

// The buttons under the dial, and the keys that do the same jobs.
import browser
import icons { Icon }
import widgets/shortcuts { Command, Listener }
import ../game { game }
import ./scrolling { scroller }

pub type Order = hint | undo | redo | put_down

pub const commands = [
  Command { id: Order.hint, label: "Hint", keys: "?" },
  Command { id: Order.undo, label: "Undo", keys: "mod+z" },
  Command { id: Order.redo, label: "Redo", keys: "mod+shift+z" },
  Command { id: Order.put_down, label: "Put the word down", keys: "escape" },
]

// Each key is heard in just one place, so that a press never acts twice.
const history_commands = commands.filter(command => command.id is :undo | :redo)
pub const page_commands = commands.filter(command => not history_commands.has(command))

pub fn carry_out(play: game, order: Order) {
  match order {
    :hint => show_hint(play)
    :undo => play.undo()
    :redo => play.redo()
    :put_down => play.put_down()
  }
}

// The whole document hears Undo and Redo, since the focus may be on Stet's notice, outside the
// page.
fn hear_history_key(play: game, key: KeyboardEvent) {
  is_editing = key.in_text_field and not play.draft.is_empty()
  if is_editing or document.query_selector("dialog[open]") is not none { return }

  // This leaves out that the key may be in a field, where a listener would ignore it.
  pressed = KeyEvent {
    key: key.key,
    code: key.code,
    ctrl: key.ctrl_key,
    meta: key.meta_key,
    alt: key.alt_key,
    shift: key.shift_key,
  }

  var listener = Listener()
  order = listener.press(pressed, history_commands) else return

  // The field would bring back letters of its own.
  key.prevent_default()
  if not key.repeat { carry_out(play, order) }
}

fn show_hint(play: game) {
  play.ask_for_hint()
  scrolling.to_hint()
}

fn show_clue(play: game) {
  play.ask_for_clue()
  scrolling.to_clue()
}

pub view Toolbar(play: game, scroller: scroller) {
  <div class="toolbar" on.mount={document.on_keydown(key => hear_history_key(play, key))}>
    <MoveButton scroller={scroller} disabled={not play.can_undo} on.press={play.undo()}>
      <Icon name={icons.undo_2}/>"Undo"
    </MoveButton>
    <MoveButton scroller={scroller} disabled={not play.can_redo} on.press={play.redo()}>
      <Icon name={icons.redo_2}/>"Redo"
    </MoveButton>
    <MoveButton
      scroller={scroller}
      disabled={play.board.letters() == 0}
      on.press={play.start_over()}
    >
      <Icon name={icons.eraser}/>"Clear"
    </MoveButton>
    <button disabled={play.medal == :finest} on.click={show_hint(play)}>
      <Icon name={icons.lightbulb}/>"Hint"
    </button>
    if play.gleaners_target > 0 {
      <button on.click={show_clue(play)}><Icon name={icons.sprout}/>"Clue"</button>
    }
  </div>
}

// A button that makes a move, and stays under the pointer so that it can be pressed again.
view MoveButton(scroller: scroller, disabled: Bool, on.press, children: view()) {
  <button
    disabled={disabled}
    on.click={
      on.press()
      scroller.hold_toolbar()
    }
  >
    children()
  </button>
}

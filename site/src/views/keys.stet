// What each key does. The page hears letters, Hint's key and Escape, and the whole document hears
// Undo and Redo. Each key is heard in just one of those places, so that a press never acts twice.
import browser
import widgets/shortcuts { Command, Listener }
import ../game { game }
import ./speller { spell }
import ./toolbar { show_hint }

pub type Order = hint | undo | redo | put_down

pub const commands = [
  Command { id: Order.hint, label: "Hint", keys: "?" },
  Command { id: Order.undo, label: "Undo", keys: "mod+z" },
  Command { id: Order.redo, label: "Redo", keys: "mod+shift+z" },
  Command { id: Order.put_down, label: "Put the word down", keys: "escape" },
]

const document_commands = commands.filter(command => command.id is :undo | :redo)
const page_commands = commands.filter(command => not document_commands.has(command))

// A letter begins a word or adds to it wherever the focus is, and so is never a shortcut. A dialog
// keeps its keys to itself, so they never come here.
pub fn hear_on_page(play: game, key: KeyEvent) {
  if is_letter_for_word(key) {
    key.prevent_default()
    spell(play, :typed(Char(key.key[0])))
    Window.focus("spelling")
  } else if order_for(key, page_commands) is some(order) {
    carry_out(play, order)
  }
}

// The field takes its own letters.
fn is_letter_for_word(key: KeyEvent) -> Bool {
  if key.in_text_field or key.ctrl or key.meta or key.alt { return false }
  key.key.upper_ascii().bytes is ['A'..='Z']
}

// The page alone would miss Undo and Redo while the focus is on Stet's notice, which is outside it.
pub fn listen_on_document(play: game) { document.on_keydown(key => hear_on_document(play, key)) }

fn hear_on_document(play: game, key: KeyboardEvent) {
  is_editing = key.in_text_field and not play.field.draft.is_empty()
  if is_editing or document.query_selector("dialog[open]") is not none { return }

  // This leaves out that the key may be in a field, where a Listener would ignore it.
  pressed = KeyEvent {
    key: key.key,
    code: key.code,
    ctrl: key.ctrl_key,
    meta: key.meta_key,
    alt: key.alt_key,
    shift: key.shift_key,
  }

  order = order_for(pressed, document_commands) else return

  // The field would bring back letters of its own.
  key.prevent_default()
  if not key.repeat { carry_out(play, order) }
}

// No command takes a sequence of keys, so the Listener has nothing to remember.
fn order_for(key: KeyEvent, among: [Command<Order>]) -> Order? {
  var listener = Listener()
  listener.press(key, among)
}

fn carry_out(play: game, order: Order) {
  match order {
    :hint => show_hint(play)
    :undo => play.moves.undo()
    :redo => play.moves.redo()
    :put_down => play.hand.put_down()
  }
}

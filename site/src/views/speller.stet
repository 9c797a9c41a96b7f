// The field in which a word is spelled, and the reply to it.
import ../game { game }
import ../rules/gleaning { Outcome }

pub view Speller(play: game) {
  <form class="speller" on.submit={play.try_word()}>
    <input
      id="spelling"
      aria-label="Your word"
      placeholder="Spell a word"
      autocomplete="off"
      autocapitalize="characters"
      autocorrect="off"
      spellcheck="false"
      value={play.spelling}
      on.input={play.spell(value)}
    />
    <button class="primary" on.click={go_on_typing(event)}>"Try"</button>
    <p class="reply" role="status">
      if play.outcome is some(outcome) { {reply_text(play, outcome)} }
    </p>
  </form>
}

// In the field, the next key is a letter and not a shortcut. But after a touch, the focus would
// bring up a phone's keyboard over the dial.
fn go_on_typing(click: PointerEvent) {
  if not click.touch and not click.pen { Window.focus("spelling") }
}

fn reply_text(play: game, outcome: Outcome) -> Text {
  match outcome {
    :known(word) if play.board.puzzle.words.has(word) => "{word} is in the basket."
    :known(word) => "You’ve already found {word}."
    :not_built_in(letters) => "{letters} isn’t in the village’s word list."
    :does_not_fit(word) => "{word} doesn’t fit the dial."
    :found(word) => "You found {word}."
  }
}

// The field in which a word is spelled, and the reply to it.
import icons { Icon }
import ../game { game }
import ../rules/clock { Hour }
import ../rules/draft { Letter }
import ../rules/gift { Gift }
import ../rules/gleaning { Outcome }
import ./scrolling
import ./wording { ends_text }

pub view Speller(play: game) {
  <form
    class="speller"
    id="speller"
    tabindex="-1"
    on.submit={
      play.field.try_word()
      scrolling.to_dial_and_word()
    }
  >
    <input
      id="spelling"
      aria-label="Your word"
      placeholder="Spell a word"
      autocomplete="off"
      autocapitalize="characters"
      autocorrect="off"
      spellcheck="false"
      value={play.field.text}
      on.input={follow_field(play, value, event)}
    />
    <button
      type="button"
      class="icon rub-out"
      aria-label="Rub out the last letter"
      on.click={
        play.field.rub_out()

        // Someone who pressed it by key may press again, and in the field Enter would try the word.
        if event.click_count > 0 { go_on_typing(event) }
      }
    >
      <Icon name={icons.delete}/>
    </button>
    <button class="primary" on.click={go_on_typing(event)}>"Try"</button>
    <button
      type="button"
      class="primary"
      disabled={not play.field.can_give}
      on.click={
        play.field.give_word()

        // The button is now disabled, and the field would keep Hint's key.
        Window.focus("speller")
        scrolling.to_dial_and_word()
      }
    >
      "Give"
    </button>
    <div class="reply" aria-live="polite">
      match play.field.reply {
        some(:outcome(outcome)) => "{outcome_text(play, outcome)}"
        some(:gift(gift)) if gift.is_still_true(play.board) => "{gift_text(play, gift)}"
        else => {}
      }
    </div>
  </form>
}

pub fn touch_letter(play: game, hour: Hour, click: PointerEvent) {
  spell(play, :touched(hour))
  go_on_typing(click)
}

pub fn spell(play: game, letter: Letter) {
  play.field.add_letter(letter)
  scrolling.to_dial_and_word()
}

fn follow_field(play: game, text: Str, input: TextEvent) {
  before_caret = text.first_bytes(input.selection?.1 else text.size)

  // A phone's keyboard sends the whole word that it's composing, and not just what's new in it.
  entered = if input.is_composing { "" } else { input.text }
  before_edit = before_caret.strip_suffix(entered) else before_caret
  play.field.edit_word(text.chars.list(), before_edit.char_count(), before_caret.char_count())
  scrolling.to_dial_and_word()
}

// In the field, Enter tries the word and Backspace rubs out. But after a touch, the focus would
// bring up a phone's keyboard over the dial.
fn go_on_typing(click: PointerEvent) {
  if not click.touch and not click.pen { Window.focus("spelling") }
}

fn outcome_text(play: game, outcome: Outcome) -> Text {
  match outcome {
    :known(word) if play.board.puzzle.words.has(word) => "{word} is in the basket."
    :known(word) => "You’ve already found {word}."
    :not_built_in(letters) => "{letters} isn’t in the village’s word list."
    :does_not_fit(word) => "{word} doesn’t fit the dial."
    :found(word) => "You found {word}."
  }
}

fn gift_text(play: game, gift: Gift) -> Text {
  farmers = play.board.puzzle.farmers
  (word, ends) = (gift.share.word, ends_text(gift.share.stretch))
  subject = if gift.is_new_word { "You found {word}, but it" } else { "{word}" }
  match gift.fate {
    :given => "{farmers[gift.farmer].name} has {word}, from {ends}."
    :refused(:not_on_offer) => "{subject} doesn’t fit from {ends}."
    :refused(:hours_taken(owner)) => "{subject} runs into {farmers[owner].name}’s hours."
    :refused(:word_taken(holder)) => "{farmers[holder].name} already has {word}."
    :overtaken => "{subject} wasn’t given, since another tab had played."
  }
}

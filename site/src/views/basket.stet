// The words that may be given out, and the stretches that the chosen one offers.
import ../game { game }
import ../rules/offers { Offer, has_room_for }
import ../rules/spelling { Word }
import ./wording { amount_text, ends_text, verdict_text }

pub view Basket(play: game) {
  <section class="panel">
    <h2>
      "A word for "
      <span class="name color-{play.hand.farmer}">
        {play.board.puzzle.farmers[play.hand.farmer].name}
      </span>
    </h2>
    <div class="words" id="words" tabindex="-1">
      for word in play.board.puzzle.words { <WordButton play={play} word={word}/> }
    </div>
    <h3 class="useful">"{play.useful_found} of {play.goals.useful_words} useful words found"</h3>
    if not play.board.puzzle.found.is_empty() {
      <div class="words found" role="group" aria-label="Found words">
        for word in play.board.puzzle.found { <WordButton play={play} word={word}/> }
      </div>
    }
  </section>
}

view WordButton(play: game, word: Word) {
  live holder = play.board.holder_of(word)

  <button
    class="plain word color-{@holder else play.hand.farmer}"
    class.given={@holder is not none}
    class.crowded-out={@holder is none and not has_room_for(play.board, play.hand.farmer, word)}
    aria-pressed={play.hand.word == word}
    on.pointerenter={if not event.touch { play.hand.glance_at(word) }}
    on.pointerleave={play.hand.glance_at(none)}
    on.click={play.hand.choose_word(word)}
  >
    {word}
  </button>
}

pub view Offers(play: game) {
  if play.hand.word is some(word) {
    <section class="panel">
      <h2>"{word} fits {play.hand.offers.size.with_noun("way", "ways")}"</h2>
      <div class="offers">
        for offer in play.hand.offers key (offer.share.stretch.first, offer.share.stretch.last) {
          <OfferButton play={play} offer={offer}/>
        }
      </div>
    </section>
  } else {
    <p class="prompt">
      "Give every farmer a word that claims the right hours for their crop. Pick one to see where it fits."
    </p>
  }
}

view OfferButton(play: game, offer: Offer) {
  live stretch = offer.share.stretch

  <button
    class="plain offer color-{offer.farmer}"
    class.suits={offer.refusal is none and offer.health == :thriving}
    disabled={offer.refusal is not none}
    on.pointerenter={play.hand.point_at(offer.share)}
    on.pointerleave={play.hand.point_at(none)}
    on.focus={play.hand.point_at(offer.share)}
    on.blur={play.hand.point_at(none)}
    on.click={
      play.moves.give_offer(offer)
      Window.focus("words")
    }
  >
    <span class="ends">{ends_text(@stretch)}</span>" "
    <span class="amount">{amount_text(@stretch)}</span>" "
    <span class="verdict">{verdict_text(play.board.puzzle, offer)}</span>
  </button>
}

// A ribbon inside the dial for each stretch that a word can claim, with the word's letters on it.
import ../game { game }
import ../rules/offers { Offer }
import ./geometry { arc, middle_of, placed_at }
import ./scrolling

// The ribbons share the room between the tiles and the pool.
const outer_edge = 174.0
const room = 116.0
const widest_lane = 34.0
const widest_gap = 4.0

pub view Ribbons(play: game) {
  live lane = min(widest_lane, room / F64(max(play.hand.drawn_offers.size, 1)))

  for i, offer in play.hand.drawn_offers key i {
    <Ribbon play={play} offer={offer} radius={outer_edge - @lane * (F64(i) + 0.5)} lane={@lane}/>
  }
}

view Ribbon(play: game, offer: Offer, radius: F64, lane: F64) {
  // The gap narrows with the lane, so that there's some ribbon left however many ways a word fits.
  live gap = min(widest_gap, lane / 4.0)
  live width = lane - @gap
  live stretch = offer.share.stretch
  live path =
    arc(radius, middle_of(@stretch.first), middle_of(@stretch.first + @stretch.hours() - 1))

  // The list of offers does the same as this, for the keyboard.
  <g
    class="ribbon color-{offer.farmer}"
    role="presentation"
    class.suits={offer.health == :thriving}
    class.refused={offer.refusal is not none}
    class.pointed={play.hand.preview == offer.share}
    on.pointerenter={play.hand.point_at(offer.share)}
    on.pointerleave={play.hand.point_at(none)}
    on.click={
      play.moves.give_offer(offer)
      scrolling.after_ribbon(play)
    }
  >
    <path class="edge" d={@path} stroke-width={@width}/>
    <path class="cloth" d={@path} stroke-width={@width - @gap}/>
    for i, hour in offer.share.letter_hours(play.board.puzzle.dial) key i {
      <text transform={placed_at(radius, middle_of(hour))} font-size={@width * 0.66}>
        "{Char(offer.share.word[i])}"
      </text>
    }
  </g>
}

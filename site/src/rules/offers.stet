// The choices that the player sees after picking a farmer and a word.
import ./board { Board, Refusal }
import ./clock { Stretch }
import ./crops { Health }
import ./puzzle { Share }
import ./spelling { Word, fits, stretches_for }

// `farmer` is who the offer is judged for, and `health` is how their crop would fare on this share.
pub data Offer { farmer: Int, share: Share, health: Health, refusal: Refusal? }

// A stretch that's refused, or that would ruin the crop, is still listed.
pub fn offers_for(board: Board, farmer: Int, word: Word) -> List<Offer> {
  require 0 <= farmer < board.shares.size
  claim every stretch: Stretch {
    result.map(offer => offer.share.stretch).count_of(stretch)
      == (if fits(board.puzzle.dial, word, stretch) { 1 } else { 0 })
  }

  claim every offer in result {
    offer.farmer == farmer
      and offer.share.word == word
      and offer.refusal == board.refusal(farmer, offer.share)
      and offer.health == board.puzzle.farmers[farmer].crop.health_on(offer.share.stretch)
  }

  crop = board.puzzle.farmers[farmer].crop
  stretches_for(board.puzzle.dial, word).map(stretch => {
    share = Share { word, stretch }
    Offer { farmer, share, health: crop.health_on(stretch), refusal: board.refusal(farmer, share) }
  })
}

// The first farmer whose crop isn't thriving, going round from `start`. A farmer with no share at
// all comes before one whose share is wrong.
pub fn next_in_need(board: Board, start: Int) -> Int? {
  require start >= 0
  claim (result is none) == board.is_solved()
  claim if result is some(farmer) {
    0 <= farmer < board.shares.size and board.health_of(farmer) != :thriving
  }

  count = board.shares.size
  order = List.filled_by(count, step => (start + step) % count)
  prove every farmer in 0..count { order[(farmer - start).floor_mod(count)] == farmer }
  order.first_where(farmer => board.shares[farmer] is none)
    else order.first_where(farmer => board.health_of(farmer) != :thriving)
}

// Whether any of the word's stretches is still open to this farmer.
pub fn has_room_for(board: Board, farmer: Int, word: Word) -> Bool {
  claim result == any stretch: Stretch { board.allows(farmer, Share { word, stretch }) }

  offers_for(board, farmer, word).any(offer => offer.refusal is none)
}

// What the player has chosen, and what they're pointing at.
import ../rules/offers { Offer, next_in_need, offers_for }
import ../rules/puzzle { Share }
import ../rules/spelling { Word }
import ./ledger { day_ledger }

pub helper players_hand(ledger: day_ledger) {
  // The farmer who gets the next share, and the word whose stretches are on offer.
  pub var farmer: Int = next_in_need(ledger.board, 0) else 0
  pub var word: Word? = none

  pub live offers: List<Offer> = if @word is some(word) {
    offers_for(ledger.board, @farmer, word)
  } else {
    []
  }

  // The word and the offer that the pointer or the focus is on. The dial shows them in passing.
  var glanced_word: Word? = none
  var pointed_share: Share? = none

  pub live drawn_offers: List<Offer> = if @glanced_word is some(word) {
    offers_for(ledger.board, farmer_for(word), word)
  } else {
    @offers
  }

  // An offer can go while it's pointed at, so the preview only counts if it's still open.
  pub live preview: Share? =
    @offers.first_where(offer => offer.share == @pointed_share and offer.refusal is none)?.share

  pub live previewed_board = if @preview is some(share) {
    ledger.board.after_giving(@farmer, share)
  } else {
    ledger.board
  }

  // The pointer and the focus may be on different things, and the dial follows the later one.
  pub fn glance_at(word: Word?) {
    @glanced_word = word
    if word is not none { @pointed_share = none }
  }

  pub fn point_at(share: Share?) {
    @pointed_share = share
    if share is some(pointed) and @glanced_word != pointed.word { @glanced_word = none }
  }

  // A word that has been given out leads to its holder, who may move to another of its stretches.
  pub fn farmer_for(word: Word) -> Int { ledger.board.holder_of(word) else @farmer }

  // A word that's in hand stays there, so that it can be tried on one farmer after another.
  pub fn choose_farmer(farmer: Int) {
    @farmer = farmer
    if @word is some(word) and ledger.board.holder_of(word) is not none { @word = none }
  }

  // Choosing the word in hand puts it down, and its ribbons go even if the pointer is still on it.
  pub fn choose_word(word: Word) {
    was_in_hand = @word == word
    pick_up(word, farmer_for(word))
    if was_in_hand { put_down() }
  }

  // The dial turns to this word, whatever was pointed at before.
  pub fn pick_up(word: Word, farmer: Int) {
    @farmer = farmer
    @word = word
    @glanced_word = none
    @pointed_share = none
  }

  // The offers that go aren't told that the pointer has left them. A word that it rests on is still
  // there, and so is still drawn.
  pub fn put_down() {
    @word = none
    @pointed_share = none
  }

  // Goes round the village from this farmer, to the next who needs water.
  pub fn move_on(from: Int) {
    put_down()
    @farmer = next_in_need(ledger.board, from) else @farmer
  }
}

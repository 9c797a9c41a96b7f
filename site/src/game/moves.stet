// The moves that change the shares: giving, taking back, Clear, Undo and Redo.
import extra/undo { History }
import ../rules/board { Board }
import ../rules/gift { Fate }
import ../rules/offers { Offer }
import ../rules/puzzle { Share }
import ./hand { players_hand }
import ./ledger { day_ledger }

pub helper players_moves(ledger: day_ledger, hand: players_hand) {
  // How many have been made in this tab.
  pub var count = 0

  var history = History<List<Share?>>.new()
  pub live can_undo = @history.can_undo()
  pub live can_redo = @history.can_redo()

  pub fn give(farmer: Int, share: Share) -> Fate {
    var changed = copy ledger.board
    changed.give(farmer, share) catch refusal { return :refused(refusal) }
    record_for_undo(changed)
    if not make_move(changed.shares) { return :overtaken }

    hand.move_on(farmer)
    :given
  }

  // An offer needs no reply, since the list already says why a stretch is refused.
  pub fn give_offer(offer: Offer) { _ = give(offer.farmer, offer.share) }

  pub fn take_back(farmer: Int) {
    var changed = copy ledger.board
    changed.take_back(farmer)
    record_for_undo(changed)
    if make_move(changed.shares) { hand.choose_farmer(farmer) }
  }

  pub fn clear() {
    cleared = Board(ledger.so_far)
    record_for_undo(cleared)
    if make_move(cleared.shares) { hand.move_on(0) }
  }

  pub fn undo() {
    var shares = copy ledger.board.shares
    if @history.undo(edit shares) and make_move(shares) { hand.move_on(0) }
  }

  pub fn redo() {
    var shares = copy ledger.board.shares
    if @history.redo(edit shares) and make_move(shares) { hand.move_on(0) }
  }

  pub fn forget_history() { @history.clear() }

  fn record_for_undo(changed: Board) {
    if changed.shares != ledger.board.shares { @history.record(ledger.board.shares) }
  }

  // Every move comes through here. If this tab had slept through another's moves, it takes those up
  // in place of saving over them, and this returns false.
  fn make_move(shares: List<Share?>) -> Bool {
    if ledger.catch_up_on_moves() { return false }

    ledger.save_shares(shares)
    @count += 1
    true
  }
}

// Where the page goes, and when. No other file scrolls it.
import page
import ../game { game }

// Follows a day's game, from when it opens.
pub helper scroller(play: game) {
  // Shares make the farmers' cards taller, which on a phone can push the word off the first screen.
  task follow_opening { to_day_under_way(play) }

  task follow_moves {
    restart on play.moves.count

    if play.moves.count == 0 { return }
    if play.medal is not none { to_medals() } else if is_phone() { to_dial_and_word() }
  }

  // How far down the page had to be after that move. It's negative if that's up past the top.
  var held_move = 0
  var held_scroll = 0

  // The next move gives the room back, so that it doesn't pile up.
  live scroll = if @held_move == play.moves.count { @held_scroll } else { 0 }
  pub live room_below = max(@scroll, 0)
  pub live room_above = max(-@scroll, 0)

  // Keeps the dial and its toolbar at their place in the window. A move can take the medals or a
  // list off the page's foot, and make the cards above the dial taller or shorter. Scrolling makes
  // up for that, and the page is given the room that it takes. Call this before the move is drawn.
  pub action hold_toolbar() {
    restart if running

    // `follow_moves` takes the page elsewhere.
    if play.medal is not none or is_phone() { return }

    place = top_of(".spring")
    await next_draw()

    // The spring may be stuck to the window's top, but its column always moves with the page.
    distance = top_of(".spring-column") - top_of("html") - place
    @held_move = play.moves.count
    @held_scroll = distance.round().to_int() else panic("a length is finite")
    Window.scroll("html", 0, @room_below)
  }
}

// On any screen, this follows each letter that's spelled, and Try and Give. If a window is too low
// for both, it's the word that shows.
pub fn to_dial_and_word() {
  Window.scroll_into_view("dial")
  Window.scroll_into_view("speller")
}

// A ribbon that's refused makes no move for `follow_moves` to see, but a phone still shows the
// dial.
pub fn after_ribbon(play: game) { to_day_under_way(play) }

// These follow Hint and Clue, whose notes are out of sight on a small screen.
pub fn to_hint() { Window.scroll_into_view("hint") }
pub fn to_clue() { Window.scroll_into_view("clue") }

// The medals are under the basket, which on most screens is below the fold. If a window is too low
// for their whole panel, it's the top that shows.
fn to_medals() {
  Window.scroll_into_view("harvest")
  Window.scroll_into_view("medals")
}

// Only a phone scrolls for this, and not while the day is untouched or won.
fn to_day_under_way(play: game) {
  is_under_way = play.board.letters() > 0 and play.medal is none
  if is_under_way and is_phone() { to_dial_and_word() }
}

fn is_phone() -> Bool { Window.matches_media("(max-width: 699px)") }

fn top_of(selector: Str) -> F64 {
  page.rect(selector)?.y else panic("{selector} is always drawn")
}

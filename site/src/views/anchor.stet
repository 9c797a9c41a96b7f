// Keeps the dial and its toolbar at their place in the window while a move changes the page around
// them. A move can take the medals or a list off the page's foot, and make the cards above the dial
// taller or shorter. Scrolling makes up for that, and the page is given the room that it takes.
import page
import ../game { game }
import ./speller { is_phone }

pub helper anchor(play: game) {
  // How far down the page had to be after that move. It's negative if that's up past the top.
  var held_move = 0
  var held_scroll = 0

  // The next move gives the room back, so that it doesn't pile up.
  live scroll = if @held_move == play.moves { @held_scroll } else { 0 }
  pub live room_below = max(@scroll, 0)
  pub live room_above = max(-@scroll, 0)

  // Call this after a move, before it's drawn.
  pub action hold_toolbar() {
    restart if running

    // A win scrolls to the medals instead, and a phone to the dial.
    if play.medal is not none or is_phone() { return }

    place = top_of(".spring")
    await next_draw()

    // The spring may be stuck to the window's top, but its column always moves with the page.
    distance = top_of(".spring-column") - top_of("html") - place
    @held_move = play.moves
    @held_scroll = distance.round().to_int() else panic("a length is finite")
    Window.scroll("html", 0, @room_below)
  }
}

fn top_of(selector: Str) -> F64 {
  page.rect(selector)?.y else panic("{selector} is always drawn")
}

// Where the page goes, and what's in sight once it's there.
import test_tabs { BrowserTab, css, open_tab, wait }
import ../player {
  find, found_words, give, harvest_titles, hour, is_on_screen, no_shares, open_phone,
  open_touch_screen, pick, reply, shares, tap_and_give, touch_and_give, verdicts, words_given,
}
import ../spellings { ate, day_12_win, day_1_win, fox, glad, led, mat, mate, sing }

with test_tabs

fn is_all_in_sight(tab: BrowserTab) -> Bool {
  [css(".dial"), css("#spelling"), "Give", css(".reply")].all(part => is_on_screen(tab, part, 664))
}

fn is_harvest_in_sight(tab: BrowserTab, height: Int) -> Bool {
  [".harvest .watered", ".harvest .gleaner", ".harvest a"].all(part => {
    is_on_screen(tab, css(part), height)
  })
}

test "on a phone, the dial, the word and the reply are in sight together, wherever the page was" {
  set_time_limit(120s)
  tab = open_phone(each("/?day=2", "/?day=10"))
  for scroll in [-2000.0, 420.0] {
    tab.scroll_by(css(".dial"), 0.0, scroll)
    tab.tap(hour(0))
    expect is_all_in_sight(tab)
    tab.scroll_by(css(".dial"), 0.0, scroll)
    tab.tap("Try")
    expect reply(tab).ends_with("isn’t in the village’s word list.") and is_all_in_sight(tab)
    tab.scroll_by(css(".dial"), 0.0, scroll)
    find(tab, "oar")
    expect found_words(tab) == ["OAR"] and is_all_in_sight(tab)
  }
}

test "on a phone, each day opens with room to spell, so the dial doesn't move under a finger" {
  set_time_limit(120s)
  tab = open_phone("/?date=2027-01-09")
  expect is_all_in_sight(tab)
  for day in 1..=12 {
    tab.visit("/?day={day}")
    expect is_all_in_sight(tab)
  }
}

test "on a phone, a word is given without the dial, the field, Give or the reply leaving sight" {
  set_time_limit(120s)
  tab = open_phone("/?date=2027-01-09")
  for target in [hour(18), hour(20), hour(21), hour(22), "Give"] {
    expect is_all_in_sight(tab)
    tab.tap(target)
  }

  expect reply(tab) == "Amina has LIST, from 18 to 22." and verdicts(tab) == ["Just right"]
  expect is_all_in_sight(tab) and not tab.is_focused("Your word")

  // A long verdict makes the cards taller.
  tab.tap("Tomás")
  tap_and_give(tab, mate)
  expect verdicts(tab)[1] == "Scorched: 4 night hours short" and is_all_in_sight(tab)
}

test "on a phone, Give and the reply stay in sight when a ribbon or a save makes the cards taller" {
  set_time_limit(120s)
  tab = open_phone("/?day=12")
  tab.tap("Tomás")
  find(tab, "mat")
  tab.tap(css(".ribbon:not(.ribbon + .ribbon) text", text: "A"))
  expect verdicts(tab) == ["Scorched: 4 night hours short"] and is_all_in_sight(tab)
  tab.visit("/?day=1")
  tab.visit("/?day=12")
  expect is_all_in_sight(tab)
}

test "on a phone, Undo and Clear after a win bring the dial back, and Redo the medals" {
  set_time_limit(120s)
  tab = open_phone("/?day=1")
  tap_and_give(tab, sing)
  tap_and_give(tab, ate)
  tab.tap("Undo")
  expect shares(tab) == ["SING", "No water yet"]
  expect is_all_in_sight(tab)

  tab.tap("Redo")
  expect is_harvest_in_sight(tab, 664)

  tab.tap("Clear")
  expect is_all_in_sight(tab)
  before = tab.bounding_box(css(".dial"))
  tab.tap(hour(0))
  expect tab.bounding_box(css(".dial")) == before
}

test "on a phone, a share from the list brings the dial back" {
  set_time_limit(120s)
  tab = open_phone("/?day=1")
  tap_and_give(tab, sing)
  expect reply(tab) == "Amina has SING, from 12 to 16."
  for target in ["Amina", "WATER", css(".offer .ends", text: "6 to 11")] { tab.tap(target) }
  expect shares(tab) == ["WATER", "No water yet"] and reply(tab) == ""
  expect is_all_in_sight(tab)
}

test "on a phone, a ribbon that's refused brings the dial back, though it makes no move" {
  tab = open_phone("/?day=1")
  give(tab, "WATER", "6 to 11")
  pick(tab, "FIG")
  tab.scroll_by(css(".dial"), 0.0, tab.bounding_box(css(".dial")).y + 60.0)
  expect (tab.bounding_box(css(".dial")).y + 60.0).abs() < 1.0

  tab.tap(css(".ribbon.refused text", text: "F"))
  expect shares(tab) == ["WATER", "No water yet"] and tab.is_visible("FIG fits 2 ways")
  expect is_all_in_sight(tab)
}

type Move = give | ribbon | list | take_back | clear | undo | redo | undo_key | redo_key

test "on a phone, any move that leaves the day unwon leaves all in sight, wherever the page was" {
  set_time_limit(120s)
  (move, scroll) = (each(Move.all), each(-2000.0, 2000.0))

  // Day 12 has five cards, and Tomás's long verdict makes them taller.
  tab = open_phone("/?day=12")
  tab.tap("Tomás")
  tap_and_give(tab, mat)
  tap_and_give(tab, glad)
  if move is :redo | :redo_key { tab.tap("Undo") }
  for number in fox { tab.tap(hour(number)) }
  if move != :give { tab.tap("Try") }

  before = shares(tab)
  tab.scroll_by(css(".dial"), 0.0, scroll)
  match move {
    :give => tab.tap("Give")
    :ribbon => tab.tap(css(".ribbon:not(.ribbon + .ribbon) text", text: "O"))
    :list => tab.tap(css(".offer:first-child"))
    :take_back => tab.tap("Take back Amina’s word")
    :clear => tab.tap("Clear")
    :undo => tab.tap("Undo")
    :redo => tab.tap("Redo")
    :undo_key => tab.press("ctrl+z")
    :redo_key => tab.press("ctrl+shift+z")
  }

  expect shares(tab) != before and is_all_in_sight(tab)
}

test "a winning Give brings both medals and Next day into sight, on any screen" {
  set_time_limit(120s)
  (width, height) = each((1366, 650), (390, 664), (320, 568), (700, 280), (700, 441))
  tab = open_touch_screen("/?day=1", width, height)
  touch_and_give(tab, sing)
  touch_and_give(tab, ate)
  wait(1s)
  expect is_harvest_in_sight(tab, height)
}

type Win = offer | ribbon | redo | undo

test "any other winning move does too, but opening a won day stays at the top" {
  set_time_limit(120s)
  tab = open_phone("/?day=1")
  touch_and_give(tab, sing)
  find(tab, "ate")
  win = each(Win.all)
  if win == :ribbon {
    tab.tap(css(".ribbon.suits text", text: "T"))
  } else {
    tab.tap(css(".offer.suits"))
  }

  if win is :redo | :undo {
    tab.tap(if win == :redo { "Undo" } else { "Clear" })
    tab.press_in("Amina", if win == :redo { "ctrl+shift+z" } else { "ctrl+z" })
  }

  wait(1s)
  expect is_harvest_in_sight(tab, 664)
  tab.visit("/?day=2")
  tab.visit("/?day=1")
  expect is_on_screen(tab, css("h1"), 664) and not is_harvest_in_sight(tab, 664)
}

test "the next day opens at the top, though the last was won further down" {
  tab = open_tab("/?day=1")
  tab.resize(390, 664)
  touch_and_give(tab, sing)
  touch_and_give(tab, ate)
  tab.click("Next day")
  expect is_on_screen(tab, css("h1"), 664) and is_on_screen(tab, "Give", 664)
}

test "another tab's winning move doesn't scroll this one" {
  (tab, other) = (open_tab("/?day=1"), open_tab("/?day=1"))
  tab.resize(390, 664)
  other.resize(390, 664)
  give(other, "WATER", "6 to 11")
  give(other, "FIG", "13 to 16")
  expect words_given(tab) == "WATER FIG" and harvest_titles(tab) == ["The finest harvest"]
  expect is_on_screen(tab, css("h1"), 664) and not is_on_screen(other, css("h1"), 664)
}

test "a hint can be read on a phone without looking for it" {
  tab = open_tab("/?day=12")
  tab.resize(390, 664)
  tab.click("Hint")
  expect is_on_screen(tab, css(".hint"), 664)
}

test "each kind of hint is on the screen, in each layout, however it's asked for" {
  set_time_limit(120s)
  (width, height) = each((320, 568), (844, 390), (1280, 360))
  tab = open_tab("/?day=10")
  tab.resize(width, height)
  for kind in ["Try", "You can’t"] {
    tab.click("Hint")
    expect tab.has_text(css(".hint"), kind) and is_on_screen(tab, css(".hint"), height)

    // The same hint is asked for again, from the top of the page.
    tab.press_in("How to play", "?")
    expect is_on_screen(tab, css(".hint"), height)
    if kind == "Try" { give(tab, "TENDER", "20 to 14") }
  }
}

test "a clue can be read on a phone, along with the dial" {
  tab = open_tab("/?day=12")
  tab.resize(390, 664)
  tab.click("Clue")
  expect is_on_screen(tab, css(".clue"), 664) and is_on_screen(tab, css(".dial"), 664)
}

fn click_in_place(tab: BrowserTab) {
  tab.pointer_down()
  tab.pointer_up()
}

test "after a win, two clicks at one point undo two moves, on a laptop and a tablet" {
  set_time_limit(120s)
  (width, height) = each((1366, 650), (768, 1024))
  (day, gifts, left) = each((1, day_1_win, ""), (12, day_12_win, "GLAD FOX MAT"))
  tab = open_tab("/?day={day}")
  tab.resize(width, height)
  for hours in gifts { touch_and_give(tab, hours) }
  expect is_on_screen(tab, css(".harvest"), height)

  tab.hover("Undo")
  for _ in 0..2 { click_in_place(tab) }
  expect words_given(tab) == left and tab.value("Your word") == ""
  expect shares(tab)[gifts.size - 2..].list() == no_shares
}

fn expect_to_stay_put(tab: BrowserTab, button: Str) {
  tab.hover(button)
  (place, before) = (tab.bounding_box(button), shares(tab))
  click_in_place(tab)
  expect shares(tab) != before
  now = tab.bounding_box(button)
  expect (now.x - place.x).abs() < 1.0 and (now.y - place.y).abs() < 1.0
}

// Things that a move takes away or puts back, and that change the page's height.
type Extra = nothing_more | medals | long_list | hint | long_reply

test "on anything wider than a phone, Undo, Redo and Clear stay where they were pressed" {
  set_time_limit(120s)
  (width, height) = each((700, 390), (768, 1024), (1080, 900), (1366, 650))
  tab = open_tab("/?day=12")
  tab.resize(width, height)
  extra = each(Extra.all)
  if extra == :medals {
    for hours in day_12_win { touch_and_give(tab, hours) }
  } else {
    // Each of these makes a card taller.
    tab.click("Tomás")
    give(tab, "MAT", "6 to 9")
    give(tab, "THREE", "20 to 1")
  }

  match extra {
    :nothing_more | :medals => {}
    :long_list => find(tab, "ale")
    :hint => tab.click("Hint")
    :long_reply => touch_and_give(tab, led)
  }

  // The page stays wherever that has left it, or is scrolled to its foot.
  if extra == :long_list { tab.scroll_by(css(".dial"), 0.0, 2000.0) }
  for button in ["Undo", "Undo", "Redo", "Clear", "Undo", "Clear"] {
    expect_to_stay_put(tab, button)
  }
}

test "Undo stays put wherever the page is, as the dial comes to stick to the window's top" {
  set_time_limit(120s)
  tab = open_tab("/?day=12")
  tab.resize(1024, 600)
  tab.click("Tomás")
  give(tab, "MAT", "6 to 9")
  for gap in [40.0, 20.0, 10.0, -40.0] {
    tab.scroll_by(css(".dial"), 0.0, -2000.0)
    tab.scroll_by(css(".dial"), 0.0, tab.bounding_box(css(".dial")).y - gap)
    for button in ["Undo", "Redo"] { expect_to_stay_put(tab, button) }
  }
}

test "the room that keeps Undo in place is given back at the next move" {
  tab = open_tab("/?day=12")
  tab.resize(768, 1024)
  var places = List<F64>()
  for _ in 0..3 {
    tab.click("Tomás")
    touch_and_give(tab, mat)
    places.push(tab.bounding_box(css(".dial")).y)
    tab.click("Undo")
  }

  expect places.min() == places.max()
}

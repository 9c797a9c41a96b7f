// The medals that are kept, and that none is lost.
import test_tabs { css, open_blank_tab, open_tab }
import ./player { find, give, glean_for, medals_won, shares, touch_and_give, words_given }
import ./saved_text { saved_fig, saved_hat, saved_ring, saved_water }
import ./spellings { ate, sing }

with test_tabs

test "each date has its own shares and its own medal" {
  tab = open_tab("/?date=2027-03-01")
  give(tab, "FEN", "19 to 1")
  give(tab, "MUG", "9 to 11")
  give(tab, "CANAL", "12 to 18")
  give(tab, "WORM", "2 to 5")
  expect medals_won(tab) == ["Mar 1, 2027: watered"]

  tab.click("Play the day before")
  give(tab, "SKY", "8 to 10")
  expect shares(tab)[..2] == ["SKY 3 hours", "No water yet"]

  tab.visit("/?date=2027-03-01")
  expect words_given(tab) == "FEN MUG CANAL WORM"
  tab.click("Clear")
  tab.visit("/?date=2027-02-28")
  expect words_given(tab) == "SKY" and medals_won(tab) == ["Mar 1, 2027: watered"]
}

test "a medal doesn't erase those that another tab has just won" {
  tab = open_tab("/?day=1")
  give(tab, "RING", "11 to 16")
  tab.store(:local, "medals", `{"day-1":"finest","day-2":"watered"}`, is_heard: false)
  give(tab, "HAT", "7 to 9")
  tab.reload()
  expect medals_won(tab) == ["Day 2: watered", "Day 1: finest"]
}

test "a gleaner's harvest doesn't erase another tab's, and is awarded again if its save was lost" {
  tab = open_tab("/?day=1")
  tab.store(:local, "gleaned", `["day-3",7]`, is_heard: false)
  glean_for(tab, "Amina", "SING", "12 to 16")
  glean_for(tab, "Bashir", "ATE", "8 to 10")
  expect medals_won(tab) == ["Day 1: watered", "Day 1: gleaner", "Day 3: gleaner"]

  tab.store(:local, "gleaned", none, is_heard: false)
  tab.reload()
  expect medals_won(tab) == ["Day 1: watered", "Day 1: gleaner"]
}

// Medals are saved first, but a nearly full browser may refuse one and still take a smaller move.
test "a day that opens already won gets its medal" {
  tab = open_tab("/?day=1")
  give(tab, "WATER", "6 to 11")
  give(tab, "FIG", "13 to 16")
  tab.store(:local, "medals", none, is_heard: false)
  tab.reload()
  expect tab.is_visible("The finest harvest") and medals_won(tab) == ["Day 1: finest"]
  expect open_tab("/").address() == "/?day=2"
}

test "the almanac has the better of a day's saved medal and the one that its board shows" {
  // These are in order of merit. The first board has a word for everyone, but Amina's plot is dry.
  boards: List<Text> = [
    "[{saved_hat},{saved_fig}]",
    "[{saved_ring},{saved_hat}]",
    "[{saved_water},{saved_fig}]",
  ]
  saves: List<Text> = [`{}`, `{"day-1":"watered"}`, `{"day-1":"finest"}`]
  almanacs: List<List<Text>> = [[], ["Day 1: watered"], ["Day 1: finest"]]

  (shown, saved) = (each(0..3), each(0..3))
  tab = open_blank_tab()
  tab.store(:local, "shares/day-1", boards[shown])
  tab.store(:local, "medals", saves[saved])
  tab.visit("/?day=1")
  tab.click("Clear")
  tab.reload()
  expect medals_won(tab) == almanacs[max(shown, saved)]
}

test "medals that were won while storage was full are saved with the next move, on any day" {
  tab = open_tab("/?day=1")
  tab.set_storage_full(true)
  touch_and_give(tab, sing)
  touch_and_give(tab, ate)
  tab.set_storage_full(false)
  tab.click("Next day")
  give(tab, "MARCH", "21 to 2")
  if each(true, false) {
    tab.reload()
    expect medals_won(tab) == ["Day 1: watered", "Day 1: gleaner"]
  }

  give(tab, "EASE", "5 to 12")
  give(tab, "GROUND", "14 to 20")
  tab.reload()
  expect medals_won(tab) == ["Day 1: watered", "Day 2: watered", "Day 1: gleaner"]
}

test "finding a word or opening a day saves them too" {
  tab = open_tab("/?day=1")
  tab.set_storage_full(true)
  touch_and_give(tab, sing)
  touch_and_give(tab, ate)
  tab.set_storage_full(false)
  if each(true, false) { find(tab, "bed") } else { tab.click("Next day") }
  tab.reload()
  expect medals_won(tab) == ["Day 1: watered", "Day 1: gleaner"]
}

// What else happens to the browser's storage before the next move.
type Meanwhile = nothing | other_tab_wins | other_tab_wins_unheard | emptied_unheard
type NextMove = give | take_back | clear | undo | redo | on_another_day | in_another_tab

test "once any move is saved, a reload loses no medal that the almanac showed" {
  set_time_limit(120s)
  tab = open_blank_tab()
  tab.store(:local, "medals", `{"day-1":"watered","day-4":"finest"}`)
  tab.visit("/?day=1")
  tab.set_storage_full(true)
  give(tab, "WATER", "6 to 11")
  give(tab, "FIG", "13 to 16")
  for _ in 0..2 { tab.press("ctrl+z") }
  touch_and_give(tab, sing)
  touch_and_give(tab, ate)

  // None of the moves below wins a day, which would award its medals anew.
  for _ in 0..2 { tab.press("ctrl+z") }
  give(tab, "HAT", "7 to 9")
  give(tab, "MOON", "18 to 2")
  tab.press("ctrl+z")
  var expected: List<Text> = ["Day 1: finest", "Day 4: finest", "Day 1: gleaner"]
  expect medals_won(tab) == expected

  tab.set_storage_full(false)
  meanwhile = each(Meanwhile.all)
  if meanwhile == :emptied_unheard { tab.store(:local, "medals", none, is_heard: false) }
  if meanwhile is :other_tab_wins | :other_tab_wins_unheard {
    is_heard = meanwhile == :other_tab_wins
    tab.store(
      :local,
      "medals",
      `{"day-1":"watered","day-4":"finest","day-5":"finest"}`,
      is_heard: is_heard,
    )
    tab.store(:local, "gleaned", `["day-5"]`, is_heard: is_heard)
    expected += ["Day 5: finest", "Day 5: gleaner"]
  }

  match each(NextMove.all) {
    :give => give(tab, "MOON", "18 to 2")
    :take_back => tab.click("Take back Amina’s word")
    :clear => tab.click("Clear")
    :undo => tab.press("ctrl+z")
    :redo => tab.press("ctrl+shift+z")
    :on_another_day => {
      tab.click("Almanac")
      tab.click(css(".day small", text: "Day 2"))
      give(tab, "MARCH", "21 to 2")
    }
    :in_another_tab => give(open_tab("/?day=2"), "MARCH", "21 to 2")
  }

  tab.reload()
  expect medals_won(tab).sorted() == expected.sorted()
}

// A day that's open in two tabs. What other tabs do to the medals is in progress.tests.
import test_tabs { css, open_blank_tab, open_tab }
import ./player {
  find, found_words, give, offered_ends, offers, pick, reply, shares, touch_and_give, words_given,
}
import ./saved_text { saved_fig, saved_sing, saved_water }
import ./spellings { sing }

with test_tabs

test "two tabs can't give out the same hour" {
  (tab, other) = (open_tab("/?day=1"), open_tab("/?day=1"))
  other.click("Bashir")
  pick(other, "RING")
  give(tab, "WATER", "6 to 11")
  expect offers(other) == ["11 to 16 6 hours Runs into Amina’s hours"]
  give(other, "FIG", "13 to 16")
  expect shares(tab) == ["WATER 6 hours", "FIG 4 hours"]
}

test "when two tabs give out the same hour at once, the earlier move stands in both" {
  (tab, other) = (open_tab("/?day=1"), open_tab("/?day=1"))
  other.click("Bashir")
  other.store(:local, "shares/day-1", "[{saved_water},null]", is_heard: false)
  expect shares(tab)[0] == "WATER 6 hours" and shares(other)[0] == "No water yet"

  give(other, "RING", "11 to 16")
  expect shares(tab) == ["WATER 6 hours", "No water yet"] and shares(other) == shares(tab)
  expect offers(other) == ["11 to 16 6 hours Runs into Amina’s hours"]
}

// A tab that's frozen, or in the back/forward cache, doesn't hear what the others save.
test "a tab that missed another's move doesn't erase it" {
  tab = open_tab("/?day=1")
  tab.click("Bashir")
  tab.store(:local, "shares/day-1", "[{saved_water},null]", is_heard: false)
  give(tab, "FIG", "13 to 16")
  expect shares(tab) == ["WATER 6 hours", "No water yet"]

  // The word is still in hand, so the move can be made again now that the board is up to date.
  tab.click(css(".offer.suits"))
  tab.reload()
  expect shares(tab) == ["WATER 6 hours", "FIG 4 hours"]
}

type Move = give | ribbon | take_back | clear | undo | redo

test "no move changes a save that its tab hasn't seen, and nor does an Undo after it" {
  set_time_limit(120s)
  tab = open_tab("/?day=1")
  give(tab, "RING", "11 to 16")
  give(tab, "HAT", "7 to 9")
  tab.click("Undo")
  pick(tab, "MOON")

  (unseen, words) = each(
    ("[{saved_water},null]", "WATER"),
    ("[null,{saved_fig}]", "FIG"),
    ("[{saved_water},{saved_fig}]", "WATER FIG"),
    ("[null,null]", ""),
  )
  tab.store(:local, "shares/day-1", unseen, is_heard: false)

  match each(Move.all) {
    :give => tab.click(css(".offer:enabled"))
    :ribbon => tab.fire_event(css(".ribbon:not(.refused)"), "click")
    :take_back => tab.click("Take back Amina’s word")
    :clear => tab.click("Clear")
    :undo => tab.click("Undo")
    :redo => tab.click("Redo")
  }

  expect tab.stored(:local, "shares/day-1") == unseen
  expect words_given(tab) == words
  expect tab.is_disabled("Undo") and tab.is_disabled("Redo")
}

test "Undo can't erase what another tab did" {
  (tab, other) = (open_tab("/"), open_tab("/"))
  give(tab, "WATER", "6 to 11")
  other.click("Bashir")
  give(other, "FIG", "13 to 16")
  tab.press("ctrl+z")
  expect shares(tab) == ["WATER 6 hours", "FIG 4 hours"] and tab.is_disabled("Undo")
}

test "a word in hand that another tab gives out is refused, in its holder's name" {
  (tab, other) = (open_tab("/?day=1"), open_tab("/?day=1"))
  pick(tab, "FIG")
  other.click("Bashir")
  give(other, "FIG", "13 to 16")
  expect tab.texts(css(".offer:disabled .verdict"))
    == ["Bashir has this word", "Bashir has this word"]
}

test "Give in a tab that missed another's move catches up, and doesn't claim to have given" {
  tab = open_blank_tab()

  // Finding a word whose share was left out of the save also makes the tab catch up.
  if each(true, false) { tab.store(:local, "shares/day-1", "[{saved_sing},null]") }
  tab.visit("/?day=1")
  unseen = "[{saved_water},null]"
  tab.store(:local, "shares/day-1", unseen, is_heard: false)
  touch_and_give(tab, sing)
  expect reply(tab) == "You found SING, but it wasn’t given, since another tab had played."
  expect tab.stored(:local, "shares/day-1") == unseen and tab.is_disabled("Undo")
  expect shares(tab) == ["WATER 6 hours", "No water yet"] and offered_ends(tab) == ["12 to 16"]
}

test "words that are found in two tabs are all kept, though one tab was asleep" {
  (first, second) = (open_tab("/?day=1"), open_tab("/?day=1"))
  second.store(:local, "found/day-1", `["BED"]`, is_heard: false)
  expect found_words(first) == ["BED"] and found_words(second) == []
  find(second, "boa")
  first.reload()
  second.reload()
  expect found_words(first) == ["BED", "BOA"] and found_words(second) == ["BED", "BOA"]
}

test "a tab that slept through a find doesn't erase the share that uses the word" {
  tab = open_tab("/?day=1")
  tab.click("Bashir")
  tab.store(:local, "found/day-1", `["SING"]`, is_heard: false)
  tab.store(:local, "shares/day-1", "[{saved_sing},null]", is_heard: each(true, false))
  if each(true, false) {
    find(tab, "sing")
    expect reply(tab) == "You’ve already found SING."
    tab.click("Bashir")
  }

  give(tab, "HAT", "7 to 9")
  expect shares(tab)[0] == "SING 5 hours"
  tab.reload()
  expect shares(tab)[0] == "SING 5 hours" and found_words(tab) == ["SING"]
}

test "a hint that another tab has answered doesn't come back unasked" {
  (tab, other) = (open_tab("/?day=1"), open_tab("/?day=1"))
  tab.click("Hint")
  expect tab.count(css(".hint")) == 1
  give(other, "RING", "11 to 16")
  expect tab.count(css(".hint")) == 0
}

test "another tab's find puts a hint away, and leaves Undo alone" {
  (tab, other) = (open_tab("/?day=1"), open_tab("/?day=1"))
  give(tab, "WATER", "6 to 11")
  tab.click("Hint")
  expect tab.count(css(".hint")) == 1
  find(other, "sing")
  expect tab.count(css(".hint")) == 0 and found_words(tab) == ["SING"] and tab.is_enabled("Undo")
}

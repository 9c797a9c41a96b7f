import test_tabs { css, open_tab }
import ./player {
  chosen_farmer, give, no_shares, offers, pick, pool, shares, verdicts, words_given,
}
import ./saved_text { saved_fig, saved_ring, saved_share, saved_water }

with test_tabs

test "a word is offered each of its stretches, with what it would do for the chosen farmer" {
  tab = open_tab("/")
  expect tab.texts(css(".need")) == ["5–6 hours", "3–4 hours"]
  pick(tab, "FIG")
  expect tab.is_visible("FIG fits 2 ways")
  expect offers(tab)
    == ["13 to 16 4 hours Dry: 1 hour short", "4 to 16 13 hours, 2 at night Flooded: 7 hours over"]
  tab.click("Bashir")
  expect offers(tab)
    == ["13 to 16 4 hours Just right", "4 to 16 13 hours, 2 at night Flooded: 9 hours over"]
  pick(tab, "FIG")
  expect offers(tab) == []
}

test "a share goes to the chosen farmer, and then it's the next one's turn" {
  tab = open_tab("/")
  give(tab, "WATER", "6 to 11")
  expect shares(tab) == ["WATER 6 hours", "No water yet"] and verdicts(tab) == ["Just right"]
  expect chosen_farmer(tab) == "Bashir" and pool(tab) == "18 spare"
}

test "a long word floods one plot and leaves the next dry, until it's taken back" {
  tab = open_tab("/")
  give(tab, "WATERMELON", "6 to 2")
  expect shares(tab)[0] == "WATERMELON 21 hours, 9 at night"
  expect verdicts(tab) == ["Flooded: 15 hours over"]
  pick(tab, "MOON")
  expect offers(tab) == [
    "18 to 2 9 hours, 9 at night Runs into Amina’s hours",
    "18 to 15 22 hours, 12 at night Runs into Amina’s hours",
  ]
  expect tab.count(css(".offer:disabled")) == 2

  tab.click("Take back Amina’s word")
  expect chosen_farmer(tab) == "Amina" and pool(tab) == "24 spare"
  expect offers(tab) == [
    "18 to 2 9 hours, 9 at night Flooded: 3 hours over",
    "18 to 15 22 hours, 12 at night Flooded: 16 hours over",
  ]
}

test "a word that's been given leads to its farmer, who can move to another stretch" {
  tab = open_tab("/")
  give(tab, "FIG", "13 to 16")
  give(tab, "FIG", "4 to 16")
  expect shares(tab) == ["FIG 13 hours, 2 at night", "No water yet"]
}

test "shares are still there after a reload, and each day has its own" {
  tab = open_tab("/?day=1")
  give(tab, "WATER", "6 to 11")
  tab.visit("/?day=2")
  give(tab, "MARCH", "21 to 2")
  tab.reload()
  expect shares(tab) == ["MARCH 6 hours, 6 at night", "No water yet", "No water yet"]
  expect chosen_farmer(tab) == "Idris"
  tab.visit("/?day=1")
  expect shares(tab) == ["WATER 6 hours", "No water yet"]
}

test "a save that gives an hour to two farmers loses the second share" {
  tab = open_tab("/?day=1")
  tab.store(:local, "shares/day-1", "[{saved_water},{saved_ring},{saved_ring}]")
  tab.reload()
  expect shares(tab) == ["WATER 6 hours", "No water yet"]

  tab.store(:local, "shares/day-1", "not a save")
  tab.reload()
  expect shares(tab) == no_shares
}

test "a saved share that can't be read doesn't cost the others" {
  tab = open_tab("/?day=1")
  past_the_day = saved_share("WATER", 6, 24)
  tab.store(:local, "shares/day-1", "[{past_the_day},{saved_fig}]")
  tab.reload()
  expect shares(tab) == ["No water yet", "FIG 4 hours"]
}

test "two tabs can't give out the same hour" {
  (tab, other) = (open_tab("/?day=1"), open_tab("/?day=1"))
  other.click("Bashir")
  pick(other, "RING")
  give(tab, "WATER", "6 to 11")
  expect offers(other) == ["11 to 16 6 hours Runs into Amina’s hours"]
  give(other, "FIG", "13 to 16")
  expect shares(tab) == ["WATER 6 hours", "FIG 4 hours"]
}

test "when two tabs give out the same hour at once, the earlier move stands in both" {
  (tab, other) = (open_tab("/?day=1"), open_tab("/?day=1"))
  other.click("Bashir")
  other.store(:local, "shares/day-1", "[{saved_water},null]", is_heard: false)
  expect shares(tab)[0] == "WATER 6 hours" and shares(other)[0] == "No water yet"

  give(other, "RING", "11 to 16")
  expect shares(tab) == ["WATER 6 hours", "No water yet"] and shares(other) == shares(tab)
  expect offers(other) == ["11 to 16 6 hours Runs into Amina’s hours"]
}

// A tab that's frozen, or in the back/forward cache, doesn't hear what the others save.
test "a tab that missed another's move doesn't erase it" {
  tab = open_tab("/?day=1")
  tab.click("Bashir")
  tab.store(:local, "shares/day-1", "[{saved_water},null]", is_heard: false)
  give(tab, "FIG", "13 to 16")
  expect shares(tab) == ["WATER 6 hours", "No water yet"]

  // The word is still in hand, so the move can be made again now that the board is up to date.
  tab.click(css(".offer.suits"))
  tab.reload()
  expect shares(tab) == ["WATER 6 hours", "FIG 4 hours"]
}

type Move = give | ribbon | take_back | clear | undo | redo

test "no move changes a save that its tab hasn't seen, and nor does an Undo after it" {
  set_time_limit(120s)
  tab = open_tab("/?day=1")
  give(tab, "RING", "11 to 16")
  give(tab, "HAT", "7 to 9")
  tab.click("Undo")
  pick(tab, "MOON")

  (unseen, words) = each(
    ("[{saved_water},null]", "WATER"),
    ("[null,{saved_fig}]", "FIG"),
    ("[{saved_water},{saved_fig}]", "WATER FIG"),
    ("[null,null]", ""),
  )
  tab.store(:local, "shares/day-1", unseen, is_heard: false)

  match each(Move.all) {
    :give => tab.click(css(".offer:enabled"))
    :ribbon => tab.fire_event(css(".ribbon:not(.refused)"), "click")
    :take_back => tab.click("Take back Amina’s word")
    :clear => tab.click("Clear")
    :undo => tab.click("Undo")
    :redo => tab.click("Redo")
  }

  expect tab.stored(:local, "shares/day-1") == unseen
  expect words_given(tab) == words
  expect tab.is_disabled("Undo") and tab.is_disabled("Redo")
}

test "the game can be played when nothing can be saved" {
  tab = open_tab("/?day=1")
  tab.set_storage_full(true)
  give(tab, "WATER", "6 to 11")
  give(tab, "FIG", "13 to 16")
  expect shares(tab) == ["WATER 6 hours", "FIG 4 hours"]
}

test "moves that couldn't be saved aren't mistaken for another tab's, and are saved later" {
  tab = open_tab("/?day=1")
  give(tab, "RING", "11 to 16")
  tab.set_storage_full(true)
  give(tab, "HAT", "7 to 9")
  tab.click("Clear")
  tab.click("Undo")
  expect shares(tab) == ["RING 6 hours", "HAT 3 hours"]

  tab.set_storage_full(false)
  tab.click("Take back Amina’s word")
  tab.reload()
  expect shares(tab) == ["No water yet", "HAT 3 hours"]
}

test "a word fades when other farmers hold some of each of its stretches" {
  tab = open_tab("/")
  give(tab, "WATER", "6 to 11")
  expect tab.texts(css(".crowded-out")) == ["HAT", "RING", "WATERMELON"]
  tab.click("Amina")
  expect tab.texts(css(".crowded-out")) == []
}

test "a crop that wants night water is scorched by enough hours of daylight" {
  tab = open_tab("/?day=2")
  give(tab, "GROUND", "14 to 20")
  expect shares(tab)[0] == "GROUND 7 hours, 3 at night"
  expect verdicts(tab) == ["Scorched: 2 night hours short"]
    and tab.count(css(".plot.scorched")) == 1
}

test "a hint that another tab has answered doesn't come back unasked" {
  (tab, other) = (open_tab("/?day=1"), open_tab("/?day=1"))
  tab.click("Hint")
  expect tab.count(css(".hint")) == 1
  give(other, "RING", "11 to 16")
  expect tab.count(css(".hint")) == 0
}

test "a refusal names the farmer who is in the way" {
  tab = open_tab("/")
  tab.click("Bashir")
  give(tab, "HAT", "7 to 9")
  pick(tab, "WATER")
  expect offers(tab) == ["6 to 11 6 hours Runs into Bashir’s hours"]
}

test "a card gives an exact need as one number, and marks only a thriving crop as good" {
  tab = open_tab("/?date=2027-03-01")
  expect tab.texts(css(".need"))
    == ["6–7 hours 5+ at night", "3 hours", "6–7 hours", "4–5 hours 4+ at night"]
  give(tab, "FEN", "19 to 1")
  give(tab, "WORM", "2 to 5")
  expect verdicts(tab) == ["Just right", "Flooded: 1 hour over"]
  expect tab.texts(css(".farmer .good")) == ["Just right"]
}

test "the turn goes on round the village from whoever was just served" {
  tab = open_tab("/?date=2027-03-01")
  tab.click("Rafa")
  give(tab, "CANAL", "12 to 18")
  expect chosen_farmer(tab) == "Tomás"
  give(tab, "WORM", "2 to 5")
  expect chosen_farmer(tab) == "Dalia"
}

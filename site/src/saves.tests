// What the browser keeps, and what comes of a save that's damaged or that fails.
import json
import test_tabs { css, open_blank_tab, open_tab }
import ./generator/lexicon { lexicon }
import ./player {
  chosen_farmer, find, found_words, give, medals_won, no_shares, shares, touch_and_give,
  words_given,
}
import ./saved_text { saved_fig, saved_ring, saved_share, saved_sing, saved_water }
import ./spellings { ate, sing }

with test_tabs

test "shares are still there after a reload, and each day has its own" {
  tab = open_tab("/?day=1")
  give(tab, "WATER", "6 to 11")
  tab.visit("/?day=2")
  give(tab, "MARCH", "21 to 2")
  tab.reload()
  expect shares(tab) == ["MARCH 6 hours, 6 at night", "No water yet", "No water yet"]
  expect chosen_farmer(tab) == "Idris"
  tab.visit("/?day=1")
  expect shares(tab) == ["WATER 6 hours", "No water yet"]
}

test "each day keeps its own found words, through Clear, Undo and a reload" {
  tab = open_tab("/?day=1")
  give(tab, "HAT", "7 to 9")
  find(tab, "sing")
  find(tab, "ate")
  tab.click("Undo")
  expect shares(tab) == no_shares and found_words(tab) == ["ATE", "SING"]
  give(tab, "SING", "12 to 16")
  tab.click("Clear")
  expect found_words(tab) == ["ATE", "SING"]
  tab.click("Undo")
  tab.reload()
  expect shares(tab) == ["SING 5 hours", "No water yet"] and found_words(tab) == ["ATE", "SING"]

  // ATE can be found on day 2 as well.
  tab.visit("/?day=2")
  expect found_words(tab) == []
}

// Players' browsers hold text like this, so the keys and the format can't change.
test "shares and medals that an earlier version saved are still read" {
  tab = open_blank_tab()
  tab.store(:local, "medals", `{"day-1":"finest","day-3":"watered","2027-02-28":"finest"}`)
  tab.store(:local, "shares/day-1", "[null,{saved_fig}]")
  tab.store(:local, "shares/2027-03-01", "[{saved_share("FEN", 19, 1)},null,null,null]")

  tab.visit("/")
  expect tab.address() == "/?day=2"
  expect medals_won(tab) == ["Day 3: watered", "Day 1: finest", "Feb 28, 2027: finest"]
  tab.visit("/?day=1")
  expect shares(tab) == ["No water yet", "FIG 4 hours"]
  tab.visit("/?date=2027-03-01")
  expect shares(tab)[..2] == ["FEN 7 hours, 7 at night", "No water yet"]
}

test "a win is saved under the same keys, and in the same form, as it always was" {
  tab = open_tab("/?day=1")
  touch_and_give(tab, sing)
  touch_and_give(tab, ate)
  expect tab.stored(:local, "shares/day-1")
    == `[{"word":"SING","stretch":{"first":12,"last":16}},{"word":"ATE","stretch":{"first":8,"last":10}}]`
  expect tab.stored(:local, "found/day-1") == `["SING","ATE"]`
  expect tab.stored(:local, "medals") == `{"day-1":"watered"}`
  expect tab.stored(:local, "gleaned") == `["day-1"]`
}

test "a save that gives an hour to two farmers loses the second share" {
  tab = open_tab("/?day=1")
  tab.store(:local, "shares/day-1", "[{saved_water},{saved_ring},{saved_ring}]")
  tab.reload()
  expect shares(tab) == ["WATER 6 hours", "No water yet"]

  tab.store(:local, "shares/day-1", "not a save")
  tab.reload()
  expect shares(tab) == no_shares
}

test "a saved share that can't be read doesn't cost the others" {
  tab = open_tab("/?day=1")
  past_the_day = saved_share("WATER", 6, 24)
  tab.store(:local, "shares/day-1", "[{past_the_day},{saved_fig}]")
  tab.reload()
  expect shares(tab) == ["No water yet", "FIG 4 hours"]
}

test "a saved share of an unfound word is left out, and finding the word doesn't bring it back" {
  tab = open_blank_tab()
  tab.store(:local, "shares/day-1", "[{saved_sing},null]")
  tab.visit("/?day=1")
  expect shares(tab) == no_shares and found_words(tab) == []
  find(tab, "sing")
  expect shares(tab) == no_shares
  tab.reload()
  expect shares(tab) == no_shares and found_words(tab) == ["SING"]
}

test "a saved word that's damaged, or can't be found, doesn't cost the others" {
  tab = open_blank_tab()
  tab.store(:local, "found/day-1", `["SING",7,"FING","STAR","HAT",null,"ATE","SING"]`)
  tab.visit("/?day=1")
  find(tab, "bed")
  tab.reload()
  expect found_words(tab) == ["ATE", "BED", "SING"] and tab.is_visible("3 of 7 useful words found")
}

test "a medal that can't be read doesn't cost the others" {
  tab = open_blank_tab()
  tab.store(:local, "medals", `{"day-2":"finest","day-3":"gold"}`)
  tab.visit("/?day=1")
  give(tab, "RING", "11 to 16")
  give(tab, "HAT", "7 to 9")
  tab.reload()
  expect medals_won(tab) == ["Day 1: watered", "Day 2: finest"]

  // The version that wrote the odd one may want it back.
  expect tab.stored(:local, "medals.replaced") == `{"day-2":"finest","day-3":"gold"}`
}

test "whichever share and medal are damaged, and however, all the rest come back" {
  set_time_limit(120s)
  var saved_shares: List<Text> = [
    saved_share("MARCH", 21, 2),
    saved_share("EASE", 5, 12),
    saved_share("GROUND", 14, 20),
  ]
  var words: List<Text> = ["MARCH", "EASE", "GROUND"]
  var saved_medals = List.filled(3, Text(`"finest"`))
  var won: List<Text> = ["Day 1: finest", "Day 2: finest", "Day 3: finest"]

  at = each(0..3)
  damage = each(`7`, `"gold"`, `{}`, saved_share("E", 5, 12))
  saved_shares[at] = damage
  saved_medals[at] = damage
  _ = words.remove(at)
  _ = won.remove(at)

  tab = open_blank_tab()
  entries = List.filled_by(3, i => `"day-` + "{i + 1}" + `":` + saved_medals[i])
  tab.store(:local, "medals", "\{{entries.join(",")}}")
  tab.store(:local, "shares/day-2", "[{saved_shares.join(",")}]")
  tab.visit("/?day=2")
  expect words_given(tab) == words.join(" ") and shares(tab)[at] == "No water yet"
  expect medals_won(tab) == won
}

test "the game can be played when nothing can be saved" {
  tab = open_tab("/?day=1")
  tab.set_storage_full(true)
  give(tab, "WATER", "6 to 11")
  give(tab, "FIG", "13 to 16")
  expect shares(tab) == ["WATER 6 hours", "FIG 4 hours"]
}

test "Give works when nothing can be saved" {
  tab = open_tab("/?day=1")
  tab.set_storage_full(true)
  touch_and_give(tab, sing)
  expect shares(tab) == ["SING 5 hours", "No water yet"] and found_words(tab) == ["SING"]
}

test "moves that couldn't be saved aren't mistaken for another tab's, and are saved later" {
  tab = open_tab("/?day=1")
  give(tab, "RING", "11 to 16")
  tab.set_storage_full(true)
  give(tab, "HAT", "7 to 9")
  tab.click("Clear")
  tab.click("Undo")
  expect shares(tab) == ["RING 6 hours", "HAT 3 hours"]

  tab.set_storage_full(false)
  tab.click("Take back Amina’s word")
  tab.reload()
  expect shares(tab) == ["No water yet", "HAT 3 hours"]
}

test "words that couldn't be saved can be played, and are saved with the next move" {
  tab = open_tab("/?day=1")
  tab.set_storage_full(true)
  find(tab, "sing")
  find(tab, "ate")
  give(tab, "SING", "12 to 16")
  tab.set_storage_full(false)
  give(tab, "HAT", "7 to 9")
  tab.reload()
  expect shares(tab) == ["SING 5 hours", "HAT 3 hours"] and found_words(tab) == ["ATE", "SING"]
}

test "words that couldn't be saved are saved with the next move, beside another tab's" {
  tab = open_tab("/?day=1")
  tab.set_storage_full(true)
  find(tab, "sing")
  tab.set_storage_full(false)
  tab.store(:local, "found/day-1", `["BED"]`, is_heard: each(true, false))
  tab.click(css(".offer"))
  tab.reload()
  expect shares(tab) == ["SING 5 hours", "No water yet"] and found_words(tab) == ["BED", "SING"]
}

// From 2027 to 2056, no date has more words to find than the first of these, or more ways to win
// than the second.
test "a day can be played with every word found" {
  set_time_limit(120s)
  (date, count) = each(("2041-01-17", 396), ("2045-10-15", 159))
  tab = open_blank_tab()
  tab.store(:local, "found/{date}", json.encode(lexicon))
  tab.visit("/?date={date}")
  expect found_words(tab).size == count and found_words(tab) == found_words(tab).sorted()
  tab.click("Clue")
  expect tab.has_text(css(".clue"), "You have all the words you need")
  for _ in shares(tab) {
    tab.click("Hint")
    tab.click(css(".offer.suits:not(.suits ~ .suits)"))
  }

  expect tab.count(css(".harvest")) == 1
}

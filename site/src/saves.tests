import json
import test_tabs { css, open_blank_tab, open_tab }
import ./generator/lexicon { lexicon }
import ./player { find, found_words, give, no_shares, reply, shares }
import ./saved_text { saved_sing }

with test_tabs

test "each day keeps its own found words, through Clear, Undo and a reload" {
  tab = open_tab("/?day=1")
  give(tab, "HAT", "7 to 9")
  find(tab, "sing")
  find(tab, "ate")
  tab.click("Undo")
  expect shares(tab) == no_shares and found_words(tab) == ["ATE", "SING"]
  give(tab, "SING", "12 to 16")
  tab.click("Clear")
  expect found_words(tab) == ["ATE", "SING"]
  tab.click("Undo")
  tab.reload()
  expect shares(tab) == ["SING 5 hours", "No water yet"] and found_words(tab) == ["ATE", "SING"]

  // ATE can be found on day 2 as well.
  tab.visit("/?day=2")
  expect found_words(tab) == []
}

test "words that are found in two tabs are all kept, though one tab was asleep" {
  (first, second) = (open_tab("/?day=1"), open_tab("/?day=1"))
  second.store(:local, "found/day-1", `["BED"]`, is_heard: false)
  expect found_words(first) == ["BED"] and found_words(second) == []
  find(second, "boa")
  first.reload()
  second.reload()
  expect found_words(first) == ["BED", "BOA"] and found_words(second) == ["BED", "BOA"]
}

test "a tab that slept through a find doesn't erase the share that uses the word" {
  tab = open_tab("/?day=1")
  tab.click("Bashir")
  tab.store(:local, "found/day-1", `["SING"]`, is_heard: false)
  tab.store(:local, "shares/day-1", "[{saved_sing},null]", is_heard: each(true, false))
  if each(true, false) {
    find(tab, "sing")
    expect reply(tab) == "You’ve already found SING."
    tab.click("Bashir")
  }

  give(tab, "HAT", "7 to 9")
  expect shares(tab)[0] == "SING 5 hours"
  tab.reload()
  expect shares(tab)[0] == "SING 5 hours" and found_words(tab) == ["SING"]
}

test "a saved share of an unfound word is left out, and finding the word doesn't bring it back" {
  tab = open_blank_tab()
  tab.store(:local, "shares/day-1", "[{saved_sing},null]")
  tab.visit("/?day=1")
  expect shares(tab) == no_shares and found_words(tab) == []
  find(tab, "sing")
  expect shares(tab) == no_shares
  tab.reload()
  expect shares(tab) == no_shares and found_words(tab) == ["SING"]
}

test "a saved word that's damaged, or can't be found, doesn't cost the others" {
  tab = open_blank_tab()
  tab.store(:local, "found/day-1", `["SING",7,"FING","STAR","HAT",null,"ATE","SING"]`)
  tab.visit("/?day=1")
  find(tab, "bed")
  tab.reload()
  expect found_words(tab) == ["ATE", "BED", "SING"] and tab.is_visible("3 of 7 useful words found")
}

test "words that couldn't be saved can be played, and are saved with the next move" {
  tab = open_tab("/?day=1")
  tab.set_storage_full(true)
  find(tab, "sing")
  find(tab, "ate")
  give(tab, "SING", "12 to 16")
  tab.set_storage_full(false)
  give(tab, "HAT", "7 to 9")
  tab.reload()
  expect shares(tab) == ["SING 5 hours", "HAT 3 hours"] and found_words(tab) == ["ATE", "SING"]
}

test "words that couldn't be saved are saved with the next move, beside another tab's" {
  tab = open_tab("/?day=1")
  tab.set_storage_full(true)
  find(tab, "sing")
  tab.set_storage_full(false)
  tab.store(:local, "found/day-1", `["BED"]`, is_heard: each(true, false))
  tab.click(css(".offer"))
  tab.reload()
  expect shares(tab) == ["SING 5 hours", "No water yet"] and found_words(tab) == ["BED", "SING"]
}

test "another tab's find puts a hint away, and leaves Undo alone" {
  (tab, other) = (open_tab("/?day=1"), open_tab("/?day=1"))
  give(tab, "WATER", "6 to 11")
  tab.click("Hint")
  expect tab.count(css(".hint")) == 1
  find(other, "sing")
  expect tab.count(css(".hint")) == 0 and found_words(tab) == ["SING"] and tab.is_enabled("Undo")
}

// From 2027 to 2056, no date has more words to find than the first of these, or more ways to win
// than the second.
test "a day can be played with every word found" {
  set_time_limit(120s)
  (date, count) = each(("2041-01-17", 396), ("2045-10-15", 159))
  tab = open_blank_tab()
  tab.store(:local, "found/{date}", json.encode(lexicon))
  tab.visit("/?date={date}")
  expect found_words(tab).size == count and found_words(tab) == found_words(tab).sorted()
  tab.click("Clue")
  expect tab.has_text(css(".clue"), "You have all the words you need")
  for _ in shares(tab) {
    tab.click("Hint")
    tab.click(css(".offer.suits:not(.suits ~ .suits)"))
  }

  expect tab.count(css(".harvest")) == 1
}

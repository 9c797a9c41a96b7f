import test_tabs { BrowserTab, css, open_tab }
import ../player {
  chosen_farmer, find, found_words, give, offered_ends, offers, pick, reply, shares,
}

with test_tabs

fn press_each(tab: BrowserTab, keys: Str) {
  for key in keys.chars { tab.press("{key}") }
}

test "a typed word is found, picked up or refused, and the useful ones are counted" {
  tab = open_tab("/?day=1")
  expect tab.is_visible("0 of 7 useful words found") and found_words(tab) == []
  find(tab, "sing")
  expect reply(tab) == "You found SING." and offered_ends(tab) == ["12 to 16"]
  expect tab.is_visible("1 of 7 useful words found")

  find(tab, "  Sing ")
  expect reply(tab) == "You’ve already found SING." and offered_ends(tab) == ["12 to 16"]
  expect found_words(tab) == ["SING"]

  press_each(tab, "hat")
  expect tab.count(css(".hint")) == 0
  tab.click("Try")
  expect reply(tab) == "HAT is in the basket." and offered_ends(tab) == ["7 to 9"]

  find(tab, "FING")
  expect reply(tab) == "FING isn’t in the village’s word list."
  find(tab, "STAR")
  expect reply(tab) == "STAR doesn’t fit the dial." and offered_ends(tab) == ["7 to 9"]

  find(tab, "RAT")
  expect offers(tab) == ["11 to 9 23 hours, 12 at night Flooded: 17 hours over"]
  expect tab.is_visible("1 of 7 useful words found") and found_words(tab) == ["RAT", "SING"]
  expect tab.texts(css("#words .word")) == ["FIG", "HAT", "MOON", "RING", "WATER", "WATERMELON"]
  expect shares(tab) == ["No water yet", "No water yet"] and tab.is_disabled("Undo")
}

test "trying nothing does nothing" {
  tab = open_tab("/")
  find(tab, "sing")
  before = tab.texts(css("main"))
  find(tab, each("", "   "))
  expect tab.texts(css("main")) == before
}

test "after a click on Try, the next word can be typed without setting off a hint" {
  tab = open_tab("/")
  tab.type("Your word", "sing")
  tab.click("Try")
  press_each(tab, "hat")
  expect tab.value("Your word") == "hat" and tab.count(css(".hint")) == 0
}

test "trying a word that's been given leads to its farmer, and changes no share" {
  tab = open_tab("/")
  give(tab, "FIG", "4 to 16")
  find(tab, "fig")
  expect chosen_farmer(tab) == "Amina" and offered_ends(tab) == ["13 to 16", "4 to 16"]
  expect shares(tab) == ["FIG 13 hours, 2 at night", "No water yet"]
}

test "a found word is played by the same rules as the basket's" {
  tab = open_tab("/")
  find(tab, "fin")
  find(tab, "sing")
  give(tab, "FIN", "4 to 15")
  expect tab.texts(css(".found .given")) == ["FIN"]
    and tab.texts(css(".found .crowded-out")) == ["SING"]
  pick(tab, "SING")
  expect offers(tab) == ["12 to 16 5 hours Runs into Amina’s hours"]
}

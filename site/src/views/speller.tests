import test_tabs { css, open_tab }
import ../player {
  chosen_farmer, find, found_words, give, hour, marks, no_shares, offered_ends, offers, open_phone,
  open_touch_screen, pick, press_each, reply, shares, touch,
}
import ../spellings { fig, moon, sing }

with test_tabs

test "a typed word is found, picked up or refused, and the useful ones are counted" {
  tab = open_tab("/?day=1")
  expect tab.is_visible("0 of 7 useful words found") and found_words(tab) == []
  find(tab, "sing")
  expect reply(tab) == "You found SING." and offered_ends(tab) == ["12 to 16"]
  expect tab.is_visible("1 of 7 useful words found")

  find(tab, "  Sing ")
  expect reply(tab) == "You’ve already found SING." and offered_ends(tab) == ["12 to 16"]
  expect found_words(tab) == ["SING"]

  press_each(tab, "hat")
  expect tab.count(css(".hint")) == 0
  tab.click("Try")
  expect reply(tab) == "HAT is in the basket." and offered_ends(tab) == ["7 to 9"]

  find(tab, "FING")
  expect reply(tab) == "FING isn’t in the village’s word list."
  find(tab, "STAR")
  expect reply(tab) == "STAR doesn’t fit the dial." and offered_ends(tab) == ["7 to 9"]

  find(tab, "RAT")
  expect offers(tab) == ["11 to 9 23 hours, 12 at night Flooded: 17 hours over"]
  expect tab.is_visible("1 of 7 useful words found") and found_words(tab) == ["RAT", "SING"]
  expect tab.texts(css("#words .word")) == ["FIG", "HAT", "MOON", "RING", "WATER", "WATERMELON"]
  expect shares(tab) == no_shares and tab.is_disabled("Undo")
}

test "trying nothing does nothing" {
  tab = open_tab("/")
  find(tab, "sing")
  before = tab.texts(css("main"))
  find(tab, each("", "   "))
  expect tab.texts(css("main")) == before
}

test "after a click on Try, the next word can be typed without setting off a hint" {
  tab = open_tab("/")
  tab.type("Your word", "sing")
  tab.click("Try")
  press_each(tab, "hat")
  expect tab.value("Your word") == "hat" and tab.count(css(".hint")) == 0
}

test "trying a word that's been given leads to its farmer, and changes no share" {
  tab = open_tab("/")
  give(tab, "FIG", "4 to 16")
  find(tab, "fig")
  expect chosen_farmer(tab) == "Amina" and offered_ends(tab) == ["13 to 16", "4 to 16"]
  expect shares(tab) == ["FIG 13 hours, 2 at night", "No water yet"]
}

test "a found word is played by the same rules as the basket's" {
  tab = open_tab("/")
  find(tab, "fin")
  find(tab, "sing")
  give(tab, "FIN", "4 to 15")
  expect tab.texts(css(".found .given")) == ["FIN"]
    and tab.texts(css(".found .crowded-out")) == ["SING"]
  pick(tab, "SING")
  expect offers(tab) == ["12 to 16 5 hours Runs into Amina’s hours"]
}

test "a word can be spelled on the dial, and is offered every stretch, whichever was touched" {
  tab = open_tab("/?day=1")
  touch(tab, fig)
  expect tab.value("Your word") == "FIG"
  tab.click("Rub out the last letter")
  expect tab.value("Your word") == "FI"
  tab.click(hour(15))
  tab.press("enter")
  expect found_words(tab) == ["FIN"] and tab.value("Your word") == ""
  expect offered_ends(tab) == ["13 to 15", "4 to 15", "13 to 2", "4 to 2"]
  expect shares(tab) == no_shares
}

test "a touched hour is marked until its letter is rubbed out, or the field empties" {
  tab = open_tab("/?day=1")
  touch(tab, [18, 19, 19, 2])
  expect tab.value("Your word") == "MOON" and marks(tab) == "2 18 19"
  tab.press("s")
  is_by_button = each(true, false)
  for left in ["2 18 19", "18 19", "18 19", "18"] {
    if is_by_button { tab.click("Rub out the last letter") } else { tab.press("backspace") }
    expect marks(tab) == left
  }

  if each(true, false) { tab.click("Try") } else { tab.type("Your word", "") }
  expect tab.value("Your word") == "" and marks(tab) == ""
}

test "an edit in the field leaves the other letters their hours" {
  tab = open_tab("/?day=1")
  touch(tab, moon)
  for key in ["left", "left", "backspace"] { tab.press(key) }
  expect tab.value("Your word") == "MON" and marks(tab) == "1 2 18"
  press_each(tab, "éO")
  expect tab.value("Your word") == "MéOON" and marks(tab) == "1 2 18"
  tab.press("delete")
  expect tab.value("Your word") == "MéON" and marks(tab) == "2 18"
}

test "a letter that's typed or pasted over the same letter loses its hour" {
  tab = open_tab("/?day=1")
  touch(tab, sing)
  tab.press("shift+left")
  if each(true, false) { tab.press("G") } else { tab.paste("Your word", "G") }
  expect tab.value("Your word") == "SING" and marks(tab) == "12 14 15"
}

test "rubbing out takes one whole letter, if there is one" {
  (before, after) = each(("", ""), ("a", ""), ("fig  ", "fi"), ("café", "caf"))
  tab = open_tab("/")
  tab.type("Your word", before)
  tab.click("Rub out the last letter")
  expect tab.value("Your word") == after
}

test "Enter can be pressed twice on the button that rubs out" {
  tab = open_tab("/")
  tab.type("Your word", "sing")
  tab.press_in("Rub out the last letter", "enter")
  tab.press("enter")
  expect tab.value("Your word") == "si" and reply(tab) == ""
  tab.click("Rub out the last letter")
  expect tab.value("Your word") == "s" and tab.is_focused("Your word")
}

test "a word that's begun with a finger can be finished with keys" {
  tab = open_touch_screen("/?day=1", 1280, 800)
  tab.tap(hour(6))
  expect not tab.is_focused("Your word")
  press_each(tab, "heel")
  expect tab.value("Your word") == "Wheel" and tab.count(css(".hint")) == 0
  tab.press("enter")
  expect found_words(tab) == ["WHEEL"]
}

test "the field has room for a long word beside its buttons, in each layout" {
  set_time_limit(120s)
  tab = open_phone("/?day=1")
  tab.type("Your word", "watering")
  for width in [360, 390, 700, 768, 1080, 1366] {
    tab.resize(width, 800)
    expect not tab.overflows_horizontally(css("#spelling"))
  }
}

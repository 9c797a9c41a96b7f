// What each key does, wherever the focus is.
import test_tabs { BrowserTab, css, open_tab }
import ../player {
  found_words, give, no_shares, offers, pick, press_each, reply, shares, touch, touch_and_give,
  words_given,
}
import ../spellings { ate, mate, sing }

with test_tabs

test "typing anywhere begins a word, unless a dialog is open" {
  tab = open_tab("/?day=1")
  press_each(tab, "wheel")
  expect tab.count(css(".hint")) == 0
  tab.press("enter")
  expect found_words(tab) == ["WHEEL"] and tab.count(css(".hint")) == 0

  tab.click(each("How to play", "Almanac"))
  press_each(tab, "hat?")

  // A click on its text takes the focus from the dialog's button.
  tab.click(css("dialog h2"))
  press_each(tab, "hat?")
  tab.click("Close")
  expect tab.value("Your word") == "" and tab.count(css(".hint")) == 0
  press_each(tab, "hat")
  expect tab.value("Your word") == "hat"
}

test "no letter is a shortcut, in either case" {
  tab = open_tab("/?day=1")
  give(tab, "HAT", "7 to 9")
  pick(tab, "FIG")
  before = tab.texts(css("main"))
  for letter in "abcdefghijklmnopqrstuvwxyzHZ".chars {
    tab.press_in("Undo", "{letter}")
    expect tab.value("Your word") == "{letter}" and tab.texts(css("main")) == before
    tab.press("backspace")
  }
}

test "a word can be typed straight after going on to the next day" {
  tab = open_tab("/?day=1")
  give(tab, "WATER", "6 to 11")
  give(tab, "FIG", "13 to 16")
  tab.click("Next day")
  press_each(tab, "ate")
  tab.press("enter")
  expect found_words(tab) == ["ATE"]
}

test "a question mark asks for a hint only outside the field" {
  tab = open_tab("/?day=1")
  press_each(tab, "a?")
  expect tab.value("Your word") == "a?" and tab.count(css(".hint")) == 0
  tab.press_in("Amina", each("?", "shift+?"))
  expect tab.value("Your word") == "a?" and tab.count(css(".hint")) == 1
}

test "Escape puts the word down" {
  tab = open_tab("/")
  pick(tab, "FIG")
  expect offers(tab).size == 2
  tab.press("escape")
  expect offers(tab) == []
}

test "Redo has a key too" {
  tab = open_tab("/")
  give(tab, "WATER", "6 to 11")
  tab.press("ctrl+z")
  expect shares(tab) == no_shares
  tab.press("ctrl+shift+z")
  expect shares(tab) == ["WATER 6 hours", "No water yet"]
}

test "the keys for Undo and Redo work after a click on Try" {
  tab = open_tab("/?day=1")
  touch_and_give(tab, sing)
  touch(tab, ate)
  tab.click("Try")
  tab.press("ctrl+z")
  expect shares(tab) == no_shares and tab.value("Your word") == ""
  expect found_words(tab) == ["ATE", "SING"]
  tab.press("ctrl+shift+z")
  expect shares(tab) == ["SING 5 hours", "No water yet"]
  expect tab.texts(css(".tile.owned .numeral")) == ["12", "13", "14", "15", "16"]
}

test "Undo's key changes no share in the middle of a word" {
  tab = open_tab("/?day=1")
  touch_and_give(tab, sing)
  touch(tab, ate[..2])
  tab.press("ctrl+z")
  expect shares(tab) == ["SING 5 hours", "No water yet"]
}

test "Undo's key changes no share while the field holds just a space" {
  tab = open_tab("/?day=1")
  touch_and_give(tab, sing)
  tab.click("Your word")
  tab.press("space")
  expect tab.value("Your word") == " "
  tab.press("ctrl+z")
  expect shares(tab) == ["SING 5 hours", "No water yet"]
}

test "Undo's key reverses a Give on a date's puzzle" {
  tab = open_tab("/?date=2027-01-09")
  tab.click("Omar")
  touch_and_give(tab, mate)
  expect reply(tab) == "Omar has MATE, from 10 to 13." and words_given(tab) == "MATE"
  expect tab.texts(css(".farmer:has(.share) strong")) == ["Omar"]
  tab.press("ctrl+z")
  expect tab.count(css(".share")) == 0
}

// The last of these is on the notice that saving failed, which Stet draws outside the page.
const controls: List<Text> = [
  "Almanac", "Dalia", "Take back Dalia’s word", "Undo", "Hint", "Your word", "Try", "EASE",
  "Rub out the last letter", "Dismiss",
]

// There are two moves to undo, and two to redo.
fn open_midway() -> BrowserTab {
  tab = open_tab("/?day=2")
  tab.set_storage_full(true)
  give(tab, "MARCH", "21 to 2")
  give(tab, "EASE", "5 to 12")
  give(tab, "GROUND", "14 to 20")
  tab.click("Take back Rafa’s word")
  for _ in 0..2 { tab.press("ctrl+z") }
  tab
}

test "wherever the focus is, a key undoes or redoes one move, unless the field has letters too" {
  set_time_limit(120s)
  tab = open_midway()
  letters = each("", "si")
  modifier = each("ctrl", "meta")
  for control in controls {
    tab.type("Your word", letters)
    is_editing = control == "Your word" and letters != ""
    tab.press_in(control, "{modifier}+z")
    expect words_given(tab) == if is_editing { "MARCH EASE" } else { "MARCH" }
    tab.type("Your word", letters)
    tab.press_in(control, "{modifier}+shift+z")
    expect words_given(tab) == "MARCH EASE"
  }
}

test "the keys change no share while a dialog is open" {
  tab = open_midway()
  tab.click(each("How to play", "Almanac"))
  if each(true, false) { tab.click(css("dialog h2")) }
  tab.press(each("ctrl+z", "ctrl+shift+z"))
  expect tab.count(css("dialog")) == 1 and words_given(tab) == "MARCH EASE"
}

test "a key that's held down undoes or redoes just one move" {
  tab = open_midway()
  (control, keys, after) = each(
    ("Dalia", "ctrl z", "MARCH"),
    ("Your word", "ctrl z", "MARCH"),
    ("Dalia", "ctrl shift z", "MARCH EASE GROUND"),
    ("Undo", "enter", "MARCH"),
  )
  tab.focus(control)
  held = keys.split(' ').list()
  for key in held { tab.key_down(key) }
  for _ in 0..3 { tab.key_repeat(held[held.size - 1]) }
  expect words_given(tab) == after
}

test "in an empty field, Undo's key brings back no letters, and a question mark is still typed" {
  tab = open_midway()
  tab.type("Your word", "s")
  tab.press("backspace")
  tab.press("ctrl+z")
  expect words_given(tab) == "MARCH" and tab.value("Your word") == ""
  tab.press("?")
  expect tab.value("Your word") == "?" and tab.count(css(".hint")) == 0
}

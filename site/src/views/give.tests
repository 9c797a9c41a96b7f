// Give, as the player meets it.
import random
import test_tabs { css, open_tab }
import ../player {
  chosen_farmer, find, found_words, give, harvest_titles, marks, medals_won, no_shares,
  offered_ends, offers, reply, shares, touch, touch_and_give, verdicts,
}
import ../spellings { ate, den, fig, fin, fing, hat, long_fin, moon, sing, star, water }

with test_tabs

test "Give finds a word and gives the touched hours, and one Undo takes back just the share" {
  tab = open_tab("/?day=1")
  touch(tab, sing)
  expect marks(tab) == "12 14 15 16"
  tab.click("Give")
  expect reply(tab) == "Amina has SING, from 12 to 16."
  expect tab.is_visible("1 of 7 useful words found")
  expect tab.value("Your word") == "" and marks(tab) == "" and chosen_farmer(tab) == "Bashir"

  touch_and_give(tab, ate)
  expect reply(tab) == "Bashir has ATE, from 8 to 10."
  expect harvest_titles(tab) == ["Every plot watered", "The gleaner’s harvest"]
  if each(true, false) { tab.click("Undo") } else { tab.press("ctrl+z") }
  expect shares(tab) == ["SING 5 hours", "No water yet"] and found_words(tab) == ["ATE", "SING"]
  expect reply(tab) == ""
  expect medals_won(tab) == ["Day 1: watered", "Day 1: gleaner"]
}

test "Give replaces the chosen farmer's share, even if that floods the plot" {
  tab = open_tab("/?day=1")
  tab.click("Bashir")
  touch(tab, fig)
  tab.click("Rub out the last letter")
  touch_and_give(tab, fin[2..])
  expect reply(tab) == "Bashir has FIN, from 13 to 15." and verdicts(tab) == ["Just right"]

  tab.click("Bashir")
  touch_and_give(tab, long_fin)
  expect reply(tab) == "Bashir has FIN, from 4 to 15."
  expect verdicts(tab) == ["Flooded: 8 hours over"]
  tab.click("Undo")
  expect shares(tab) == ["No water yet", "FIN 3 hours"]
  expect tab.texts(css(".tile.owned .numeral")) == ["13", "14", "15"]
}

test "Give passes midnight with a basket word, and is saved" {
  tab = open_tab("/?day=1")
  touch_and_give(tab, moon)
  expect reply(tab) == "Amina has MOON, from 18 to 2."
  for _ in 0..2 {
    expect shares(tab) == ["MOON 9 hours, 9 at night", "No water yet"]
    expect verdicts(tab) == ["Flooded: 3 hours over"] and found_words(tab) == []
    tab.reload()
  }
}

test "a word that Try refuses gets the same reply from Give" {
  (hours, expected) = each(
    (fing, "FING isn’t in the village’s word list."),
    (star, "STAR doesn’t fit the dial."),
    (sing[..1].list(), "S isn’t in the village’s word list."),
  )
  tab = open_tab("/?day=1")
  expect tab.is_disabled("Give")
  touch_and_give(tab, hours)
  expect reply(tab) == expected and shares(tab) == no_shares and tab.is_disabled("Undo")
  expect tab.is_disabled("Give") and marks(tab) == ""
}

test "a typed letter disables Give, and Try and Enter give nothing" {
  tab = open_tab("/?day=1")
  touch(tab, sing[..3])
  tab.press("g")
  expect tab.is_disabled("Give")
  tab.click("Rub out the last letter")
  touch(tab, sing[3..])
  expect tab.is_enabled("Give")
  if each(true, false) { tab.press("enter") } else { tab.click("Try") }
  expect found_words(tab) == ["SING"] and offered_ends(tab) == ["12 to 16"]
  expect shares(tab) == no_shares
}

test "spaces at a word's ends don't disable Give, but they aren't a word" {
  tab = open_tab("/?day=1")
  tab.type("Your word", " ")
  expect tab.is_disabled("Give")
  touch(tab, hat)
  tab.press("space")
  tab.click("Give")
  expect reply(tab) == "Amina has HAT, from 7 to 9."
}

test "only the first and last hours count, and the word has to fit between them" {
  tab = open_tab("/?day=1")

  // This spells SING with the N at hour 2, which is outside its stretch.
  touch_and_give(tab, [12, 14, 2, 16])
  expect reply(tab) == "Amina has SING, from 12 to 16."

  tab.click("Undo")
  touch_and_give(tab, den)
  expect reply(tab) == "You found DEN, but it doesn’t fit from 22 to 2."
  expect shares(tab) == no_shares and chosen_farmer(tab) == "Amina" and tab.is_disabled("Undo")
}

test "Give doesn't take another farmer's hours, and says so while they're in the way" {
  tab = open_tab("/?day=1")
  give(tab, "RING", "11 to 16")
  give(tab, "MOON", "18 to 2")
  tab.click("Bashir")
  touch_and_give(tab, fin)
  expect reply(tab) == "You found FIN, but it runs into Amina’s hours."
  touch_and_give(tab, fig)
  expect reply(tab) == "FIG runs into Amina’s hours."
    and offered_ends(tab) == ["13 to 16", "4 to 16"]
  expect shares(tab) == ["RING 6 hours", "MOON 9 hours, 9 at night"]
  expect found_words(tab) == ["FIN"] and chosen_farmer(tab) == "Bashir"

  tab.click("Undo")
  expect shares(tab) == ["RING 6 hours", "No water yet"] and reply(tab) != ""
  tab.click("Undo")
  expect reply(tab) == ""
}

test "Give doesn't move another farmer's word, or turn to them" {
  tab = open_tab("/?day=1")
  give(tab, "FIG", "4 to 16")
  touch_and_give(tab, fig)
  expect reply(tab) == "Amina already has FIG." and offers(tab) == []
  expect shares(tab) == ["FIG 13 hours, 2 at night", "No water yet"]
  touch_and_give(tab, moon)
  expect shares(tab) == ["FIG 13 hours, 2 at night", "MOON 9 hours, 9 at night"]
  find(tab, "hat")
  expect reply(tab) == "HAT is in the basket."
}

test "a Give that's refused leaves Redo enabled, and one that's made doesn't" {
  tab = open_tab("/?day=1")
  give(tab, "WATER", "6 to 11")
  give(tab, "FIG", "13 to 16")
  tab.click("Undo")
  touch_and_give(tab, hat)
  expect reply(tab) == "HAT runs into Amina’s hours." and tab.is_enabled("Redo")
  touch_and_give(tab, fin)
  expect shares(tab) == ["WATER 6 hours", "FIN 3 hours"]
  expect harvest_titles(tab) == ["The finest harvest"] and tab.is_disabled("Redo")
}

const words: List<List<Int>> = [sing, ate, fin, long_fin, fig, moon, hat, water, den, fing]

test "in any play, Try changes no share, and Give just the chosen farmer's, until one Undo" {
  set_time_limit(120s)
  var rng = random.new(each(0..3)), gifts = 0
  tab = open_tab("/?day=1")
  for _ in 0..40 {
    chosen = rng.below(2)
    tab.click(["Amina", "Bashir"][chosen])
    touch(tab, words[rng.below(words.size)])
    before = shares(tab)
    button = ["Try", "Give", "Give"][rng.below(3)]
    tab.click(button)
    after = shares(tab)
    expect after[1 - chosen] == before[1 - chosen]
    if after == before { continue }

    gifts += 1
    expect button == "Give"
    found = found_words(tab)
    tab.click("Undo")
    expect shares(tab) == before and found_words(tab) == found
    tab.click("Redo")
    expect shares(tab) == after
  }

  expect gifts > 5
}

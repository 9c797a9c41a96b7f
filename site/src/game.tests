import test_tabs { css, open_tab }
import ./player { chosen_farmer, give, offers, pick, pool, shares, verdicts }

with test_tabs

test "a word is offered each of its stretches, with what it would do for the chosen farmer" {
  tab = open_tab("/")
  expect tab.texts(css(".need")) == ["5–6 hours", "3–4 hours"]
  pick(tab, "FIG")
  expect tab.is_visible("FIG fits 2 ways")
  expect offers(tab)
    == ["13 to 16 4 hours Dry: 1 hour short", "4 to 16 13 hours, 2 at night Flooded: 7 hours over"]
  tab.click("Bashir")
  expect offers(tab)
    == ["13 to 16 4 hours Just right", "4 to 16 13 hours, 2 at night Flooded: 9 hours over"]
  pick(tab, "FIG")
  expect offers(tab) == []
}

test "a share goes to the chosen farmer, and then it's the next one's turn" {
  tab = open_tab("/")
  give(tab, "WATER", "6 to 11")
  expect shares(tab) == ["WATER 6 hours", "No water yet"] and verdicts(tab) == ["Just right"]
  expect chosen_farmer(tab) == "Bashir" and pool(tab) == "18 spare"
}

test "a long word floods one plot and leaves the next dry, until it's taken back" {
  tab = open_tab("/")
  give(tab, "WATERMELON", "6 to 2")
  expect shares(tab)[0] == "WATERMELON 21 hours, 9 at night"
  expect verdicts(tab) == ["Flooded: 15 hours over"]
  pick(tab, "MOON")
  expect offers(tab) == [
    "18 to 2 9 hours, 9 at night Runs into Amina’s hours",
    "18 to 15 22 hours, 12 at night Runs into Amina’s hours",
  ]
  expect tab.count(css(".offer:disabled")) == 2

  tab.click("Take back Amina’s word")
  expect chosen_farmer(tab) == "Amina" and pool(tab) == "24 spare"
  expect offers(tab) == [
    "18 to 2 9 hours, 9 at night Flooded: 3 hours over",
    "18 to 15 22 hours, 12 at night Flooded: 16 hours over",
  ]
}

test "a word that's been given leads to its farmer, who can move to another stretch" {
  tab = open_tab("/")
  give(tab, "FIG", "13 to 16")
  give(tab, "FIG", "4 to 16")
  expect shares(tab) == ["FIG 13 hours, 2 at night", "No water yet"]
}

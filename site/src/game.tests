import test_tabs { css, open_tab }
import ./player { chosen_farmer, give, offers, pick, pool, shares, verdicts }

with test_tabs

test "a word is offered each of its stretches, with what it would do for the chosen farmer" {
  tab = open_tab("/")
  expect tab.texts(css(".need")) == ["5–6 hours", "3–4 hours"]
  pick(tab, "FIG")
  expect tab.is_visible("FIG fits 2 ways")
  expect offers(tab)
    == ["13 to 16 4 hours Dry: 1 hour short", "4 to 16 13 hours, 2 at night Flooded: 7 hours over"]
  tab.click("Bashir")
  expect offers(tab)
    == ["13 to 16 4 hours Just right", "4 to 16 13 hours, 2 at night Flooded: 9 hours over"]
  pick(tab, "FIG")
  expect offers(tab) == []
}

test "a share goes to the chosen farmer, and then it's the next one's turn" {
  tab = open_tab("/")
  give(tab, "WATER", "6 to 11")
  expect shares(tab) == ["WATER 6 hours", "No water yet"] and verdicts(tab) == ["Just right"]
  expect chosen_farmer(tab) == "Bashir" and pool(tab) == "18 spare"
}

test "a long word floods one plot and leaves the next dry, until it's taken back" {
  tab = open_tab("/")
  give(tab, "WATERMELON", "6 to 2")
  expect shares(tab)[0] == "WATERMELON 21 hours, 9 at night"
  expect verdicts(tab) == ["Flooded: 15 hours over"]
  pick(tab, "MOON")
  expect offers(tab) == [
    "18 to 2 9 hours, 9 at night Runs into Amina’s hours",
    "18 to 15 22 hours, 12 at night Runs into Amina’s hours",
  ]
  expect tab.count(css(".offer:disabled")) == 2

  tab.click("Take back Amina’s word")
  expect chosen_farmer(tab) == "Amina" and pool(tab) == "24 spare"
  expect offers(tab) == [
    "18 to 2 9 hours, 9 at night Flooded: 3 hours over",
    "18 to 15 22 hours, 12 at night Flooded: 16 hours over",
  ]
}

test "a word that's been given leads to its farmer, who can move to another stretch" {
  tab = open_tab("/")
  give(tab, "FIG", "13 to 16")
  give(tab, "FIG", "4 to 16")
  expect shares(tab) == ["FIG 13 hours, 2 at night", "No water yet"]
}

test "a word fades when other farmers hold some of each of its stretches" {
  tab = open_tab("/")
  give(tab, "WATER", "6 to 11")
  expect tab.texts(css(".crowded-out")) == ["HAT", "RING", "WATERMELON"]
  tab.click("Amina")
  expect tab.texts(css(".crowded-out")) == []
}

test "a crop that wants night water is scorched by enough hours of daylight" {
  tab = open_tab("/?day=2")
  give(tab, "GROUND", "14 to 20")
  expect shares(tab)[0] == "GROUND 7 hours, 3 at night"
  expect verdicts(tab) == ["Scorched: 2 night hours short"]
    and tab.count(css(".plot.scorched")) == 1
}

test "a refusal names the farmer who is in the way" {
  tab = open_tab("/")
  tab.click("Bashir")
  give(tab, "HAT", "7 to 9")
  pick(tab, "WATER")
  expect offers(tab) == ["6 to 11 6 hours Runs into Bashir’s hours"]
}

test "a card gives an exact need as one number, and marks only a thriving crop as good" {
  tab = open_tab("/?date=2027-03-01")
  expect tab.texts(css(".need"))
    == ["6–7 hours 5+ at night", "3 hours", "6–7 hours", "4–5 hours 4+ at night"]
  give(tab, "FEN", "19 to 1")
  give(tab, "WORM", "2 to 5")
  expect verdicts(tab) == ["Just right", "Flooded: 1 hour over"]
  expect tab.texts(css(".farmer .good")) == ["Just right"]
}

test "the turn goes on round the village from whoever was just served" {
  tab = open_tab("/?date=2027-03-01")
  tab.click("Rafa")
  give(tab, "CANAL", "12 to 18")
  expect chosen_farmer(tab) == "Tomás"
  give(tab, "WORM", "2 to 5")
  expect chosen_farmer(tab) == "Dalia"
}

import test_tabs { open_tab }
import ../player { chosen_farmer, give, offers, pick, shares }

with test_tabs

const nothing: List<Text> = ["No water yet", "No water yet"]

test "Undo and Redo step through gifts and Clear, and what they leave is saved" {
  tab = open_tab("/")
  expect tab.is_disabled("Undo") and tab.is_disabled("Redo") and tab.is_disabled("Clear")
  give(tab, "WATER", "6 to 11")
  give(tab, "FIG", "13 to 16")
  tab.click("Clear")
  expect shares(tab) == nothing and chosen_farmer(tab) == "Amina"

  tab.click("Undo")
  expect shares(tab) == ["WATER 6 hours", "FIG 4 hours"]
  tab.press("ctrl+z")
  tab.press("ctrl+z")
  expect shares(tab) == nothing and tab.is_disabled("Undo")
  tab.click("Redo")
  expect chosen_farmer(tab) == "Bashir"
  tab.reload()
  expect shares(tab) == ["WATER 6 hours", "No water yet"]
}

test "giving a farmer the share they already have isn't a step" {
  tab = open_tab("/")
  give(tab, "WATER", "6 to 11")
  give(tab, "WATER", "6 to 11")
  tab.click("Undo")
  expect shares(tab) == nothing
}

test "Undo can't erase what another tab did" {
  (tab, other) = (open_tab("/"), open_tab("/"))
  give(tab, "WATER", "6 to 11")
  other.click("Bashir")
  give(other, "FIG", "13 to 16")
  tab.press("ctrl+z")
  expect shares(tab) == ["WATER 6 hours", "FIG 4 hours"] and tab.is_disabled("Undo")
}

test "Escape puts the word down" {
  tab = open_tab("/")
  pick(tab, "FIG")
  expect offers(tab).size == 2
  tab.press("escape")
  expect offers(tab) == []
}

test "Redo has a key too" {
  tab = open_tab("/")
  give(tab, "WATER", "6 to 11")
  tab.press("ctrl+z")
  expect shares(tab) == nothing
  tab.press("ctrl+shift+z")
  expect shares(tab) == ["WATER 6 hours", "No water yet"]
}

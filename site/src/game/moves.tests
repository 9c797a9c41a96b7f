import test_tabs { css, open_tab }
import ../player { chosen_farmer, give, no_shares, shares }

with test_tabs

test "Undo and Redo step through gifts and Clear, and what they leave is saved" {
  tab = open_tab("/")
  expect tab.is_disabled("Undo") and tab.is_disabled("Redo") and tab.is_disabled("Clear")
  give(tab, "WATER", "6 to 11")
  give(tab, "FIG", "13 to 16")
  tab.click("Clear")
  expect shares(tab) == no_shares and chosen_farmer(tab) == "Amina"

  tab.click("Undo")
  expect shares(tab) == ["WATER 6 hours", "FIG 4 hours"]
  tab.press("ctrl+z")
  tab.press("ctrl+z")
  expect shares(tab) == no_shares and tab.is_disabled("Undo")
  tab.click("Redo")
  expect chosen_farmer(tab) == "Bashir"
  tab.reload()
  expect shares(tab) == ["WATER 6 hours", "No water yet"]
}

test "giving a farmer the share they already have isn't a step" {
  tab = open_tab("/")
  give(tab, "WATER", "6 to 11")
  give(tab, "WATER", "6 to 11")
  tab.click("Undo")
  expect shares(tab) == no_shares
}

test "Undo lasts until the day is left or reloaded, even after Clear, as How to play says" {
  tab = open_tab("/?day=1")
  tab.click("How to play")
  expect tab.is_visible("Undo lasts until you leave the day or reload, even after Clear.")
  tab.click("Close")
  give(tab, "WATER", "6 to 11")
  tab.click("Clear")
  expect tab.is_enabled("Undo")
  if each(true, false) {
    tab.reload()
  } else {
    tab.click("Almanac")
    tab.click(css(".day small", text: "Day 2"))

    // The key mustn't reach the day that was left.
    tab.press("ctrl+z")
    tab.back()
  }

  expect shares(tab) == no_shares and tab.is_disabled("Undo")
}

import test_tabs { css, open_tab }
import ../player { chosen_farmer, give, offers, pick, shares }

with test_tabs

test "the almanac opens another day, with nothing carried over, and Back returns" {
  tab = open_tab("/?day=1")
  give(tab, "WATER", "6 to 11")
  pick(tab, "FIG")
  tab.click("Almanac")
  tab.click("Day 2 Past midnight")
  expect tab.texts(css("hgroup h2")) == ["Day 2 Past midnight"] and tab.count(css("dialog")) == 0
  expect tab.texts(css(".need")) == ["6–7 hours 5+ at night", "8–9 hours", "6–7 hours"]
  expect shares(tab) == ["No water yet", "No water yet", "No water yet"]
  expect chosen_farmer(tab) == "Dalia" and offers(tab) == []
  tab.back()
  expect tab.texts(css("hgroup h2")) == ["Day 1 First water"]
}

test "the almanac leads to today's puzzle" {
  tab = open_tab("/")
  tab.click("Almanac")
  tab.click(css(".day .title", text: "Today"))
  expect tab.address().contains("?date=") and tab.has_text(css("hgroup h2"), "The daily spring")
}

test "an address that names no day opens the first" {
  tab = open_tab(each("/?day=99", "/?date=soon"))
  expect tab.texts(css("hgroup h2")) == ["Day 1 First water"]
}

test "an address with both a day and a date goes by the date, even if that can't be read" {
  tab = open_tab("/?day=3&date=2027-01-09")
  expect tab.texts(css("hgroup h2")) == ["Jan 9, 2027 The daily spring"]
  tab.visit("/?day=3&date=soon")
  expect tab.texts(css("hgroup h2")) == ["Day 1 First water"] and tab.address() == "/?day=1"
}

test "the almanac lists a week of dates, the latest first" {
  // The simulated browser's clock starts on Monday, March 1, 2027.
  tab = open_tab("/")
  tab.click("Almanac")
  days = tab.texts(css(".day"))
  expect days.size == 20 and days[11] == "Day 12 Before the rains"
  expect days[12] == "Mar 1, 2027 Today" and days[13] == "Feb 28, 2027 Sunday"
  expect days[19] == "Feb 22, 2027 A week ago"
}

test "an earlier date leads to its own puzzle, and is then marked as the current one" {
  tab = open_tab("/")
  tab.click("Almanac")
  tab.click(css(".day .title", text: "Sunday"))
  expect tab.address() == "/?date=2027-02-28"
  tab.click("Almanac")
  expect tab.texts(css(".day[aria-current]")) == ["Feb 28, 2027 Sunday"]
}

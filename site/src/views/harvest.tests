import test_tabs { BrowserTab, css, open_tab }
import time
import ../days { Day, season_days }
import ../player { give }
import ../rules/solver { letters_in, solutions }

with test_tabs

fn harvest(tab: BrowserTab) -> List<Text> { tab.texts(css(".harvest h2, .harvest p")) }

fn medals_in_almanac(tab: BrowserTab) -> (Int, Int) {
  tab.click("Almanac")
  counts = (tab.count(css(".day .watered")), tab.count(css(".day .finest")))
  tab.click("Close")
  counts
}

test "watering every plot wins a medal, and the most letters win a better one, which is kept" {
  tab = open_tab("/")
  give(tab, "RING", "11 to 16")
  expect harvest(tab) == [] and medals_in_almanac(tab) == (0, 0)
  give(tab, "HAT", "7 to 9")
  expect harvest(tab) == [
    "Every plot watered",
    "Your words have 7 letters. The finest harvest has 8. Can you find it?",
  ]
  expect medals_in_almanac(tab) == (1, 0)

  tab.click("Take back Bashir’s word")
  tab.click("Amina")
  give(tab, "WATER", "6 to 11")
  give(tab, "FIG", "13 to 16")
  expect harvest(tab)
    == ["The finest harvest", "Your words have 8 letters. No way of watering everyone has more."]

  tab.click("Take back Amina’s word")
  tab.click("Bashir")
  give(tab, "HAT", "7 to 9")
  give(tab, "RING", "11 to 16")
  expect harvest(tab)[0] == "Every plot watered" and medals_in_almanac(tab) == (0, 1)
}

test "the finest harvest isn't called unbeatable if a word that's still unfound would beat it" {
  tab = open_tab("/?day=5")
  give(tab, "FOREST", "3 to 11")
  give(tab, "PORE", "15 to 20")
  give(tab, "MOST", "21 to 1")
  expect harvest(tab) == [
    "The finest harvest",
    "Your words have 14 letters. The basket alone allows 14, but the dial’s words can beat yours.",
  ]
}

test "a word for everyone wins nothing while a plot is flooded" {
  tab = open_tab("/")
  give(tab, "MOON", "18 to 2")
  give(tab, "FIG", "13 to 16")
  expect harvest(tab) == [] and medals_in_almanac(tab) == (0, 0)
}

test "the page opens at the first day that isn't watered, but a reload stays where it was" {
  tab = open_tab("/")
  give(tab, "WATER", "6 to 11")
  give(tab, "FIG", "13 to 16")
  tab.reload()
  expect tab.texts(css("hgroup h2")) == ["Day 1 First water"]
  expect open_tab("/").texts(css("hgroup h2")) == ["Day 2 Past midnight"]
}

fn play_finest(tab: BrowserTab, day: Day) {
  plan = solutions(day.chapter().puzzle).max_by(plan => letters_in(plan)) else panic("no solution")
  for share in plan {
    give(tab, share.word, "{share.stretch.first} to {share.stretch.last}")
  }

  expect harvest(tab)[0] == "The finest harvest"
}

test "the whole season can be played through, and leads to the daily spring" {
  set_time_limit(120s)
  tab = open_tab("/")
  for day in season_days {
    play_finest(tab, day)
    tab.click(if day == :season(12) { "Play the daily spring" } else { "Next day" })
  }

  expect tab.has_text(css("hgroup h2"), "The daily spring") and medals_in_almanac(tab) == (0, 12)
  expect open_tab("/").address() == tab.address()
}

test "a daily puzzle leads to the one before" {
  tab = open_tab("/?date=2027-01-01")
  play_finest(tab, :dated(time.Date { year: 2027, month: 1, day: 1 }))
  tab.click("Play the day before")
  expect tab.address() == "/?date=2026-12-31"
}

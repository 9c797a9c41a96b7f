import test_tabs { BrowserTab, css, open_tab }
import time
import ../days { Day, season_days }
import ../player { find, found_words, give, glean_for, harvest_titles, medals_won, targets }
import ../rules/solver { letters_in, solutions }

with test_tabs

fn harvest(tab: BrowserTab) -> List<Text> { tab.texts(css(".harvest h2, .harvest p")) }

test "watering every plot wins a medal, and the most letters win a better one, which is kept" {
  tab = open_tab("/")
  give(tab, "RING", "11 to 16")
  expect harvest(tab) == [] and medals_won(tab) == []
  give(tab, "HAT", "7 to 9")
  expect harvest(tab) == [
    "Every plot watered",
    "Your words have 7 letters. The finest harvest has 8. Can you find it?",
  ]
  expect medals_won(tab) == ["Day 1: watered"]

  tab.click("Take back Bashir’s word")
  tab.click("Amina")
  give(tab, "WATER", "6 to 11")
  give(tab, "FIG", "13 to 16")
  expect harvest(tab)
    == ["The finest harvest", "Your words have 8 letters. No way of watering everyone has more."]

  tab.click("Take back Amina’s word")
  tab.click("Bashir")
  give(tab, "HAT", "7 to 9")
  give(tab, "RING", "11 to 16")
  expect harvest(tab)[0] == "Every plot watered" and medals_won(tab) == ["Day 1: finest"]
}

test "the finest harvest isn't called unbeatable if a word that's still unfound would beat it" {
  tab = open_tab("/?day=5")
  give(tab, "FOREST", "3 to 11")
  give(tab, "PORE", "15 to 20")
  give(tab, "MOST", "21 to 1")
  expect harvest(tab) == [
    "The finest harvest",
    "Your words have 14 letters. The basket alone allows 14, but the dial’s words can beat yours.",
  ]
}

test "a word for everyone wins nothing while a plot is flooded" {
  tab = open_tab("/")
  give(tab, "MOON", "18 to 2")
  give(tab, "FIG", "13 to 16")
  expect harvest(tab) == [] and medals_won(tab) == []
}

test "the page opens at the first day that isn't watered, but a reload stays where it was" {
  tab = open_tab("/")
  give(tab, "WATER", "6 to 11")
  give(tab, "FIG", "13 to 16")
  tab.reload()
  expect tab.texts(css("hgroup h2")) == ["Day 1 First water"]
  expect open_tab("/").texts(css("hgroup h2")) == ["Day 2 Past midnight"]
}

fn play_finest(tab: BrowserTab, day: Day) {
  plan = solutions(day.chapter().puzzle).max_by(plan => letters_in(plan)) else panic("no solution")
  for share in plan {
    give(tab, share.word, "{share.stretch.first} to {share.stretch.last}")
  }

  expect harvest(tab)[0] == "The finest harvest"
}

test "the whole season can be played through, and leads to the daily spring" {
  set_time_limit(120s)
  tab = open_tab("/")
  for day in season_days {
    play_finest(tab, day)
    tab.click(if day == :season(12) { "Play the daily spring" } else { "Next day" })
  }

  expect tab.has_text(css("hgroup h2"), "The daily spring")
  expect medals_won(tab) == List.filled_by(12, i => "Day {i + 1}: finest")
  expect open_tab("/").address() == tab.address()
}

test "a daily puzzle leads to the one before" {
  tab = open_tab("/?date=2027-01-01")
  play_finest(tab, :dated(time.Date { year: 2027, month: 1, day: 1 }))
  tab.click("Play the day before")
  expect tab.address() == "/?date=2026-12-31"
}

test "the gleaner's harvest is kept beside the day's other medal" {
  tab = open_tab("/?day=1")
  expect targets(tab) == ["0 letters of 8", "0 found words of 2"]
  glean_for(tab, "Amina", "SING", "12 to 16")
  expect targets(tab) == ["4 letters of 8", "1 found word of 2"]
  glean_for(tab, "Bashir", "ATE", "8 to 10")
  expect targets(tab) == ["7 letters of 8", "2 found words of 2"]
  expect harvest_titles(tab) == ["Every plot watered", "The gleaner’s harvest"]

  tab.click("Clear")
  give(tab, "WATER", "6 to 11")
  give(tab, "FIG", "13 to 16")
  expect harvest_titles(tab) == ["The finest harvest"]
  tab.reload()
  expect found_words(tab) == ["ATE", "SING"]
  expect medals_won(tab) == ["Day 1: finest", "Day 1: gleaner"]
}

test "enough found words win nothing until every plot thrives" {
  tab = open_tab("/?day=1")
  glean_for(tab, "Amina", "ATE", "8 to 10")
  glean_for(tab, "Bashir", "SING", "12 to 16")
  expect targets(tab)[1] == "2 found words of 2"
  expect harvest_titles(tab) == [] and medals_won(tab) == []
}

test "a found word can beat the finest harvest's target, which stays where it was" {
  tab = open_tab("/?day=5")
  give(tab, "FOREST", "3 to 11")
  give(tab, "PORE", "15 to 20")
  give(tab, "MOST", "21 to 1")
  find(tab, "lore")
  tab.click("Take back Yusuf’s word")
  tab.click("Take back Pilar’s word")
  give(tab, "MOUTH", "21 to 2")
  give(tab, "LORE", "16 to 20")
  expect targets(tab) == ["15 letters against a target of 14", "1 found word of 3"]
  expect harvest(tab)
    == ["The finest harvest", "Your words have 15 letters. No way of watering everyone has more."]
  expect medals_won(tab) == ["Day 5: finest"]
}

test "finding a better word doesn't take the finest harvest from the basket's best" {
  tab = open_tab("/?day=5")
  find(tab, "lore")
  play_finest(tab, :season(5))
  expect targets(tab)[0] == "14 letters of 14" and tab.is_disabled("Hint")
}

test "a day on which no won board can use a found word has no gleaner's harvest, and says so" {
  tab = open_tab("/?date=2027-03-14")
  expect tab.is_visible("This day has no gleaner’s harvest.")
  find(tab, "tea")
  expect found_words(tab) == ["TEA"] and tab.is_visible("1 of 7 useful words found")
  tab.press("escape")
  play_finest(tab, :dated(time.Date { year: 2027, month: 3, day: 14 }))
  expect harvest_titles(tab) == ["The finest harvest"]

  // The test's clock is at March 1, so the almanac doesn't list this day.
  expect tab.stored(:local, "medals") == `{"2027-03-14":"finest"}`
  expect tab.stored(:local, "gleaned") is none
}

import test_tabs { BrowserTab, css, open_blank_tab, wait }

with test_tabs

// The clock starts just after 09:00 UTC on March 1, 2027. That's 23:00 on the same day in
// Kiritimati, and 23:00 on February 28 in Honolulu.
fn open_in(zone: Str) -> BrowserTab {
  tab = open_blank_tab()
  tab.set_time_zone(zone)
  tab
}

fn first_date_in_almanac(tab: BrowserTab) -> Text { tab.texts(css(".day"))[12] }

test "the almanac's today is the player's own date, west of UTC" {
  tab = open_in("Pacific/Honolulu")
  tab.visit("/")
  tab.click("Almanac")
  expect first_date_in_almanac(tab) == "Feb 28, 2027 Today"
  tab.click(css(".day .title", text: "Today"))
  expect tab.address() == "/?date=2027-02-28"
  expect tab.texts(css("hgroup h2")) == ["Feb 28, 2027 The daily spring"]
}

test "the almanac turns to a new date at the player's midnight, whether it's open or shut" {
  tab = open_in("Pacific/Kiritimati")
  tab.visit("/")
  tab.click("Almanac")
  wait(58m)
  expect first_date_in_almanac(tab) == "Mar 1, 2027 Today"

  is_shut = each(true, false)
  if is_shut { tab.click("Close") }
  wait(4m)
  if is_shut { tab.click("Almanac") }
  expect first_date_in_almanac(tab) == "Mar 2, 2027 Today"
}

test "once the season is over, the page opens at the player's own date" {
  tab = open_in("Pacific/Honolulu")
  medals = List.filled_by(12, i => `"day-` + "{i + 1}" + `":"watered"`)
  tab.store(:local, "medals", "\{{medals.join(",")}}")
  tab.visit("/")
  expect tab.address() == "/?date=2027-02-28"
}

test "the last day leads to the player's own date, even if they linger past midnight" {
  tab = open_in("Pacific/Honolulu")
  tab.visit("/?day=12")
  for _ in 0..5 {
    tab.click("Hint")
    tab.click(css(".offer.suits"))
  }

  expect tab.attribute(css(".harvest a"), "href") == "?date=2027-02-28"
  wait(62m)
  tab.click("Play the daily spring")
  expect tab.address() == "/?date=2027-03-01"
}

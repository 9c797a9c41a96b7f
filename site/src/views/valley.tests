import test_tabs { BrowserTab, css, open_tab }
import ../player { give }

with test_tabs

fn greenness(tab: BrowserTab) -> Text { tab.attribute(css(".valley"), "style") else "" }

test "the valley greens with each thriving plot, and the water runs once they all thrive" {
  tab = open_tab("/")
  give(tab, "MOON", "18 to 2")
  expect greenness(tab).contains(" 0%")
  give(tab, "FIG", "13 to 16")
  expect greenness(tab).contains(" 50%") and tab.count(css(".in-flower, .current")) == 0
  give(tab, "WATER", "6 to 11")
  expect greenness(tab).contains(" 100%")
  expect tab.count(css(".in-flower")) == 1 and tab.count(css(".current")) == 2
}

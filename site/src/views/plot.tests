import test_tabs { BrowserTab, css, open_tab }
import ../player { give }

with test_tabs

fn first_plot_is(tab: BrowserTab, look: Str) -> Bool {
  tab.count(css(".farmer.color-0 .plot.{look}")) == 1
}

test "a plot looks dry, flooded or thriving, according to its share" {
  tab = open_tab("/")
  expect first_plot_is(tab, "seedlings")
  for (word, ends, look) in [
    ("HAT", "7 to 9", "dry"), ("MOON", "18 to 2", "flooded"), ("RING", "11 to 16", "thriving"),
  ] {
    tab.click("Amina")
    give(tab, word, ends)
    expect first_plot_is(tab, look)
  }
}

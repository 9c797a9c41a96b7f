import test_tabs { css, open_tab }
import ./player { offers, pick }

with test_tabs

test "the dial has a letter for each hour, and half of them are at night" {
  tab = open_tab("/")
  expect tab.texts(css(".tile .letter")).join("") == "LONDFUWHATERSFINGBMOEADY"
  expect tab.texts(css(".tile.night .numeral")).join(" ") == "0 1 2 3 4 5 18 19 20 21 22 23"
  expect tab.texts(css(".pool text")) == ["24", "spare"]
}

test "the rules can be read in the middle of a move" {
  tab = open_tab("/")
  pick(tab, "FIG")
  tab.click("How to play")
  expect tab.texts(css("figure .spelled")).join("") == "WATER"
    and tab.count(css("figure .claimed")) == 7
  tab.press("escape")
  expect tab.count(css("dialog")) == 0 and offers(tab).size == 2
}

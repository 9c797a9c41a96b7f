import test_tabs { css, open_tab }

with test_tabs

test "the dial has a letter for each hour, and half of them are at night" {
  tab = open_tab("/")
  expect tab.texts(css(".tile .letter")).join("") == "LONDFUWHATERSFINGBMOEADY"
  expect tab.texts(css(".tile.night .numeral")).join(" ") == "0 1 2 3 4 5 18 19 20 21 22 23"
  expect tab.texts(css(".pool text")) == ["24", "spare"]
}

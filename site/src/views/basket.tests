import test_tabs { css, open_tab }
import ../player { chosen_farmer, give, is_on_screen, offered_ends, offers, pick, pool }

with test_tabs

// This dial has E on hours 1, 9, 10 and 23, R on 2, 16 and 19, and A on 3, 11 and 20.
const era_ends: List<Text> = [
  "1 to 3", "23 to 3", "1 to 11", "10 to 20", "9 to 20", "23 to 11", "10 to 3", "9 to 3", "1 to 20",
  "23 to 20",
]

test "a word that fits ten ways has all ten in the list, shortest first, and on the dial" {
  tab = open_tab("/?date=2027-03-30")
  pick(tab, "ERA")
  expect tab.is_visible("ERA fits 10 ways") and offered_ends(tab) == era_ends
  expect offers(tab).last() == "23 to 20 22 hours, 10 at night Flooded: 13 hours over"
  expect tab.texts(css(".ribbon text")).join("") == "ERA".repeat(10)

  tab.press("escape")
  tab.hover(css("h1"))
  expect tab.count(css(".ribbon")) == 0
  tab.hover("ERA")
  expect tab.count(css(".ribbon")) == 10
}

test "each of the ten can be given, on a phone too" {
  tab = open_tab("/?date=2027-03-30")
  tab.resize(each(390, 1440), 800)
  for i, hours in [3, 5, 11, 11, 12, 13, 18, 19, 20, 22] {
    pick(tab, "ERA")
    tab.click(css(".offer .ends", text: era_ends[i]))
    expect tab.texts(css(".stream text")) == ["Idris · {hours}"]
  }
}

// No word fits in more ways than this one, on any date from 2026 to 2105.
test "a word that fits 56 ways has them all listed, and a ribbon of some width for each" {
  tab = open_tab("/?date=2060-10-24")
  pick(tab, "EWE")

  // EWE runs from any E to any other that lies beyond a W. The Ws are on hours 9 and 22.
  before_w: List<Int> = [1, 3, 5, 8]
  after_w: List<Int> = [10, 11, 16, 18, 21]
  var expected = List<Text>()
  for first in before_w + after_w {
    for last in before_w + after_w {
      if last < first or before_w.has(first) != before_w.has(last) {
        expected.push("{first} to {last}")
      }
    }
  }

  expect expected.size == 56 and offered_ends(tab).sorted() == expected.sorted()
  expect tab.count(css(".ribbon")) == 56

  // A browser ignores a negative size, and draws with its default.
  expect tab.count(css(`.ribbon [stroke-width^="-"], .ribbon [font-size^="-"]`)) == 0
  expect tab.count(css(".ribbon [stroke-width]")) == 2 * 56
}

test "the basket names the chosen farmer, and shows each given word in its holder's color" {
  tab = open_tab("/")
  give(tab, "WATER", "6 to 11")
  expect tab.is_visible("A word for Bashir")
  expect tab.texts(css(".word.given")) == ["WATER"] and tab.texts(css(".word.color-0")) == ["WATER"]
  pick(tab, "FIG")
  expect tab.count(css(".offer.color-1")) == 2
}

test "a stretch that would suit the crop isn't marked as suiting if it's taken" {
  tab = open_tab("/")
  pick(tab, "HAT")
  tab.click("Bashir")
  expect tab.texts(css(".offer.suits .ends")) == ["7 to 9"]

  tab.click("Amina")
  give(tab, "WATER", "6 to 11")
  pick(tab, "HAT")
  expect offered_ends(tab) == ["7 to 9"] and tab.count(css(".offer.suits")) == 0
}

test "a word that's been given isn't carried over to another farmer" {
  tab = open_tab("/")
  give(tab, "FIG", "13 to 16")
  pick(tab, "FIG")
  expect chosen_farmer(tab) == "Amina" and offers(tab).size == 2
  tab.click("Bashir")
  expect offers(tab) == []
}

test "the dial shows the last of ten offers when the keyboard comes to it" {
  tab = open_tab("/?date=2027-03-30")
  tab.resize(1280, 720)
  tab.press_in(css(".word", text: "ERA"), "enter")
  tab.focus(css(".offer:last-child"))
  expect pool(tab) == "22 hours" and is_on_screen(tab, css(".dial"), 720)
}

test "wherever the list is beside the dial, the dial stays in sight and rings each offer's letters" {
  set_time_limit(120s)
  (width, height) = each((700, 900), (1079, 600), (1080, 500), (1920, 1080))
  tab = open_tab("/?date=2060-10-24")
  tab.resize(width, height)
  tab.press_in(css(".word", text: "EWE"), "enter")
  for place in [1, 14, 28, 42, 56] {
    tab.focus(css(".offer:nth-child({place})"))
    expect tab.count(css(".tile.spelled")) == 3

    // In a low window the page begins with the farmers, and hasn't yet come down to the whole dial.
    is_further_down = place == 1 and tab.bounding_box(css(".dial")).y > 0.0
    expect is_on_screen(tab, css(".dial"), height) or is_further_down
  }
}

import random
import test_tabs { BrowserTab, css, open_tab, role }
import ../player { chosen_farmer, give, offered_ends, pick, pool, shares }

with test_tabs

fn hours_of(tab: BrowserTab, farmer: Int) -> Text {
  tab.texts(css(".tile.owned.color-{farmer} .numeral")).join(" ")
}

fn ribbons(tab: BrowserTab) -> List<Text> { tab.texts(css(".ribbon text")) }

test "a share colors every hour of its stretch, and rings only the letters that it uses" {
  tab = open_tab("/")
  give(tab, "MOON", "18 to 2")
  give(tab, "FIG", "13 to 16")
  expect hours_of(tab, 0) == "0 1 2 18 19 20 21 22 23"
  expect hours_of(tab, 1) == "13 14 15 16"
  expect tab.texts(css(".tile.spelled .numeral")).join(" ") == "1 2 13 14 16 18 19"
  expect tab.texts(css(".stream text")) == ["Amina · 9", "Bashir · 4"]
  expect pool(tab) == "11 spare"
}

test "a stream runs from the start of its first hour to the end of its last" {
  tab = open_tab("/")
  give(tab, "WATER", "6 to 11")

  // That's from the left of the dial to its top, less the room for the round caps.
  expect tab.attribute(css(".flow-line"), "d") == "M -275.5 -17.3 A 276 276 0 0 1 -17.3 -275.5"
}

test "a word has a ribbon for each stretch, which is marked if it suits or is refused" {
  tab = open_tab("/")
  give(tab, "WATER", "6 to 11")
  pick(tab, "FIG")
  expect ribbons(tab).join("") == "FIGFIG"
  expect tab.count(css(".ribbon.suits")) == 1 and tab.count(css(".ribbon.refused")) == 1

  // The outer ribbon joins the middles of hours 13 and 16.
  expect tab.attribute(css(".ribbon.suits .edge"), "d") == "M 60.1 -145 A 157 157 0 0 1 145 -60.1"
}

test "a click on a ribbon gives that stretch, unless it's refused" {
  tab = open_tab("/")
  give(tab, "WATER", "6 to 11")
  pick(tab, "FIG")
  tab.click(css(".ribbon.refused text", text: "G"))
  expect shares(tab) == ["WATER 6 hours", "No water yet"]
  tab.click(css(".ribbon.suits text", text: "G"))
  expect shares(tab) == ["WATER 6 hours", "FIG 4 hours"]
}

test "pointing at a word or an offer shows it without giving anything" {
  tab = open_tab("/")
  tab.hover("HAT")
  expect ribbons(tab).join("") == "HAT"
  pick(tab, "RING")
  tab.hover(css(".offer"))
  expect hours_of(tab, 0) == "11 12 13 14 15 16" and pool(tab) == "6 hours"

  tab.hover(css("h1"))
  expect hours_of(tab, 0) == "" and pool(tab) == "24 spare"
  expect ribbons(tab).join("") == "RING" and chosen_farmer(tab) == "Amina"
}

test "a word that's picked by key is drawn, though the pointer rests on another" {
  tab = open_tab("/")
  tab.hover("HAT")
  tab.press_in(css(".word", text: "RING"), "enter")
  expect ribbons(tab).join("") == "RING"
}

test "Escape leaves the ribbon of a word that the pointer rests on" {
  tab = open_tab("/?day=1")
  pick(tab, "RING")
  tab.hover("HAT")
  expect offered_ends(tab) == ["11 to 16"]
  tab.press("escape")
  expect offered_ends(tab) == [] and ribbons(tab).join("") == "HAT"
}

test "a click that puts a word down takes its ribbon away, though the pointer rests on it" {
  tab = open_tab("/?day=1")
  pick(tab, "RING")
  tab.hover("HAT")
  pick(tab, "RING")
  expect offered_ends(tab) == [] and ribbons(tab) == []
}

test "a click on a stream chooses its farmer" {
  tab = open_tab("/")
  give(tab, "WATER", "6 to 11")
  tab.click(css(".stream text"))
  expect chosen_farmer(tab) == "Amina"
}

test "a stretch that passes midnight is drawn clockwise, through the bottom of the dial" {
  tab = open_tab("/?day=2")
  pick(tab, "MARCH")

  // The ribbon joins the middles of hours 21 and 2, and its C is on hour 1.
  expect tab.attribute(css(".ribbon .edge"), "d") == "M 95.6 124.6 A 157 157 0 0 1 -95.6 124.6"
  expect tab.attribute(css(".ribbon text", text: "C"), "transform") == "translate(-60.1 145)"
  tab.click(css(".offer"))
  expect tab.attribute(css(".flow-line"), "d") == "M 182.5 207 A 276 276 0 0 1 -182.5 207"
}

test "a letter sits in the middle of its hour" {
  tab = open_tab("/")

  // Hour 6 has the dial's only W, just above the horizon on the left.
  expect tab.attribute(css(".tile > g", text: "W"), "transform") == "translate(-205.2 -27)"
  expect tab.attribute(css(".numeral", text: "6"), "transform") == "translate(-240.9 -31.7)"
}

test "a word that's pointed at is drawn in the color of the farmer that it's judged for" {
  tab = open_tab("/")
  give(tab, "WATER", "6 to 11")
  expect chosen_farmer(tab) == "Bashir"

  // These six hours suit Amina's barley, and would flood Bashir's olives.
  tab.hover(role(:button, "WATER"))
  expect tab.count(css(".ribbon")) == 1 and tab.count(css(".ribbon.suits.color-0")) == 1

  // Nobody holds FIG, so it's judged for Bashir. Its four hours would leave the barley dry.
  tab.hover(role(:button, "FIG"))
  expect tab.count(css(".ribbon.color-1")) == 2 and tab.count(css(".ribbon.suits")) == 1

  give(tab, "FIG", "13 to 16")
  tab.click("Amina")
  tab.hover(role(:button, "FIG"))
  expect tab.count(css(".ribbon.color-1")) == 2 and tab.count(css(".ribbon.suits")) == 1
}

test "a preview shows only the stretch that's pointed at, as the chosen farmer's" {
  tab = open_tab("/")
  give(tab, "WATER", "6 to 11")
  pick(tab, "FIG")
  tab.hover(css(".offer.suits"))
  expect hours_of(tab, 0) == "6 7 8 9 10 11" and hours_of(tab, 1) == "13 14 15 16"
  expect tab.count(css(".ribbon.pointed")) == 1 and tab.count(css(".ribbon.pointed.suits")) == 1

  // This one runs through Amina's hours.
  tab.hover(css(".ribbon.refused text", text: "G"))
  expect hours_of(tab, 1) == "" and pool(tab) == "18 spare"
}

test "each of five farmers has a stream in their own color" {
  tab = open_tab("/?date=2027-02-28")
  plan = [
    ("SKY", "8 to 10"), ("MOOR", "17 to 22"), ("LONE", "23 to 3"), ("TAR", "5 to 7"),
    ("WIN", "12 to 15"),
  ]
  for (word, ends) in plan { give(tab, word, ends) }
  expect List.filled_by(5, farmer => tab.texts(css(".stream.color-{farmer} text")).join(""))
    == ["Bashir · 3", "Dalia · 6", "Lucía · 5", "Noor · 3", "Omar · 4"]
}

test "the dial's letters are read out to a screen reader" {
  expect open_tab("/").name_of(css(".dial")) == "The dial, from midnight: LONDFUWHATERSFINGBMOEADY"
}

test "a preview doesn't come back when its word is picked again" {
  tab = open_tab("/")
  pick(tab, "RING")
  tab.hover(css(".offer"))
  tab.press_in(css(".word", text: "HAT"), "enter")
  tab.hover(css("h1"))
  tab.press_in(css(".word", text: "RING"), "enter")
  expect hours_of(tab, 0) == "" and pool(tab) == "24 spare"
}

test "an offer that has the focus is drawn, though the pointer rests on another word" {
  tab = open_tab("/")
  pick(tab, "RING")
  tab.hover("HAT")
  tab.focus(css(".offer"))
  expect pool(tab) == "6 hours" and ribbons(tab).join("") == "RING"
}

type Step = hover_word | hover_offer | hover_nothing | pick_word | focus_offer | pick_farmer | hint

test "whatever the mouse and the keys do, a preview is of a drawn ribbon that's pointed at" {
  set_time_limit(120s)
  var rng = random.new(each(0..4)), previews = 0
  tab = open_tab("/")
  for _ in 0..200 {
    word = css(".word", text: ["FIG", "RING"][rng.below(2)])
    offer = css(".offer:first-child")
    match Step.all[rng.below(Step.all.size)] {
      :hover_word => tab.hover(word)
      :hover_offer => if tab.count(offer) == 1 { tab.hover(offer) }
      :hover_nothing => tab.hover(css("h1"))
      :pick_word => tab.press_in(word, "enter")
      :focus_offer => if tab.count(offer) == 1 { tab.focus(offer) }
      :pick_farmer => tab.press_in(["Amina", "Bashir"][rng.below(2)], "enter")
      :hint => tab.press("?")
    }

    // Nothing has been given, so any hours that are colored in are a preview.
    if tab.count(css(".tile.owned")) == 0 { continue }
    previews += 1
    expect tab.count(css(".offer:hover, .offer:focus")) > 0
    expect tab.texts(css(".ribbon.pointed text")) == tab.texts(css(".tile.spelled .letter"))
  }

  expect previews > 10
}

test "a given word's ribbon can be touched while the mouse rests on the word" {
  tab = open_tab("/")
  give(tab, "FIG", "4 to 16")
  tab.hover(role(:button, "FIG"))
  expect chosen_farmer(tab) == "Bashir" and tab.count(css(".ribbon.color-0:not(.refused)")) == 2
  tab.tap(css(".ribbon:not(.ribbon + .ribbon) text", text: "G"))
  expect shares(tab) == ["FIG 4 hours", "No water yet"]
}

test "an open ribbon goes to the farmer whose color it has, whoever is chosen" {
  tab = open_tab("/")
  give(tab, "FIG", "4 to 16")
  give(tab, "MOON", "18 to 2")
  chosen = each(0..2)
  tab.click(["Amina", "Bashir"][chosen])

  // The outer ribbon is the word's shortest stretch. Nobody holds HAT, and it lies in Amina's
  // hours.
  (word, amount, farmer) =
    each(("FIG", "4 hours", 0), ("MOON", "9 hours, 9 at night", 1), ("HAT", "3 hours", chosen))
  tab.hover(role(:button, word))
  outer = ".ribbon:not(.ribbon + .ribbon).color-{farmer}"

  var expected = shares(tab)
  if tab.count(css("{outer}.refused")) == 0 { expected[farmer] = "{word} {amount}" }
  tab.fire_event(css(outer), "click")
  expect shares(tab) == expected
}

import test_tabs { BrowserTab, css, open_blank_tab, open_tab, role }
import ./player { give, offers, open_touch_screen, pick, pool, shares }

with test_tabs

test "the dial has a letter for each hour, and half of them are at night" {
  tab = open_tab("/")
  expect tab.texts(css(".tile .letter")).join("") == "LONDFUWHATERSFINGBMOEADY"
  expect tab.texts(css(".tile.night .numeral")).join(" ") == "0 1 2 3 4 5 18 19 20 21 22 23"
  expect tab.texts(css(".pool text")) == ["24", "spare"]
}

test "the rules can be read in the middle of a move" {
  tab = open_tab("/")
  pick(tab, "FIG")
  tab.click("How to play")
  expect tab.texts(css("figure .spelled")).join("") == "WATER"
    and tab.count(css("figure .claimed")) == 7
  tab.press("escape")
  expect tab.count(css("dialog")) == 0 and offers(tab).size == 2
}

test "the rules explain gleaning, and all three medals" {
  tab = open_tab("/")
  tab.click("How to play")
  expect tab.is_visible("Gleaning") and tab.has_text(css("dialog li"), "Clue gives the first hour")
  expect tab.count(css(".prize .medal")) == 3 and tab.has_text(css(".prize"), "the basket alone")
}

test "the rules explain Give, typing anywhere, and Hint's key" {
  tab = open_tab("/")
  tab.click("How to play")
  expect tab.has_text(css("dialog li"), "Give tries the word and hands it to the chosen farmer")
  expect tab.has_text(css("dialog li"), "Typing a letter anywhere begins a word")
  expect tab.texts(css("dialog kbd")).has("?") and not tab.texts(css("dialog kbd")).has("H")
}

test "the fullest day fits a phone, a tablet and a laptop" {
  tab = open_tab("/?day=10")
  give(tab, "TENDER", "20 to 14")
  pick(tab, "ORE")
  for width in [320, 390, 700, 1080, 1440] {
    tab.resize(width, 800)
    expect not tab.overflows_horizontally(css("html"))
    for farmer in 0..5 {
      expect not tab.overflows_horizontally(css(".color-{farmer} .choose"))
    }
  }
}

test "a day can be played with a finger" {
  tab = open_touch_screen("/", 1280, 800)
  tab.tap(role(:button, "WATER"))
  tab.tap(css(".offer"))
  expect shares(tab) == ["WATER 6 hours", "No water yet"] and pool(tab) == "18 spare"
  expect tab.count(css(".ribbon")) == 0
}

// The dial, the cards and the pool are drawn separately, and have to tell the same story.
fn hours_add_up(tab: BrowserTab) -> Bool {
  figures = tab.texts(css(".pool text"))
  if figures.last() != "spare" { return true }

  held = tab.texts(css(".share span")).sum(amount => amount.cut(' ').0.to_int() else -99)
  tab.count(css(".tile.owned")) == held and figures[0] == "{24 - held}"
}

test "whatever is clicked, the page doesn't panic and the hours add up to 24" {
  set_time_limit(120s)
  tab = open_tab("/?day={each(1, 4, 11)}")
  for _ in 0..15 {
    tab.run_random_steps(3)
    expect hours_add_up(tab)
  }
}

test "a day can be played with the keyboard alone" {
  tab = open_tab("/")
  tab.press_in(role(:button, "WATER"), "enter")
  tab.press("tab")
  tab.press("tab")
  expect pool(tab) == "6 hours"
  tab.press("enter")
  expect shares(tab) == ["WATER 6 hours", "No water yet"] and pool(tab) == "18 spare"
  tab.press("tab")
  expect tab.is_focused(role(:button, "FIG"))
}

// The page runs the generator as JavaScript, where days.tests runs it as native code.
test "a date's puzzle is the same in every time zone and language" {
  (zone, language) =
    each(("UTC", "en-US"), ("Pacific/Kiritimati", "tr"), ("Pacific/Honolulu", "ar"))
  tab = open_blank_tab()
  tab.set_time_zone(zone)
  tab.set_language(language)
  tab.visit("/?date=2027-03-01")
  expect tab.texts(css(".tile .letter")).join("") == "ONWORMTHEMUGCPANEALFEAKD"
  expect tab.texts(css(".farmer .title"))
    == ["Dalia melons", "Noor saffron", "Rafa maize", "Tomás lettuces"]
  expect tab.texts(css(".word")).join(" ")
    == "CANAL DOOR EARTHEN FED FEN HEMP LEAD LEAK MUG NORTH OREGANO PANEL TUG WORM"

  tab.visit("/?date=1969-12-31")
  expect tab.texts(css(".tile .letter")).join("") == "ETALPLIATYDERIPBRTAANMMF"
}

// A page test can see which color a thing is given, but not how that color looks.
const style_sheet: Str = embed "../style.css"

// The red, green and blue of the farmer's fill, their text by day, and their text in dark mode.
fn colors_of(farmer: Int) -> List<List<Int>> {
  [rule] = style_sheet.lines().filter(line => line.starts_with(".color-{farmer} ")) else {
    panic("farmer {farmer} needs just one rule")
  }

  rule.split('#').list()[1..].map(hex => {
    [0, 2, 4].map(at => hex[at..at + 2].parse_digits(16) else panic("not a color")).list()
  })
}

test "any two farmers' colors differ by a quarter of a channel or more, as fills and as text" {
  for farmer in 0..5 {
    for other in 0..farmer {
      for use in 0..3 {
        (mine, theirs) = (colors_of(farmer)[use], colors_of(other)[use])
        expect [0, 1, 2].sum(part => (mine[part] - theirs[part]).abs()) >= 64
      }
    }
  }
}

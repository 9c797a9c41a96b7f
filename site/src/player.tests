// What a player does and sees, for the page tests.
import test_tabs { BrowserTab, css, open_blank_tab, role }

pub fn open_touch_screen(address: Str, width: Int, height: Int) -> BrowserTab {
  tab = open_blank_tab()
  tab.add_touch_screen()
  tab.resize(width, height)
  tab.visit(address)
  tab
}

pub fn open_phone(address: Str) -> BrowserTab { open_touch_screen(address, 390, 664) }

pub fn pick(tab: BrowserTab, word: Str) { tab.click(role(:button, word)) }

// Picks a word and then one of its stretches, named as in "6 to 11".
pub fn give(tab: BrowserTab, word: Str, ends: Str) {
  pick(tab, word)
  tab.click(css(".offer .ends", text: ends))
}

pub fn offers(tab: BrowserTab) -> List<Text> { tab.texts(css(".offer")) }
pub fn shares(tab: BrowserTab) -> List<Text> { tab.texts(css(".farmer .share, .farmer .waiting")) }
pub fn verdicts(tab: BrowserTab) -> List<Text> { tab.texts(css(".farmer .verdict")) }

// What `shares` gives on day 1 while nobody has one.
pub const no_shares: List<Text> = ["No water yet", "No water yet"]

pub fn words_given(tab: BrowserTab) -> Text { tab.texts(css(".share b")).join(" ") }

pub fn chosen_farmer(tab: BrowserTab) -> Text {
  tab.texts(css(".farmer.chosen strong")).join(" and ")
}

pub fn pool(tab: BrowserTab) -> Text { tab.texts(css(".pool text")).join(" ") }

pub fn is_on_screen(tab: BrowserTab, target: Str, window_height: Int) -> Bool {
  box = tab.bounding_box(target)

  // A browser scrolls by whole pixels.
  box.y > -1.0 and box.y + box.height < F64(window_height + 1)
}

pub fn press_each(tab: BrowserTab, keys: Str) {
  for key in keys.chars { tab.press("{key}") }
}

// Types some letters, and tries them.
pub fn find(tab: BrowserTab, letters: Str) {
  tab.type("Your word", letters)
  tab.press("enter")
}

pub fn found_words(tab: BrowserTab) -> List<Text> { tab.texts(css(".found .word")) }
pub fn offered_ends(tab: BrowserTab) -> List<Text> { tab.texts(css(".offer .ends")) }
pub fn reply(tab: BrowserTab) -> Text { tab.texts(css(".reply")).join("") }
pub fn targets(tab: BrowserTab) -> List<Text> { tab.texts(css(".targets b")) }

// The medals that the board earns as it stands.
pub fn harvest_titles(tab: BrowserTab) -> List<Text> { tab.texts(css(".harvest h2")) }

// Each day that has a medal in the almanac, as in "Day 1: finest".
pub fn medals_won(tab: BrowserTab) -> List<Text> {
  tab.click("Almanac")
  var won = List<Text>()
  for medal in ["watered", "finest", "gleaner"] {
    won += tab.texts(css(".day:has(.{medal}) small")).map(day => "{day}: {medal}")
  }

  tab.click("Close")
  won
}

// Finds a word, and gives one of its stretches to this farmer.
pub fn glean_for(tab: BrowserTab, farmer: Str, word: Str, ends: Str) {
  tab.click(farmer)
  find(tab, word)
  tab.click(css(".offer .ends", text: ends))
}

pub fn hour(number: Int) -> Text { css(".tile .numeral", text: "{number}") }

pub fn touch(tab: BrowserTab, hours: [Int]) {
  for number in hours { tab.click(hour(number)) }
}

// The hours that are marked as touched, from midnight.
pub fn marks(tab: BrowserTab) -> Text { tab.texts(css(".tile.touched .numeral")).join(" ") }

pub fn touch_and_give(tab: BrowserTab, hours: [Int]) {
  touch(tab, hours)
  tab.click("Give")
}

pub fn tap_and_give(tab: BrowserTab, hours: [Int]) {
  for number in hours { tab.tap(hour(number)) }
  tab.tap("Give")
}

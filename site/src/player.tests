// What a player does and sees, for the page tests.
import test_tabs { BrowserTab, css, role }

pub fn pick(tab: BrowserTab, word: Str) { tab.click(role(:button, word)) }

// Picks a word and then one of its stretches, named as in "6 to 11".
pub fn give(tab: BrowserTab, word: Str, ends: Str) {
  pick(tab, word)
  tab.click(css(".offer .ends", text: ends))
}

pub fn offers(tab: BrowserTab) -> List<Text> { tab.texts(css(".offer")) }
pub fn shares(tab: BrowserTab) -> List<Text> { tab.texts(css(".farmer .share, .farmer .waiting")) }
pub fn verdicts(tab: BrowserTab) -> List<Text> { tab.texts(css(".farmer .verdict")) }

pub fn chosen_farmer(tab: BrowserTab) -> Text {
  tab.texts(css(".farmer.chosen strong")).join(" and ")
}

pub fn pool(tab: BrowserTab) -> Text { tab.texts(css(".pool text")).join(" ") }

pub fn is_on_screen(tab: BrowserTab, target: Str, window_height: Int) -> Bool {
  box = tab.bounding_box(target)

  // A browser scrolls by whole pixels.
  box.y > -1.0 and box.y + box.height < F64(window_height + 1)
}

// Types some letters, and tries them.
pub fn find(tab: BrowserTab, letters: Str) {
  tab.type("Your word", letters)
  tab.press("enter")
}

pub fn found_words(tab: BrowserTab) -> List<Text> { tab.texts(css(".found .word")) }
pub fn offered_ends(tab: BrowserTab) -> List<Text> { tab.texts(css(".offer .ends")) }
pub fn reply(tab: BrowserTab) -> Text { tab.texts(css(".reply")).join("") }
pub fn targets(tab: BrowserTab) -> List<Text> { tab.texts(css(".targets b")) }

// Finds a word, and gives one of its stretches to this farmer.
pub fn glean_for(tab: BrowserTab, farmer: Str, word: Str, ends: Str) {
  tab.click(farmer)
  find(tab, word)
  tab.click(css(".offer .ends", text: ends))
}

pub fn hour(number: Int) -> Text { css(".tile .numeral", text: "{number}") }

pub fn touch(tab: BrowserTab, hours: [Int]) {
  for number in hours { tab.click(hour(number)) }
}

// The hours that are marked as touched, from midnight.
pub fn marks(tab: BrowserTab) -> Text { tab.texts(css(".tile.touched .numeral")).join(" ") }

pub fn touch_and_give(tab: BrowserTab, hours: [Int]) {
  touch(tab, hours)
  tab.click("Give")
}

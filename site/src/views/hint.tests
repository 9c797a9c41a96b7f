import test_tabs { BrowserTab, css, open_tab }
import ../player { chosen_farmer, find, give, harvest_titles, offers, targets }

with test_tabs

fn hints(tab: BrowserTab) -> List<Text> { tab.texts(css(".hint")) }

test "a hint picks out a farmer and a word, and goes at the next move" {
  tab = open_tab("/")
  give(tab, "RING", "11 to 16")
  tab.click("Amina")
  tab.click("Hint")
  tab.click("Hint")
  expect hints(tab) == ["Try HAT for Bashir, from 7 to 9."]
  expect chosen_farmer(tab) == "Bashir" and offers(tab)[0] == "7 to 9 3 hours Just right"
  tab.click(css(".offer.suits"))
  expect hints(tab) == []
}

test "a hint says when the player is at a dead end" {
  tab = open_tab("/")
  give(tab, "WATERMELON", "6 to 2")
  tab.press("?")
  expect hints(tab)
    == ["You can’t water everyone from here with the words you have. Take back Amina’s word."]
}

test "once a day is watered, the hints lead to the finest harvest, and then stop" {
  tab = open_tab("/")
  give(tab, "RING", "11 to 16")
  give(tab, "HAT", "7 to 9")
  tab.click("Hint")
  expect hints(tab) == [
    "You can’t reach the finest harvest from here with the words you have. Take back Amina’s word.",
  ]
  tab.click("Clear")
  for _ in 0..2 {
    tab.click("Hint")
    tab.click(css(".offer.suits"))
  }

  expect tab.is_visible("The finest harvest") and tab.is_disabled("Hint")
  tab.press("?")
  expect hints(tab) == []
}

test "a hint names the farmer whose word is wrong, and spares one whose word is right" {
  tab = open_tab("/")
  give(tab, "WATER", "6 to 11")
  give(tab, "MOON", "18 to 2")
  tab.click("Amina")
  tab.click("Hint")
  expect hints(tab)
    == ["You can’t water everyone from here with the words you have. Take back Bashir’s word."]
  expect chosen_farmer(tab) == "Bashir"
}

test "a hint that's asked for by key is drawn, though the pointer rests on another word" {
  tab = open_tab("/")
  give(tab, "RING", "11 to 16")
  tab.hover("MOON")
  tab.press("?")
  expect hints(tab) == ["Try HAT for Bashir, from 7 to 9."]
  expect tab.texts(css(".ribbon.suits text")).join("") == "HAT"
}

test "hints use the words found so far, and no others" {
  tab = open_tab("/?day=4")
  find(tab, "pair")
  tab.click("Omar")
  tab.click(css(".offer .ends", text: "11 to 14"))
  tab.click("Hint")
  expect hints(tab)
    == ["You can’t water everyone from here with the words you have. Take back Omar’s word."]

  find(tab, "lea")
  expect hints(tab) == []
  tab.click("Hint")
  expect hints(tab) == ["Try LEA for Dalia, from 0 to 6."]
}

test "a hint for the finest harvest doesn't give away a word that's unfound" {
  tab = open_tab("/?day=12")
  give(tab, "GLAD", "15 to 19")
  give(tab, "FOX", "11 to 13")
  give(tab, "MAT", "6 to 9")
  give(tab, "THREE", "20 to 1")
  give(tab, "LAP", "2 to 5")
  expect tab.is_visible("Every plot watered") and targets(tab)[0] == "18 letters of 19"
  tab.click("Take back Omar’s word")
  tab.press("?")
  expect hints(tab) == [
    "You can’t reach the finest harvest from here with the words you have. Take back Amina’s word.",
  ]
  expect not mentions_malt(tab)

  find(tab, "malt")
  expect mentions_malt(tab)
}

// The dial's label lists its letters, and those of hours 6 to 9 happen to be M, A, L and T.
fn mentions_malt(tab: BrowserTab) -> Bool {
  tab.screen().replace("OELADPMALTEFOXLGLADDTHRE", "").upper_ascii().contains("MALT")
}

fn clues(tab: BrowserTab) -> List<Text> { tab.texts(css(".clue")) }

test "a clue gives an hour and a length, and never the word" {
  tab = open_tab("/?day=3")
  expect clues(tab) == []
  tab.click("Clue")
  expect clues(tab) == ["Look for a word of 4 letters that starts at hour 10."]
  expect not tab.screen().upper_ascii().contains("GAIN")

  find(tab, "gain")
  expect tab.screen().contains("GAIN")
  tab.click("Clue")
  expect clues(tab) == ["You have all the words you need for the gleaner’s harvest."]

  give(tab, "VALLEY", "0 to 6")
  expect clues(tab) == []
  give(tab, "GAIN", "10 to 17")
  give(tab, "ECHO", "18 to 22")
  expect targets(tab) == ["14 letters of 16", "1 found word of 1"]
  expect harvest_titles(tab) == ["Every plot watered", "The gleaner’s harvest"]
}

test "a clue stays the same until a word is found, and the next has to be asked for" {
  tab = open_tab("/?day=1")
  tab.click("Clue")
  first = clues(tab)
  expect first == ["Look for a word of 3 letters that starts at hour 17."]
  give(tab, "WATERMELON", "6 to 2")
  find(tab, "star")
  expect clues(tab) == first
  tab.reload()
  tab.click("Clue")
  expect clues(tab) == first

  find(tab, "bed")
  expect clues(tab) == []
  tab.click("Clue")
  expect clues(tab) == ["Look for a word of 3 letters that starts at hour 8."]
}

test "finding the last word that's needed changes the clue without another press" {
  tab = open_tab("/?day=3")
  tab.click("Clue")
  expect clues(tab) == ["Look for a word of 4 letters that starts at hour 10."]
  find(tab, "gain")
  expect clues(tab) == ["You have all the words you need for the gleaner’s harvest."]
}

test "a day without the gleaner's harvest has no Clue" {
  tab = open_tab("/?date=2027-03-14")
  expect tab.texts(css(".toolbar button")) == ["Undo", "Redo", "Clear", "Hint"]
}

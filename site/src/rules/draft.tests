const day_one: Dial = "LONDFUWHATERSFINGBMOEADY"
const moon: List<Letter> = [:touched(18), :touched(19), :touched(1), :touched(2)]

test "the caret says which of two like letters was deleted" {
  chars = "MON".chars.list()
  expect edited(moon, day_one, chars, 1, 1) == [:touched(18), :touched(1), :touched(2)]
  expect edited(moon, day_one, chars, 2, 2) == [:touched(18), :touched(19), :touched(2)]
}

test "a letter that's typed over the same letter has no hour" {
  expect edited(moon, day_one, "MOON".chars.list(), 2, 3)
    == [:touched(18), :touched(19), :typed('O'), :touched(2)]
}

test "an edit replaces just what was selected" (draft: List<Letter>, text: Text, a: u8, b: u8) {
  from = a % (draft.size + 1)
  to = from + b % (draft.size - from + 1)
  entered = text.chars.list().map(char => Letter.typed(char))
  expected = draft[..from].list() + entered + draft[to..].list()
  chars = text_of(expected, day_one).chars.list()
  expect edited(draft, day_one, chars, from, from + entered.size) == expected
}

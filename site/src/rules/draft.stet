// The word so far, and the hours that were touched to spell it.
import ./clock { Hour, Stretch }
import ./spelling { Dial }

// A letter that was touched is kept as its hour, so the field and the dial's marks can't disagree.
pub type Letter = typed(Char) | touched(Hour)

fn Letter.char_on(self, dial: Dial) -> Char {
  match self {
    :typed(char) => char
    :touched(hour) => Char(dial[hour])
  }
}

fn Letter.is_space(self) -> Bool { self is :typed(char) and char.is_space() }

pub fn text_of(draft: [Letter], dial: Dial) -> Text {
  draft.map(letter => "{letter.char_on(dial)}").join("")
}

// From the first hour touched to the last. This is none unless there's a word so far, and each of
// its letters was touched.
pub fn touched_stretch(draft: [Letter]) -> Stretch? {
  claim (result is not none)
    == ((any letter in draft { letter is :touched(_) }) and every letter in draft {
      if letter is :typed(char) { char.is_space() }
    })

  claim if result is some(stretch) {
    spec touches = draft.filter(letter => letter is :touched(_))
    touches.first() == :touched(stretch.first) and touches.last() == :touched(stretch.last)
  }

  letters = draft.filter(letter => not letter.is_space())
  if letters.any(letter => letter is :typed(_)) { return none }

  (some(:touched(first)), some(:touched(last))) = (letters.first(), letters.last()) else return none
  Stretch { first, last }
}

// Takes off the last letter, and any spaces after it.
pub fn rubbed_out(draft: [Letter]) -> List<Letter> {
  claim result.size <= draft.size and result == draft[..result.size]
  claim draft[result.size..].count(letter => not letter.is_space())
    == min(1, draft.count(letter => not letter.is_space()))

  draft[..(draft.find_last_where(letter => not letter.is_space()) else 0)].list()
}

// The draft after an edit in the field, which now holds `chars`. Those from `from` up to `caret`
// were just entered. The letters at either end that the edit left alone keep their hours.
pub fn edited(draft: [Letter], dial: Dial, chars: [Char], from: Int, caret: Int) -> List<Letter> {
  require 0 <= from <= caret <= chars.size

  // The draft has just what the field shows.
  claim result.size == chars.size and every i, letter in result { letter.char_on(dial) == chars[i] }

  // Typing never passes for a touch, and never marks an hour.
  claim every i in from..caret { result[i] is :typed(_) }
  claim every letter in result { letter is :typed(_) or draft.has(letter) }

  var tail = 0
  while tail < min(draft.size, chars.size - caret)
      and draft[draft.size - 1 - tail].char_on(dial) == chars[chars.size - 1 - tail] {
    tail += 1
  }

  var head = 0
  while head < min(draft.size - tail, from) and draft[head].char_on(dial) == chars[head] {
    head += 1
  }

  entered = chars[head..chars.size - tail].map(char => Letter.typed(char))
  draft[..head].list() + entered + draft[draft.size - tail..].list()
}

//                 0     6     12    18
const dial: Dial = "TxExxRxxFxIxGxGxxxxxxWxA"

fn ends_of(word: Word) -> List<(Int, Int)> {
  stretches_for(dial, word).map(stretch => (stretch.first, stretch.last))
}

test "a word skips the letters that it doesn't need, and may pass midnight" {
  expect ends_of("WATER") == [(21, 5)]
  expect trace_word(dial, "WATER", Stretch { first: 21, last: 5 }) == [0, 2, 3, 5, 8]
}

test "each distinct stretch is offered, and not only the tightest" {
  expect ends_of("FIG") == [(8, 12), (8, 14)]
}

test "two spellings with the same ends are one stretch" { expect ends_of("IGW") == [(10, 21)] }

test "a word can't go round more than once, or use one hour for two letters" {
  expect ends_of("TEA") == [(0, 23)]
  expect ends_of("TEAT") == []
  expect ends_of("WET") == []
  expect ends_of("FF") == []
  expect ends_of("GG") == [(12, 14), (14, 12)]
}

// Tries every hour for every letter, and notes each step at which the word can end.
fn possible_ends(letters: Str, first: Int, rest: [u8], step: Int) -> List<Int> {
  next = rest.first() else return [step]
  var ends = List<Int>()
  for later in step + 1..24 {
    if letters[(first + later) % 24] == next {
      ends += possible_ends(letters, first, rest[1..], later)
    }
  }

  ends
}

// So few letters make a word fit in many ways.
type Letter = a | b | c | d

test "the stretches match a search of every spelling" (hours: [Letter; 24], letters: [Letter; 5]) {
  crowded: Dial = hours.map(letter => letter.name).join("")
  word: Word = letters[..each(2..=5)].map(letter => letter.name).join("")

  var expected = Set<(Int, Int)>()
  for first in 0..24 {
    if crowded[first] != word[0] { continue }
    for step in possible_ends(crowded, first, word.bytes[1..], 0) {
      expected.add((first, (first + step) % 24))
    }
  }

  found = stretches_for(crowded, word)
  expect found.size == expected.size
  expect found.all(stretch => expected.has((stretch.first, stretch.last)))
}

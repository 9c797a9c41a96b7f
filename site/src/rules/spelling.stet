// How a word fits the dial.
import ./clock { Hour, Stretch, hour_after, hours_in_day }

// A dial has one letter for each hour, beginning at midnight.
pub type Dial = Text where it.size == hours_in_day
pub type Word = Text where it.size >= 2

// This says what it means for a word to claim a stretch. Each letter of the word lies some steps
// clockwise from the stretch's first hour. The first letter is on that hour, the last letter is on
// the last hour, and each letter comes later than the one before.
pub spec fn spells(dial: Dial, word: Word, stretch: Stretch, steps: [Int]) -> Bool {
  steps.size == word.size
    and spells_start(dial, word, stretch.first, steps)
    and steps[word.size - 1] == (stretch.last - stretch.first).floor_mod(24)
}

// Whether these steps spell the word's opening letters.
spec fn spells_start(dial: Dial, word: Word, first: Hour, steps: [Int]) -> Bool {
  1 <= steps.size <= word.size
    and steps[0] == 0
    and every i in 0..steps.size {
      every earlier in 0..i { steps[earlier] < steps[i] }
    }
    and every i in 0..steps.size { dial[(first + steps[i]).floor_mod(24)] == word[i] }
}

pub spec fn fits(dial: Dial, word: Word, stretch: Stretch) -> Bool {
  any steps: List<Int> { spells(dial, word, stretch, steps) }
}

// Returns how many steps each letter of the word lies from the stretch's first hour, or none if the
// word doesn't claim exactly this stretch. A middle letter takes the earliest hour that it can.
pub fn trace_word(dial: Dial, word: Word, stretch: Stretch) -> List<Int>? {
  claim (result is not none) == fits(dial, word, stretch)
  claim if result is some(found) { spells(dial, word, stretch, found) }

  if dial[stretch.first] != word[0] or dial[stretch.last] != word[word.size - 1] { return none }

  last_step = stretch.hours() - 1
  if last_step == 0 { return none }

  var steps: List<Int> = [0]
  for step in 1..last_step {
    invariant spells_start(dial, word, stretch.first, steps)
    invariant steps.size < word.size and steps[steps.size - 1] < step

    // No spelling gets further through the word than this one has, so none is missed.
    invariant every other: List<Int> {
      if spells(dial, word, stretch, other) { other[steps.size] >= step }
    }

    is_wanted = dial[hour_after(stretch.first, step)] == word[steps.size]
    if is_wanted and steps.size < word.size - 1 { steps.push(step) }
  }

  if steps.size < word.size - 1 { return none }
  steps.push(last_step)
  prove spells(dial, word, stretch, steps)
  steps
}

// Every stretch that the word can claim, once each, with the shortest first.
pub fn stretches_for(dial: Dial, word: Word) -> List<Stretch> {
  claim every stretch: Stretch {
    result.count_of(stretch) == (if fits(dial, word, stretch) { 1 } else { 0 })
  }

  var found = List<Stretch>()
  for first in 0..hours_in_day {
    if dial[first] != word[0] { continue }
    for last in 0..hours_in_day {
      invariant lists_fits_before(dial, word, found, first, last)

      stretch = Stretch { first, last }
      if trace_word(dial, word, stretch) is not none { found.push(stretch) }
    }
  }

  found.sorted_by(stretch => stretch.hours())
}

// Whether `found` has each stretch that fits, once, as far as the search has gone.
spec fn lists_fits_before(dial: Dial, word: Word, found: [Stretch], first: Int, last: Int) -> Bool {
  every stretch: Stretch {
    is_searched = stretch.first < first or (stretch.first == first and stretch.last < last)
    found.count_of(stretch) == (if is_searched and fits(dial, word, stretch) { 1 } else { 0 })
  }
}

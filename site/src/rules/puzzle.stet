// One day's problem: a dial, the farmers who share it, and the words that they may be given.
import json { Json }
import ./clock { Hour, Stretch, hour_after }
import ./crops { Crop }
import ./spelling { Dial, Word, fits, trace_word }

pub data Farmer { name: Text, crop: Crop }

// `words` is the day's basket, and `found` has the words that have been gleaned from the dial.
pub data Puzzle { dial: Dial, farmers: List<Farmer>, words: List<Word>, found: List<Word> = [] }

pub fn Puzzle.has_word(self, word: Word) -> Bool { @words.has(word) or @found.has(word) }

// Whether two puzzles differ only in what has been found.
pub spec fn is_same_day(a: Puzzle, b: Puzzle) -> Bool {
  a.dial == b.dial and a.farmers == b.farmers and a.words == b.words
}

pub spec fn Puzzle.grows_into(self, later: Puzzle) -> Bool {
  is_same_day(self, later) and every word in @found { later.found.has(word) }
}

// A farmer's word, and the hours that it claims.
pub data Share { word: Word, stretch: Stretch }
Share is Json

// The hour that each letter of the word is on. This is empty if the word doesn't fit the stretch.
pub fn Share.letter_hours(self, dial: Dial) -> List<Hour> {
  claim result.size == if fits(dial, @word, @stretch) { @word.size } else { 0 }
  claim result.is_empty() or (result[0] == @stretch.first and result.last() == @stretch.last)

  // No word borrows a letter from outside its own hours, or takes two letters from one hour.
  claim every i, hour in result { dial[hour] == @word[i] and @stretch.covers(hour) }
  claim every i in 0..result.size {
    every earlier in 0..i { result[earlier] != result[i] }
  }

  // The letters come in order, going clockwise from the first.
  claim every i in 1..result.size {
    (result[i - 1] - @stretch.first).floor_mod(24) < (result[i] - @stretch.first).floor_mod(24)
  }

  steps = trace_word(dial, @word, @stretch) else return []
  steps.map(step => hour_after(@stretch.first, step))
}

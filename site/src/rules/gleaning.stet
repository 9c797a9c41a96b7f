// The words that a player can find on the dial. `lexicon` is always the list of built-in words.
import ./clock { Stretch }
import ./puzzle { Puzzle, is_same_day }
import ./spelling { Word, fits, stretches_for }

pub spec fn can_be_found(puzzle: Puzzle, lexicon: [Word], word: Word) -> Bool {
  lexicon.has(word)
    and not puzzle.words.has(word)
    and any stretch: Stretch { fits(puzzle.dial, word, stretch) }
}

// The puzzle as it would be were every built-in word found.
pub fn fully_gleaned(puzzle: Puzzle, lexicon: [Word]) -> Puzzle {
  claim is_same_day(result, puzzle)
  claim every word: Word {
    result.found.has(word) == can_be_found(puzzle, lexicon, word)
  }

  found = lexicon.filter(word => not puzzle.words.has(word) and has_a_stretch(puzzle, word))
  Puzzle { ..puzzle, found }
}

// The puzzle as the player has it. `whole` is the fully gleaned one, and a saved word that isn't in
// it is left out, since anyone can edit a save.
pub fn gleaned_so_far(whole: Puzzle, saved: [Text]) -> Puzzle {
  claim result.grows_into(whole)
  claim every word: Word {
    result.found.has(word) == (whole.found.has(word) and saved.has(word))
  }

  claim every i in 1..result.found.size { result.found[i - 1] <= result.found[i] }

  Puzzle { ..whole, found: whole.found.filter(word => saved.has(word)).sorted() }
}

fn has_a_stretch(puzzle: Puzzle, word: Word) -> Bool {
  claim result == any stretch: Stretch { fits(puzzle.dial, word, stretch) }

  not stretches_for(puzzle.dial, word).is_empty()
}

// What comes of trying some letters.
pub type Outcome = known(Word) | not_built_in(Text) | does_not_fit(Word) | found(Word)

pub fn outcome_of(puzzle: Puzzle, lexicon: [Word], letters: Text) -> Outcome {
  claim match result {
    :known(word) => word == letters and puzzle.has_word(word)
    :not_built_in(text) => text == letters
      and every word in puzzle.words + puzzle.found + lexicon { word != letters }
    :does_not_fit(word) => word == letters
      and not puzzle.has_word(word)
      and lexicon.has(word)
      and every stretch: Stretch { not fits(puzzle.dial, word, stretch) }
    :found(word) =>
      word == letters and not puzzle.has_word(word) and can_be_found(puzzle, lexicon, word)
  }

  word = Word.of(letters) else return :not_built_in(letters)
  if puzzle.has_word(word) { return :known(word) }
  if not lexicon.has(word) { return :not_built_in(letters) }
  if has_a_stretch(puzzle, word) { :found(word) } else { :does_not_fit(word) }
}

// How many of the found words have a stretch that suits one of the day's crops.
pub fn useful_count(puzzle: Puzzle) -> Int { puzzle.found.count(word => is_useful(puzzle, word)) }

fn is_useful(puzzle: Puzzle, word: Word) -> Bool {
  claim result == any stretch: Stretch {
    fits(puzzle.dial, word, stretch)
      and any farmer in puzzle.farmers { farmer.crop.health_on(stretch) == :thriving }
  }

  stretches_for(puzzle.dial, word).any(stretch => {
    puzzle.farmers.any(farmer => farmer.crop.health_on(stretch) == :thriving)
  })
}

import ../generator/lexicon { lexicon }
import ./gleaning { fully_gleaned }
import ./season { chapters }

// These were worked out by a separate program, written from the rules.
test "each day of the season has its gleaner's target" {
  wholes = chapters.map(chapter => fully_gleaned(chapter.puzzle, lexicon))
  expect wholes.map(whole => most_found(solutions(whole), whole))
    == [2, 3, 1, 3, 3, 3, 4, 4, 2, 3, 1, 2]
}

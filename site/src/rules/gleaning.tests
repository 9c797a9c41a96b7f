import ../generator/lexicon { lexicon }
import ./board { Board, Refusal }
import ./samples { share_of }
import ./season { chapters }

fn first_day_with(saved: [Text]) -> Puzzle {
  gleaned_so_far(fully_gleaned(chapters[0].puzzle, lexicon), saved)
}

test "a try has the first outcome that applies" {
  puzzle = first_day_with(["SING"])
  expect outcome_of(puzzle, lexicon, "HAT") == :known("HAT")
  expect outcome_of(puzzle, lexicon, "SING") == :known("SING")
  expect outcome_of(puzzle, lexicon, "STAR") == :does_not_fit("STAR")
  expect outcome_of(puzzle, lexicon, "RAT") == :found("RAT")

  // FING fits the dial, and the others don't.
  letters: Text = each("FING", "ZZZ", "A", "SI NG")
  expect outcome_of(puzzle, lexicon, letters) == :not_built_in(letters)
}

test "found words come once each, in order, and only if they can be found" {
  puzzle = first_day_with(["SING", "FING", "STAR", "HAT", "", "RAT", "BEAD", "SING"])
  expect puzzle.found == ["BEAD", "RAT", "SING"]
  expect useful_count(puzzle) == 2
}

test "a built-in word can be given only once it's found" {
  var before = Board(first_day_with([])), after = Board(first_day_with(["SING"]))
  expect before.give(0, share_of("SING", 12, 16)) fails Refusal.not_on_offer
  after.give(0, share_of("SING", 12, 16))
  expect after.give(1, share_of("FIG", 13, 16)) fails Refusal.hours_taken(0)
}

// These were counted by a separate program, written from the rules.
test "each day of the season has its count of useful words" {
  expect chapters.map(chapter => useful_count(fully_gleaned(chapter.puzzle, lexicon)))
    == [7, 28, 13, 29, 28, 21, 29, 14, 10, 6, 5, 14]
}

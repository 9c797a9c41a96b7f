import ../generator/lexicon { lexicon }
import ./gleaners_harvest { most_found }
import ./gleaning { fully_gleaned, gleaned_so_far }
import ./season { chapters }
import ./solver { solutions }
import ./spelling { stretches_for }

fn clue_on(day: Int, found: [Text]) -> Clue? {
  whole = fully_gleaned(chapters[day - 1].puzzle, lexicon)
  plans = solutions(whole)
  clue_for(gleaned_so_far(whole, found), plans, most_found(plans, whole))
}

test "a clue builds on the words that are found" {
  // Only Amina can use MEAD and BEAD, and only one of them. FIN and ATE are both for Bashir.
  expect clue_on(1, ["MEAD", "BEAD"]) == :look_from(8, 3)
  expect clue_on(1, ["MEAD", "FIN"]) == :none_missing
  expect clue_on(1, ["ATE", "FIN"]) is some(:look_from(_, _))
}

test "on each day of the season, following the clues leads to all the words that are needed" {
  day = each(1..=12)
  whole = fully_gleaned(chapters[day - 1].puzzle, lexicon)
  var found = List<Text>()
  for _ in 0..most_found(solutions(whole), whole) {
    some(:look_from(hour, letters)) = clue_on(day, found) else panic("a word is still missing")
    answers = whole.found.filter(word => {
      word.size == letters and stretches_for(whole.dial, word).any(stretch => stretch.first == hour)
    })

    expect answers.any(word => not found.has(word))
    for word in answers { found.push(word) }
    if clue_on(day, found) == :none_missing { break }
  }

  expect clue_on(day, found) == :none_missing
}

import ./solver { letters_in, most_letters, solutions }
import ./spelling { stretches_for }

test "every day of the season has a plain solution and a finer one" {
  for chapter in chapters {
    plans = solutions(chapter.puzzle)
    expect plans.any(plan => letters_in(plan) < most_letters(plans))
  }
}

test "every word of the season fits its dial" {
  for chapter in chapters {
    for word in chapter.puzzle.words {
      expect not stretches_for(chapter.puzzle.dial, word).is_empty()
    }
  }
}

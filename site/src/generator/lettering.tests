import random
import ../rules/spelling { stretches_for }

test "the lexicon's words are all different, and in capitals" {
  expect lexicon.size > 1400 and Set.of(lexicon).size == lexicon.size
  expect lexicon.all(word => word.size >= 3 and word.bytes.all(letter => letter is 'A'..='Z'))
}

test "each planted word claims its stretch, and no hour is left blank" (seed: u32) {
  stretches = [
    Stretch { first: 21, last: 5 },
    Stretch { first: 6, last: 8 },
    Stretch { first: 12, last: 16 },
  ]
  var rng = random.new(seed)
  lettering = letter_dial(edit rng, stretches)
  expect lettering.dial.bytes.all(letter => letter is 'A'..='Z')
  for i, word in lettering.planted { expect stretches_for(lettering.dial, word).has(stretches[i]) }
}

test "a rival is woven in only if it needs few new letters" {
  var letters = "xxxxxxxxxxxxxxxxxxxxxxR ".bytes.list()
  letters[1] = 'I'
  letters[2] = blank
  weave(edit letters, "GRAIN")
  expect letters.count(letter => letter == blank) == 2
  weave(edit letters, "RAIN")
  expect letters.utf8_lossy() == "xINxxxxxxxxxxxxxxxxxxxRA"
}

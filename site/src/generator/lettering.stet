// Letters a dial. One word is planted in each farmer's stretch, so that there's a solution, and the
// hours that those words skip are filled so as to spell rival words across them.
import random { Rng }
import ../rules/clock { Hour, Stretch, hour_after, hours_in_day }
import ../rules/spelling { Dial, Word }
import ./lexicon { lexicon }

const blank: u8 = ' '
const longest_planted_word = 6
const shortest_rival = 4

// A rival should be about as long as a share, and should borrow most of its letters.
const rival_hours = 8
const new_letters_per_rival = 2

// `planted` has the word for each stretch.
pub data Lettering { dial: Dial, planted: List<Word> }

// The stretches mustn't overlap, and each needs at least three hours.
pub fn letter_dial(edit rng: Rng, stretches: [Stretch]) -> Lettering {
  var letters = List.filled(hours_in_day, blank)
  var planted = List<Word>()
  for stretch in stretches {
    word = word_for(edit rng, stretch, planted)
    plant(edit rng, edit letters, word, stretch)
    planted.push(word)
  }

  var rivals = lexicon.filter(word => word.size >= shortest_rival)
  rng.shuffle(edit rivals)
  for rival in rivals {
    if not letters.has(blank) { break }
    weave(edit letters, rival)
  }

  Lettering { dial: letters.utf8_lossy().replace(" ", "E"), planted }
}

// The word skips one or two hours, or more if the stretch is a long one.
fn word_for(edit rng: Rng, stretch: Stretch, planted: [Word]) -> Word {
  size = (stretch.hours() - 1 - rng.below(2)).clamp(3, longest_planted_word)
  choices = lexicon.filter(word => word.size == size and not planted.has(word))
  rng.choice(choices) else panic("the lexicon has too few words of {size} letters")
}

fn plant(edit rng: Rng, edit letters: [u8], word: Word, stretch: Stretch) {
  inner_steps = List.filled_by(stretch.hours() - 2, i => i + 1)
  steps = [0] + rng.sample(inner_steps, word.size - 2).sorted() + [stretch.hours() - 1]
  for i, step in steps { letters[hour_after(stretch.first, step)] = word[i] }
}

// Writes the word into the first place where a few blanks would complete it, if there is one.
fn weave(edit letters: [u8], word: Word) {
  for first in 0..hours_in_day {
    hours = room_for(letters, word, first) else continue
    if hours.count(hour => letters[hour] == blank) > new_letters_per_rival { continue }

    for i, hour in hours { letters[hour] = word[i] }
    return
  }
}

// The hours, from `first` on, that either have the word's letters or are blank.
fn room_for(letters: [u8], word: Word, first: Hour) -> List<Hour>? {
  if letters[first] != word[0] and letters[first] != blank { return none }

  var hours = List<Hour>()
  for step in 0..rival_hours {
    hour = hour_after(first, step)
    if letters[hour] == word[hours.size] or letters[hour] == blank { hours.push(hour) }
    if hours.size == word.size { return hours }
  }

  none
}

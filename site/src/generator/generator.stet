// Makes a new puzzle from a seed. The same seed always gives the same puzzle.
import random { Rng }
import ../rules/clock { Stretch, hour_after, hours_in_day }
import ../rules/crops { Crop }
import ../rules/puzzle { Puzzle }
import ../rules/solver { letters_in, most_letters, solutions }
import ../rules/spelling { Word, stretches_for, trace_word }
import ../rules/villagers { growers_of }
import ./lettering { letter_dial }
import ./lexicon { lexicon }

// Three crops can nearly fill a day, and the page has colors for five farmers.
pub type FarmerCount = Int where 3 <= it <= 5

const candidate_count = 8
const most_spare_hours = 4
const most_solutions = 6
const words_per_farmer = 3
const handsome_words = 2

// A word with more stretches than this would crowd the dial with ribbons.
const most_stretches = 4

pub fn generate(seed: Int, farmer_count: FarmerCount) -> Puzzle {
  // The basket is in alphabetical order, so it doesn't give away which words were planted.
  claim every i in 1..result.words.size { result.words[i - 1] <= result.words[i] }

  var rng = random.new(seed)
  var puzzles = List<Puzzle>()
  for _ in 0..candidate_count { puzzles.push(candidate(edit rng, farmer_count)) }

  puzzles.max_by(puzzle => interest(puzzle)) else panic("there's always a candidate")
}

// A good puzzle is easy to read, has a plain solution and a finer one, and has many words that look
// as if they'd do.
fn interest(puzzle: Puzzle) -> (Bool, Bool, Int) {
  plans = solutions(puzzle)
  best = most_letters(plans)
  is_readable = puzzle.words.all(word => fits_a_few_ways(puzzle, word))
  tempting = puzzle.words.filter(word => not useful_stretches(puzzle, word).is_empty())
  (is_readable, plans.any(plan => letters_in(plan) < best), tempting.sum(word => word.size))
}

fn candidate(edit rng: Rng, farmer_count: FarmerCount) -> Puzzle {
  (crops, stretches) = divide_day(edit rng, farmer_count)
  lettering = letter_dial(edit rng, stretches)
  var puzzle = Puzzle { dial: lettering.dial, farmers: growers_of(crops), words: lettering.planted }
  fill_basket(edit rng, edit puzzle)

  // The words' order mustn't give away which ones were planted.
  puzzle.words.sort()
  puzzle
}

// Picks crops, and a stretch that suits each, by trying at random until the day is nearly full.
fn divide_day(edit rng: Rng, farmer_count: FarmerCount) -> (List<Crop>, List<Stretch>) {
  loop {
    crops = rng.sample(Crop.all, farmer_count)
    if crops.all(crop => crop.at_night == 0) { continue }
    if lay_out(edit rng, crops) is some(stretches) { return (crops, stretches) }
  }
}

fn lay_out(edit rng: Rng, crops: [Crop]) -> List<Stretch>? {
  start = rng.below(hours_in_day)
  var stretches = List<Stretch>(), used = 0
  for crop in crops {
    used += rng.below(2)
    hours = crop.least + rng.below(crop.most - crop.least + 1)
    if used + hours > hours_in_day { return none }

    stretch = Stretch { first: hour_after(start, used), last: hour_after(start, used + hours - 1) }
    if crop.health_on(stretch) != :thriving { return none }
    stretches.push(stretch)
    used += hours
  }

  if stretches.sum(stretch => stretch.hours()) < hours_in_day - most_spare_hours { return none }
  stretches
}

// Adds the longest words that give somebody a new choice, as long as solutions stay rare. Then it
// adds the longest words of all, which are there to flood a plot.
fn fill_basket(edit rng: Rng, edit puzzle: Puzzle) {
  var others = lexicon.filter(word => not puzzle.words.has(word) and fits_a_few_ways(puzzle, word))
  rng.shuffle(edit others)
  others.sort_by(word => -word.size)

  for word in others {
    if puzzle.words.size == puzzle.farmers.size * words_per_farmer { break }
    if not adds_a_choice(puzzle, word) { continue }

    puzzle.words.push(word)
    if solutions(puzzle).size > most_solutions { _ = puzzle.words.pop() }
  }

  handsome = others.filter(word => useful_stretches(puzzle, word).is_empty())
  puzzle.words.extend(handsome[..min(handsome_words, handsome.size)])
}

fn fits_a_few_ways(puzzle: Puzzle, word: Word) -> Bool {
  1 <= stretches_for(puzzle.dial, word).size <= most_stretches
}

fn adds_a_choice(puzzle: Puzzle, word: Word) -> Bool {
  useful_stretches(puzzle, word).any(stretch => {
    puzzle.words.all(other => trace_word(puzzle.dial, other, stretch) is none)
  })
}

// The word's stretches on which somebody's crop would thrive.
fn useful_stretches(puzzle: Puzzle, word: Word) -> List<Stretch> {
  stretches_for(puzzle.dial, word).filter(stretch => {
    puzzle.farmers.any(farmer => farmer.crop.health_on(stretch) == :thriving)
  })
}

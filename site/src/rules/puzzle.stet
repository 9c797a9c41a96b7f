// One day's problem: a dial, the farmers who share it, and the words that they may be given.
import ./clock { Stretch }
import ./crops { Crop }
import ./spelling { Dial, Word }

pub data Farmer { name: Text, crop: Crop }
pub data Puzzle { dial: Dial, farmers: List<Farmer>, words: List<Word> }

// A farmer's word, and the hours that it claims.
pub data Share { word: Word, stretch: Stretch }

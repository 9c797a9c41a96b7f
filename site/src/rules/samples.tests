import ./puzzle { Farmer, Puzzle, Share }
import ./clock { Stretch }
import ./spelling { Word }

// WATER claims 21 to 3, TEA claims 0 to 5, FIG claims 8 to 10 or 8 to 12, and RAIN claims 3 to 13.
pub const sample = Puzzle {
  //     0     6     12    18
  dial: "TExRxAxxFIGxGNxxxxxxxWAx",
  farmers: [Farmer { name: "Amina", crop: :melons }, Farmer { name: "Bashir", crop: :grapes }],
  words: ["WATER", "TEA", "FIG", "RAIN"],
}

pub fn share_of(word: Word, first: Int, last: Int) -> Share {
  Share { word, stretch: Stretch { first, last } }
}

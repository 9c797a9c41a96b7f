// The days of the season, in the order that they're played.
import ./puzzle { Farmer, Puzzle }

pub data Chapter { title: Text, story: Text, puzzle: Puzzle }

pub const chapters: List<Chapter> = [
  Chapter {
    title: "First water",
    story: "A word claims every hour from its first letter to its last, even the ones that it skips.",
    puzzle: Puzzle {
      dial: "LONDFUWHATERSFINGBMOEADY",
      farmers: [Farmer { name: "Amina", crop: :barley }, Farmer { name: "Bashir", crop: :olives }],
      words: ["FIG", "HAT", "MOON", "RING", "WATER", "WATERMELON"],
    },
  },
]

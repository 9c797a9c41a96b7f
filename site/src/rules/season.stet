// The days of the season, in the order that they're played.
import ./crops { Crop }
import ./puzzle { Puzzle }
import ./spelling { Dial, Word }
import ./villagers { growers_of }

pub data Chapter { title: Text, story: Text, puzzle: Puzzle }

fn puzzle(dial: Dial, crops: [Crop], words: Str) -> Puzzle {
  Puzzle {
    dial,
    farmers: growers_of(crops),
    words: words.words().list().map(word => Word.of(word) else panic("{word} is too short")),
  }
}

pub const chapters: List<Chapter> = [
  Chapter {
    title: "First water",
    story: "A word claims every hour from its first letter to its last, even the ones that it skips.",
    puzzle: puzzle(
      "LONDFUWHATERSFINGBMOEADY",
      [:barley, :olives],
      "FIG HAT MOON RING WATER WATERMELON",
    ),
  },
  Chapter {
    title: "Past midnight",
    story: "Dalia’s melons want night water, from the dark half of the dial. A word may run on past midnight.",
    puzzle: puzzle(
      "PCHAWEATSOELEGGRAOUNDMAR",
      [:melons, :rice, :maize],
      "ANCHOR CHAT EASE GROUND LEAN MARCH SOURCE WEASEL",
    ),
  },
  Chapter {
    title: "More ways than one",
    story: "When a letter comes round twice, one word can claim different stretches. Look at each before you choose.",
    puzzle: puzzle(
      "VALLMEYDRUGSTAICKNECHRON",
      [:melons, :tomatoes, :rice],
      "ECHO HALL MINERAL NAME ROLL RUSTIC STAKE VALE VALLEY",
    ),
  },
  Chapter {
    title: "A handsome word",
    story: "Omar has set his heart on PARTRIDGE. His onions would rather he hadn’t.",
    puzzle: puzzle(
      "LODGEFAUNCSPAIRLPALTHERI",
      [:melons, :onions, :rice],
      "EDGE FUN HEDGE HERO LATER LEATHER LOAN PART PARTRIDGE RIDGE SPIRAL",
    ),
  },
  Chapter {
    title: "The thirsty paddy",
    story: "Rice drinks a third of the day. Find room for Idris first, and fit the others round him.",
    puzzle: puzzle(
      "STHFMORIESETILAPLOCREMOU",
      [:sunflowers, :rice, :tomatoes],
      "CREST FOREST HORSE MOST MOUTH PORE RUSH SHORE STILL THISTLE TORTOISE",
    ),
  },
  Chapter {
    title: "A fourth at the sluice",
    story: "Salma has planted mint behind the mill. It doesn’t ask for much, but it asks for it in the dark.",
    puzzle: puzzle(
      "LEIADYNSHOIEVELHWAYRMOIX",
      [:barley, :olives, :rice, :mint],
      "ARM HAY HIVE IVY LADY LID MEADOW MEDLAR MILD MIX MOLE SHOE SHOVEL WARM",
    ),
  },
  Chapter {
    title: "Market day",
    story: "Everyone is in town selling something, and each has left word that their plot comes first.",
    puzzle: puzzle(
      "DISHPEHAWSLEEFTPIEGIRREA",
      [:maize, :olives, :tomatoes, :rice],
      "DISH HEAL IRIS PAW PEAL PIER PIG RADISH REAP SHAWL SHELTER SLEEP SLEET STRIPE",
    ),
  },
  Chapter {
    title: "The hot wind",
    story: "It has blown from the south for three days, and the oleanders are the only ones enjoying it.",
    puzzle: puzzle(
      "IKPALEHUTOCHLESCTWANDEER",
      [:barley, :maize, :melons, :olives],
      "CHEST DEEP DEER HUT KALE OLEANDER PALE RIPE STAND SWAN WAND WANDER WANE WEALTH",
    ),
  },
  Chapter {
    title: "Exactly three",
    story: "Noor’s saffron is worth more than the rest of the valley, and takes three hours to the minute.",
    puzzle: puzzle(
      "AITESHYOPAKRDONMEDAALWCR",
      [:melons, :barley, :saffron, :maize],
      "ARM ASH CITRON CRATE DOME MEDAL PARDON RATE ROE SHY SOAK THRONE WAIT YARD",
    ),
  },
  Chapter {
    title: "Kitchen gardens",
    story: "Five small plots share the spring today. Short words will have to do most of the work.",
    puzzle: puzzle(
      "DWARYMUGOARDEGRLOOVWTCEN",
      [:onions, :sunflowers, :tomatoes, :lettuces, :saffron],
      "ARM DAM DAY END LOT LOW MARROW MUG ORE TEN TEND TENDER WARM WAY",
    ),
  },
  Chapter {
    title: "Lanterns on the path",
    story: "Dalia and Salma both want the night, and there’s only one of it.",
    puzzle: puzzle(
      "GPLAENSEWDKGINBROOWKPUPO",
      [:saffron, :mint, :melons, :barley, :grapes],
      "BOW BROOK END GLEN GROUND KIN LANE NEW PLANE POLE POPLAR PUP ROOK ROW SEW WIN",
    ),
  },
  Chapter {
    title: "Before the rains",
    story: "There are clouds on the mountain at last. Share the spring fairly one more time.",
    puzzle: puzzle(
      "OELADPMALTEFOXLGLADDTHRE",
      [:olives, :onions, :maize, :lettuces, :barley],
      "ELM FOG FOX GLAD HAMLET HOE LAP MAT MATE PALE PAT REEL ROAD ROE THREAD THREE",
    ),
  },
]

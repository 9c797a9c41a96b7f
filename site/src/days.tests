import codec
import sha256 { sha256 }
import ./generator/lexicon { lexicon }
import ./rules/puzzle { Puzzle }
import ./rules/solver { solutions }

test "an address names a day of the season or a date, and anything else names none" {
  expect day_named("12", none) == :season(12)
  expect day_named(none, "2027-01-09") == :dated(Date { year: 2027, month: 1, day: 9 })
  expect day_named(each("0", "13", "-1", "two", ""), none) is none
  expect day_named(none, "2027-02-30") is none and day_named(none, none) is none
}

test "a fifth farmer comes on Saturday and Sunday" {
  friday_to_monday = [8, 9, 10, 11].map(day => Day.dated(Date { year: 2027, month: 1, day }))
  expect friday_to_monday.map(day => day.chapter().puzzle.farmers.size) == [4, 5, 5, 4]
}

test "the earliest and latest dates have puzzles" {
  day = day_named(none, each("0001-01-01", "1969-12-31", "9999-12-31")) else panic("not a date")
  expect day.chapter().puzzle.farmers.size >= 4
}

// All that a saved share depends on: the dial, the farmers' crops in their order, and the words.
fn summary(puzzle: Puzzle) -> Text {
  crops = puzzle.farmers.map(farmer => farmer.crop.name)
  "{puzzle.dial} | {crops.join(" ")} | {puzzle.words.join(" ")}"
}

fn fingerprint(lines: [Text]) -> Text { codec.hex(sha256(lines.join("\n"))[..8]) }

fn summary_on(date: Str) -> Text {
  summary((day_named(none, date) else panic("not a date")).chapter().puzzle)
}

// Players have saved shares of these puzzles. So if one of the next four tests fails, undo the
// change that made it fail, and don't paste in the new answer.
test "a date's puzzle never changes" {
  expect summary_on("2027-03-01")
    == "ONWORMTHEMUGCPANEALFEAKD | melons saffron maize lettuces | CANAL DOOR EARTHEN FED FEN HEMP LEAD LEAK MUG NORTH OREGANO PANEL TUG WORM"
  expect summary_on("2027-01-09")
    == "IRERSILISTMATEKNIDLHISTA | barley olives onions maize lettuces | AID AIR END KID LIT MAT MATE SILENT SILT STARE TAN TARE TEN TEND TRELLIS"
  expect summary_on("1969-12-31")
    == "ETALPLIATYDERIPBRTAANMMF | onions tomatoes maize sunflowers | BRAN DRIP FALL LATE LID METAL PIT PLAY REAPER RIB RIPPLE TALL TAN TIP"
}

test "every date of 2027 has a puzzle of its own, which can be solved and never changes" {
  set_time_limit(120s)
  year = Date { year: 2027, month: 1, day: 1 }.through(Date { year: 2027, month: 12, day: 31 })
  puzzles = year.map(date => Day.dated(date).chapter().puzzle)
  expect puzzles.all(puzzle => not solutions(puzzle).is_empty())
  expect Set.of(puzzles.map(puzzle => puzzle.dial)).size == 365
  expect fingerprint(puzzles.map(puzzle => summary(puzzle))) == "73c73c463ddbe554"
}

// Swapping one word for another might show only on a date in some other year.
test "the built-in words never change" {
  expect fingerprint(lexicon.map(word => "{word}")) == "994fb1a857d819c8"
}

test "the season's puzzles never change" {
  expect fingerprint(season_days.map(day => summary(day.chapter().puzzle))) == "9ad345f8bac7f323"
}

// How hours, needs and verdicts are put into words.
import locale
import ../days { Day }
import ../rules/clock { Stretch }
import ../rules/crops { Crop, Health }
import ../rules/offers { Offer }
import ../rules/puzzle { Puzzle }

pub fn day_text(day: Day) -> Text {
  match day {
    :season(number) => "Day {number}"
    :dated(date) => locale.date(date)
  }
}

pub fn hours_text(count: Int) -> Text { count.with_noun("hour", "hours") }

pub fn ends_text(stretch: Stretch) -> Text { "{stretch.first} to {stretch.last}" }

pub fn amount_text(stretch: Stretch) -> Text {
  nights = stretch.night_hours()
  if nights == 0 {
    hours_text(stretch.hours())
  } else {
    "{hours_text(stretch.hours())}, {nights} at night"
  }
}

pub fn need_text(crop: Crop) -> Text {
  if crop.least == crop.most { hours_text(crop.most) } else { "{crop.least}–{crop.most} hours" }
}

pub fn health_text(health: Health) -> Text {
  match health {
    :thriving => "Just right"
    :dry(short) => "Dry: {hours_text(short)} short"
    :flooded(extra) => "Flooded: {hours_text(extra)} over"
    :scorched(short) => "Scorched: {short.with_noun("night hour", "night hours")} short"
  }
}

pub fn verdict_text(puzzle: Puzzle, offer: Offer) -> Text {
  refusal = offer.refusal else return health_text(offer.health)
  match refusal {
    :hours_taken(owner) => "Runs into {puzzle.farmers[owner].name}’s hours"
    :word_taken(holder) => "{puzzle.farmers[holder].name} has this word"
    :not_on_offer => "Not on offer today"
  }
}

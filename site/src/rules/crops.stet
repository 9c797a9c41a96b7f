// What each crop needs, and how it fares on the water that it's given.
import ./clock { Stretch }

// A crop needs from `least` to `most` hours, and at least `at_night` of them have to be night
// hours.
pub table Crop | least: Int | most: Int | at_night: Int {
  saffron      | 3          | 3         | 0
  olives       | 3          | 4         | 0
  mint         | 3          | 4         | 3
  onions       | 4          | 4         | 0
  grapes       | 4          | 5         | 0
  lettuces     | 4          | 5         | 4
  sunflowers   | 5          | 5         | 0
  barley       | 5          | 6         | 0
  tomatoes     | 5          | 6         | 2
  maize        | 6          | 7         | 0
  melons       | 6          | 7         | 5
  rice         | 8          | 9         | 0
}

// No crop asks for more night water than it can drink.
claim every crop: Crop { 0 <= crop.at_night <= crop.least <= crop.most }

// Each case but the first holds the number of hours by which the share is wrong.
pub type Health = thriving | dry(short: Int) | flooded(extra: Int) | scorched(nights_short: Int)

pub fn Crop.health_on(self, stretch: Stretch) -> Health {
  claim (result == :thriving)
    == (@least <= stretch.hours() <= @most and stretch.night_hours() >= @at_night)
  claim match result {
    :thriving => true
    :dry(short) => short > 0 and stretch.hours() + short == @least
    :flooded(extra) => extra > 0 and stretch.hours() - extra == @most
    :scorched(short) => short > 0 and stretch.night_hours() + short == @at_night
  }

  hours = stretch.hours()
  if hours < @least { return :dry(@least - hours) }
  if hours > @most { return :flooded(hours - @most) }

  nights = stretch.night_hours()
  if nights < @at_night { :scorched(@at_night - nights) } else { :thriving }
}

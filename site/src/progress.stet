// The medals that the player has won, which are kept in the browser.
import storage
import ./days { Day, local_date, season_days }
import ./rules/medals { Medal, better_of }

live medals = storage.slot("medals", Map<Text, Medal>())

pub fn medal_of(day: Day) -> Medal? { @medals.value.get(day.save_key()) }

pub fn award(day: Day, medal: Medal) {
  key = day.save_key()
  @medals.change(won => won[key] = better_of(won.get(key), medal))
}

// The first day of the season that isn't watered, or else today's puzzle.
pub fn day_to_resume() -> Day {
  season_days.first_where(day => medal_of(day) is none) else Day.dated(local_date())
}

// The medals that the player has won.
import storage
import ./days { Day, local_date, season_days }
import ./rules/medals { Medal }
import ./saves

pub fn medal_of(day: Day) -> Medal? { saves.best_medals.value.get(day.save_key()) }

pub fn has_gleaners_harvest(day: Day) -> Bool { saves.gleaned_days.value.has(day.save_key()) }

// Adds whatever a day has earned, and saves every medal that the almanac shows.
pub fn award(day: Day, medal: Medal?, is_gleaners_harvest: Bool) {
  var won = Map<Text, Medal>()
  if medal is some(earned) { won[day.save_key()] = earned }
  saves.best_medals.add(won)
  saves.gleaned_days.add(if is_gleaners_harvest { [day.save_key()] } else { [] })
}

pub fn retry_unsaved_medals() {
  if saves.best_medals.has_failed or saves.gleaned_days.has_failed {
    saves.best_medals.save_again()
    saves.gleaned_days.save_again()
  }
}

// Another tab's move shows that there's room again.
live other_tabs = storage.watch(saves.shares_prefix, on.outside_change: retry_unsaved_medals())

// The first day of the season that isn't watered, or else today's puzzle.
pub fn day_to_resume() -> Day {
  season_days.first_where(day => medal_of(day) is none) else Day.dated(local_date())
}

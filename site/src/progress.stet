// The medals that the player has won, which are kept in the browser.
import json { RawJson }
import storage
import ./days { Day, local_date, season_days }
import ./rules/medals { Medal, better_of }
import ./saves { read_texts }

live medals = storage.slot("medals", Map<Text, Medal>(), from_text: read_medals)

// As with shares, one medal that's damaged doesn't cost the others.
fn read_medals(text: Str) -> Map<Text, Medal>? {
  json.decode_saved<Map<Text, Medal>>(text) catch _ {
    var won = Map<Text, Medal>()
    for key, entry in try json.try_decode<Map<Text, RawJson>>(text) {
      if json.try_decode<Medal>(entry.text()) is some(medal) { won[key] = medal }
    }

    won
  }
}

pub fn medal_of(day: Day) -> Medal? { @medals.value.get(day.save_key()) }

pub fn award(day: Day, medal: Medal) {
  key = day.save_key()
  @medals.change(won => won[key] = better_of(won.get(key), medal))
}

// The days that have the gleaner's harvest, which is kept beside their other medal.
live gleaned_days = storage.slot("gleaned", List<Text>(), from_text: read_texts)

pub fn has_gleaners_harvest(day: Day) -> Bool { @gleaned_days.value.has(day.save_key()) }

pub fn award_gleaners_harvest(day: Day) {
  key = day.save_key()
  @gleaned_days.change(days => if not days.has(key) { days.push(key) })
}

// The first day of the season that isn't watered, or else today's puzzle.
pub fn day_to_resume() -> Day {
  season_days.first_where(day => medal_of(day) is none) else Day.dated(local_date())
}

// The medals that the player has won, which are kept in the browser.
import json { RawJson }
import storage
import ./days { Day, local_date, season_days }
import ./rules/medals { Medal, better_of }

live medals = storage.slot("medals", Map<Text, Medal>(), from_text: read_medals)

// As with shares, one medal that's damaged doesn't cost the others.
fn read_medals(text: Str) -> Map<Text, Medal>? {
  json.decode_saved<Map<Text, Medal>>(text) catch _ {
    var won = Map<Text, Medal>()
    for key, entry in try json.try_decode<Map<Text, RawJson>>(text) {
      if json.try_decode<Medal>(entry.text()) is some(medal) { won[key] = medal }
    }

    won
  }
}

pub fn medal_of(day: Day) -> Medal? { @medals.value.get(day.save_key()) }

pub fn award(day: Day, medal: Medal) {
  key = day.save_key()
  @medals.change(won => won[key] = better_of(won.get(key), medal))
}

// The first day of the season that isn't watered, or else today's puzzle.
pub fn day_to_resume() -> Day {
  season_days.first_where(day => medal_of(day) is none) else Day.dated(local_date())
}

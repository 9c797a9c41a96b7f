// The medals that the player has won, which are kept in the browser.
import json { RawJson }
import storage
import ./days { Day, local_date, season_days }
import ./rules/medals { Medal, best_of_both }
import ./saves { add_texts, read_texts, stored }

const medals_key = "medals"
const gleaned_key = "gleaned"

live medals = storage.slot(medals_key, Map<Text, Medal>(), from_text: read_medals)

// As with shares, one medal that's damaged doesn't cost the others.
fn read_medals(text: Str) -> Map<Text, Medal>? {
  json.decode_saved<Map<Text, Medal>>(text) catch _ {
    var won = Map<Text, Medal>()
    for key, entry in try json.try_decode<Map<Text, RawJson>>(text) {
      if json.try_decode<Medal>(entry.text()) is some(medal) { won[key] = medal }
    }

    won
  }
}

pub fn medal_of(day: Day) -> Medal? { @medals.value.get(day.save_key()) }

// The days that have the gleaner's harvest, which is kept beside their other medal.
live gleaned_days = storage.slot(gleaned_key, List<Text>(), from_text: read_texts)

pub fn has_gleaners_harvest(day: Day) -> Bool { @gleaned_days.value.has(day.save_key()) }

// Adds whatever a day has earned, and saves every medal that the almanac shows.
pub fn award(day: Day, medal: Medal?, is_gleaners_harvest: Bool) {
  var won = Map<Text, Medal>()
  if medal is some(earned) { won[day.save_key()] = earned }
  save_medals(won, if is_gleaners_harvest { [day.save_key()] } else { [] })
}

pub fn retry_unsaved_medals() {
  if @medals.has_failed or @gleaned_days.has_failed { save_medals(Map(), []) }
}

// Another tab's move shows that there's room again.
live other_tabs = storage.watch("shares/", on.outside_change: retry_unsaved_medals())

fn save_medals(won: Map<Text, Medal>, gleaned: List<Text>) {
  before = stored(medals_key, read_medals) else Map()
  after = best_of_both(before, best_of_both(@medals.value, won))
  if after != before or @medals.has_failed { @medals.set(after) } else { @medals.read_again() }
  add_texts(@gleaned_days, gleaned_key, gleaned)
}

// The first day of the season that isn't watered, or else today's puzzle.
pub fn day_to_resume() -> Day {
  season_days.first_where(day => medal_of(day) is none) else Day.dated(local_date())
}

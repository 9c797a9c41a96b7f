// The days that can be played: those of the season, and one for each date.
import locale
import time { Date }
import ./generator/generator { generate }
import ./rules/season { Chapter, chapters }

pub type DayNumber = Int where 1 <= it <= chapters.size
pub type Day = season(DayNumber) | dated(Date)

pub const season_days: List<Day> = List.filled_by(chapters.size, i => Day.season(i + 1))

// Reads the parts of an address such as ?day=3 or ?date=2027-01-09.
pub fn day_named(number: Str?, date: Str?) -> Day? {
  if date is some(written) { return :dated(try Date.parse(written)) }
  :season(try DayNumber.of(try number?.to_int()))
}

// Saved games and medals are kept under this.
pub fn Day.save_key(self) -> Text {
  match self {
    :season(number) => "day-{number}"
    :dated(date) => "{date}"
  }
}

// No day's shares or medal can be saved over another's.
pub proof fn days_are_saved_apart(a: Day, b: Day) {
  claim (a.save_key() == b.save_key()) == (a == b)
}

pub fn Day.address(self) -> Href {
  match self {
    :season(number) => "?day={number}"
    :dated(date) => "?date={date}"
  }
}

pub fn Day.chapter(self) -> Chapter {
  match self {
    :season(number) => chapters[number - 1]
    :dated(date) => Chapter {
      title: "The daily spring",
      story: "Every date has a dial of its own, and it’s the same for everyone.",
      puzzle: generate(date.day_number(), if is_weekend(date) { 5 } else { 4 }),
    }
  }
}

// The season leads to today's puzzle, and from there the days run backward, so there's always more.
pub fn Day.following(self, today: Date) -> Day? {
  match self {
    :season(number) => if DayNumber.of(number + 1) is some(next) {
      :season(next)
    } else {
      :dated(today)
    }
    :dated(date) => :dated(try date.plus_days(-1))
  }
}

fn is_weekend(date: Date) -> Bool { date.weekday() >= 6 }

// Today's date where the player is.
pub fn local_date() -> Date {
  now = Clock.now()
  locale.local_date(now) else time.date(now)
}

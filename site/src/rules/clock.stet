// The hours of the day, and the stretches of them that farmers share out.
import json { Json }

pub const hours_in_day = 24

// Hour 0 begins at midnight, and hour 23 ends there.
pub type Hour = Int where 0 <= it < hours_in_day

const dawn = 6
const dusk = 18

pub fn is_night(hour: Hour) -> Bool { hour < dawn or hour >= dusk }

// The hour that lies `steps` hours clockwise from `start`.
pub fn hour_after(start: Hour, steps: Int) -> Hour {
  require 0 <= steps <= hours_in_day

  if start + steps < hours_in_day { start + steps } else { start + steps - hours_in_day }
}

// The hours from `first` clockwise to `last`, with both included. A stretch whose last hour is
// earlier than its first passes midnight.
pub data Stretch { first: Hour, last: Hour }
Stretch is Json

// This says what a stretch means. Counting hours and finding overlaps are proved against it.
pub fn Stretch.covers(self, hour: Int) -> Bool {
  // Going clockwise from the first hour, you come to each hour of the stretch by the last one.
  claim if 0 <= hour < 24 {
    result == ((hour - @first).floor_mod(24) <= (@last - @first).floor_mod(24))
  }

  if @first <= @last { @first <= hour <= @last } else { hour >= @first or hour <= @last }
}

pub fn Stretch.hours(self) -> Int {
  claim result == range_list(0, hours_in_day).count(hour => @covers(hour))
  claim 1 <= result <= hours_in_day

  proof count_covered(self, hours_in_day)
  if @first <= @last { @last - @first + 1 } else { hours_in_day - @first + @last + 1 }
}

pub fn Stretch.night_hours(self) -> Int {
  claim result
    == range_list(0, hours_in_day).count(hour => @covers(hour) and (hour < 6 or hour >= 18))

  var count = 0
  for hour in 0..hours_in_day {
    if @covers(hour) and is_night(hour) { count += 1 }
  }

  count
}

pub fn Stretch.overlaps(self, other: Stretch) -> Bool {
  claim result == any hour in 0..hours_in_day { @covers(hour) and other.covers(hour) }

  @covers(other.first) or other.covers(@first)
}

// How many of the hours before `end` a stretch covers.
proof fn count_covered(stretch: Stretch, end: Int) {
  require 0 <= end <= hours_in_day

  spec from_first = max(end - stretch.first, 0)
  spec after_last = max(end - stretch.last - 1, 0)
  claim range_list(0, end).count(hour => stretch.covers(hour))
    == from_first - after_last + (if stretch.first <= stretch.last { 0 } else { end })

  if end > 0 { count_covered(stretch, end - 1) }
}

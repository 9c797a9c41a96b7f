// Where things lie on the dial. Its center is the origin, midnight is at the bottom and noon is at
// the top. A `time` is in hours since midnight, and may run past 24.
import ../rules/clock { hours_in_day }

const full_turn = 6.283185307179586

pub data Point { x: F64, y: F64 }

pub fn point_at(radius: F64, time: F64) -> Point {
  angle = time / F64(hours_in_day) * full_turn
  Point { x: -radius * angle.sin(), y: radius * angle.cos() }
}

pub fn middle_of(hour: Int) -> F64 { F64(hour) + 0.5 }

// A transform that moves a drawing to this place, and leaves it upright.
pub fn placed_at(radius: F64, time: F64) -> Text { "translate({coordinates(radius, time)})" }

// A path along the circle, which runs counterclockwise if `to` is the earlier time.
pub fn arc(radius: F64, from: F64, to: F64) -> Text {
  "M {coordinates(radius, from)} {curve(radius, from, to)}"
}

// The outline of a piece of a ring.
pub fn band(inner: F64, outer: F64, from: F64, to: F64) -> Text {
  "{arc(outer, from, to)} L {coordinates(inner, to)} {curve(inner, to, from)} Z"
}

fn curve(radius: F64, from: F64, to: F64) -> Text {
  is_large = if (to - from).abs() > 12.0 { 1 } else { 0 }
  is_clockwise = if to > from { 1 } else { 0 }
  "A {radius.to_fixed(0)} {radius.to_fixed(0)} 0 {is_large} {is_clockwise} {coordinates(radius, to)}"
}

fn coordinates(radius: F64, time: F64) -> Text {
  point = point_at(radius, time)
  "{tenths(point.x)} {tenths(point.y)}"
}

// Adding zero turns -0.0 into 0.0.
fn tenths(number: F64) -> F64 { (number * 10.0).round() / 10.0 + 0.0 }

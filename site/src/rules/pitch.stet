// The pitch and the clock. Lengths are in meters, and the goal is in the middle of the top edge,
// where y is 0.
import vectors { Vec2 }

pub const width = 44.0
pub const depth = 30.0
pub const goal_width = 6.0
pub const goal = point(width / 2.0, 0.0)

pub const ticks_per_second = 20
pub const tick_seconds = 1.0 / F64(ticks_per_second)

// The team has this many seconds for its last move.
pub const time_limit = 10
pub const last_tick = time_limit * ticks_per_second

pub type Tick = Int where 0 <= it <= last_tick

// A place, or a velocity in meters a second.
pub type Point = Vec2<F64>

pub fn point(x: F64, y: F64) -> Point { Vec2 { x, y } }

pub fn seconds_at(tick: Int) -> F64 { F64(tick) / F64(ticks_per_second) }

pub fn distance(from: Point, to: Point) -> F64 { (to - from).length() }

// A distance to compare exactly. In plain meters, a true 4.0 can come out as 4.000000000000002.
pub fn nanometers(from: Point, to: Point) -> Int {
  (distance(from, to) * 1e9).round().to_int_clamped()
}

// Shortens a vector that's longer than `most`.
pub fn limited(vector: Point, most: F64) -> Point {
  if vector.length() <= most { vector } else { vector.normalize_or_zero() * most }
}

// Goes some way toward a place, and never past it.
pub fn toward(from: Point, to: Point, meters: F64) -> Point { from + limited(to - from, meters) }

pub fn distance_to_line(at: Point, start: Point, end: Point) -> F64 {
  line = end - start
  if line.length_squared() == 0.0 { return distance(at, start) }
  distance(at, start + line * ((at - start).dot(line) / line.length_squared()).clamp(0.0, 1.0))
}

pub fn is_inside(at: Point) -> Bool { 0.0 <= at.x <= width and 0.0 <= at.y <= depth }

pub fn nearest_inside(at: Point) -> Point { point(at.x.clamp(0.0, width), at.y.clamp(0.0, depth)) }

expect toward(point(1.0, 1.0), point(1.0, 9.0), 3.0) == point(1.0, 4.0)
expect toward(point(1.0, 1.0), point(1.0, 2.0), 3.0) == point(1.0, 2.0)
expect nearest_inside(point(-3.0, 99.0)) == point(0.0, 30.0)

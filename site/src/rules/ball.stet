// How a kicked ball moves, and how hard to kick it.
import ./pitch { Point, distance, point, seconds_at, tick_seconds, toward }
import ./terms

// The park's grass is long, and takes this many meters a second off a rolling ball each second.
const drag = 10.0

// This is more than the Earth's, so that a lob clears heads without hanging in the air.
const gravity = 18.0

// Nobody can play a ball that's higher than this.
const head_height = 1.8

// All that an onlooker can tell about a ball. It doesn't say who the ball is meant for.
pub data Motion {
  at: Point,
  velocity: Point = point(0.0, 0.0),
  height: F64 = 0.0,
  climb: F64 = 0.0,
}

pub fn Motion.is_playable(self) -> Bool { @height <= head_height }

fn Motion.is_airborne(self) -> Bool { @height > 0.0 or @climb > 0.0 }

// The ball one tick later.
pub fn Motion.next(self) -> Motion {
  claim identical(result, terms.a_tick_later(self))

  if @is_airborne() {
    at = @at + @velocity * tick_seconds
    climb = @climb - gravity * tick_seconds
    height = @height + (@climb + climb) / 2.0 * tick_seconds

    // A lob stops dead where it lands.
    if height < 0.001 { return Motion { at } }
    return Motion { at, velocity: @velocity, height, climb }
  }

  velocity = toward(@velocity, point(0.0, 0.0), drag * tick_seconds)
  Motion { at: @at + (@velocity + velocity) / 2.0 * tick_seconds, velocity }
}

// The ball at each of the coming ticks, until it stops or leaves the pitch.
pub fn Motion.forecast(self) -> List<Motion> {
  var path = List<Motion>(), motion = self
  while motion.is_airborne() or motion.velocity.length() > 0.0 {
    motion = motion.next()
    if not pitch.is_inside(motion.at) { break }
    path.push(motion)
  }

  path
}

pub type Strike = rolled | lofted | driven

// A ball as it leaves the foot, and the number of ticks until it gets where it's aimed.
pub data Kick { motion: Motion, ticks: Int, target: Point }

// The ball at each tick after the kick, up to its target.
pub fn Kick.path(self) -> List<Motion> {
  claim result.size == max(@ticks, 0)
  claim every i, motion in result { identical(motion, terms.ball_after(@motion, i + 1)) }

  var path = List<Motion>(), motion = @motion
  for _ in 0..@ticks {
    invariant identical(motion, terms.ball_after(@motion, path.size))

    motion = motion.next()
    path.push(motion)
  }

  path
}

// Finds the quickest kick that meets a target, which may be moving. `target_after` says where the
// target will be in so many ticks.
pub fn aim(from: Point, strike: Strike, target_after: fn(Int) -> Point) -> Kick {
  var ticks = 1
  while range(strike, seconds_at(ticks)) < distance(from, target_after(ticks)) { ticks += 1 }

  target = target_after(ticks)
  Kick { motion: launch(from, target, strike, seconds_at(ticks)), ticks, target }
}

// The farthest that a kick can go in this time. A pass has to arrive slowly enough to control, and
// a lob needs time to go up and come down.
fn range(strike: Strike, seconds: F64) -> F64 {
  lost_to_drag = drag * seconds * seconds / 2.0
  match strike {
    :rolled => 11.0 * seconds + lost_to_drag
    :driven => 18.0 * seconds + lost_to_drag
    :lofted => 32.0 * (seconds - 0.9)
  }
}

fn launch(from: Point, to: Point, strike: Strike, seconds: F64) -> Motion {
  average = (to - from) / seconds
  if strike == :lofted {
    Motion { at: from, velocity: average, climb: gravity * seconds / 2.0 }
  } else {
    Motion { at: from, velocity: average + average.normalize_or_zero() * (drag * seconds / 2.0) }
  }
}

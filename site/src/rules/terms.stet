// What the words in the rules mean. These definitions are only for claims. They use the game's
// types, but none of its functions or constants, so that a slip in the code can't change them too.
// Don't merge them with the code that they look like.
import vectors { Vec2 }
import ./ball { Kick, Motion }
import ./defense { Defender }
import ./pitch { Point }
import ./runner { Runner }

// No defender appears able to intercept the kick.
pub spec fn appears_open(kick: Kick, defenders: [Defender]) -> Bool {
  every defender in defenders { not appears_able(defender, kick) }
}

// They could meet the ball at some tick of its flight, from the first to the one when it arrives.
pub spec fn appears_able(defender: Defender, kick: Kick) -> Bool {
  any ticks in 1..=kick.ticks { could_meet(defender.runner, kick, ticks) }
}

// So many ticks after the kick, the ball is below head height, and they could be within reach of
// it.
pub spec fn could_meet(runner: Runner, kick: Kick, ticks: Int) -> Bool {
  ball = ball_after(kick.motion, ticks)
  ball.height <= 1.8 and meters_short(runner, ball.at, F64(ticks) / 20.0) <= 0.0
}

// Until they've reacted, a runner carries on, or pulls up anywhere along the way. Then they go at
// top speed, and stretch for the last of it.
pub spec fn meters_short(runner: Runner, spot: Point, seconds: F64) -> F64 {
  opaque

  (reaction, top_speed, reach) = match runner.build {
    :teammate => (0.6, 6.5, 1.3)
    :defender => (0.6, 5.0, 1.3)
    :keeper => (0.35, 4.5, 1.3)
    :dog => (0.3, 9.0, 0.8)
  }

  unaware = min(seconds, reaction)
  nearest = meters_from_stretch(spot, runner.at, runner.at + runner.velocity * unaware)
  nearest - reach - (seconds - unaware) * top_speed
}

spec fn meters_from_stretch(spot: Point, start: Point, end: Point) -> F64 {
  way = end - start
  if way.length_squared() == 0.0 { return meters_apart(spot, start) }

  part = ((spot - start).dot(way) / way.length_squared()).clamp(0.0, 1.0)
  meters_apart(spot, start + way * part)
}

pub spec fn meters_apart(here: Point, there: Point) -> F64 { (there - here).length() }

// Where a kicked ball is after so many ticks, if nobody stops it.
pub spec fn ball_after(kicked: Motion, ticks: Int) -> Motion {
  if ticks <= 0 { kicked } else { a_tick_later(ball_after(kicked, ticks - 1)) }
}

// A tick is 0.05 s. In that time the grass takes 0.5 m/s off a rolling ball, and gravity takes
// 0.9 m/s off the climb of a lob, which stops dead where it lands.
pub spec fn a_tick_later(ball: Motion) -> Motion {
  opaque

  if ball.height > 0.0 or ball.climb > 0.0 {
    (at, climb) = (ball.at + ball.velocity * 0.05, ball.climb - 0.9)
    height = ball.height + (ball.climb + climb) / 2.0 * 0.05
    return if height < 0.001 { at_rest(at) } else { Motion { ..ball, at, height, climb } }
  }

  to_stop = still - ball.velocity
  velocity = ball.velocity
    + if to_stop.length() <= 0.5 { to_stop } else { to_stop.normalize_or_zero() * 0.5 }
  Motion { ..at_rest(ball.at + (ball.velocity + velocity) / 2.0 * 0.05), velocity }
}

const still: Point = Vec2 { x: 0.0, y: 0.0 }

pub spec fn at_rest(at: Point) -> Motion { Motion { at, velocity: still, height: 0.0, climb: 0.0 } }

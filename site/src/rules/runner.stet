// Anyone who runs, and how soon they appear able to get somewhere. Passes are judged and the grass
// is shaded by this one estimate: until they've reacted, a runner can only carry on or pull up, and
// then they go straight there at top speed.
import ./ball { Motion }
import ./pitch { Point, distance, limited, point, seconds_at, tick_seconds, toward }
import ./terms

// `reaction` is in seconds, and `reach` is how far from the ball they can be and still play it.
pub table Build | speed: F64 | acceleration: F64 | reaction: F64 | reach: F64 {
  teammate      | 6.5        | 12.0              | 0.6           | 1.3
  defender      | 5.0        | 10.0              | 0.6           | 1.3
  keeper        | 4.5        | 16.0              | 0.35          | 1.3
  dog           | 9.0        | 22.0              | 0.3           | 0.8
}

pub data Runner { build: Build, at: Point, velocity: Point = point(0.0, 0.0) }

// How many meters short of a spot they'd be after this long. It's 0 or less if they can get there.
pub fn Runner.shortfall(self, spot: Point, seconds: F64) -> F64 {
  claim identical(result, terms.meters_short(self, spot, seconds))

  coasting = min(seconds, @build.reaction)
  gap = pitch.distance_to_line(spot, @at, @at + @velocity * coasting)
  gap - @build.reach - (seconds - coasting) * @build.speed
}

pub fn Runner.milliseconds_to(self, spot: Point) -> Int {
  claim result == terms.milliseconds_away(self, spot)

  left = @shortfall(spot, @build.reaction)
  if left > 0.0 {
    seconds = @build.reaction + left / @build.speed
    return (seconds * 1000.0).round().to_int_clamped(0, 60_000)
  }

  // The spot is on their way, so they get there before they've reacted.
  for time in 0..1000 {
    invariant terms.first_in_reach(self, spot, time) == terms.first_in_reach(self, spot, 0)

    if @shortfall(spot, F64(time) / 1000.0) <= 0.0 { return time }
  }

  panic("nobody takes a second to react")
}

pub fn Runner.can_touch(self, ball: Motion) -> Bool {
  ball.is_playable() and distance(@at, ball.at) <= @build.reach
}

// The first place on a ball's path that they could get to in time.
pub fn Runner.meeting_point(self, path: [Motion]) -> Point? {
  for i, motion in path {
    if motion.is_playable() and @shortfall(motion.at, seconds_at(i + 1)) <= 0.0 { return motion.at }
  }

  none
}

// Each of these moves a runner by one tick.
pub fn Runner.coast(edit self) { @at = pitch.nearest_inside(@at + @velocity * tick_seconds) }

pub fn Runner.dash_through(edit self, spot: Point) {
  @steer((spot - @at).normalize_or_zero() * @build.speed)
}

pub fn Runner.settle_at(edit self, spot: Point) {
  @steer(limited((spot - @at) * 3.0, @build.speed))
}

fn Runner.steer(edit self, wanted: Point) {
  @velocity = toward(@velocity, wanted, @build.acceleration * tick_seconds)
  @coast()
}

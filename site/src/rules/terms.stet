// What the words in the rules mean. These definitions are only for claims. They use the game's
// types, but none of its functions or constants, so that a slip in the code can't change them too.
// Don't merge them with the code that they look like.
import vectors { Vec2 }
import ./ball { Kick, Motion }
import ./cast { Figure, Mate, Rival }
import ./defense { Defender }
import ./game { Game }
import ./pitch { Point }
import ./plan { Orders, Plan, Spot }
import ./runner { Runner }
import ./setup { Layout }

pub spec fn orders_for(mate: Mate, plan: Plan) -> Orders {
  match mate {
    :ana => plan.ana
    :ben => plan.ben
    :cleo => plan.cleo
    :dev => plan.dev
  }
}

// A hold is in tenths of a second, and each of those is two ticks.
pub spec fn is_time_up(plan: Plan, holder: Mate, ticks_held: Int) -> Bool {
  ticks_held >= 2 * orders_for(holder, plan).hold
}

pub spec fn is_closed_down(frame: Game, plan: Plan, holder: Mate) -> Bool {
  orders_for(holder, plan).sooner_if_closed_down
    and has_defender_near(frame.team[Int(holder)].at, frame.defenders)
}

// That's within 4.0 m.
pub spec fn has_defender_near(at: Point, defenders: [Defender]) -> Bool {
  any defender in defenders { nanometers_off(defender, at) <= 4_000_000_000 }
}

// No defender is nearer, or as near and earlier in the cast, which is in alphabetical order.
pub spec fn is_nearest(name: Rival, at: Point, defenders: [Defender]) -> Bool {
  any named in defenders {
    named.name == name and every other in defenders {
      nanometers_off(named, at) < nanometers_off(other, at)
        or (nanometers_off(named, at) == nanometers_off(other, at) and Int(name) <= Int(other.name))
    }
  }
}

spec fn nanometers_off(defender: Defender, at: Point) -> Int {
  (meters_apart(defender.runner.at, at) * 1e9).round().to_int_clamped()
}

// The teammate who'll have the ball at the next tick unless an opponent gets to it, and the tick
// from which they'll have had it.
pub spec fn next_holder(game: Game) -> (Mate, Int)? {
  match game.possession {
    :held(:mate(mate)) => (mate, game.since)
    :in_flight(option) if game.tick + 1 >= game.since + option.kick.ticks => match option.pass {
      :ground(mate) | :lob(mate) => (mate, game.tick + 1)
      :shot(_) => none
    }
    else => none
  }
}

// Where a tick has taken the ball, before anyone plays it.
pub spec fn moved_ball(before: Game, after: Game) -> Motion {
  match before.possession {
    :held(:mate(mate)) => at_rest(after.team[Int(mate)].at)
    else => a_tick_later(before.ball)
  }
}

// A defender or the dog gets to the ball in this tick.
pub spec fn is_ball_lost(before: Game, after: Game) -> Bool {
  dog_gets_there(before, after)
    or any defender in after.defenders { is_in_reach(moved_ball(before, after), defender.runner) }
}

pub spec fn dog_gets_there(before: Game, after: Game) -> Bool {
  moved_ball(before, after).height <= 1.8
    and dogs_least_distance(before, after) <= reach_of(after.dog.runner)
}

// The way from one tick to the next counts for a kicked ball that's low at both. If he and the ball
// each go straight and steadily, then the ball goes straight as he sees it, too.
spec fn dogs_least_distance(before: Game, after: Game) -> F64 {
  ball = moved_ball(before, after)
  at_the_tick = meters_apart(after.dog.runner.at, ball.at)
  if before.possession is :in_flight(_) and before.ball.height <= 1.8 and ball.height <= 1.8 {
    (from, to) = (before.ball.at - before.dog.runner.at, ball.at - after.dog.runner.at)
    min(at_the_tick, meters_from_stretch(still, from, to))
  } else {
    at_the_tick
  }
}

// The nearest opponent who gets to the ball in this tick. The dog wins a tie.
pub spec fn ball_winner(before: Game, after: Game) -> Figure? {
  ball = moved_ball(before, after)
  in_reach = after.defenders.filter(it => is_in_reach(ball, it.runner))
  nearest = in_reach.min_by(it => meters_apart(it.runner.at, ball.at))
    else return if dog_gets_there(before, after) { :dog } else { none }

  is_dog_as_near = dogs_least_distance(before, after) <= meters_apart(nearest.runner.at, ball.at)
  if dog_gets_there(before, after) and is_dog_as_near { :dog } else { :rival(nearest.name) }
}

pub spec fn is_in_reach(ball: Motion, runner: Runner) -> Bool {
  ball.height <= 1.8 and meters_apart(runner.at, ball.at) <= reach_of(runner)
}

spec fn reach_of(runner: Runner) -> F64 {
  if runner.build == :dog { 0.8 } else { 1.3 }
}

// No defender appears able to intercept the kick.
pub spec fn appears_open(kick: Kick, defenders: [Defender]) -> Bool {
  every defender in defenders { not appears_able(defender, kick) }
}

// They could meet the ball at some tick of its flight, from the first to the one when it arrives.
pub spec fn appears_able(defender: Defender, kick: Kick) -> Bool {
  any ticks in 1..=kick.ticks { could_meet(defender.runner, kick, ticks) }
}

// So many ticks after the kick, the ball is below head height, and they could be within reach of
// it.
pub spec fn could_meet(runner: Runner, kick: Kick, ticks: Int) -> Bool {
  ball = ball_after(kick.motion, ticks)
  ball.height <= 1.8 and meters_short(runner, ball.at, F64(ticks) / 20.0) <= 0.0
}

// Until they've reacted, a runner carries on, or pulls up anywhere along the way. Then they go at
// top speed, and stretch for the last of it.
pub spec fn meters_short(runner: Runner, spot: Point, seconds: F64) -> F64 {
  opaque

  (reaction, top_speed, reach) = abilities(runner)
  unaware = min(seconds, reaction)
  nearest = meters_from_stretch(spot, runner.at, runner.at + runner.velocity * unaware)
  nearest - reach - (seconds - unaware) * top_speed
}

// If a runner is still short of a spot once they've reacted, they run whatever is left. Otherwise
// they have it at the first millisecond when they aren't short of it.
pub spec fn milliseconds_away(runner: Runner, spot: Point) -> Int {
  opaque

  (reaction, top_speed, _) = abilities(runner)
  left = meters_short(runner, spot, reaction)
  if left > 0.0 {
    return ((reaction + left / top_speed) * 1000.0).round().to_int_clamped(0, 60_000)
  }

  first_in_reach(runner, spot, 0)
}

// The search starts at the millisecond `time`. Everyone has reacted within a second.
pub spec fn first_in_reach(runner: Runner, spot: Point, time: Size) -> Int {
  if time >= 1000 or meters_short(runner, spot, F64(time) / 1000.0) <= 0.0 { return time }
  first_in_reach(runner, spot, time + 1)
}

// A reaction time in seconds, a top speed in meters a second, and a reach in meters.
spec fn abilities(runner: Runner) -> (F64, F64, F64) {
  match runner.build {
    :teammate => (0.6, 6.5, 1.3)
    :defender => (0.6, 5.0, 1.3)
    :keeper => (0.35, 4.5, 1.3)
    :dog => (0.3, 9.0, 0.8)
  }
}

spec fn meters_from_stretch(spot: Point, start: Point, end: Point) -> F64 {
  way = end - start
  if way.length_squared() == 0.0 { return meters_apart(spot, start) }

  part = ((spot - start).dot(way) / way.length_squared()).clamp(0.0, 1.0)
  meters_apart(spot, start + way * part)
}

pub spec fn meters_apart(here: Point, there: Point) -> F64 { (there - here).length() }

// Where a kicked ball is after so many ticks, if nobody stops it.
pub spec fn ball_after(kicked: Motion, ticks: Int) -> Motion {
  if ticks <= 0 { kicked } else { a_tick_later(ball_after(kicked, ticks - 1)) }
}

// A tick is 0.05 s. In that time the grass takes 0.5 m/s off a rolling ball, and gravity takes
// 0.9 m/s off the climb of a lob, which stops dead where it lands.
pub spec fn a_tick_later(ball: Motion) -> Motion {
  opaque

  if ball.height > 0.0 or ball.climb > 0.0 {
    (at, climb) = (ball.at + ball.velocity * 0.05, ball.climb - 0.9)
    height = ball.height + (ball.climb + climb) / 2.0 * 0.05
    return if height < 0.001 { at_rest(at) } else { Motion { ..ball, at, height, climb } }
  }

  to_stop = still - ball.velocity
  velocity = ball.velocity
    + if to_stop.length() <= 0.5 { to_stop } else { to_stop.normalize_or_zero() * 0.5 }
  Motion { ..at_rest(ball.at + (ball.velocity + velocity) / 2.0 * 0.05), velocity }
}

const still: Point = Vec2 { x: 0.0, y: 0.0 }

pub spec fn at_rest(at: Point) -> Motion { Motion { at, velocity: still, height: 0.0, climb: 0.0 } }

// Where a figure starts, if they're playing.
pub spec fn start_of(figure: Figure, layout: Layout) -> Spot? {
  match figure {
    :mate(:ana) => layout.ana
    :mate(:ben) => layout.ben
    :mate(:cleo) => layout.cleo
    :mate(:dev) => layout.dev
    :rival(:gus) => layout.gus
    :rival(:hal) => layout.hal?.at
    :rival(:ivy) => layout.ivy?.at
    :rival(:jo) => layout.jo?.at
    :rival(:kit) => layout.kit?.at
    :rival(:lou) => layout.lou?.at
    :dog => layout.dog
  }
}

pub spec fn marked_by(rival: Rival, layout: Layout) -> Mate? {
  match rival {
    :gus => none
    :hal => layout.hal?.marks
    :ivy => layout.ivy?.marks
    :jo => layout.jo?.marks
    :kit => layout.kit?.marks
    :lou => layout.lou?.marks
  }
}

// Spots are in tenths of a meter, so this is in hundredths of a square meter.
spec fn gap_squared(a: Spot, b: Spot) -> Int {
  (a.x - b.x) * (a.x - b.x) + (a.y - b.y) * (a.y - b.y)
}

// Two figures are less than 2.0 m apart, or the first is Ana and the second is a defender or the
// dog who's less than 5.0 m from her.
pub spec fn is_too_close(one: Figure, other: Figure, layout: Layout) -> Bool {
  (some(a), some(b)) = (start_of(one, layout), start_of(other, layout)) else return false
  is_after_the_ball = one == :mate(:ana) and other is :rival(_) | :dog
  one != other and gap_squared(a, b) < if is_after_the_ball { 2500 } else { 400 }
}

pub spec fn is_fair(layout: Layout) -> Bool {
  every one: Figure {
    every other: Figure { not is_too_close(one, other, layout) }
  }
}

import random
import ./ball { Motion, Strike }
import ./pitch { point }

fn seeing(ball: Motion, ticks_since_kick: Int?) -> Sight {
  Sight {
    team: List.filled(4, Runner { build: :teammate, at: point(0.0, 0.0) }),
    ball,
    ticks_since_kick,
  }
}

fn held_at(at: Point) -> Sight { seeing(Motion { at }, none) }

fn Dog.after(self, ticks: Int, sight: Sight) -> Dog {
  var dog = self
  for _ in 0..ticks { dog = dog.advance(sight) }
  dog
}

const eager = Dog { ..Dog(point(30.0, 20.0), point(0.0, 0.0)), mood: :chasing }

// This pass would stop at about (4, 5), long before he could get to it.
const decoy = ball.aim(point(26.0, 5.0), :rolled, _ => point(10.0, 5.0)).motion

test "he sits for half a second, and then outruns a sprinter" {
  sight = held_at(point(40.0, 10.0))
  dog = Dog(point(2.0, 10.0), sight.ball.at)
  expect dog.after(10, sight).runner.at == point(2.0, 10.0)
  expect dog.after(30, sight).runner.velocity.x.is_near(9.0, 1e-9)
}

test "a ball that comes within 3 m gets him up in his first half second, held or kicked" {
  dog = Dog(point(2.0, 10.0), point(40.0, 10.0))
  since_kick = each(none, some(4))
  expect dog.advance(seeing(Motion { at: point(5.1, 10.0) }, since_kick)).mood is :sitting(_)
  expect dog.advance(seeing(Motion { at: point(5.0, 10.0) }, since_kick)).mood is not :sitting(_)
}

test "a decoy takes him to where it was going, though the ball has gone the other way" {
  lured = eager.advance(seeing(decoy, 0))
  elsewhere = held_at(point(40.0, 25.0))
  arrived = lured.after(75, elsewhere)
  expect arrived.mood is :sniffing(_) and distance(arrived.runner.at, point(4.0, 5.0)) < 1.5
  expect arrived.after(25, elsewhere).mood == :chasing
}

test "a ball under his nose ends a charge, unless it's flying past" {
  lured = eager.advance(seeing(decoy, 0))
  :charging(spot) = lured.mood else panic("he didn't bolt")
  expect lured.advance(held_at(point(32.5, 20.0))).mood == :chasing
  expect lured.advance(held_at(point(33.5, 20.0))).mood == :lured(spot)
  expect lured.advance(seeing(Motion { ..decoy, at: point(32.5, 20.0) }, 0)).mood == :lured(spot)
}

test "he heads off a pass that he can get to" {
  near = Dog { ..Dog(point(14.0, 8.0), decoy.at), mood: :chasing }
  expect near.advance(seeing(decoy, 0)).mood is :charging(spot) and 12.0 < spot.x < 18.0
}

const at_the_place = Dog { ..eager, mood: :charging(point(30.0, 21.0)) }

test "at the place, he's fooled once the kick has been taken, even if it's passed on first time" {
  expect at_the_place.advance(seeing(decoy, 7)).mood is :charging(_)
  expect at_the_place.advance(held_at(decoy.at)).mood == :sniffing(20)
  expect at_the_place.advance(seeing(decoy, 0)).mood == :sniffing(20)
}

test "he isn't fooled if the next kick brings the ball to the place" {
  dog = Dog { ..eager, mood: each(at_the_place.mood, :lured(point(30.0, 21.0))) }
  expect dog.advance(seeing(Motion { ..decoy, at: point(32.5, 20.0) }, 0)).mood is :charging(_)
  expect dog.advance(seeing(Motion { ..decoy, at: point(33.5, 20.0) }, 0)).mood is :sniffing(_)
}

test "he goes on after a kick that has got past the place" {
  gone_by = Motion { at: point(26.0, 21.0), velocity: point(-10.0, 0.0) }
  dog = at_the_place.advance(seeing(gone_by, 7))
  expect dog.mood is :charging(spot) and distance(spot, point(21.0, 21.0)) < 0.01
  expect dog.runner.velocity.x < 0.0
}

test "he gets any kick that he has time to spare for" (seed: u32, strike: Strike) {
  // The kick takes a second or more, and he starts within 3 m of where it's aimed.
  var rng = random.new(seed)
  target = point(30.0 + 10.0 * rng.float(), 3.0 + 24.0 * rng.float())
  kick = ball.aim(point(5.0 * rng.float(), 30.0 * rng.float()), strike, _ => target)
  start = target + point(4.0 * rng.float() - 2.0, 4.0 * rng.float() - 2.0)

  var dog = Dog { ..Dog(start, kick.motion.at), mood: :chasing }, motion = kick.motion
  for ticks in 0..kick.ticks {
    dog = dog.advance(seeing(motion, ticks))
    motion = motion.next()
    if dog.runner.can_touch(motion) { break }
  }

  expect dog.runner.can_touch(motion)
}

import random

const standing = Runner { build: :defender, at: point(10.0, 10.0) }

test "a standing defender has only their reach until they've reacted" {
  expect standing.shortfall(point(15.0, 10.0), 0.5).is_near(3.7, 1e-9)
  expect standing.shortfall(point(15.0, 10.0), 1.0).is_near(1.7, 1e-9)
}

test "a running defender has a head start one way, and still guards the spot that they're on" {
  running = Runner { ..standing, velocity: point(4.0, 0.0) }
  expect running.shortfall(point(20.0, 10.0), 1.0).is_near(4.3, 1e-9)
  expect running.shortfall(standing.at, 0.6) < 0.0
}

test "a ball overhead can't be touched" {
  expect standing.can_touch(Motion { at: point(11.2, 10.0) })
  expect not standing.can_touch(Motion { at: point(11.4, 10.0) })
  expect not standing.can_touch(Motion { at: point(10.0, 10.0), height: 2.0 })
}

test "a runner settles at a spot, and never passes their top speed" {
  var runner = standing
  for _ in 0..100 {
    runner.settle_at(point(20.0, 10.0))
    expect runner.velocity.length() < 5.0 + 1e-9
  }

  expect distance(runner.at, point(20.0, 10.0)) < 0.05
}

// The shading goes by the time, and passes by the shortfall, so the two have to agree.
test "a runner's time to a spot is when they stop being short of it" (seed: u32, build: Build) {
  var rng = random.new(seed)
  way = point(rng.float() - 0.5, rng.float() - 0.5).normalize_or_zero()
  runner = Runner { build, at: point(20.0, 15.0), velocity: way * (build.speed * rng.float()) }
  spread = if rng.below(2) == 0 { 8.0 } else { 80.0 }
  spot = runner.at + point(rng.float() - 0.5, rng.float() - 0.5) * spread

  time = runner.milliseconds_to(spot)
  expect runner.shortfall(spot, F64(time + 1) / 1000.0) <= 0.0
  expect time == 0 or runner.shortfall(spot, F64(time - 1) / 1000.0) > 0.0
}

import random
import ./ball { Motion }

// Ana has the ball at (22, 26), Ben is wherever the test says, and the others are far away.
fn sight_with_ben(at: Point) -> Sight {
  places = [point(22.0, 26.0), at, point(0.0, 30.0), point(44.0, 30.0)]
  Sight {
    team: places.map(place => Runner { build: :teammate, at: place }),
    ball: Motion { at: places[0] },
    ticks_since_kick: none,
  }
}

// Where Ivy ends up after five seconds of a job, while Hal is the one nearest the ball.
fn settles(job: Job, ben: Point) -> Point {
  var defenders: List<Defender> = [
    Defender(:hal, :mark(:ana), point(22.0, 24.0)),
    Defender(:ivy, job, point(20.0, 5.0)),
  ]
  for _ in 0..100 { defenders = advance(defenders, sight_with_ben(ben)) }
  defenders[1].runner.at.map(meters => meters.round_to(1))
}

test "a marker stands between their opponent and the goal" {
  expect settles(:mark(:ben), point(22.0, 12.0)) == point(22.0, 9.8)
}

test "a defender who minds a space leans toward the ball, until an opponent comes in" {
  expect settles(:mind_space(point(22.0, 10.0)), point(5.0, 20.0)) == point(22.0, 12.5)
  expect settles(:mind_space(point(22.0, 10.0)), point(22.0, 6.0)) == point(22.0, 3.8)
}

test "two defenders who pick up one opponent stand apart" {
  var defenders: List<Defender> = [
    Defender(:hal, :mark(:ana), point(22.0, 24.0)),
    Defender(:ivy, :mark(:ben), point(18.0, 9.0)),
    Defender(:jo, :mind_space(point(24.0, 10.0)), point(24.0, 10.0)),
  ]

  for _ in 0..100 {
    defenders = advance(defenders, sight_with_ben(point(22.0, 12.0)))
  }

  expect distance(defenders[1].runner.at, defenders[2].runner.at) > 2.0
}

test "the keeper stays by the goal" {
  expect settles(:keep_goal, point(22.0, 12.0)) == point(22.0, 1.5)
}

test "the keeper doesn't come out, even as the nearest to the ball" {
  sight = Sight {
    ..sight_with_ben(point(5.0, 5.0)),
    ball: Motion { at: point(each(14.0, 30.0), each(1.0, 6.0)) },
  }

  var defenders: List<Defender> = [Defender(:gus, :keep_goal, point(22.0, 1.5))]
  for _ in 0..100 { defenders = advance(defenders, sight) }
  expect distance(defenders[0].runner.at, goal).is_near(1.5, 0.01)
}

test "the nearest defender leaves their job to go for the ball" {
  sight = sight_with_ben(point(5.0, 5.0))
  var defenders: List<Defender> = [Defender(:hal, :mark(:ben), point(22.0, 20.0))]
  for _ in 0..27 { defenders = advance(defenders, sight) }
  expect defenders[0].runner.can_touch(sight.ball)
}

test "a defender takes a moment to notice a pass, and then steps toward its path" {
  kick = ball.aim(point(22.0, 26.0), :rolled, _ => point(22.0, 2.0))
  sight = Sight { ..sight_with_ben(point(40.0, 5.0)), ball: kick.motion }
  var defenders: List<Defender> = [Defender(:hal, :mark(:ben), point(24.0, 5.0))]
  for ticks in 0..=8 {
    defenders = advance(defenders, Sight { ..sight, ticks_since_kick: ticks })
  }

  expect defenders[0].runner.at.x == 24.0
  expect advance(defenders, Sight { ..sight, ticks_since_kick: 9 })[0].runner.at.x < 24.0
}

test "everyone does their job, whatever the rhythm of the passes" (seed: u32) {
  var rng = random.new(seed)
  (hold, flight) = (rng.below(8), 1 + rng.below(20))
  var defenders: List<Defender> = [
    Defender(:gus, :keep_goal, point(25.0, 3.0)),
    Defender(:hal, :mark(:ana), point(22.0, 17.0)),
    Defender(:ivy, :mark(:ben), point(14.0, 5.0)),
  ]

  // The passes are so short that the ball stays where it is.
  var sight = sight_with_ben(point(22.0, 12.0)), has_closed_down = false
  for tick in 0..160 {
    beat = tick % (flight + hold)
    sight.ticks_since_kick = if beat < flight { beat } else { none }
    defenders = advance(defenders, sight)
    if distance(defenders[1].runner.at, sight.ball.at) < 2.5 { has_closed_down = true }
  }

  expect has_closed_down
  expect distance(defenders[0].runner.at, point(22.0, 1.5)) < 1.0
  expect distance(defenders[2].runner.at, point(22.0, 9.8)) < 1.0
}

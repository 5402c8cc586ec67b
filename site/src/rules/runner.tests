const standing = Runner { build: :defender, at: point(10.0, 10.0) }

test "a standing defender has only their reach until they've reacted" {
  expect standing.shortfall(point(15.0, 10.0), 0.5).is_near(3.7, 1e-9)
  expect standing.shortfall(point(15.0, 10.0), 1.0).is_near(1.7, 1e-9)
}

test "a defender who's going the wrong way has farther to come back" {
  leaving = Runner { ..standing, velocity: point(-4.0, 0.0) }
  expect leaving.shortfall(point(15.0, 10.0), 1.0).is_near(4.1, 1e-9)
}

test "a ball overhead can't be touched" {
  expect standing.can_touch(Motion { at: point(11.2, 10.0) })
  expect not standing.can_touch(Motion { at: point(11.4, 10.0) })
  expect not standing.can_touch(Motion { at: point(10.0, 10.0), height: 2.0 })
}

test "a runner settles at a spot, and never passes their top speed" {
  var runner = standing
  for _ in 0..100 {
    runner.settle_at(point(20.0, 10.0))
    expect runner.velocity.length() < 5.0 + 1e-9
  }

  expect distance(runner.at, point(20.0, 10.0)) < 0.05
}

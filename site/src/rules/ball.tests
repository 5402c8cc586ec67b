import ./plan { Spot }

test "a kick ends at its target, low enough to play" (from: Spot, to: Spot, strike: Strike) {
  kick = aim(from.point(), strike, _ => to.point())
  end = kick.path()[kick.ticks - 1]
  expect distance(end.at, to.point()) < 0.02 and end.is_playable()
}

test "a pass leads a runner" {
  // After a second, the runner is 16 m away, which is just as far as a pass can go in that time.
  kick = aim(point(0.0, 0.0), :rolled, ticks => point(10.0 + 6.0 * seconds_at(ticks), 0.0))
  expect kick.ticks == 20 and kick.target == point(16.0, 0.0)
}

test "a lob is over everyone's head halfway" {
  kick = aim(point(0.0, 0.0), :lofted, _ => point(15.0, 0.0))
  expect not kick.path()[kick.ticks / 2].is_playable()
}

test "a pass that nobody stops would roll 6 m past its target" {
  path = aim(point(0.0, 5.0), :rolled, _ => point(16.0, 5.0)).motion.forecast()
  expect path[path.size - 1].at.x.is_near(22.05, 0.01)
}

test "a forecast stays on the pitch" (from: Spot, to: Spot, strike: Strike) {
  expect aim(from.point(), strike, _ => to.point()).motion
    .forecast()
    .all(it => pitch.is_inside(it.at))
}

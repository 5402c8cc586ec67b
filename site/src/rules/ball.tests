import ./plan { Spot }

test "a kick ends at its target, low enough to play" (from: Spot, to: Spot, strike: Strike) {
  kick = aim(from.point(), strike, _ => to.point())
  end = kick.path()[kick.ticks - 1]
  expect distance(end.at, to.point()) < 0.02 and end.is_playable()
}

// The claims work the flight out a tick at a time, as the code does. These are the schoolbook's
// formulas.
test "a kick slows evenly on the grass, or follows a parabola" (
  from: Spot,
  to: Spot,
  strike: Strike,
) {
  kick = aim(from.point(), strike, _ => to.point())
  (meters, flight) = (distance(from.point(), to.point()), F64(kick.ticks) / 20.0)
  for i, motion in kick.path() {
    seconds = F64(i + 1) / 20.0
    (steady, bulge) = (meters * seconds / flight, seconds * (flight - seconds) / 2.0)
    (gone, height) = if strike == :lofted {
      (steady, 18.0 * bulge)
    } else {
      (steady + 10.0 * bulge, 0.0)
    }

    expect distance(motion.at, toward(from.point(), to.point(), gone)) < 1e-6
    expect (motion.height - height).abs() < 1e-6
  }
}

test "over 15.9 m, a shot takes 0.75 s, a pass 1 s and a lob 1.4 s" {
  strikes = [Strike.driven, :rolled, :lofted]
  expect strikes.map(it => aim(point(0.0, 0.0), it, _ => point(15.9, 0.0)).ticks) == [15, 20, 28]
}

test "a pass leads a runner" {
  // After a second, the runner is 16 m away, which is just as far as a pass can go in that time.
  kick = aim(point(0.0, 0.0), :rolled, ticks => point(10.0 + 6.0 * seconds_at(ticks), 0.0))
  expect kick.ticks == 20 and kick.target == point(16.0, 0.0)
}

test "a lob is over everyone's head halfway" {
  kick = aim(point(0.0, 0.0), :lofted, _ => point(15.0, 0.0))
  expect not kick.path()[kick.ticks / 2].is_playable()
}

test "a pass that nobody stops would roll 6 m past its target" {
  path = aim(point(0.0, 5.0), :rolled, _ => point(16.0, 5.0)).motion.forecast()
  expect path[path.size - 1].at.x.is_near(22.05, 0.01)
}

test "a forecast stays on the pitch" (from: Spot, to: Spot, strike: Strike) {
  expect aim(from.point(), strike, _ => to.point()).motion
    .forecast()
    .all(it => pitch.is_inside(it.at))
}

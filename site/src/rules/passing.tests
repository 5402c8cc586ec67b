import ./ball { Strike }
import ./pitch { point }

// From (20, 20), a pass of 16 m takes one second. By then a defender covers 2 m, and reaches 1.3.
fn option(pass: Pass, strike: Strike, x: F64, y: F64) -> Option {
  Option { pass, kick: ball.aim(point(20.0, 20.0), strike, _ => point(x, y)) }
}

const to_ben = option(:ground(:ben), :rolled, 4.0, 20.0)
const over_to_ben = option(:lob(:ben), :lofted, 4.0, 20.0)
const to_cleo = option(:ground(:cleo), :rolled, 36.0, 20.0)

fn standing(name: Rival, x: F64, y: F64) -> Defender { Defender(name, :mark(:ben), point(x, y)) }

test "the first open pass is taken, though a later one is safer" {
  expect decide([to_ben, to_cleo], [standing(:hal, 4.0, 16.6)]).chosen() == to_ben
}

test "the backup is taken when a defender can just get to the first choice" {
  decision = decide([to_ben, to_cleo], [standing(:hal, 4.0, 16.8)])
  expect decision.chosen() == to_cleo
  expect decision.refusals.map(it => (it.rival, it.seconds)) == [(:hal, 1.0)]
}

test "a lob clears a defender in the lane, but not one at the landing spot" {
  expect decide([to_ben, over_to_ben], [standing(:hal, 14.0, 20.0)]).chosen() == over_to_ben
  expect decide([over_to_ben], [standing(:hal, 4.0, 16.0)]).chosen() is none
}

test "a refusal names the defender who'd get there first" {
  decision = decide([to_ben], [standing(:hal, 6.0, 20.0), standing(:ivy, 14.0, 20.0)])
  expect decision.refusals.map(it => it.rival) == [:ivy]
}

test "an empty list gives no pass, and an empty defense stops none" {
  expect decide([], [standing(:hal, 6.0, 20.0)]).chosen() is none
  expect decide([to_ben, to_cleo], []).chosen() == to_ben
}

test "the closest race is the one that's lost by least" {
  race = closest_race(to_ben.kick, [standing(:hal, 4.0, 10.0), standing(:ivy, 4.0, 15.0)])
  expect race is some(it) and it.rival == :ivy and it.shortfall.is_near(1.7, 1e-6)
}

test "a defender whom a lob clears isn't the one who comes closest to it" {
  race = closest_race(over_to_ben.kick, [standing(:hal, 12.0, 20.0), standing(:ivy, 4.0, 14.0)])
  expect race is some(it) and it.rival == :ivy and it.shortfall > 0.0
}

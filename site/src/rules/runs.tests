import ./pitch { point }
import ./plan { Legs, Spot }

const start = point(10.0, 20.0)

// Waits 1 s, sprints 13 m up the pitch, waits half a second, and jogs 7 m to the right.
const up_and_across: List<Leg> = [
  Leg { route: [Spot { x: 100, y: 70 }], wait: 10 },
  Leg { route: [Spot { x: 170, y: 70 }], wait: 5, pace: :jog },
]

fn is_at(seconds: F64, x: F64, y: F64) -> Bool {
  distance(position_at(start, up_and_across, seconds), point(x, y)) < 1e-9
}

test "a player waits, runs each leg at its pace, and stays at the end" {
  expect is_at(0.9, 10.0, 20.0)
  expect is_at(2.0, 10.0, 13.5)
  expect is_at(3.4, 10.0, 7.0)
  expect is_at(4.5, 13.5, 7.0)
  expect is_at(9.0, 17.0, 7.0)
}

test "the timetable has each leg's length and times" {
  times = timetable(start, up_and_across).map(it => (it.meters, it.leaves, it.arrives))
  expect times == [(13.0, 1.0, 3.0), (7.0, 3.5, 5.5)]
}

test "a player is where the timetable says" (from: Spot, legs: Legs) {
  for stretch in timetable(from.point(), legs) {
    end = stretch.points[stretch.points.size - 1]
    expect distance(position_at(from.point(), legs, stretch.leaves), stretch.points[0]) < 1e-6
    expect distance(position_at(from.point(), legs, stretch.arrives), end) < 1e-6
  }
}

test "nobody goes faster than a sprint" (from: Spot, legs: Legs, tenths: u8) {
  before = position_at(from.point(), legs, F64(tenths) / 10.0)
  after = position_at(from.point(), legs, F64(tenths) / 10.0 + 0.1)
  expect distance(before, after) < 0.65 + 1e-9
}

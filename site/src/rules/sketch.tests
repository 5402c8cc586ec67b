import random
import ./pitch { point }

const start = point(10.0, 20.0)

fn routes(orders: Orders) -> List<List<(Int, Int)>> {
  orders.legs.map(leg => leg.route.map(spot => (spot.x, spot.y)))
}

test "a wobble is smoothed away, and a corner is kept" {
  stroke = [point(10.1, 15.0), point(10.0, 10.0), point(15.0, 9.9), point(20.0, 10.0)]
  expect routes(redrawn(Orders {}, start, stroke)) == [[(100, 100), (200, 100)]]
}

test "a run that doubles back keeps its turn, and stays on the pitch" {
  expect routes(redrawn(Orders {}, start, [point(-9.0, 20.0), start])) == [[(0, 200), (100, 200)]]
}

test "redrawing keeps the timing, and a stroke that goes nowhere changes nothing" {
  before = Orders { legs: [Leg { route: [Spot { x: 0, y: 0 }], wait: 7, pace: :jog }] }
  after = redrawn(before, start, [point(5.0, 5.0)])
  expect after.legs == [Leg { route: [Spot { x: 50, y: 50 }], wait: 7, pace: :jog }]
  expect redrawn(before, start, []) == before
    and extended(before, start, [point(-1.0, -1.0)]) == before
}

test "a run takes three legs and no more" {
  var orders = Orders {}
  for x in 1..=4 { orders = extended(orders, start, [point(F64(x), 5.0)]) }
  expect routes(orders) == [[(10, 50)], [(20, 50)], [(30, 50)]]
}

test "a long scribble still makes a run, which ends where it does" {
  scribble = List.filled_by(500, i => point(F64(i % 2) * 40.0, F64(i) / 20.0))
  expect end_of(redrawn(Orders {}, start, scribble), start) == point(40.0, 25.0)
}

test "corners are left until the route is full, and then its end moves" {
  var orders = Orders {}
  for _ in 0..45 { orders = turned(orders, start, point(0.5, 0.0)) }
  expect orders.legs.map(it => it.route.size) == [40] and end_of(orders, start) == point(32.5, 20.0)
}

test "a run that checks back along its own line, and goes again, keeps both turns" {
  stroke = [point(10.0, 12.0), point(10.0, 18.0), point(10.0, 6.0)]
  expect routes(redrawn(Orders {}, start, stroke)) == [[(100, 120), (100, 180), (100, 60)]]
}

fn meters_along(points: [Point]) -> F64 {
  List.filled_by(points.size - 1, i => distance(points[i], points[i + 1])).sum()
}

// A run is timed by its length, so smoothing mustn't cut any of it out.
test "a run is as long as the stroke that drew it" (seed: u32, is_on_one_line: Bool) {
  var rng = random.new(seed)
  way = point(F64(rng.below(3)), F64(rng.below(3) - 1))
  stroke = List.filled_by(1 + rng.below(8), _ => if is_on_one_line {
    start + way * F64(rng.below(15) - 5)
  } else {
    point(F64(rng.below(45)), F64(rng.below(31)))
  })

  spots = redrawn(Orders {}, start, stroke).legs.flat_map(leg => leg.route.map(it => it.point()))
  expect meters_along([start] + spots).is_near(meters_along([start] + stroke), 0.25)
}

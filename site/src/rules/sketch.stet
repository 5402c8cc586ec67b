// Turns what's drawn on the field into a player's run.
import ./pitch { Point, distance, distance_to_line }
import ./plan { Leg, Orders, Route, Spot }

// Where a player's run leaves them.
pub fn end_of(orders: Orders, start: Point) -> Point {
  leg = orders.legs.last() else return start
  leg.route[leg.route.size - 1].point()
}

// Replaces the whole run, and keeps the wait and the pace that it began with.
pub fn redrawn(orders: Orders, start: Point, stroke: [Point]) -> Orders {
  route = route_along(start, stroke) else return orders
  Orders { ..orders, legs: [Leg { ..(orders.legs.first() else Leg { route }), route }] }
}

pub fn extended(orders: Orders, start: Point, stroke: [Point]) -> Orders {
  if orders.legs.size == plan.max_legs { return orders }

  route = route_along(end_of(orders, start), stroke) else return orders
  Orders { ..orders, legs: orders.legs + [Leg { route }] }
}

// Moves the end of the run, or begins a run. This is how the keyboard draws.
pub fn nudged(orders: Orders, start: Point, step: Point) -> Orders {
  end = Spot.nearest(end_of(orders, start) + step)
  if orders.legs.is_empty() { return Orders { ..orders, legs: [Leg { route: [end] }] } }

  var moved = orders
  edit leg = moved.legs[orders.legs.size - 1]
  leg.route[leg.route.size - 1] = end
  moved
}

// Leaves a corner where the run ends, and goes on from it. A full route has its end moved instead.
pub fn turned(orders: Orders, start: Point, step: Point) -> Orders {
  var longer = orders
  if edit longer.legs.last() is some(leg) and leg.route.size < plan.max_bends {
    leg.route.push(Spot.nearest(end_of(orders, start)))
  }

  nudged(longer, start, step)
}

// Adds a leg that goes nowhere until it's nudged.
pub fn with_new_leg(orders: Orders, start: Point) -> Orders {
  require orders.legs.size < plan.max_legs

  Orders { ..orders, legs: orders.legs + [Leg { route: [Spot.nearest(end_of(orders, start))] }] }
}

// Smooths away the hand's wobbles, and as much more as it takes to fit a route. Returns none for a
// stroke that goes nowhere.
fn route_along(start: Point, stroke: [Point]) -> Route? {
  var points: List<Point> = [start]
  points += stroke.map(pitch.nearest_inside)
  if points.all(it => distance(it, start) < 0.5) { return none }

  var tolerance = 0.12
  loop {
    if Route.of(bends(points, tolerance).map(Spot.nearest)) is some(route) { return route }
    tolerance *= 2.0
  }
}

// The points after the first that a line can't do without, by Douglas and Peucker's method.
fn bends(points: [Point], tolerance: F64) -> List<Point> {
  [first, .., last] = points else return []
  (way, length) = ((last - first).normalize_or_zero(), distance(first, last))

  // A point strays by leaving the line, or by falling back along it.
  var strays = List<F64>(), farthest = 0.0
  for at in points {
    along = (at - first).dot(way).clamp(0.0, length)
    farthest = max(farthest, along)
    strays.push(max(distance_to_line(at, first, last), farthest - along))
  }

  worst = strays.max() else 0.0
  if worst <= tolerance { return [last] }

  split = strays.find(worst) else panic("the largest isn't in the list")
  bends(points[..split + 1], tolerance) + bends(points[split..], tolerance)
}

// Where a run puts a player at each moment. Teammates keep to their runs, with or without the ball.
import ./pitch { Point, distance, toward }
import ./plan { Leg }

pub fn position_at(start: Point, legs: [Leg], seconds: F64) -> Point {
  claim if seconds <= 0.0 { identical(result, start) }

  var at = start, seconds_left = seconds
  for leg in legs {
    seconds_left -= F64(leg.wait) / 10.0
    if seconds_left <= 0.0 { return at }

    for spot in leg.route {
      needed = distance(at, spot.point()) / leg.pace.speed
      if seconds_left < needed {
        return toward(at, spot.point(), seconds_left * leg.pace.speed)
      }

      seconds_left -= needed
      at = spot.point()
    }
  }

  at
}

// A leg with its place in the whole run. Its points begin where the leg before it ended.
pub data Stretch { points: List<Point>, meters: F64, leaves: F64, arrives: F64 }

pub fn timetable(start: Point, legs: [Leg]) -> List<Stretch> {
  var stretches = List<Stretch>(), at = start, clock = 0.0
  for leg in legs {
    var points: List<Point> = [at], meters = 0.0
    for spot in leg.route {
      meters += distance(at, spot.point())
      at = spot.point()
      points.push(at)
    }

    leaves = clock + F64(leg.wait) / 10.0
    clock = leaves + meters / leg.pace.speed
    stretches.push(Stretch { points, meters, leaves, arrives: clock })
  }

  stretches
}

// The whole seconds, up to the whistle, at which the player is running this stretch.
pub fn Stretch.whole_seconds(self) -> List<Int> {
  List.filled_by(pitch.time_limit, i => i + 1).filter(second => @leaves < F64(second) <= @arrives)
}

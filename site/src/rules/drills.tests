// A plain lineup, for tests whose answers are worked out by hand.
import ./defense { Defender }
import ./game { Game }
import ./pitch { Point, point }
import ./plan { Plan }
import ./play { Lineup, Play }

// Two corners of the pitch, where the dog is out of the way. The goal is at the top.
pub const top_right = point(44.0, 0.0)
pub const bottom_right = point(44.0, 30.0)

// Ana is at (22, 24). Ben is 16 m ahead of her, in front of the goal, and Cleo is 16 m to her left.
pub fn drill(plan: Plan, defenders: List<Defender>, dog: Point) -> List<Game> {
  starts = [point(22.0, 24.0), point(22.0, 8.0), point(6.0, 24.0), point(0.0, 0.0)]
  game.play_out(Play { lineup: Lineup { starts, defenders, dog }, plan })
}

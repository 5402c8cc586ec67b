// Random plays for tests. Generated plans are mostly empty, and these have runs and passes.
import random
import ./cast { Mate }
import ./defense { Defender }
import ./pitch { Point, point }
import ./plan { Leg, Orders, Pace, Plan, Spot }
import ./play { Lineup, Play }

fn any_spot(edit rng: random.Rng) -> Spot { Spot { x: rng.below(441), y: rng.below(301) } }

fn any_point(edit rng: random.Rng) -> Point { any_spot(edit rng).point() }

fn any_orders(edit rng: random.Rng, mate: Mate) -> Orders {
  var passes = plan.passes_for(mate)
  rng.shuffle(edit passes)
  passes.truncate(1 + rng.below(4))
  legs = List.filled_by(rng.below(3), _ => Leg {
    route: [any_spot(edit rng)],
    wait: rng.below(15),
    pace: Pace.all[rng.below(2)],
  })

  Orders { legs, passes, hold: rng.below(6) }
}

pub fn any_play(seed: u32) -> Play {
  var rng = random.new(seed), drawn = Plan {}
  for mate in Mate.all { drawn = drawn.with_orders(mate, any_orders(edit rng, mate)) }

  lineup = Lineup {
    starts: [any_point(edit rng), any_point(edit rng), any_point(edit rng), any_point(edit rng)],
    defenders: [
      Defender(:gus, :keep_goal, point(22.0, 1.5)),
      Defender(:hal, :mark(:ben), any_point(edit rng)),
      Defender(:ivy, :mind_space(any_point(edit rng)), any_point(edit rng)),
    ],
    dog: any_point(edit rng),
  }

  Play { lineup, plan: drawn }
}

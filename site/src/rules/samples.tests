// Random plays for tests. Generated plans are mostly empty, and these have runs and passes.
import random
import ./cast { Mate, Rival }
import ./coach
import ./defense { Defender, Job }
import ./game
import ./pitch { Point, point }
import ./plan { Leg, Orders, Pace, Plan, Spot }
import ./play { Lineup, Play }
import ./scenarios { Scenario }
import ./setup { Setup }
import ./stars { Star }
import ./story

// The most that a player's orders have of each thing, and the fewest passes.
data Style { legs: Int, spots: Int, wait: Int, hold: Int, fewest_passes: Int }

// Brisk orders keep the ball moving. Sprawling ones go to every limit that the page allows.
const brisk = Style { legs: 2, spots: 1, wait: 14, hold: 5, fewest_passes: 1 }

const sprawling = Style {
  legs: plan.max_legs,
  spots: plan.max_bends,
  wait: plan.max_tenths,
  hold: plan.max_tenths,
  fewest_passes: 0,
}

// The two ends come up more often than their share.
fn between(edit rng: random.Rng, least: Int, most: Int) -> Int {
  match rng.below(8) {
    0 => least
    1 => most
    else => least + rng.below(most - least + 1)
  }
}

fn any_spot(edit rng: random.Rng) -> Spot {
  Spot { x: between(edit rng, 0, 440), y: between(edit rng, 0, 300) }
}

fn any_point(edit rng: random.Rng) -> Point { any_spot(edit rng).point() }

fn any_mate(edit rng: random.Rng) -> Mate { Mate.all[rng.below(Mate.all.size)] }

fn any_orders(edit rng: random.Rng, mate: Mate, style: Style) -> Orders {
  var passes = plan.passes_for(mate)
  rng.shuffle(edit passes)
  passes.truncate(between(edit rng, style.fewest_passes, plan.max_passes))
  legs = List.filled_by(between(edit rng, 0, style.legs), _ => Leg {
    route: List.filled_by(between(edit rng, 1, style.spots), _ => any_spot(edit rng)),
    wait: between(edit rng, 0, style.wait),
    pace: Pace.all[rng.below(2)],
  })

  Orders { legs, passes, hold: between(edit rng, 0, style.hold) }
}

// A long hold usually ends the move, so half of the plans are brisk all through.
fn any_plan(edit rng: random.Rng) -> Plan {
  is_brisk = rng.below(2) == 0
  var drawn = Plan {}
  for mate in Mate.all {
    style = if is_brisk or rng.below(3) == 0 { brisk } else { sprawling }
    drawn = drawn.with_orders(mate, any_orders(edit rng, mate, style))
  }

  drawn
}

fn any_defender(edit rng: random.Rng, name: Rival) -> Defender {
  if name == :gus { return Defender(name, :keep_goal, point(22.0, 1.5)) }

  job: Job = if rng.below(2) == 0 {
    :mark(any_mate(edit rng))
  } else {
    :mind_space(any_point(edit rng))
  }

  Defender(name, job, any_point(edit rng))
}

fn any_lineup(edit rng: random.Rng) -> Lineup {
  Lineup {
    starts: [any_point(edit rng), any_point(edit rng), any_point(edit rng), any_point(edit rng)],
    defenders: List.filled_by(
      between(edit rng, 0, Rival.all.size),
      i => any_defender(edit rng, Rival.all[i]),
    ),
    dog: any_point(edit rng),
  }
}

// A random plan seldom beats a real lineup, but one that's close to the coach's often does.
fn near_the_answer(edit rng: random.Rng, scenario: Scenario) -> Plan {
  (answer, mate) = (coach.answer(scenario), any_mate(edit rng))
  answer.with_orders(mate, Orders { ..answer.orders(mate), hold: between(edit rng, 0, 10) })
}

pub fn any_play(seed: u32) -> Play {
  var rng = random.new(seed)
  scenario = Scenario.all[rng.below(Scenario.all.size)]
  play = match rng.below(6) {
    0 => Play { lineup: scenario.lineup(), plan: near_the_answer(edit rng, scenario) }
    1 | 2 => Play { lineup: scenario.lineup(), plan: any_plan(edit rng) }
    else => Play { lineup: any_lineup(edit rng), plan: any_plan(edit rng) }
  }

  with_ticked(play, Mate.all.filter(_ => rng.below(2) == 0))
}

// The play with "Sooner if closed down" ticked for just these players.
pub fn with_ticked(play: Play, ticked: [Mate]) -> Play {
  var plan = copy play.plan
  for mate in Mate.all {
    orders = Orders { ..plan.orders(mate), sooner_if_closed_down: ticked.has(mate) }
    plan = plan.with_orders(mate, orders)
  }

  Play { ..play, plan }
}

// One of the six, after a few dozen changes of every kind.
pub fn any_setup(seed: u32) -> Setup {
  var rng = random.new(seed)
  var made = Scenario.all[rng.below(Scenario.all.size)].setup()
  for _ in 0..rng.below(60) {
    rival = Rival.all[rng.below(Rival.all.size)]
    figure = cast.figures[rng.below(cast.figures.size)]
    made = match rng.below(8) {
      0 => setup.without(made, rival)
      1 => setup.with_added(made, rival)
      2 => setup.with_job(made, rival, Mate.all.get(rng.below(5)))
      else => Setup.of(made.with_place(figure, any_spot(edit rng))) else continue
    }
  }

  made
}

fn first_plays() -> List<Play> { List.filled_by(300, seed => any_play(u32(seed))) }

test "the random plays reach every limit of a plan, every size of defense and every real lineup" {
  plays = first_plays()
  orders = plays.flat_map(play => Mate.all.map(mate => copy play.plan.orders(mate)))
  legs = orders.flat_map(it => it.legs)
  for size in 0..=3 { expect orders.any(it => it.legs.size == size) }
  for size in 0..=4 { expect orders.any(it => it.passes.size == size) }
  for size in [1, 2, 40] { expect legs.any(it => it.route.size == size) }
  for tenths in [0, 25, 50] {
    expect orders.any(it => it.hold == tenths) and legs.any(it => it.wait == tenths)
  }

  for size in 0..=6 { expect plays.any(it => it.lineup.defenders.size == size) }
  for scenario in Scenario.all { expect plays.any(it => it.lineup == scenario.lineup()) }
}

// A pass is cut out in about one play of 1,000, so game.tests has that ending by hand.
test "the random plays have each common ending, win every star, and kick after long holds" {
  moves = first_plays().map(game.play_out)
  for headline in ["Goal!", "Biscuit has it!", "Tackled", "Full time"] {
    expect moves.any(frames => story.ending(frames).headline == headline)
  }

  for star in Star.all {
    expect moves.any(frames => stars.earned_by(frames).has(star))
  }

  expect moves.any(
    frames => frames.first_where(it => it.is_kick()) is some(kick) and kick.tick >= 60
  )
}

test "the random plays have holds that end early, with a kick and without one" {
  closings = first_plays().flat_map(game.play_out).filter(it => it.closed_down?.tick == it.tick)
  expect closings.count(it => it.is_kick()) >= 10 and closings.count(it => not it.is_kick()) >= 10
}

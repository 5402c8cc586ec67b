import random
import ./drills { bottom_right, drill, top_right }
import ./pitch { Point, point }
import ./plan { Leg, Orders, Pass, Plan, Spot, Tenths }
import ./play { Lineup }
import ./samples { any_play }
import ./scenarios { Scenario }

fn holders(frames: [Game]) -> List<(Int, Figure)> {
  frames.filter_map(it => if it.possession is :held(holder) and it.since == it.tick {
    (it.tick, holder)
  } else {
    none
  })
}

const through_ben = Plan {
  ana: Orders { passes: [:ground(:ben), :ground(:cleo)], hold: 1 },
  ben: Orders { passes: [:shot(:left)], hold: 5 },
}

test "each player keeps the ball for their time, and an open shot scores" {
  frames = drill(through_ben, [], top_right)
  expect holders(frames) == [(0, :mate(:ana)), (22, :mate(:ben))]
  expect frames.filter(it => it.look is not none).map(it => it.tick) == [2, 32]
  expect frames.last()?.possession == :in_net
}

test "every hold that the slider offers is kept to the tick, by each player" {
  (holder, hold) = (each(Mate.all), each(0..=50))
  orders = Orders { passes: [:shot(:left)], hold }
  play = Play { ..any_play(0), plan: Plan {}.with_orders(holder, orders) }
  got_it = Game { ..Game(play), defenders: [], possession: :held(:mate(holder)), since: 7 }
  for tick in 7..120 {
    expect Game { ..got_it, tick }.after_look(play).is_kick() == ((tick - 7) * 50 >= hold * 100)
  }
}

test "a defender in the lane sends the ball to the backup" {
  frames = drill(through_ben, [Defender(:hal, :mark(:ben), point(22.0, 12.0))], top_right)
  expect holders(frames)[1] == (22, :mate(:cleo))
}

test "a dog in the lane doesn't, and he gets the ball" {
  frames = drill(through_ben, [], point(22.0, 12.0))
  expect frames[2].possession is :in_flight(option) and option.pass == :ground(:ben)
  expect holders(frames).map(((_, holder)) => holder) == [:mate(:ana), :dog]
}

test "a pass that appeared open can still be cut out" {
  first_time = Plan { ana: Orders { passes: [:ground(:ben)], hold: 0 } }
  frames = drill(first_time, [Defender(:hal, :mark(:cleo), point(25.0, 9.0))], top_right)

  // Hal starts too near Ben, and Ana waits until he has come out toward her.
  expect frames[frames.size - 2].possession is :in_flight(_)
  expect holders(frames).map(((_, holder)) => holder) == [:mate(:ana), :rival(:hal)]
}

test "the wall comes out to two teammates who tap the ball back and forth" {
  plan = Plan {
    ana: Orders {
      legs: [Leg { route: [Spot { x: 180, y: 260 }] }],
      passes: [:ground(:dev)],
      hold: 0,
    },
    dev: Orders { passes: [:ground(:ana)], hold: 0 },
  }

  // The nearest starts 10 m away, and can run 5 m in a second. This is after three seconds.
  game = play_out(Play { lineup: Scenario.the_wall.lineup(), plan })[60]
  expect game.defenders.any(it => distance(it.runner.at, game.ball.at) < 5.0)
}

test "when a defender and the dog get there together, just the nearer has the ball" {
  hal = Defender(:hal, :mark(:ana), point(22.5, 24.0))
  for (dog_x, winner) in [(21.75, Figure.dog), (21.5, Figure.dog), (21.25, Figure.rival(:hal))] {
    game = drill(Plan {}, [hal], point(dog_x, 24.0))[0]
    expect game.challenger(game) == winner
  }
}

// Ana has just shot, and the ball is at the origin, 1 m short of where it will be at the next tick.
// The dog sits half a meter to the side of its path, and is 0.71 m from both ends.
fn passing_the_dog() -> (Game, Game) {
  kicked = drill(Plan { ana: Orders { passes: [:shot(:left)], hold: 0 } }, [], point(0.5, 0.5))[0]
  before = Game { ..kicked, ball: Motion { at: point(0.0, 0.0) } }
  (before, Game { ..before, tick: 1, ball: Motion { at: point(1.0, 0.0) } })
}

test "against a defender, the dog goes by his least distance, and wins a tie" {
  (before, after) = passing_the_dog()
  for (hals_gap, winner) in [(0.625, Figure.dog), (0.5, Figure.dog), (0.375, Figure.rival(:hal))] {
    hal = Defender(:hal, :mark(:ana), point(1.0, hals_gap))
    expect Game { ..after, defenders: [hal] }.challenger(before) == winner
  }
}

test "the way between two ticks counts only for a kicked ball that's low at both" {
  (first_height, last_height, is_kicked) = (each(1.8, 1.81), each(1.8, 1.81), each(true, false))
  var (before, after) = passing_the_dog()
  before.ball = Motion { at: point(-1.0, 0.0), height: first_height }
  after.ball = Motion { at: point(2.0, 0.0), height: last_height }
  if not is_kicked { before.possession = :held(:mate(:ana)) }

  is_his = is_kicked and first_height == 1.8 and last_height == 1.8
  expect after.challenger(before) == if is_his { some(Figure.dog) } else { none }
}

test "a kick that passes the dog is his, even as it reaches a teammate or the goal" {
  plan = Plan { ana: Orders { passes: [each(Pass.ground(:ben), Pass.shot(:left))], hold: 0 } }
  frames = drill(plan, [], bottom_right)
  arrival = frames.find_where(it => it.possession is not :in_flight(_)) else panic("it never came")
  var before = copy frames[arrival - 1]

  // He sits 0.79 m to the side of the middle of its last stretch.
  way = frames[arrival].ball.at - before.ball.at
  aside = before.ball.at + way / 2.0 + point(-way.y, way.x).normalize_or_zero() * 0.79
  before.dog = Dog(aside, aside)
  after = before.next(Play { ..any_play(0), plan })
  expect after.possession == :held(:dog) and not after.dog.runner.can_touch(after.ball)
}

// The least distance between the dog and the ball from one frame to the next, found by looking at
// them a thousand times on the way. It's none if the ball is never his to play.
fn dogs_gap(before: Game, after: Game) -> F64? {
  // A teammate may have kicked the ball again, so `after` doesn't say where it had got to.
  ball = match before.possession {
    :held(:mate(mate)) => Motion { at: after.team[Int(mate)].at }
    else => before.ball.next()
  }

  if ball.height > 1.8 { return none }
  if before.possession is :held(_) or before.ball.height > 1.8 {
    return distance(after.dog.runner.at, ball.at)
  }

  List
    .filled_by(1001, step => {
      part = F64(step) / 1000.0
      distance(
        before.dog.runner.at.mix(after.dog.runner.at, part),
        before.ball.at.mix(ball.at, part),
      )
    })
    .min()
}

fn near(edit rng: random.Rng, at: Point, most: F64) -> Point {
  at + point(rng.float() - 0.5, rng.float() - 0.5) * (2.0 * most)
}

test "no low kick gets through the dog's reach, and he gets no ball that stays out of it" (
  seed: u32,
) {
  var rng = random.new(seed)
  play = any_play(seed)
  for frame in play_out(play).filter(it => not it.is_over()) {
    // He and one defender are put down beside the ball, wherever the move has taken it.
    var before = copy frame
    before.dog.runner.at = near(edit rng, frame.ball.at, 1.5)
    before.dog.runner.velocity = near(edit rng, point(0.0, 0.0), 6.0)
    before.defenders = [Defender(:hal, :mark(:ana), near(edit rng, frame.ball.at, 2.5))]

    after = before.next(play)
    gap = dogs_gap(before, after) else 99.0
    hals_gap = distance(after.defenders[0].runner.at, after.ball.at)

    // The looks are under 3 mm apart, so the true gap may be up to 2 mm less.
    match after.possession {
      :held(:dog) => expect gap - 0.002 <= min(0.8, hals_gap)
      :held(:rival(_)) => expect hals_gap <= 1.3 and gap > min(0.8, hals_gap)
      else => expect gap > 0.8
    }
  }
}

test "the whistle goes after ten seconds" {
  game = drill(Plan {}, [], top_right)[0]
  expect not Game { ..game, tick: 199 }.is_over() and Game { ..game, tick: 200 }.is_over()
}

test "a shot that gets there as the whistle goes is a goal, and one that's a tick later isn't" {
  play = Play { ..any_play(0), plan: Plan {} }
  kicked = drill(Plan { ana: Orders { passes: [:shot(:left)], hold: 0 } }, [], top_right)[0]
  :in_flight(shot) = kicked.possession else panic("Ana didn't shoot")
  for late in 0..=1 {
    last = Game { ..kicked, tick: 199, since: 200 - shot.kick.ticks + late }.next(play)
    expect last.is_over() and (last.possession == :in_net) == (late == 0)
  }
}

test "a shot along the goal line scores through the post, unless the keeper is in its way" {
  plan = Plan { ana: Orders { passes: [:shot(:right)], hold: 0 } }
  starts = [point(10.0, 0.0), point(0.0, 30.0), point(0.0, 30.0), point(0.0, 30.0)]
  open_goal = Lineup { starts, defenders: [], dog: bottom_right }
  expect play_out(Play { lineup: open_goal, plan }).last()?.possession == :in_net

  kept = Lineup { ..open_goal, defenders: [Defender(:gus, :keep_goal, point(22.0, 1.5))] }
  expect not Game(Play { lineup: kept, plan }).is_kick()
}

test "a goal ends on the line, inside the post that it was aimed at" (seed: u32) {
  [.., before, last] = play_out(any_play(seed)) else panic("a move lasts for at least a tick")
  if last.possession != :in_net { return }

  :in_flight(shot) = before.possession else panic("nobody shot")
  expect last.ball.at.y.abs() < 0.02 and 19.0 < last.ball.at.x < 25.0
  expect shot.pass == :shot(if last.ball.at.x < 22.0 { :left } else { :right })
}

test "opponents stay on the pitch, and never pass their top speed" (seed: u32) {
  frames = play_out(any_play(seed))
  opponents = frames.map(game => game.defenders.map(it => it.runner) + [game.dog.runner])
  for tick in 1..frames.size {
    for i, runner in opponents[tick] {
      expect 0.0 <= runner.at.x <= 44.0 and 0.0 <= runner.at.y <= 30.0
      expect distance(opponents[tick - 1][i].at, runner.at) < runner.build.speed / 20.0 + 1e-9
    }
  }
}

test "the ball never jumps, and whoever has it has come within reach of it" (seed: u32) {
  frames = play_out(any_play(seed))
  for i, game in frames[1..] {
    expect distance(frames[i].ball.at, game.ball.at) < 2.0
    :held(holder) = game.possession else continue
    runner = match holder {
      :mate(mate) => game.team[Int(mate)]
      :rival(name) => game.defenders[Int(name)].runner
      :dog => {
        expect dogs_gap(frames[i], game) is some(gap) and gap - 0.002 <= 0.8
        continue
      }
    }

    expect runner.can_touch(game.ball)
  }
}

test "wherever the dog starts, the move is the same until he gets to the ball" (
  seed: u32,
  start: Spot,
) {
  play = any_play(seed)
  here = play_out(play)
  elsewhere = play_out(Play { ..play, lineup: Lineup { ..play.lineup, dog: start.point() } })
  for tick, one in here {
    other = elsewhere[tick]
    if one.is_held_by(:dog) or other.is_held_by(:dog) { break }

    expect other == Game { ..one, dog: other.dog }
  }
}

test "opponents don't react to a run until it has begun" (seed: u32, runner: Mate, to: Spot) {
  play = any_play(seed)
  still = Orders { ..play.plan.orders(runner), legs: [] }
  late = Orders { ..still, legs: [Leg { route: [to], wait: 15 }] }
  one = play_out(Play { ..play, plan: play.plan.with_orders(runner, still) })
  other = play_out(Play { ..play, plan: play.plan.with_orders(runner, late) })
  for tick in 1..min(one.size, other.size) {
    // A pass that leads the runner gives the run away, as does the first step, at tick 31.
    if tick > 31 or one[tick - 1].ball != other[tick - 1].ball { break }
    expect one[tick].defenders == other[tick].defenders and one[tick].dog == other[tick].dog
  }
}

// Nobody sets off or kicks until this many tenths of a second have gone.
fn hidden_for(tenths: Tenths, plan: Plan) -> Plan {
  var hidden = plan
  for mate in Mate.all {
    var orders = copy plan.orders(mate)
    orders.hold = max(orders.hold, tenths)
    orders.sooner_if_closed_down = false
    for edit leg in orders.legs { leg.wait = max(leg.wait, tenths) }
    hidden = hidden.with_orders(mate, orders)
  }

  hidden
}

test "opponents can't tell two plans apart until one of them shows" (
  seed: u32,
  other_seed: u32,
  tenths: Tenths,
) {
  play = any_play(seed)
  one = play_out(Play { ..play, plan: hidden_for(tenths, play.plan) })
  other = play_out(Play { ..play, plan: hidden_for(tenths, any_play(other_seed).plan) })

  // The earliest kick is at tick 2 * tenths, and they can only answer it at the next.
  for tick in 0..min(min(one.size, other.size), 2 * tenths + 1) {
    expect one[tick].defenders == other[tick].defenders and one[tick].dog == other[tick].dog
  }
}

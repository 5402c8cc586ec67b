// "Sooner if closed down", which ends a hold early.
import ./cast { Mate, Rival }
import ./coach
import ./defense { Defender }
import ./drills { bottom_right }
import ./game { ClosingDown, Game, play_out }
import ./pitch { Point, distance, point }
import ./plan { Leg, Orders, Plan, Spot, Tenths }
import ./play { Lineup, Play }
import ./samples { any_play, with_ticked }
import ./scenarios { Scenario }
import ./setup
import ./stars
import ./story

// Ana is ticked and has no passes, and her teammates are out of the way.
fn ticked_ana(
  ana: Point,
  defenders: List<Defender>,
  hold: Tenths = 20,
  dog: Point = bottom_right,
) -> Play {
  starts = [ana, point(0.0, 30.0), point(4.0, 30.0), point(8.0, 30.0)]
  plan = Plan { ana: Orders { hold, sooner_if_closed_down: true } }
  Play { lineup: Lineup { starts, defenders, dog }, plan }
}

fn marker(name: Rival, x: F64, y: F64) -> Defender { Defender(name, :mark(:ana), point(x, y)) }

test "exactly 4.0 m counts in every direction, and a millimeter more doesn't" {
  (across, along) = each((0, 40), (40, 0), (24, 32), (-32, 24), (-24, -32))
  for x in 100..140 {
    (ana, hal) = (Spot { x, y: x - 3 }.point(), Spot { x: x + across, y: x - 3 + along }.point())
    expect Game(ticked_ana(ana, [marker(:hal, hal.x, hal.y)])).closed_down
      == ClosingDown { by: :hal, tick: 0 }

    farther = hal + (hal - ana) * 0.00025
    expect Game(ticked_ana(ana, [marker(:hal, farther.x, farther.y)])).look is none
  }
}

test "a run that stops exactly 4.0 m from Gus is closed down as it gets there" {
  // He stands 1.5 m from the middle of the goal, and she runs 4.5 m straight at him.
  (gus, from, to) = each(
    (point(22.0, 1.5), point(22.0, 10.0), Spot { x: 220, y: 55 }),
    (point(22.9, 1.2), point(28.0, 8.0), Spot { x: 253, y: 44 }),
  )
  var play = ticked_ana(from, [Defender(:gus, :keep_goal, gus)])
  play.plan.ana.legs = [Leg { route: [to] }]
  expect play_out(play)[30].closed_down == ClosingDown { by: :gus, tick: 14 }
}

test "the nearest closes her down, and on a tie the first in alphabetical order" {
  expect Rival.all.map(it => it.label) == Rival.all.map(it => it.label).sorted()
  (kits_x, closer) = each((13.3, Rival.kit), (13.4, Rival.ivy), (13.5, Rival.ivy))
  for x in 0..40 {
    shift = F64(x) / 10.0
    defenders: List<Defender> = [
      marker(:hal, 10.1 + shift, 13.9),
      marker(:ivy, 6.8 + shift, 10.0),
      marker(:kit, kits_x + shift, 10.0),
    ]
    for listed in [copy defenders, defenders.reversed()] {
      expect Game(ticked_ana(point(10.1 + shift, 10.0), listed)).closed_down?.by == closer
    }
  }
}

test "Biscuit closes nobody down" {
  frames = play_out(ticked_ana(point(22.0, 20.0), [], dog: point(22.0, 15.0)))
  expect frames.last()?.possession == :held(:dog) and frames.all(it => it.look is none)
}

test "a ball that's lost at the tick when she'd be closed down is still lost" {
  var play = ticked_ana(point(22.0, 20.0), [marker(:hal, 22.0, 24.1)])
  play.plan.ana.passes = [:shot(:left)]
  var before = Game(play)
  expect before.look is none and before.next(play).look is none
  before.defenders = [marker(:hal, 22.0, 23.9)]
  expect before.next(play).is_kick()

  before.dog.runner.at = point(22.5, 20.0)
  after = before.next(play)
  expect after.is_held_by(:dog) and after.look is none and after.closed_down is none
}

// The teammate who has the ball, or who has just kicked it.
fn holder_in(frame: Game) -> Mate? {
  if frame.possession is :held(:mate(mate)) { mate } else { frame.look?.passer }
}

// Works out each hold again from where everyone was, with none of the game's own record of it.
test "a holder looks from when their time is up or they were closed down, and no sooner" (
  seed: u32,
) {
  play = any_play(seed)
  frames = play_out(play)
  var got_at = 0, closing: ClosingDown? = none
  for tick, frame in frames {
    if tick > 0 and frames[tick - 1].possession is :in_flight(_) {
      (got_at, closing) = (tick, none)
    }

    holder = holder_in(frame) else continue
    orders = play.plan.orders(holder)
    is_time_up = (tick - got_at) * 50 >= orders.hold * 100
    if orders.sooner_if_closed_down and not is_time_up and closing is none {
      gaps = frame.defenders.map(it => distance(it.runner.at, frame.team[Int(holder)].at))
      if gaps.min() is some(least) and least < 4.0 + 1e-10 {
        nearest = gaps.find_where(it => it < least + 1e-10) else panic("it's in the list")
        closing = ClosingDown { by: frame.defenders[nearest].name, tick }
      }
    }

    expect frame.closed_down == closing
    expect (frame.look is not none) == (is_time_up or closing is not none)
  }
}

test "the boxes change nothing until someone is closed down, who then looks as they always would" (
  seed: u32,
) {
  ticked = any_play(seed)
  (with_boxes, without) = (play_out(ticked), play_out(with_ticked(ticked, [])))
  expect without.all(it => it.closed_down is none)
  early = with_boxes.find_where(it => it.closed_down is not none) else {
    expect with_boxes == without
    return
  }

  expect with_boxes[..early] == without[..early] and without[early].look is none

  // It's the look that they'd take there if their time were up.
  holder = with_boxes[early].look?.passer else panic("nobody looked")
  plan = ticked.plan.with_orders(holder, Orders { ..ticked.plan.orders(holder), hold: 0 })
  expect with_boxes[early].look == without[early].after_look(Play { ..ticked, plan }).look
}

// The coach's play, with these players ticked and holding for this long.
fn coached(scenario: Scenario, ticked: [Mate], hold: Tenths = 20) -> Play {
  var plan = coach.answer(scenario)
  for mate in ticked {
    plan = plan.with_orders(mate, Orders { ..plan.orders(mate), hold, sooner_if_closed_down: true })
  }

  Play { lineup: scenario.lineup(), plan }
}

fn at_time(tick: Int, words: Str) -> Text { "{pitch.seconds_at(tick).to_fixed(2)} {words}" }

// The play-by-play's lines that have these words.
fn lines(play: Play, words: Str) -> List<Text> {
  told = story.entries(play_out(play)).filter(it => it.title.contains(words))
  told.map(it => at_time(it.tick, it.title))
}

fn kicks(play: Play) -> List<Text> {
  play_out(play).filter_map(it => {
    look = try it.look
    at_time(it.tick, "{look.passer.label}: {(try look.decision.chosen()).pass.label()}")
  })
}

fn ending(play: Play) -> Text {
  frames = play_out(play)
  at_time(frames.size - 1, story.ending(frames).headline)
}

test "in The wall, Ana passes as Ivy comes to her, and isn't tackled" {
  play = coached(:the_wall, [:ana])
  expect ending(with_ticked(play, [])) == "0.95 Tackled"
  expect lines(play, "Ana") == ["0.70 Ana is closed down by Ivy", "0.70 Ana takes the first choice"]
  expect ending(play) == "4.45 Goal!" and stars.earned_by(play_out(play)).size == 3
}

test "a hold whose time is up has no line, even if she's closed down at that tick" {
  (hold, time) = each((7, "0.70"), (6, "0.60"))
  play = coached(:the_wall, [:ana], hold: hold)
  expect kicks(play)[0] == "{time} Ana: Pass to Dev" and ending(play) == "4.45 Goal!"
  expect lines(play, "closed down") == []
}

test "in Warm-up, Ben is closed down as he gets the ball, and passes at once" {
  play = coached(:warm_up, [:ben])
  expect ending(with_ticked(play, [])) == "1.65 Tackled"
  expect lines(play, "closed down") == ["0.80 Ben is closed down by Hal"]
  expect play_out(play)[15].possession is :in_flight(_)
  expect kicks(play)[1] == "0.80 Ben: Pass to Cleo" and ending(play) == "3.40 Goal!"
}

test "in Shadows, Cleo keeps looking after Ivy has dropped off" {
  play = coached(:shadows, [:ben, :cleo])
  expect lines(play, "closed down")
    == ["1.20 Ben is closed down by Hal", "2.80 Cleo is closed down by Ivy"]
  expect lines(play, "Cleo")[1] == "2.80 Cleo sees nothing open, and keeps looking"
  expect kicks(play)[1] == "1.20 Ben: Pass to Dev"
    and kicks(play).last() == "3.55 Cleo: Shoot right"
  expect ending(play) == "4.10 Goal!"

  frames = play_out(play)
  expect frames[56].look?.decision.refusals.map(it => it.rival) == [Rival.gus]
  cleo = frames[71].team[Int(Mate.cleo)].at
  expect frames[71].defenders.all(it => distance(it.runner.at, cleo) > 4.0)
}

test "in Good boy, Ana's hold starts afresh each time that she gets the ball" {
  var play = coached(:good_boy, [:ana])
  play.lineup.dog = point(0.0, 30.0)
  expect lines(play, "closed down")
    == ["1.05", "3.15", "3.80"].map(time => "{time} Ana is closed down by Hal")
  expect kicks(play).filter(it => it.contains("Ana:"))
    == ["1.05 Ana: Pass to Cleo", "3.15 Ana: Pass to Cleo"]
  expect play_out(play)
      .filter(it => it.is_held_by(:mate(:ana)) and it.since == it.tick)
      .map(it => it.tick)
    == [0, 51, 76]
  expect lines(play, "Ana sees nothing open")[0].starts_with("3.80")
  expect ending(play) == "4.90 Tackled"
}

test "Gus closes down a run that ends 3.9 m from him, and not one that ends at 4.1 m" {
  alone = setup.without(setup.without(Scenario.warm_up.setup(), :hal), :ivy)
  moved =
    alone.with_place(:mate(:ana), Spot { x: 220, y: 100 }).with_place(:dog, Spot { x: 440, y: 300 })
  var play = Play { lineup: setup.checked(moved).lineup(), plan: coach.opening_plan(:warm_up) }
  play.plan.ana.hold = 20
  play.plan.ana.sooner_if_closed_down = true
  play.plan.ana.legs = [Leg { route: [Spot { x: 220, y: 54 }] }]
  expect lines(play, "closed down") == ["0.70 Ana is closed down by Gus"]
  expect kicks(play)[0] == "0.70 Ana: Pass to Ben"

  play.plan.ana.legs = [Leg { route: [Spot { x: 220, y: 56 }] }]
  expect lines(play, "closed down") == [] and kicks(play)[0] == "2.00 Ana: Pass to Ben"
}

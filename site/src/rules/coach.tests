import ./game { Game }
import ./play { Play }
import ./stars
import ./pitch

fn tried(scenario: Scenario, plan: Plan) -> List<Game> {
  game.play_out(Play { lineup: scenario.lineup(), plan })
}

test "the coach's answer earns every star, and the opening plan earns none" {
  scenario = each(Scenario.all)
  expect stars.earned_by(tried(scenario, answer(scenario))) == [:goal, :decoy, :teamwork]
  expect stars.earned_by(tried(scenario, opening_plan(scenario))) == []
}

test "the warm-up is won by any run of Dev's to the front of the goal" {
  dev = run_to(each(180, 220, 260), each(60, 90, 110), striker.passes)
  earned = stars.earned_by(tried(:warm_up, Plan { ..opening_plan(:warm_up), dev }))
  expect earned.has(:goal) and not earned.has(:teamwork)
}

test "the dog takes the direct pass, and a decoy to Ben gets the ball past him" {
  direct = opening_plan(:good_boy)
  expect tried(:good_boy, direct).last()?.possession == :held(:dog)

  decoy = Plan { ..direct, ana: Orders { passes: [:ground(:ben), :ground(:dev)] } }
  expect stars.earned_by(tried(:good_boy, decoy)) == [:goal, :decoy]
}

test "a goal with no decoy earns one star" {
  lineup = Scenario.warm_up.lineup()
  var starts = lineup.starts
  starts[0] = Spot { x: 200, y: 60 }.point()
  frames =
    game.play_out(Play { lineup: play.Lineup { ..lineup, starts }, plan: Plan { ana: striker } })
  expect stars.earned_by(frames) == [:goal]
}

// The second lesson, with "Pass to Ben" moved to the top of Ana's list.
fn through_ben(hold: Tenths, passes: Passes = [:ground(:dev)]) -> List<Game> {
  ana = Orders { passes: [:ground(:ben), :ground(:dev)] }
  tried(:good_boy, Plan { ..opening_plan(:good_boy), ana, ben: Orders { passes, hold } })
}

test "the dog gets Ben's pass if it comes within his reach, at a tick or between two" {
  (hold, last_tick) = each((0, 36), (5, 43), (6, 44))
  frames = through_ben(hold)
  expect frames.last()?.possession == :held(:dog) and frames.last()?.tick == last_tick
  expect stars.earned_by(frames) == []
}

test "Ben's pass gets by if it stays a meter from the dog" {
  frames = through_ben(7)
  expect frames.last()?.tick == 83 and stars.earned_by(frames) == [:goal, :decoy]
}

test "Ben's lob goes right over the dog" {
  frames = through_ben(1, [:lob(:dev)])
  expect frames.any(
    it => it.ball.height > 4.0 and pitch.distance(it.ball.at, it.dog.runner.at) < 0.8
  )
  expect frames.last()?.possession == :in_net and frames.last()?.tick == 77
}

import ./game { Game }
import ./play { Play }
import ./stars

fn tried(scenario: Scenario, plan: Plan) -> List<Game> {
  game.play_out(Play { lineup: scenario.lineup(), plan })
}

test "the coach's answer earns every star, and the opening plan earns none" {
  scenario = each(Scenario.all)
  expect stars.earned_by(tried(scenario, answer(scenario))) == [:goal, :decoy, :teamwork]
  expect stars.earned_by(tried(scenario, opening_plan(scenario))) == []
}

test "the warm-up is won by any run of Dev's to the front of the goal" {
  dev = run_to(each(180, 220, 260), each(60, 90, 110), striker.passes)
  earned = stars.earned_by(tried(:warm_up, Plan { ..opening_plan(:warm_up), dev }))
  expect earned.has(:goal) and not earned.has(:teamwork)
}

test "the dog takes the direct pass, and a decoy to Ben gets the ball past him" {
  direct = opening_plan(:good_boy)
  expect tried(:good_boy, direct).last()?.possession == :held(:dog)

  decoy = Plan { ..direct, ana: Orders { passes: [:ground(:ben), :ground(:dev)] } }
  expect stars.earned_by(tried(:good_boy, decoy)) == [:goal, :decoy]
}

test "a goal with no decoy earns one star" {
  lineup = Scenario.warm_up.lineup()
  var starts = lineup.starts
  starts[0] = Spot { x: 200, y: 60 }.point()
  frames =
    game.play_out(Play { lineup: play.Lineup { ..lineup, starts }, plan: Plan { ana: striker } })
  expect stars.earned_by(frames) == [:goal]
}

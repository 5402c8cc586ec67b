// The situation that's open, and its plan.
import ../rules/coach
import ../rules/play { Play }
import ../rules/scenarios { Scenario }

pub var scenario = Scenario.warm_up

pub live plan = coach.opening_plan(@scenario)
pub live play = Play { lineup: @scenario.lineup(), plan: @plan }

pub fn open(chosen: Scenario) { @scenario = chosen }

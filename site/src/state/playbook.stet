// The situation that's open, its plan, and the player whose orders are being written.
import ../rules/cast { Mate }
import ../rules/coach
import ../rules/plan { Orders, Plan }
import ../rules/play { Play }
import ../rules/scenarios { Scenario }
import ./pencil

pub var scenario = Scenario.warm_up
pub var selected = Mate.ana

var plans = Map<Scenario, Plan>()

pub live play = Play {
  lineup: @scenario.lineup(),
  plan: @plans.get(@scenario) else coach.opening_plan(@scenario),
}

pub live orders = @play.plan.orders(@selected)
pub live start = @play.lineup.start(@selected)

pub fn open(chosen: Scenario) {
  @scenario = chosen
  select(:ana)
}

// A stroke belongs to the selected player, so one that's under way is dropped.
pub fn select(mate: Mate) {
  pencil.cancel()
  @selected = mate
}

pub fn set_orders(changed: Orders) {
  @plans[@scenario] = @play.plan.with_orders(@selected, changed)
}

pub fn change_orders(change: fn(edit Orders)) {
  var changed = copy @orders
  change(edit changed)
  set_orders(changed)
}

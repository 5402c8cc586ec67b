// The situation that's open, its plan, and the player whose orders are being written.
import storage
import extra/undo
import ../rules/cast { Mate }
import ../rules/coach
import ../rules/plan { Orders, Plan }
import ../rules/play { Play }
import ../rules/scenarios { Scenario }
import ./pencil

// A change that's made in many small steps, which Undo takes back together.
pub type Adjustment = wait(leg: Int) | hold | nudge

pub var selected = Mate.ana

var history = undo.History<Plan>.new()
var adjusting: Adjustment? = none

// If another tab saves a plan, Undo here mustn't wipe it out.
live plans = storage.slot("plans", Map<Scenario, Plan>(), on.outside_change: forget_history())

live opened = storage.slot("situation", Scenario.warm_up, area: :session)

pub live scenario = @opened.value

pub live play = Play {
  lineup: @scenario.lineup(),
  plan: @plans.value.get(@scenario) else coach.opening_plan(@scenario),
}

pub live orders = @play.plan.orders(@selected)
pub live start = @play.lineup.start(@selected)
pub live can_undo = @history.can_undo()
pub live can_redo = @history.can_redo()

pub fn open(chosen: Scenario) {
  if chosen == @scenario { return }

  @opened.set(chosen)
  forget_history()
  select(:ana)
}

pub fn select(mate: Mate) {
  end_gestures()
  @selected = mate
}

pub fn set_plan(changed: Plan, adjustment: Adjustment? = none) {
  if changed == @play.plan { return }

  if adjustment is none or adjustment != @adjusting { @history.record(@play.plan) }
  @adjusting = adjustment
  save(changed)
}

pub fn set_orders(changed: Orders, adjustment: Adjustment? = none) {
  set_plan(@play.plan.with_orders(@selected, changed), adjustment)
}

pub fn change_orders(change: fn(edit Orders), adjustment: Adjustment? = none) {
  var changed = copy @orders
  change(edit changed)
  set_orders(changed, adjustment)
}

pub fn undo_change() {
  end_gestures()
  var restored = copy @play.plan
  if @history.undo(edit restored) { save(restored) }
}

pub fn redo_change() {
  end_gestures()
  var restored = copy @play.plan
  if @history.redo(edit restored) { save(restored) }
}

fn save(changed: Plan) {
  situation = @scenario
  @plans.change(it => it[situation] = changed)
}

fn end_gestures() {
  pencil.cancel()
  @adjusting = none
}

fn forget_history() {
  @history.clear()
  @adjusting = none
}

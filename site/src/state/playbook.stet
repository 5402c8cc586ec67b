// The situation that's open, its plan, and the player whose orders are being written.
import storage
import extra/undo
import widgets/dialog
import ../rules/cast { Mate }
import ../rules/plan { Orders, Plan }
import ../rules/play { Play }
import ../rules/scenarios { Scenario }
import ./pencil
import ./saving

// A change that's made in many small steps, which Undo takes back together.
pub type Adjustment = wait(leg: Int) | hold | nudge

// A situation's steps of Undo, and the plan that this tab left it with.
data Trail { history: undo.History<Plan>, plan: Plan }

pub var selected = Mate.ana

var trails = Map<Scenario, Trail>()
var adjusting: Adjustment? = none

live plays = saving.saved_plays(on.outside_change: forget_stale_trails())

live opened = storage.slot("situation", Scenario.warm_up, area: :session)

pub live scenario = @opened.value

pub live play = Play { lineup: @scenario.lineup(), plan: @plays.plan_for(@scenario) }

pub live orders = @play.plan.orders(@selected)
pub live start = @play.lineup.start(@selected)
pub live can_undo = @trails.get(@scenario)?.history.can_undo() else false
pub live can_redo = @trails.get(@scenario)?.history.can_redo() else false

pub fn open(chosen: Scenario) {
  if chosen == @scenario { return }

  @opened.set(chosen)
  select(:ana)
}

pub fn select(mate: Mate) {
  end_gestures()
  @selected = mate
}

// This is the only way to put a whole play on the board. It asks first, unless the play that's
// there is one of the `expendable`. Returns false if the answer is no.
pub fn replace_plan(offered: Plan, expendable: [Plan], question: Str, accept: Str) -> Bool {
  @plays.catch_up()
  if not expendable.has(@play.plan) {
    detail = "It will take the place of your own play for “{@scenario.title}”."
    if not await dialog.confirm(question, detail, accept, decline: "Keep mine") { return false }
  }

  set_plan(offered)
  true
}

fn set_plan(changed: Plan, adjustment: Adjustment? = none) {
  if changed == @play.plan { return }

  is_new_step = adjustment is none or adjustment != @adjusting
  @adjusting = adjustment
  revise(it => {
    if is_new_step { it.history.record(it.plan) }
    it.plan = changed
  })
}

pub fn set_orders(changed: Orders, adjustment: Adjustment? = none) {
  set_plan(@play.plan.with_orders(@selected, changed), adjustment)
}

pub fn change_orders(change: fn(edit Orders), adjustment: Adjustment? = none) {
  var changed = copy @orders
  change(edit changed)
  set_orders(changed, adjustment)
}

pub fn undo_change() {
  end_gestures()
  if @can_undo { revise(it => _ = it.history.undo(edit it.plan)) }
}

pub fn redo_change() {
  end_gestures()
  if @can_redo { revise(it => _ = it.history.redo(edit it.plan)) }
}

// Changes the open situation's trail, and saves the plan that it then has.
fn revise(change: fn(edit Trail)) {
  // A change to a plan that's out of date would wipe out the newer one.
  drawn = copy @play.plan
  @plays.catch_up()
  if @play.plan != drawn { return }

  situation = @scenario
  fresh = Trail { history: undo.History<Plan>.new(), plan: @play.plan }
  edit trail = @trails.get_or_insert(situation, fresh)
  change(edit trail)

  changed = copy trail.plan
  @plays.save(situation, changed)
}

// Drops any stroke, and makes the next change a step of Undo by itself.
pub fn end_gestures() {
  pencil.cancel()
  @adjusting = none
}

// If another tab has changed a plan, Undo here mustn't wipe that out.
fn forget_stale_trails() {
  @trails.retain((situation, trail) => trail.plan == @plays.plan_for(situation))
  @adjusting = none
}

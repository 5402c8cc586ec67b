// Changes to the open situation's board. Each is saved, and can be undone.
import widgets/dialog
import ../rules/plan { Orders, Plan }
import ../rules/setup { Setup }
import ../rules/situations { Board }
import ./activity
import ./boards
import ./current
import ./history { Adjustment, Way }
import ./other_tabs

// The selected teammate's orders, and where they start.
pub live orders = current.play.plan.orders(activity.selected)
pub live start = current.play.lineup.start(activity.selected)

pub live can_undo = history.can_go(current.situation, :back)
pub live can_redo = history.can_go(current.situation, :forward)

// This is the only way to put a whole play on the board. It asks first, unless the play that's
// there is one of the `expendable`. Returns false if the answer is no, or the situation is gone.
pub fn replace_plan(offered: Plan, expendable: [Plan], question: Str, accept: Str) -> Bool {
  meant = copy current.situation
  if other_tabs.catch_up() == :loss { return false }
  if not expendable.has(current.play.plan) {
    detail = "It will take the place of your own play for “{current.title}”."
    if not await dialog.confirm(question, detail, accept, decline: "Keep mine") { return false }
  }

  // Another tab may have deleted it while the question was open.
  if current.situation != meant { return false }

  set_board(Board { ..current.board, plan: offered })
  current.situation == meant
}

fn set_board(changed: Board, adjustment: Adjustment? = none) {
  if changed == current.board { return }

  is_new_step = history.begin_change(adjustment)

  // A change to a board that's out of date would wipe out the newer one.
  if other_tabs.catch_up() != :nothing { return }

  history.record(current.situation, current.board, changed, is_new_step)
  boards.save(current.situation, changed)
}

pub fn set_up(changed: Setup, adjustment: Adjustment? = none) {
  if current.situation is not :own(_) { panic("the six can't be set up") }

  set_board(Board { ..current.board, setup: changed }, adjustment)
}

pub fn set_orders(changed: Orders, adjustment: Adjustment? = none) {
  plan = current.board.plan.with_orders(activity.selected, changed)
  set_board(Board { ..current.board, plan }, adjustment)
}

pub fn change_orders(change: fn(edit Orders), adjustment: Adjustment? = none) {
  var changed = copy @orders
  change(edit changed)
  set_orders(changed, adjustment)
}

pub fn undo_change() { retrace(:back) }
pub fn redo_change() { retrace(:forward) }

fn retrace(way: Way) {
  activity.end_gestures()
  if not history.can_go(current.situation, way) or other_tabs.catch_up() != :nothing { return }

  if history.go(current.situation, way) is some(restored) {
    boards.save(current.situation, restored, restores_stars: true)
  }
}

// The situation that's open, its board, and the player whose orders are being written.
import storage
import widgets/dialog
import ../rules/plan { Orders, Plan }
import ../rules/scenarios { Scenario }
import ../rules/setup { Setup }
import ../rules/situations { Board, Situation }
import ./activity
import ./boards
import ./bookmark
import ./deletions
import ./history { Adjustment, Way }
import ./shelf

// Only `switch_to` changes this.
pub var situation = bookmark.situation()

live other_tabs = storage.watch(shelf.prefix, on.outside_change: catch_up())

pub live board = boards.get(@situation) else panic("the open situation is always there")
pub live play = @board.play()

pub live orders = @play.plan.orders(activity.selected)
pub live start = @play.lineup.start(activity.selected)
pub live can_undo = history.can_go(@situation, :back)
pub live can_redo = history.can_go(@situation, :forward)

pub fn open(chosen: Situation) {
  catch_up()
  if chosen != @situation and boards.get(chosen) is not none { switch_to(chosen) }
}

// What was under way mustn't land on the situation that opens in its place.
fn switch_to(chosen: Situation) {
  @situation = chosen
  activity.start_afresh()
}

// This is the only way to put a whole play on the board. It asks first, unless the play that's
// there is one of the `expendable`. Returns false if the answer is no, or the situation is gone.
pub fn replace_plan(offered: Plan, expendable: [Plan], question: Str, accept: Str) -> Bool {
  meant = copy @situation
  if catch_up() == :loss { return false }
  if not expendable.has(@play.plan) {
    detail = "It will take the place of your own play for “{boards.title_of(@situation)}”."
    if not await dialog.confirm(question, detail, accept, decline: "Keep mine") { return false }
  }

  // Another tab may have deleted it.
  if @situation != meant { return false }

  set_board(Board { ..@board, plan: offered })
  @situation == meant
}

fn set_board(changed: Board, adjustment: Adjustment? = none) {
  if changed == @board { return }

  is_new_step = history.begin_change(adjustment)

  // A change to a board that's out of date would wipe out the newer one.
  if catch_up() != :nothing { return }

  history.record(@situation, @board, changed, is_new_step)
  boards.save(@situation, changed)
}

pub fn set_up(changed: Setup, adjustment: Adjustment? = none) {
  if @situation is not :own(_) { panic("the six can't be set up") }

  set_board(Board { ..@board, setup: changed }, adjustment)
}

pub fn set_orders(changed: Orders, adjustment: Adjustment? = none) {
  set_board(
    Board { ..@board, plan: @board.plan.with_orders(activity.selected, changed) },
    adjustment,
  )
}

pub fn change_orders(change: fn(edit Orders), adjustment: Adjustment? = none) {
  var changed = copy @orders
  change(edit changed)
  set_orders(changed, adjustment)
}

pub fn undo_change() { retrace(:back) }
pub fn redo_change() { retrace(:forward) }

fn retrace(way: Way) {
  activity.end_gestures()
  if not history.can_go(@situation, way) or catch_up() != :nothing { return }

  if history.go(@situation, way) is some(restored) {
    boards.save(@situation, restored, restores_stars: true)
  }
}

// What a tab had missed about its open situation: nothing, a `change` to the board, or the `loss`
// of the situation, which opens Warm-up in its place.
pub type Missed = nothing | change | loss

// Takes in any save that this tab has missed, as it may while it's frozen.
pub fn catch_up() -> ignorable Missed {
  (title, before) = (boards.title_of(@situation), copy @board)
  boards.read_again()

  if @situation is :own(id) and shelf.get(id) is none {
    if not shelf.is_damaged(id) { deletions.tell(id, title) }
    switch_to(:built_in(:warm_up))
    return :loss
  }

  if @board.setup != before.setup { activity.rewind() }
  if @board == before { :nothing } else { :change }
}

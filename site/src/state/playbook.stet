// The situation that's open, its board, and the player whose orders are being written.
import storage
import extra/undo
import widgets/dialog
import ../rules/cast { Mate }
import ../rules/plan { Orders, Plan }
import ../rules/scenarios { Scenario }
import ../rules/setup { Setup }
import ../rules/situations { Board, Prize, Situation }
import ./arranging
import ./bookmark
import ./deletions
import ./pencil
import ./playback
import ./saving
import ./shelf

// A change that's made in many small steps, which Undo takes back together.
pub type Adjustment = wait(leg: Int) | hold | nudge | place

// A situation's steps of Undo, and the board that this tab left it with. `prizes` aren't in the
// steps, since a star that's won now also belongs to the other steps that have this lineup.
data Trail { history: undo.History<Board>, board: Board, prizes: List<Prize> = [] }

// Only `switch_to` changes this.
pub var situation = bookmark.situation()

pub var selected = Mate.ana

var trails = Map<Situation, Trail>()
var adjusting: Adjustment? = none

live plays = saving.saved_plays(on.outside_change: forget_stale_trails())

live other_tabs = storage.watch(shelf.prefix, on.outside_change: catch_up())

pub live board = board_of(@situation) else panic("the open situation is always there")
pub live play = @board.play()

pub live orders = @play.plan.orders(@selected)
pub live start = @play.lineup.start(@selected)
pub live can_undo = @trails.get(@situation)?.history.can_undo() else false
pub live can_redo = @trails.get(@situation)?.history.can_redo() else false

fn board_of(wanted: Situation) -> Board? {
  match wanted {
    :built_in(scenario) => Board { setup: scenario.setup(), plan: @plays.plan_for(scenario) }
    :own(id) => shelf.get(id)?.board
  }
}

pub fn title_of(wanted: Situation) -> Text {
  match wanted {
    :built_in(scenario) => scenario.title
    :own(id) => shelf.get(id)?.name else ""
  }
}

pub fn open(chosen: Situation) {
  catch_up()
  if chosen != @situation and board_of(chosen) is not none { switch_to(chosen) }
}

// What was under way mustn't land on the situation that opens in its place.
fn switch_to(chosen: Situation) {
  @situation = chosen
  playback.leave()
  arranging.end()
  select(:ana)
}

pub fn select(mate: Mate) {
  end_gestures()
  @selected = mate
}

// This is the only way to put a whole play on the board. It asks first, unless the play that's
// there is one of the `expendable`. Returns false if the answer is no, or the situation is gone.
pub fn replace_plan(offered: Plan, expendable: [Plan], question: Str, accept: Str) -> Bool {
  meant = copy @situation
  catch_up()
  if @situation == meant and not expendable.has(@play.plan) {
    detail = "It will take the place of your own play for “{title_of(@situation)}”."
    if not await dialog.confirm(question, detail, accept, decline: "Keep mine") { return false }
  }

  // Another tab may have deleted it.
  if @situation != meant { return false }

  set_board(Board { ..@board, plan: offered })
  @situation == meant
}

fn set_board(changed: Board, adjustment: Adjustment? = none) {
  if changed == @board { return }

  is_new_step = adjustment is none or adjustment != @adjusting
  @adjusting = adjustment
  revise(it => {
    if is_new_step { it.history.record(it.board) }
    it.board = changed
  })
}

pub fn set_up(changed: Setup, adjustment: Adjustment? = none) {
  if @situation is not :own(_) { panic("the six can't be set up") }

  set_board(Board { ..@board, setup: changed }, adjustment)
}

pub fn set_orders(changed: Orders, adjustment: Adjustment? = none) {
  set_board(Board { ..@board, plan: @board.plan.with_orders(@selected, changed) }, adjustment)
}

pub fn change_orders(change: fn(edit Orders), adjustment: Adjustment? = none) {
  var changed = copy @orders
  change(edit changed)
  set_orders(changed, adjustment)
}

pub fn undo_change() {
  end_gestures()
  if @can_undo {
    revise(it => _ = it.history.undo(edit it.board), restores_stars: true)
  }
}

pub fn redo_change() {
  end_gestures()
  if @can_redo {
    revise(it => _ = it.history.redo(edit it.board), restores_stars: true)
  }
}

// Changes the open situation's trail, and saves the board that it then has.
fn revise(change: fn(edit Trail), restores_stars: Bool = false) {
  // A change to a board that's out of date would wipe out the newer one.
  (revised, drawn) = (copy @situation, copy @board)
  catch_up()
  if @situation != revised or @board != drawn { return }

  fresh = Trail { history: undo.History<Board>.new(), board: drawn }
  edit trail = @trails.get_or_insert(revised, fresh)
  change(edit trail)

  changed = copy trail.board
  match revised {
    :built_in(scenario) => @plays.save(scenario, changed.plan)
    :own(id) => {
      own = shelf.get(id) else panic("the open situation is always there")
      trail.prizes += own.prizes.filter(it => not trail.prizes.has(it))
      revision = if restores_stars {
        own.restored_to(changed, trail.prizes)
      } else {
        own.changed_to(changed)
      }

      shelf.change(id, it => it = revision)
    }
  }
}

// Takes in any save that this tab has missed, as it may while it's frozen.
pub fn catch_up() {
  (title, was_set_up) = (title_of(@situation), copy @board.setup)
  @plays.catch_up()
  if not shelf.read_again() { return }

  if @situation is :own(id) and shelf.get(id) is none {
    if not shelf.is_damaged(id) { deletions.tell(id, title) }
    switch_to(:built_in(:warm_up))
  }

  forget_stale_trails()
  if @board.setup != was_set_up { playback.leave() }
}

// Drops any stroke or drag, and makes the next change a step of Undo by itself.
pub fn end_gestures() {
  pencil.cancel()
  arranging.cancel_drag()
  @adjusting = none
}

// If another tab has changed a board, Undo here mustn't wipe that out.
fn forget_stale_trails() {
  @trails.retain((its_own, trail) => trail.board == board_of(its_own))
  @adjusting = none
}

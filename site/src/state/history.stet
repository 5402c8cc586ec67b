// Each situation's steps of Undo, and the stars that they can bring back.
import extra/undo
import ../rules/situations { Board, Prize, Situation }

// Undo goes back, and Redo goes forward.
pub type Way = back | forward

// A change that's made in many small steps, which Undo takes back together.
pub type Adjustment = wait(leg: Int) | hold | nudge | place

// A situation's steps, and the board that this tab left it with. `prizes` aren't in the steps,
// since a star that's won now also belongs to the other steps that have this lineup.
data Trail { steps: undo.History<Board>, board: Board, prizes: List<Prize> = [] }

var trails = Map<Situation, Trail>()
var adjusting: Adjustment? = none

// Notes what the next change is a part of. Returns false if it carries on the one before.
pub fn begin_change(adjustment: Adjustment?) -> Bool {
  is_new_step = adjustment is none or adjustment != @adjusting
  @adjusting = adjustment
  is_new_step
}

// Makes the next change a step by itself.
pub fn end_adjustment() { @adjusting = none }

pub fn record(situation: Situation, before: Board, after: Board, is_new_step: Bool) {
  fresh = Trail { steps: undo.History<Board>.new(), board: before }
  edit trail = @trails.get_or_insert(situation, fresh)
  replaced = replace(edit trail.board, copy after)
  if is_new_step { trail.steps.record(replaced) }
}

pub fn can_go(situation: Situation, way: Way) -> Bool {
  trail = @trails.get(situation) else return false
  if way == :back { trail.steps.can_undo() } else { trail.steps.can_redo() }
}

// Takes a step, and returns the board that it leads to.
pub fn go(situation: Situation, way: Way) -> Board? {
  edit trail = try @trails.get(situation)
  if way == :back { trail.steps.undo(edit trail.board) } else { trail.steps.redo(edit trail.board) }
  trail.board
}

// Keeps the prizes that a change may be about to clear. Returns all that the trail has kept.
pub fn keep_prizes(situation: Situation, prizes: [Prize]) -> List<Prize> {
  edit trail = @trails.get(situation) else panic("a change is recorded before it's saved")
  trail.prizes += prizes.filter(it => not trail.prizes.has(it))
  trail.prizes
}

// If another tab has changed a board, Undo here mustn't wipe that out.
pub fn forget_stale(board_of: fn(Situation) -> Board?) {
  @trails.retain((situation, trail) => trail.board == board_of(situation))
  end_adjustment()
}

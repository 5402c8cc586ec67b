// What you're doing in the open situation: drawing, setting up or watching.
import ../rules/cast { Figure, Mate }
import ../rules/meters { TypedPlace }
import ../rules/replay { Replay }
import ../rules/setup { Setup }
import ../rules/situations { Situation }
import ./clock
import ./gesture
import ./history

pub type Mode = drawing | setting_up(picked: Figure) | watching(Trial)

// A replay, with the situation and the lineup that it was run from. That's where its stars go.
pub data Trial { replay: Replay, situation: Situation, setup: Setup }

pub var mode = Mode.drawing

// The teammate whose orders are showing, or will be when you're next drawing.
pub var selected = Mate.ana

// A place that's been typed and not yet taken. It ends with the mode, but isn't a part of it, so
// that typing doesn't draw the whole page again.
pub var typed: TypedPlace? = none

pub live is_setting_up = @mode is :setting_up(_)
pub live is_watching = @mode is :watching(_)

// This is all that opening a situation ends: a replay or a rehearsal, setting up with any typed
// place, a stroke or a drag, and the choice of teammate.
pub fn start_afresh() {
  clock.reset()
  enter(:drawing)
  @selected = :ana
}

pub fn enter(take mode: Mode) {
  end_gestures()
  @typed = none
  @mode = mode
}

// Ends a replay or a rehearsal. Drawing or setting up goes on.
pub fn rewind() {
  clock.reset()
  if @is_watching { @mode = :drawing }
}

// Drops any stroke or drag, and makes the next change a step of Undo by itself.
pub fn end_gestures() {
  gesture.drop()
  history.end_adjustment()
}

pub fn select(mate: Mate) {
  end_gestures()
  @selected = mate
}

// A teammate who's picked while setting up is selected too.
pub fn set_picked(figure: Figure) {
  if figure is :mate(mate) { select(mate) } else { end_gestures() }
  if @is_setting_up { @mode = :setting_up(figure) }
}

pub fn set_typed(typed: TypedPlace?) { @typed = typed }

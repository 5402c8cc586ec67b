// The situation that's open, and what it has on the field.
import ../rules/situations { Situation }
import ./activity

// Files start in the order of their imports, so a deletion is told before a damaged play.
import ./bookmark
import ./boards

pub var situation = bookmark.situation()

// The six can never be set up. A replay and its result are only ever shown with the situation and
// the lineup that they're of.
tested claim if activity.is_setting_up { @situation is :own(_) }

tested claim if activity.mode is :watching(trial) {
  trial.situation == @situation and trial.setup == @board.setup
}

pub live title = boards.title_of(@situation)
pub live board = boards.get(@situation) else panic("the open situation is always there")
pub live play = @board.play()

live bookmarked = bookmark.keeper(@situation, @title)

// What was under way mustn't land on the situation that opens in its place.
pub fn switch_to(chosen: Situation) {
  @situation = chosen
  activity.start_afresh()
}

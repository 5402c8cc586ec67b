// The situations that can be opened: the six, and those of your own.
import json { Json }
import unicode
import ./plan { Plan }
import ./play { Play }
import ./scenarios { Scenario }
import ./setup { Setup }
import ./stars { Star }

pub const max_own = 12
pub const max_name_length = 30

pub type Situation = built_in(Scenario) | own(id: Text)

// What a situation has on the field, which is what Undo brings back.
pub data Board { setup: Setup, plan: Plan }

pub fn Board.play(self) -> Play { Play { lineup: @setup.lineup(), plan: @plan } }

pub type Name = Text where 1 <= it.char_count() <= max_name_length and unicode.trim(it) == it

// "My situation 1", or the lowest such number that isn't in use.
pub fn unused_name(names: [Text]) -> Name {
  var number = 1
  while names.has("My situation {number}") { number += 1 }
  "My situation {number}"
}

// A star is kept with the lineup that won it, so it can't be shown for any other.
pub data Prize { setup: Setup, star: Star }

// A situation of your own, as it's saved.
pub data Own { name: Name, made: Moment, board: Board, prizes: List<Prize> = [] }

pub Own is Json { is_saved = true }

pub fn Own.stars(self) -> List<Star> {
  claim every star: Star {
    result.has(star) == @prizes.has(Prize { setup: @board.setup, star })
  }

  Star.all.filter(star => @prizes.has(Prize { setup: @board.setup, star }))
}

// `played` is the lineup that the move began from, which another tab may have changed since.
pub fn Own.awarded(self, played: Setup, earned: [Star]) -> Own {
  claim identical(result, Own { ..self, prizes: result.prizes })
  claim every star: Star {
    result.stars().has(star)
      == (@stars().has(star) or (played == @board.setup and earned.has(star)))
  }

  @with_prizes(earned.map(star => Prize { setup: played, star }))
}

pub fn Own.changed_to(self, board: Board) -> Own {
  claim identical(result, Own { ..self, board, prizes: result.prizes })
  claim every star: Star {
    result.stars().has(star) == (@stars().has(star) and board.setup == @board.setup)
  }

  Own { ..self, board, prizes: if board.setup == @board.setup { @prizes } else { [] } }
}

// For Undo and Redo. `earlier` has the prizes of the lineups that this situation has had.
pub fn Own.restored_to(self, board: Board, earlier: [Prize]) -> Own {
  claim identical(result, Own { ..self, board, prizes: result.prizes })
  claim every star: Star {
    result.stars().has(star)
      == (earlier.has(Prize { setup: board.setup, star })
        or (@stars().has(star) and board.setup == @board.setup))
  }

  @changed_to(board).with_prizes(earlier)
}

// Adds those that were won with the lineup that it has now.
fn Own.with_prizes(self, offered: [Prize]) -> Own {
  possible = Star.all.map(star => Prize { setup: @board.setup, star })
  Own { ..copy self, prizes: possible.filter(it => @prizes.has(it) or offered.has(it)) }
}

expect unused_name([]) == "My situation 1"
expect unused_name(["My situation 3", "My situation 1", "My situation 02"]) == "My situation 2"

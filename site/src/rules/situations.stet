// The situations that can be opened: the six, and those of your own.
import json { Json }
import unicode
import ./plan { Plan }
import ./play { Play }
import ./scenarios { Scenario }
import ./setup { Setup }

pub const max_own = 12
pub const max_name_length = 30

pub type Situation = built_in(Scenario) | own(id: Text)

// What a situation has on the field, which is what Undo brings back.
pub data Board { setup: Setup, plan: Plan }

pub fn Board.play(self) -> Play { Play { lineup: @setup.lineup(), plan: @plan } }

pub type Name = Text where 1 <= it.char_count() <= max_name_length and unicode.trim(it) == it

// "My situation 1", or the lowest such number that isn't in use.
pub fn unused_name(names: [Text]) -> Name {
  var number = 1
  while names.has("My situation {number}") { number += 1 }
  "My situation {number}"
}

// A situation of your own, as it's saved.
pub data Own { name: Name, made: Moment, board: Board }

pub Own is Json { is_saved = true }

expect unused_name([]) == "My situation 1"
expect unused_name(["My situation 3", "My situation 1", "My situation 02"]) == "My situation 2"

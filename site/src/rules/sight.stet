import ./ball { Motion }
import ./cast { Mate }
import ./runner { Runner }

// What anyone in the park can see at one instant. The defense and the dog are given this and
// nothing else, which is why they can't read the plan. `ticks_since_kick` is none while the ball is
// held.
pub data Sight { team: Team, ball: Motion, ticks_since_kick: Int? }

// The teammates, in the order of `Mate.all`.
pub type Team = List<Runner> where it.size == 4

pub fn Sight.mate(self, mate: Mate) -> Runner { @team[Int(mate)] }

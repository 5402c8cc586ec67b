// How a player picks a pass. They weigh each one against the defenders, and aren't told of the dog.
import ./ball { Kick, Motion }
import ./cast { Rival }
import ./defense { Defender }
import ./pitch { Point, seconds_at }
import ./plan { Pass }
import ./terms { appears_open, ball_after, could_meet }

// A listed pass, and the kick that would play it right now.
pub data Option { pass: Pass, kick: Kick }

// A defender's race, from where they stand, to a spot that the ball passes after `seconds`.
pub data Race { rival: Rival, from: Point, spot: Point, seconds: F64, shortfall: F64 }

// `refusals` has the reason for turning down each option, from the top of the list. The option
// after those, if there is one, is the pass that's played.
pub data Decision { options: List<Option>, refusals: List<Race> }

pub fn Decision.chosen(self) -> read Option? { @options.get(@refusals.size) }

// The race is one that the defender whom it names would win, to a spot that the kick passes.
pub spec fn is_a_true_reason(race: Race, kick: Kick, defenders: [Defender]) -> Bool {
  any defender in defenders {
    defender.name == race.rival
      and identical(race.from, defender.runner.at)
      and any ticks in 1..=kick.ticks {
        could_meet(defender.runner, kick, ticks)
          and identical(race.spot, ball_after(kick.motion, ticks).at)
      }
  }
}

pub fn decide(options: [Option], defenders: [Defender]) -> Decision {
  claim identical(result.options, options) and result.refusals.size <= options.size

  // A pass is only refused because of a defender who appears able to intercept it, and who is
  // named.
  claim every i, race in result.refusals { is_a_true_reason(race, options[i].kick, defenders) }

  // Nobody plays a pass that a defender appears able to intercept.
  claim if result.chosen() is some(option) { appears_open(option.kick, defenders) }

  var refusals = List<Race>()
  for option in options {
    refusals.push(first_interception(option.kick, defenders) else break)
  }

  Decision { options, refusals }
}

fn first_interception(kick: Kick, defenders: [Defender]) -> Race? {
  claim match result {
    some(race) => is_a_true_reason(race, kick, defenders)
    none => appears_open(kick, defenders)
  }

  for i, motion in kick.path() {
    invariant every defender in defenders {
      every ticks in 1..=i { not could_meet(defender.runner, kick, ticks) }
    }

    if not motion.is_playable() { continue }
    seconds = seconds_at(i + 1)
    if defenders.first_where(it => it.runner.shortfall(motion.at, seconds) <= 0.0)
        is some(defender) {
      return race_to(motion.at, seconds, defender)
    }
  }

  none
}

// The nearest that any defender gets to a kick, which says how safe an open pass is.
pub fn closest_race(kick: Kick, defenders: [Defender]) -> Race? {
  var races = List<Race>()
  for i, motion in kick.path() {
    if motion.is_playable() {
      races.append(defenders.map(it => race_to(motion.at, seconds_at(i + 1), it)))
    }
  }

  races.min_by(it => it.shortfall)
}

fn race_to(spot: Point, seconds: F64, defender: Defender) -> Race {
  shortfall = defender.runner.shortfall(spot, seconds)
  Race { rival: defender.name, from: defender.runner.at, spot, seconds, shortfall }
}

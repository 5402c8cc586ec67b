// A plan, laid out from a lineup. This is what the teammates know and their opponents don't.
import ./ball
import ./cast { Mate }
import ./defense { Defender }
import ./passing { Option }
import ./pitch { Point, point, seconds_at, tick_seconds }
import ./plan { Corner, Plan }
import ./runner { Runner }
import ./runs
import ./sight { Team }
import ./terms

// Where everyone starts. `starts` is in the order of `Mate.all`, and Ana has the ball.
pub data Lineup { starts: [Point; 4], defenders: List<Defender>, dog: Point }

pub fn Lineup.start(self, mate: Mate) -> Point { @starts[Int(mate)] }

pub data Play { lineup: Lineup, plan: Plan }

pub fn Play.position(self, mate: Mate, seconds: F64) -> Point {
  runs.position_at(@lineup.start(mate), @plan.orders(mate).legs, seconds)
}

pub fn Play.team_at(self, tick: Int) -> Team {
  Mate.all.map(mate => {
    at = @position(mate, seconds_at(tick))
    Runner {
      build: :teammate,
      at,
      velocity: (at - @position(mate, seconds_at(tick - 1))) / tick_seconds,
    }
  })
}

// A player's list, with the kick for each pass. Teammates know each other's runs, so a pass is
// aimed at where its receiver will be.
pub fn Play.options(self, passer: Mate, tick: Int) -> List<Option> {
  claim result.map(option => option.pass) == terms.orders_for(passer, @plan).passes

  // Each kick leaves from the passer's feet, and a pass is aimed at where its receiver will be when
  // it arrives.
  claim every option in result {
    identical(option.kick.motion.at, @position(passer, seconds_at(tick)))
      and option.kick.ticks >= 1
      and identical(option.kick.target, match option.pass {
        :ground(mate) | :lob(mate) => @position(mate, seconds_at(tick + option.kick.ticks))
        :shot(corner) => inside_post(corner)
      })
  }

  from = @position(passer, seconds_at(tick))
  @plan.orders(passer).passes.map(pass => {
    kick = match pass {
      :ground(mate) => ball.aim(from, :rolled, ticks => @position(mate, seconds_at(tick + ticks)))
      :lob(mate) => ball.aim(from, :lofted, ticks => @position(mate, seconds_at(tick + ticks)))
      :shot(corner) => ball.aim(from, :driven, _ => inside_post(corner))
    }

    Option { pass, kick }
  })
}

pub fn inside_post(corner: Corner) -> Point {
  offset = pitch.goal_width / 2.0 - 0.4
  point(pitch.goal.x + (if corner == :left { -offset } else { offset }), 0.0)
}

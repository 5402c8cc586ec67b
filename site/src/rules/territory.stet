// Who could reach each square meter of grass first.
import ./game { Game }
import ./pitch { Point, point }
import ./runner { Runner }
import ./terms { milliseconds_away }

const columns = pitch.width.to_int_clamped()
const rows = pitch.depth.to_int_clamped()

pub table Side | label: Str {
  team         | "Your team"
  defense      | "Defense"
  dog          | "Biscuit"
}

// The rows run from the goal line back, and each runs from left to right.
pub data Patches { rows: List<List<Side>> }

data Contender { side: Side, runner: Runner }

spec fn nobody_beats(runner: Runner, spot: Point, game: Game) -> Bool {
  time = milliseconds_away(runner, spot)
  time <= milliseconds_away(game.dog.runner, spot)
    and (every defender in game.defenders { time <= milliseconds_away(defender.runner, spot) })
    and every mate in game.team { time <= milliseconds_away(mate, spot) }
}

spec fn gets_there_first(side: Side, spot: Point, game: Game) -> Bool {
  match side {
    :team => any mate in game.team { nobody_beats(mate, spot, game) }
    :defense => any defender in game.defenders { nobody_beats(defender.runner, spot, game) }
    :dog => nobody_beats(game.dog.runner, spot, game)
  }
}

pub fn survey(game: Game) -> Patches {
  claim result.rows.size == 30 and every row in result.rows { row.size == 44 }
  claim every y, row in result.rows {
    every x, side in row {
      gets_there_first(side, point(F64(x) + 0.5, F64(y) + 0.5), game)
    }
  }

  // The earlier one wins a tie, as when they go for the ball.
  var contenders: List<Contender> = [Contender { side: :dog, runner: game.dog.runner }]
  contenders += game.defenders.map(it => Contender { side: :defense, runner: it.runner })
  contenders += game.team.map(runner => Contender { side: :team, runner })

  // Everyone is on the list, and each is there for their own side.
  prove every i, it in game.defenders { identical(contenders[1 + i].runner, it.runner) }
  prove every i, mate in game.team {
    identical(contenders[1 + game.defenders.size + i].runner, mate)
  }

  prove every it in contenders {
    match it.side {
      :team => any mate in game.team { identical(mate, it.runner) }
      :defense => any defender in game.defenders { identical(defender.runner, it.runner) }
      :dog => identical(game.dog.runner, it.runner)
    }
  }

  Patches {
    rows: List.filled_by(
      rows,
      y => List.filled_by(columns, x => first_to(middle_of(x, y), contenders)),
    ),
  }
}

fn middle_of(column: Int, row: Int) -> Point { point(F64(column) + 0.5, F64(row) + 0.5) }

fn first_to(spot: Point, contenders: [Contender]) -> Side {
  claim any winner in contenders {
    winner.side == result and every other in contenders {
      milliseconds_away(winner.runner, spot) <= milliseconds_away(other.runner, spot)
    }
  }

  contenders.min_by(it => it.runner.milliseconds_to(spot))?.side else panic("the park is empty")
}

// A side's share of the pitch, to the nearest percent.
pub fn Patches.percent(self, side: Side) -> Int {
  won = @rows.sum(row => row.count(it => it == side))
  (won * 100 + rows * columns / 2) / (rows * columns)
}

// Neighboring patches in one row, which are drawn as one.
pub data Strip { row: Int, column: Int, length: Int }

pub fn Patches.strips(self, side: Side) -> List<Strip> {
  var strips = List<Strip>()
  for row, sides in @rows {
    for column, owner in sides {
      if owner != side { continue }
      if column > 0 and sides[column - 1] == side {
        strips[strips.size - 1].length += 1
      } else {
        strips.push(Strip { row, column, length: 1 })
      }
    }
  }

  strips
}

// The situations to solve. The first two teach the game.
import json { Json }
import ./cast { Mate, Rival }
import ./defense { Defender }
import ./pitch { point }
import ./play { Lineup }

pub table Scenario | title: Str {
  warm_up          | "Warm-up"
  good_boy         | "Good boy"
  corner           | "The corner"
  shadows          | "Shadows"
  the_wall         | "The wall"
  the_bus          | "Parked bus"
}

pub Scenario is Json

pub table briefing(scenario: Scenario) -> Str {
  :warm_up  => "This play is nearly ready. Run it to see what goes wrong. Then edit it, and drag from Dev to draw him a run toward the goal."
  :good_boy => "Dev is wide open, and nobody ever thinks of the dog. Rank Ben first on Ana’s list, so that Biscuit bolts the wrong way."
  :corner   => "The box is crowded, and a marked player who stands still is seldom open. Time a late run into it."
  :shadows  => "Everyone has a marker, but a sprint is faster than they are. Be on the move when the pass is ready."
  :the_wall => "Four defenders mind their spaces, and only the nearest comes out to the ball. Pull one out, and use the hole."
  :the_bus  => "Five defenders, a keeper, and a dog on the penalty spot. You’ll want your backups."
}

const keeper = Defender(:gus, :keep_goal, point(22.0, 1.5))

fn marker(name: Rival, mate: Mate, x: F64, y: F64) -> Defender {
  Defender(name, :mark(mate), point(x, y))
}

fn minder(name: Rival, x: F64, y: F64) -> Defender {
  Defender(name, :mind_space(point(x, y)), point(x, y))
}

pub fn Scenario.lineup(self) -> Lineup {
  match self {
    :warm_up => Lineup {
      starts: [point(22.0, 26.0), point(10.0, 17.0), point(35.0, 22.0), point(19.0, 20.0)],
      defenders: [keeper, marker(:hal, :ben, 12.0, 15.0), minder(:ivy, 32.0, 8.0)],
      dog: point(4.0, 27.0),
    }
    :good_boy => Lineup {
      starts: [point(24.0, 27.0), point(7.0, 25.0), point(36.0, 20.0), point(21.0, 10.0)],
      defenders: [keeper, marker(:hal, :cleo, 34.0, 17.5), minder(:ivy, 31.0, 6.0)],
      dog: point(22.0, 16.0),
    }
    :corner => Lineup {
      starts: [point(42.5, 1.5), point(37.0, 15.0), point(22.0, 21.0), point(13.0, 10.0)],
      defenders: [
        keeper,
        marker(:hal, :dev, 15.0, 7.5),
        minder(:ivy, 29.0, 5.0),
        minder(:jo, 22.0, 10.0),
      ],
      dog: point(30.0, 25.0),
    }
    :shadows => Lineup {
      starts: [point(22.0, 28.0), point(8.0, 17.0), point(36.0, 17.0), point(22.0, 12.0)],
      defenders: [
        keeper,
        marker(:hal, :ben, 10.0, 14.5),
        marker(:ivy, :cleo, 34.0, 14.5),
        marker(:jo, :dev, 22.0, 9.0),
        marker(:kit, :ana, 22.0, 19.0),
      ],
      dog: point(41.0, 3.0),
    }
    :the_wall => Lineup {
      starts: [point(22.0, 24.0), point(8.0, 21.0), point(36.0, 21.0), point(14.0, 27.0)],
      defenders: [
        keeper,
        minder(:hal, 12.0, 12.0),
        minder(:ivy, 19.0, 14.0),
        minder(:jo, 25.0, 14.0),
        minder(:kit, 32.0, 12.0),
      ],
      dog: point(5.0, 4.0),
    }
    :the_bus => Lineup {
      starts: [point(22.0, 27.0), point(6.0, 20.0), point(38.0, 20.0), point(17.0, 17.0)],
      defenders: [
        keeper,
        minder(:hal, 15.0, 7.0),
        minder(:ivy, 29.0, 7.0),
        minder(:jo, 24.0, 14.0),
        marker(:kit, :dev, 17.5, 14.0),
        marker(:lou, :cleo, 36.0, 17.5),
      ],
      dog: point(22.0, 6.0),
    }
  }
}

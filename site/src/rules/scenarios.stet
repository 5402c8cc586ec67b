// The situations to solve. The first two teach the game.
import json { Json }
import ./cast { Mate }
import ./plan { Spot }
import ./play { Lineup }
import ./setup { Layout, Post, Setup }

pub table Scenario | title: Str {
  warm_up          | "Warm-up"
  good_boy         | "Good boy"
  corner           | "The corner"
  shadows          | "Shadows"
  the_wall         | "The wall"
  the_bus          | "Parked bus"
}

pub Scenario is Json

pub table briefing(scenario: Scenario) -> Str {
  :warm_up  => "This play is nearly ready. Run it to see what goes wrong. Then edit it, and drag from Dev to draw him a run toward the goal."
  :good_boy => "Dev is wide open, and nobody ever thinks of the dog. Rank Ben first on Ana’s list, so that Biscuit bolts the wrong way."
  :corner   => "The box is crowded, and a marked player who stands still is seldom open. Time a late run into it."
  :shadows  => "Everyone has a marker, but a sprint is faster than they are. Be on the move when the pass is ready."
  :the_wall => "Four defenders mind their spaces, and only the nearest comes out to the ball. Pull one out, and use the hole."
  :the_bus  => "Five defenders, a keeper, and a dog on the penalty spot. You’ll want your backups."
}

// Places are in tenths of a meter.
fn spot(x: Int, y: Int) -> Spot { Spot { x, y } }

fn marker(mate: Mate, x: Int, y: Int) -> Post { Post { at: spot(x, y), marks: mate } }

fn minder(x: Int, y: Int) -> Post { Post { at: spot(x, y) } }

pub fn Scenario.lineup(self) -> Lineup { @setup().lineup() }

pub fn Scenario.setup(self) -> Setup {
  match self {
    :warm_up => Layout {
      ana: spot(220, 260),
      ben: spot(100, 170),
      cleo: spot(350, 220),
      dev: spot(190, 200),
      gus: setup.in_goal,
      hal: marker(:ben, 120, 150),
      ivy: minder(320, 80),
      dog: spot(40, 270),
    }
    :good_boy => Layout {
      ana: spot(240, 270),
      ben: spot(70, 250),
      cleo: spot(360, 200),
      dev: spot(210, 100),
      gus: setup.in_goal,
      hal: marker(:cleo, 340, 175),
      ivy: minder(310, 60),
      dog: spot(220, 160),
    }
    :corner => Layout {
      ana: spot(425, 15),
      ben: spot(370, 150),
      cleo: spot(220, 210),
      dev: spot(130, 100),
      gus: setup.in_goal,
      hal: marker(:dev, 150, 75),
      ivy: minder(290, 50),
      jo: minder(220, 100),
      dog: spot(300, 250),
    }
    :shadows => Layout {
      ana: spot(220, 280),
      ben: spot(80, 170),
      cleo: spot(360, 170),
      dev: spot(220, 120),
      gus: setup.in_goal,
      hal: marker(:ben, 100, 145),
      ivy: marker(:cleo, 340, 145),
      jo: marker(:dev, 220, 90),
      kit: marker(:ana, 220, 190),
      dog: spot(410, 30),
    }
    :the_wall => Layout {
      ana: spot(220, 240),
      ben: spot(80, 210),
      cleo: spot(360, 210),
      dev: spot(140, 270),
      gus: setup.in_goal,
      hal: minder(120, 120),
      ivy: minder(190, 140),
      jo: minder(250, 140),
      kit: minder(320, 120),
      dog: spot(50, 40),
    }
    :the_bus => Layout {
      ana: spot(220, 270),
      ben: spot(60, 200),
      cleo: spot(380, 200),
      dev: spot(170, 170),
      gus: setup.in_goal,
      hal: minder(150, 70),
      ivy: minder(290, 70),
      jo: minder(240, 140),
      kit: marker(:dev, 175, 140),
      lou: marker(:cleo, 360, 175),
      dog: spot(220, 60),
    }
  }
}

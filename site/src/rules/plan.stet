// The play that's drawn: each teammate's run, and their ranked list of passes. Plans are saved and
// come in by links, so every limit is on a type, where it's tested as a plan is read.
import json { Json }
import ./cast { Mate }
import ./pitch { Point, point }

pub const max_legs = 3
pub const max_bends = 40
pub const max_passes = 4
pub const max_tenths = 50

// A delay, in tenths of a second.
pub type Tenths = Int where 0 <= it <= max_tenths

// A place on the pitch, in tenths of a meter.
pub data Spot { x: Int, y: Int } where 0 <= x <= 440 and 0 <= y <= 300

pub fn Spot.nearest(at: Point) -> Spot {
  Spot {
    x: (at.x * 10.0).round().to_int_clamped(0, 440),
    y: (at.y * 10.0).round().to_int_clamped(0, 300),
  }
}

pub fn Spot.point(self) -> Point { point(F64(@x) / 10.0, F64(@y) / 10.0) }

pub table Pace | label: Str | speed: F64 {
  jog          | "Jog"      | 3.5
  sprint       | "Sprint"   | 6.5
}

pub type Route = List<Spot> where 1 <= it.size <= max_bends

// One stretch of a run. The player stands still for `wait`, and then follows the route.
pub data Leg { route: Route, wait: Tenths = 0, pace: Pace = :sprint }

pub type Corner = left | right

// A shot is listed and judged like any other pass.
pub type Pass = ground(Mate) | lob(Mate) | shot(Corner)

pub fn Pass.receiver(self) -> Mate? {
  match self {
    :ground(mate) | :lob(mate) => mate
    :shot(_) => none
  }
}

pub fn Pass.label(self) -> Text {
  match self {
    :ground(mate) => "Pass to {mate.label}"
    :lob(mate) => "Lob to {mate.label}"
    :shot(corner) => "Shoot {corner.name}"
  }
}

// Everything that this player could put on their list.
pub fn passes_for(passer: Mate) -> List<Pass> {
  others = Mate.all.filter(mate => mate != passer)
  others.map(mate => Pass.ground(mate))
    + others.map(mate => Pass.lob(mate))
    + Corner.all.map(corner => Pass.shot(corner))
}

pub type Legs = List<Leg> where it.size <= max_legs
pub type Passes = List<Pass> where it.size <= max_passes and has_no_repeats(it)

fn has_no_repeats(passes: [Pass]) -> Bool {
  passes.all(pass => passes.count(other => other == pass) == 1)
}

// `hold` is how long the player keeps the ball before they start to look at their passes, unless
// they're to start sooner if a defender closes them down.
pub data Orders {
  legs: Legs = [],
  passes: Passes = [],
  hold: Tenths = 3,
  sooner_if_closed_down: Bool = false,
}

fn Orders.passes_to(self, mate: Mate) -> Bool { @passes.any(pass => pass.receiver() == mate) }

pub data Plan {
  ana: Orders = Orders {},
  ben: Orders = Orders {},
  cleo: Orders = Orders {},
  dev: Orders = Orders {},
}
  where not (ana.passes_to(:ana)
    or ben.passes_to(:ben)
    or cleo.passes_to(:cleo)
    or dev.passes_to(:dev))

pub Plan is Json

pub fn Plan.orders(self, mate: Mate) -> read Orders {
  match mate {
    :ana => @ana
    :ben => @ben
    :cleo => @cleo
    :dev => @dev
  }
}

pub fn Plan.with_orders(self, mate: Mate, orders: Orders) -> Plan {
  match mate {
    :ana => Plan { ..self, ana: orders }
    :ben => Plan { ..self, ben: orders }
    :cleo => Plan { ..self, cleo: orders }
    :dev => Plan { ..self, dev: orders }
  }
}

// Plans that come with the page.
import ./plan { Leg, Orders, Pace, Passes, Plan, Spot, Tenths }
import ./scenarios { Scenario }

fn run_to(
  x: Int,
  y: Int,
  passes: Passes,
  wait: Tenths = 0,
  hold: Tenths = 3,
  pace: Pace = :sprint,
) -> Orders {
  Orders { legs: [Leg { route: [Spot { x, y }], wait, pace }], passes, hold }
}

const striker = Orders { passes: [:shot(:left), :shot(:right)] }

// What's on the board at first. The two lessons are each one change away from a goal.
pub fn opening_plan(scenario: Scenario) -> Plan {
  match scenario {
    :warm_up => Plan {
      ana: Orders { passes: [:ground(:ben), :ground(:cleo)] },
      ben: run_to(50, 110, [], pace: :jog),
      cleo: run_to(300, 100, [:ground(:dev), :lob(:dev)]),
      dev: striker,
    }
    :good_boy => Plan {
      ana: Orders { passes: [:ground(:dev), :ground(:ben)] },
      ben: Orders { passes: [:ground(:dev)], hold: 8 },
      dev: striker,
    }
    else => Plan {}
  }
}

// A plan that earns every star, for someone who's stuck.
pub fn answer(scenario: Scenario) -> Plan {
  match scenario {
    :warm_up => Plan {
      ana: run_to(210, 120, [:ground(:ben), :ground(:dev)], hold: 0),
      ben: run_to(170, 160, [:ground(:cleo)]),
      cleo: run_to(240, 160, [:ground(:ana)]),
      dev: run_to(180, 90, [:shot(:left)]),
    }
    :good_boy => Plan {
      ana: run_to(310, 150, [:ground(:cleo)]),
      ben: run_to(190, 230, [:ground(:dev)], wait: 20),
      cleo: run_to(270, 120, [:ground(:ana), :lob(:ben)], wait: 20),
      dev: run_to(160, 70, [:shot(:right)]),
    }
    :corner => Plan {
      ana: run_to(340, 100, [:ground(:dev), :ground(:ben)], wait: 20),
      ben: run_to(250, 130, [:ground(:dev)], wait: 20),
      cleo: run_to(270, 90, [:shot(:right)], wait: 20),
      dev: run_to(280, 80, [:ground(:cleo)]),
    }
    :shadows => Plan {
      ana: run_to(110, 240, [:ground(:ben)]),
      ben: run_to(200, 130, [:ground(:dev)]),
      cleo: run_to(260, 90, [:shot(:right)], wait: 20),
      dev: run_to(100, 90, [:ground(:ana), :ground(:cleo)], wait: 20),
    }
    :the_wall => Plan {
      ana: run_to(210, 140, [:ground(:dev)]),
      ben: run_to(110, 90, [:ground(:cleo)]),
      cleo: run_to(280, 50, [:shot(:right)], wait: 15),
      dev: run_to(110, 160, [:ground(:cleo), :ground(:ben)]),
    }
    :the_bus => Plan {
      ana: run_to(260, 110, [:ground(:ben)]),
      ben: run_to(180, 190, [:ground(:dev)], wait: 20, hold: 5),
      cleo: run_to(200, 110, [:shot(:left)]),
      dev: run_to(100, 220, [:ground(:ana), :ground(:cleo)], wait: 5),
    }
  }
}

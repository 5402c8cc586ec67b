// Where the browser keeps the plays of the six. Each has a key of its own, so that neither damage
// to one play nor a save of it can touch another.
import storage
import ../rules/plan { Plan }
import ../rules/scenarios { Scenario }

// What the browser has for one of the six. It's `unknown` if some text that an earlier version
// saved is too damaged to say whether it had this play.
pub type Saved = nothing | readable(Plan) | unreadable | unknown

// Each job here has to spell out the six, since a slot can't be kept in a list or handed to a
// closure. The keys are written out so that saved/ records them, and a change to one is caught.
pub helper six_slots(on.outside_change) {
  // A slot sets aside any text that it can't read, before it saves over it.
  live warm_up = storage.slot("play/warm_up", Plan {}, on.outside_change: on.outside_change())
  live good_boy = storage.slot("play/good_boy", Plan {}, on.outside_change: on.outside_change())
  live corner = storage.slot("play/corner", Plan {}, on.outside_change: on.outside_change())
  live shadows = storage.slot("play/shadows", Plan {}, on.outside_change: on.outside_change())
  live the_wall = storage.slot("play/the_wall", Plan {}, on.outside_change: on.outside_change())
  live the_bus = storage.slot("play/the_bus", Plan {}, on.outside_change: on.outside_change())

  pub fn saved(scenario: Scenario) -> Saved {
    match scenario {
      :warm_up => saved_in(@warm_up)
      :good_boy => saved_in(@good_boy)
      :corner => saved_in(@corner)
      :shadows => saved_in(@shadows)
      :the_wall => saved_in(@the_wall)
      :the_bus => saved_in(@the_bus)
    }
  }

  pub fn save(scenario: Scenario, plan: Plan) {
    match scenario {
      :warm_up => save_in(@warm_up, plan)
      :good_boy => save_in(@good_boy, plan)
      :corner => save_in(@corner, plan)
      :shadows => save_in(@shadows, plan)
      :the_wall => save_in(@the_wall, plan)
      :the_bus => save_in(@the_bus, plan)
    }
  }

  pub fn read_again() {
    @warm_up.read_again()
    @good_boy.read_again()
    @corner.read_again()
    @shadows.read_again()
    @the_wall.read_again()
    @the_bus.read_again()
  }
}

fn saved_in(slot: storage.slot<Plan>) -> Saved {
  if slot.found is some(plan) { return :readable(plan) }
  if slot.is_unreadable { :unreadable } else { :nothing }
}

fn save_in(slot: storage.slot<Plan>, plan: Plan) { slot.change(it => it = copy plan) }

// The stars that have been earned. They add up over any number of plays.
import storage
import ../rules/scenarios { Scenario }
import ../rules/setup { Setup }
import ../rules/situations { Situation }
import ../rules/stars { Star }
import ./other_tabs
import ./shelf

live won = storage.slot("stars", List<(Scenario, Star)>())

pub fn won_in(situation: Situation) -> List<Star> {
  match situation {
    :built_in(scenario) => Star.all.filter(star => @won.value.has((scenario, star)))
    :own(id) => shelf.get(id)?.stars() else []
  }
}

pub fn award(situation: Situation, played: Setup, earned: [Star]) {
  match situation {
    :built_in(scenario) => for star in earned {
      @won.change(it => if not it.has((scenario, star)) { it.push((scenario, star)) })
    }
    :own(id) => {
      other_tabs.catch_up()
      shelf.change(id, own => own = own.awarded(played, earned))
    }
  }
}

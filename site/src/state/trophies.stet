// The stars that have been earned. They add up over any number of plays.
import storage
import ../rules/scenarios { Scenario }
import ../rules/situations { Situation }
import ../rules/stars { Star }

live won = storage.slot("stars", List<(Scenario, Star)>())

pub fn won_in(situation: Situation) -> List<Star> {
  :built_in(scenario) = situation else return []
  Star.all.filter(star => @won.value.has((scenario, star)))
}

pub fn award(situation: Situation, earned: [Star]) {
  :built_in(scenario) = situation else return
  for star in earned {
    @won.change(it => if not it.has((scenario, star)) { it.push((scenario, star)) })
  }
}

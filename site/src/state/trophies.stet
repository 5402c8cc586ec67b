// The stars that have been earned. They add up over any number of plays.
import storage
import ../rules/scenarios { Scenario }
import ../rules/stars { Star }

live won = storage.slot("stars", List<(Scenario, Star)>())

pub fn won_in(scenario: Scenario) -> List<Star> {
  Star.all.filter(star => @won.value.has((scenario, star)))
}

pub fn award(scenario: Scenario, earned: [Star]) {
  for star in earned {
    @won.change(it => if not it.has((scenario, star)) { it.push((scenario, star)) })
  }
}

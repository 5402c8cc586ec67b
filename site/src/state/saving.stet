// The play that each of the six has, and telling someone if theirs couldn't be read.
import widgets/toasts
import ../rules/coach
import ../rules/plan { Plan }
import ../rules/scenarios { Scenario }
import ./old_saves { old_plays }
import ./play_slots { Saved, six_slots }

pub helper saved_plays(on.outside_change) {
  live slots = six_slots(on.outside_change: on.outside_change())
  live earlier = old_plays(on.outside_change: on.outside_change())

  live damaged = Scenario.all.filter(it => saved(it) is :unreadable | :unknown)
  var reported = List<Scenario>()

  // What an earlier version saved counts until that play is saved again.
  fn saved(scenario: Scenario) -> Saved {
    newest = @slots.saved(scenario)
    if newest is :nothing { @earlier.saved(scenario) } else { newest }
  }

  pub fn plan_for(scenario: Scenario) -> Plan {
    if saved(scenario) is :readable(plan) { plan } else { coach.opening_plan(scenario) }
  }

  pub fn save(scenario: Scenario, plan: Plan) {
    // A link can save a play as the page opens, before anything has been reported.
    report_damage()
    @earlier.stop_reporting(Scenario.all.filter(it => saved(it) == :unknown))
    @slots.save(scenario, plan)
  }

  pub fn read_again() {
    @slots.read_again()
    @earlier.read_again()
  }

  task watch_for_damage {
    restart on @damaged

    report_damage()
  }

  fn report_damage() {
    news = @damaged.filter(it => not @reported.has(it))
    @reported = @damaged

    for it in news.filter(it => saved(it) == :unreadable) {
      warn("Your saved play for “{it.title}” couldn’t be read, so it has its opening play.")
    }

    if news.any(it => saved(it) == :unknown and @earlier.needs_reporting(it)) {
      warn(
        if @damaged.size == Scenario.all.size {
          "Your saved plays couldn’t be read, so each situation has its opening play."
        } else {
          "Some of your saved plays couldn’t be read, so their situations have their opening plays."
        }
      )
    }
  }
}

// It stays until it's dismissed, since the tab may have opened in the background.
fn warn(message: Str) { toasts.show(message, kind: :error, duration: 0s) }

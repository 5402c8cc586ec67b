// The plays that are kept in the browser. Each situation has a key of its own, so that neither
// damage to one play nor a save of it can touch another.
import storage
import widgets/toasts
import ../rules/coach
import ../rules/plan { Plan }
import ../rules/saves { Saved }
import ../rules/scenarios { Scenario }

pub helper saved_plays(on.outside_change) {
  // A slot sets aside any text that it can't read, before it saves over it.
  live warm_up = storage.slot("play/warm_up", Plan {}, on.outside_change: on.outside_change())
  live good_boy = storage.slot("play/good_boy", Plan {}, on.outside_change: on.outside_change())
  live corner = storage.slot("play/corner", Plan {}, on.outside_change: on.outside_change())
  live shadows = storage.slot("play/shadows", Plan {}, on.outside_change: on.outside_change())
  live the_wall = storage.slot("play/the_wall", Plan {}, on.outside_change: on.outside_change())
  live the_bus = storage.slot("play/the_bus", Plan {}, on.outside_change: on.outside_change())

  // What earlier versions saved is never written, and counts until a situation is saved again.
  // Their slot reads all six plays or none, so it's only here to hear a tab with the old page.
  var old_plays = read_old_plays()
  live old_slot = storage.slot("plans", Map<Scenario, Plan>(), on.outside_change: hear_old_page())

  // The `unknown` situations that were reported before the last save, and so needn't be again.
  live written_off = storage.slot("written_off", List<Scenario>())

  live damaged = Scenario.all.filter(it => saved(it) is :unreadable | :unknown)
  var reported = List<Scenario>()

  fn saved(situation: Scenario) -> Saved {
    (found, is_unreadable) = match situation {
      :warm_up => (@warm_up.found, @warm_up.is_unreadable)
      :good_boy => (@good_boy.found, @good_boy.is_unreadable)
      :corner => (@corner.found, @corner.is_unreadable)
      :shadows => (@shadows.found, @shadows.is_unreadable)
      :the_wall => (@the_wall.found, @the_wall.is_unreadable)
      :the_bus => (@the_bus.found, @the_bus.is_unreadable)
    }

    if found is some(plan) { return :readable(plan) }
    if is_unreadable { :unreadable } else { @old_plays[Int(situation)] }
  }

  pub fn plan_for(situation: Scenario) -> Plan {
    if saved(situation) is :readable(plan) { plan } else { coach.opening_plan(situation) }
  }

  pub fn save(situation: Scenario, plan: Plan) {
    // A link can save a play as the page opens, before anything has been reported.
    report_damage()
    unknown = Scenario.all.filter(it => saved(it) == :unknown)
    if not unknown.is_empty() { @written_off.set(unknown) }

    match situation {
      :warm_up => @warm_up.change(it => it = copy plan)
      :good_boy => @good_boy.change(it => it = copy plan)
      :corner => @corner.change(it => it = copy plan)
      :shadows => @shadows.change(it => it = copy plan)
      :the_wall => @the_wall.change(it => it = copy plan)
      :the_bus => @the_bus.change(it => it = copy plan)
    }
  }

  // Takes in any save that this tab has missed, as it may while it's frozen.
  pub fn catch_up() {
    @warm_up.read_again()
    @good_boy.read_again()
    @corner.read_again()
    @shadows.read_again()
    @the_wall.read_again()
    @the_bus.read_again()
    @old_slot.read_again()
  }

  fn hear_old_page() {
    @old_plays = read_old_plays()
    on.outside_change()
  }

  task watch_for_damage {
    restart on @damaged

    report_damage()
  }

  fn report_damage() {
    news = @damaged.filter(it => not @reported.has(it))
    @reported = @damaged

    for it in news.filter(it => saved(it) == :unreadable) {
      warn("Your saved play for “{it.title}” couldn’t be read, so it has its opening play.")
    }

    if news.any(it => saved(it) == :unknown and not @written_off.value.has(it)) {
      warn(
        if @damaged.size == Scenario.all.size {
          "Your saved plays couldn’t be read, so each situation has its opening play."
        } else {
          "Some of your saved plays couldn’t be read, so their situations have their opening plays."
        }
      )
    }
  }
}

// It stays until it's dismissed, since the tab may have opened in the background.
fn warn(message: Str) { toasts.show(message, kind: :error, duration: 0s) }

// In the order of `Scenario.all`. When an earlier version couldn't read "plans", its next save
// moved that text, sound plays and all, to "plans.unread", and a later one to "plans.unread.2".
fn read_old_plays() -> List<Saved> {
  moved = Storage.keys(:local).filter(key => key.starts_with("plans.unread")).reversed()
  texts = ([Text("plans")] + moved).filter_map(key => Storage.get(:local, key))
  Scenario.all.map(it => saves.in_old_texts(texts, it))
}

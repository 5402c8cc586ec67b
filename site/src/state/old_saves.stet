// Reading what earlier versions of the page saved. They kept all six plays in one text, as
// `[["warm_up",{…}],["corner",{…}]]`, which this version never writes.
import json
import storage
import ../rules/plan { Plan }
import ../rules/scenarios { Scenario }
import ./play_slots { Saved }

pub helper old_plays(on.outside_change) {
  var plays = read_plays()

  // This slot reads all six plays or none, so it's only here to hear a tab that has the old page.
  live old_slot = storage.slot("plans", Map<Scenario, Plan>(), on.outside_change: hear_old_page())

  // An `unknown` play may never have existed, so it's only reported until the next save of any.
  live already_reported = storage.slot("written_off", List<Scenario>())

  pub fn saved(scenario: Scenario) -> Saved { @plays[Int(scenario)] }

  pub fn needs_reporting(scenario: Scenario) -> Bool { not @already_reported.value.has(scenario) }

  pub fn stop_reporting(unknown: [Scenario]) {
    if not unknown.is_empty() { @already_reported.set(unknown) }
  }

  pub fn read_again() { @old_slot.read_again() }

  fn hear_old_page() {
    @plays = read_plays()
    on.outside_change()
  }
}

// In the order of `Scenario.all`. When an earlier version couldn't read "plans", its next save
// moved that text, sound plays and all, to "plans.unread", and a later one to "plans.unread.2".
fn read_plays() -> List<Saved> {
  moved = Storage.keys(:local).filter(key => key.starts_with("plans.unread")).reversed()
  texts = ([Text("plans")] + moved).filter_map(key => Storage.get(:local, key))
  Scenario.all.map(it => in_old_texts(texts, it))
}

// The texts come newest first, and an older one counts only if the newer surely have nothing.
fn in_old_texts(texts: [Text], scenario: Scenario) -> Saved {
  texts.map(text => in_old_text(text, scenario)).first_where(it => it != :nothing) else :nothing
}

// The play is found by its name, so that it can be read even if the rest of the text isn't JSON.
fn in_old_text(text: Str, scenario: Scenario) -> Saved {
  (_, some(rest)) = text.cut_text(json.encode(scenario)) else {
    is_sound = json.try_decode<List<(Scenario, json.RawJson)>>(text) is not none
    return if is_sound { :nothing } else { :unknown }
  }

  body = rest.trim().strip_prefix(",") else return :unreadable
  for end, byte in body.bytes {
    if byte == ']' and json.try_decode<Plan>(body[..end]) is some(plan) { return :readable(plan) }
  }

  :unreadable
}

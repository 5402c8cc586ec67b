import json
import test_tabs { BrowserTab, css, open_blank_tab, open_tab, role, wait }
import ../rules/coach
import ../rules/link { SharedPlay }
import ../rules/plan { Orders, Plan }
import ../rules/scenarios { Scenario }
import ../steps { pick_tab, plan_shown, starred, storage_of }

with test_tabs

// A play that's easy to tell from any other: Ana's hold is 2.0 s in the first situation, 2.1 s in
// the next, and so on, and Ben's is a second more.
fn own_plan(scenario: Scenario) -> Plan {
  ana = Orders { passes: [:ground(:ben)], hold: 20 + Int(scenario) }
  Plan { ..coach.answer(scenario), ana, ben: Orders { hold: 30 + Int(scenario) } }
}

// What the page used to keep under "plans".
fn old_text(scenarios: [Scenario]) -> Text {
  json.encode(Map.of(scenarios, it => (it, own_plan(it))))
}

fn opened_with(text: Str) -> BrowserTab {
  tab = open_blank_tab()
  tab.store(:local, "plans", text)
  tab.visit("/")
  tab
}

fn plan_in(tab: BrowserTab, scenario: Scenario) -> Plan {
  pick_tab(tab, scenario.title)
  plan_shown(tab)
}

fn errors(tab: BrowserTab) -> List<Text> {
  tab.texts(css("[data-kind=error]")).map(it => it.replace(" ×", ""))
}

fn error_for(scenario: Scenario) -> Text {
  "Your saved play for “{scenario.title}” couldn’t be read, so it has its opening play."
}

fn stored_texts(tab: BrowserTab) -> List<Text> {
  tab.stored_keys(:local).filter_map(key => tab.stored(:local, key))
}

// Replaces `sound` wherever it's stored, and returns the text that held it.
fn damage(tab: BrowserTab, sound: Str, damaged: Str) -> Text {
  key = tab.stored_keys(:local).first_where(it => tab.stored(:local, it)?.contains(sound) == true)
    else panic("that isn't stored")
  text = (tab.stored(:local, key) else "").replace(sound, damaged)
  tab.store(:local, key, text)
  text
}

test "a damaged play costs just its own situation, and its text is kept" {
  tab = opened_with(old_text([:good_boy, :warm_up]))
  tab.store(:local, "stars", `[["shadows","goal"]]`)
  is_saved_again = each(false, true)
  if is_saved_again {
    pick_tab(tab, "Ben")
    tab.type("Holds it first", "50")
  }

  damaged = damage(tab, if is_saved_again { `"hold":50` } else { `"hold":30` }, `"hold":51`)
  tab.reload()
  expect errors(tab) == [error_for(:warm_up)]
  expect plan_in(tab, :good_boy) == own_plan(:good_boy)
  expect plan_in(tab, :warm_up) == coach.opening_plan(:warm_up)
  expect starred(tab) == ["Shadows"]

  for hold in ["7", "8"] { tab.type("Holds it first", hold) }
  tab.reload()
  expect tab.value("Holds it first") == "8" and errors(tab) == []
  expect stored_texts(tab).has(damaged) and plan_in(tab, :good_boy) == own_plan(:good_boy)
}

test "six old plays carry over, and none comes back over a later change" {
  (tab, other) = (opened_with(old_text(Scenario.all)), open_tab("/"))
  for scenario in Scenario.all { expect plan_in(tab, scenario) == own_plan(scenario) }
  pick_tab(tab, "The corner")
  tab.click("Start over")
  tab.click("Replace it")
  expect plan_in(other, :corner) == coach.opening_plan(:corner)
  tab.reload()
  expect errors(tab) == []
  for it in Scenario.all {
    expect plan_in(tab, it) == if it == :corner { coach.opening_plan(it) } else { own_plan(it) }
  }
}

// A hold that's out of range, of the wrong type, missing, not JSON, or that ends its play early.
const bad_holds = ["-1", `"3"`, "", "3x", "3}}", "3}]"]

test "whichever play is damaged and however, it's named and the other five stay" {
  set_time_limit(3m)
  (hurt, is_old) = (each(Scenario.all), each(true, false))
  tab = opened_with(old_text(if is_old { Scenario.all } else { [] }))
  if not is_old {
    for scenario in Scenario.all {
      tab.visit("/?play={link.encode_play(SharedPlay { scenario, plan: own_plan(scenario) })}")
    }
  }

  damaged = damage(tab, `"hold":` + "{30 + Int(hurt)}", `"hold":` + bad_holds[Int(hurt)])
  tab.reload()
  expect errors(tab) == [error_for(hurt)]
  for it in Scenario.all {
    expect plan_in(tab, it) == if it == hurt { coach.opening_plan(it) } else { own_plan(it) }
    tab.type("Holds it first", "7")
  }

  expect stored_texts(tab).has(damaged)
}

test "two tabs that save different situations at the same instant both keep their plays" {
  (one, other) = (opened_with(old_text(Scenario.all)), open_tab("/"))
  pick_tab(other, "Shadows")
  before = storage_of(one)
  one.type("Holds it first", "7")
  written = storage_of(one).filter(it => not before.has(it))

  // A browser has no lock, so the other tab can save before the first one's write gets there.
  for (key, _) in written {
    one.store(:local, key, before.first_where(it => it.0 == key)?.1)
  }

  other.type("Holds it first", "9")
  for (key, text) in written { one.store(:local, key, text) }

  for tab in [one, other] { tab.reload() }
  expect one.value("Holds it first") == "7" and other.value("Holds it first") == "9"
}

test "if none of the old text can be read, the page says so until the next save, and keeps it" {
  text = each("woof", "", old_text(Scenario.all)[..5])
  tab = opened_with(text)
  for _ in 0..2 {
    expect errors(tab)
      == ["Your saved plays couldn’t be read, so each situation has its opening play."]
    tab.reload()
  }

  tab.type("Holds it first", "7")
  tab.reload()
  expect errors(tab) == [] and tab.value("Holds it first") == "7" and stored_texts(tab).has(text)
}

test "old text that's cut short gives what it can, and the page says that the rest is lost" {
  whole = old_text([:warm_up, :good_boy, :corner])
  tab = opened_with(whole[..whole.size / 2])
  expect tab.value("Holds it first") == "20"
  expect errors(tab) == [
    "Some of your saved plays couldn’t be read, so their situations have their opening plays.",
    error_for(:good_boy),
  ]
}

test "an open tab keeps the play that it has, and saving it keeps each damaged text" {
  tab = open_tab("/")
  var damaged = List<Text>()
  for hold in ["7", "8"] {
    tab.type("Holds it first", hold)
    damaged.push(damage(tab, `"hold":` + hold, `"hold":9` + hold))
    expect tab.value("Holds it first") == hold and errors(tab) == []
  }

  tab.type("Holds it first", "9")
  expect damaged.all(text => stored_texts(tab).has(text))
}

test "an open tab reports another tab's save if it can't read it" {
  tab = opened_with(old_text([:warm_up]))
  tab.store(:local, "play/warm_up", "woof")
  expect errors(tab) == [error_for(:warm_up)] and tab.value("Holds it first") == "3"
  tab.type("Holds it first", "7")
  expect errors(tab) == [error_for(:warm_up)]
}

test "a link that takes the place of an unreadable play doesn't hush it up" {
  tab = open_blank_tab()
  tab.store(:local, "plans", `[["corner",{"ana":{"hold":51}}]]`)
  tab.visit("/?play={link.encode_play(SharedPlay { scenario: :corner, plan: own_plan(:corner) })}")
  wait(1m)
  expect tab.value("Holds it first") == "22" and errors(tab) == [error_for(:corner)]
}

test "a tab that still has the old page can't save over a later change" {
  tab = opened_with("[]")
  tab.type("Holds it first", "7")
  tab.store(:local, "plans", old_text(Scenario.all))
  expect tab.value("Holds it first") == "7" and tab.is_enabled("Undo")
  expect plan_in(tab, :shadows) == own_plan(:shadows)
}

test "sound plays that the old page set aside with a damaged one carry over too" {
  tab = opened_with(old_text([:good_boy, :corner, :warm_up]))
  damaged = damage(tab, `"hold":30`, `"hold":51`)

  // This is what the old page does at its next save, which here is of The corner.
  tab.store(:local, "plans.unread", damaged)
  tab.store(:local, "plans", `[["corner",{}]]`)
  tab.reload()
  expect errors(tab) == [error_for(:warm_up)]
  expect plan_in(tab, :good_boy) == own_plan(:good_boy) and plan_in(tab, :corner) == Plan {}
}

test "with no room to save, old plays still show, and a change says that it wasn't saved" {
  tab = opened_with(old_text([:warm_up]))
  tab.set_storage_full(true)
  tab.reload()
  expect tab.value("Holds it first") == "20"
  tab.type("Holds it first", "7")
  expect tab.value("Holds it first") == "7"
  expect tab.is_visible("Your changes couldn't be saved on this device.")

  tab.set_storage_full(false)
  tab.click("Remove Pass to Ben")
  tab.reload()
  expect tab.value("Holds it first") == "7" and tab.count(css(".pass")) == 0
}

// A frozen tab can miss a save like this.
fn missing_a_save() -> BrowserTab {
  tab = open_tab("/")
  tab.store(:local, "play/warm_up", json.encode(own_plan(:warm_up)), is_heard: false)
  tab
}

test "a tab that missed another's save asks before the coach's play replaces it" {
  tab = missing_a_save()
  tab.click("Use the coach’s play")
  expect tab.count(role(:dialog)) == 1
  tab.click("Keep mine")
  tab.reload()
  expect plan_shown(tab) == own_plan(:warm_up)
}

type Change = slide | draw | undo | redo

test "a change to a play that's out of date shows the newer play, and doesn't save over it" {
  tab = open_tab("/")
  for tenths in ["7", "8"] {
    tab.type("Holds it first", tenths)
    pick_tab(tab, "Ben")
  }

  tab.click("Undo")
  tab.store(:local, "play/warm_up", json.encode(own_plan(:warm_up)), is_heard: false)
  match each(Change.all) {
    :slide => tab.type("Holds it first", "9")
    :draw => tab.press_in("The field", "up")
    :undo => tab.click("Undo")
    :redo => tab.click("Redo")
  }

  expect plan_shown(tab) == own_plan(:warm_up) and tab.is_disabled("Undo")
  tab.reload()
  expect plan_shown(tab) == own_plan(:warm_up)
}

test "saved text that can't be read gives the opening plan" {
  tab = open_tab("/")
  tab.store(:local, "plans", `[["warm_up",{"ana":{"hold":-4}}]]`)
  tab.reload()
  expect tab.count(css(".pass")) == 2
}

import test_tabs { BrowserTab, open_tab, role }
import ../rules/coach
import ../rules/link { SharedPlay }
import ../rules/plan { Orders, Plan }
import ../rules/scenarios { Scenario }
import ../steps { pick_tab, plan_shown, sooner_box, with_coachs_play }

with test_tabs

test "Start over and the coach's play ask before they replace a play of your own" {
  tab = open_tab("/")
  tab.type("Holds it first", "10")
  tab.click("Start over")
  expect tab.count(role(:dialog)) == 1
  tab.click("Keep mine")
  tab.reload()
  expect tab.value("Holds it first") == "10"

  tab.click("Use the coach’s play")
  tab.click("Replace it")
  expect tab.value("Holds it first") == "0"
  tab.click("Undo")
  expect tab.value("Holds it first") == "10"

  tab.click("Redo")
  tab.click("Start over")
  expect tab.count(role(:dialog)) == 0 and tab.value("Holds it first") == "3"
}

fn showing(scenario: Scenario, plan: Plan) -> BrowserTab {
  tab = open_tab("/?play={link.encode_play(SharedPlay { scenario, plan })}")
  tab.reload()
  tab
}

const own_orders = Orders { passes: [:shot(:right)], hold: 11 }
const own_plan = Plan { ana: own_orders, ben: own_orders, cleo: own_orders, dev: own_orders }

// The screen writes a control as [Undo], [Undo, disabled] or [Ana, on].
fn controls(tab: BrowserTab) -> List<Text> {
  labels = tab.screen().split('[').list()[1..].map(it => Text(it.cut(']').0))
  labels.filter(it => not it.has(','))
}

test "no single press and a reload can cost more than the selected player's orders" {
  set_time_limit(2m)
  tab = showing(:warm_up, own_plan)
  labels = controls(tab)
  expect labels.has("Start over") and labels.has("Use the coach’s play")
  tab.click(each(labels))
  tab.reload()
  pick_tab(tab, "Warm-up")
  expect Plan { ..plan_shown(tab), ana: own_orders } == own_plan
}

type Board = opening | coachs | own | from_elsewhere
type Answer = accept | decline | escape

test "a button asks just when the play is your own, and only a yes changes it or Undo" {
  set_time_limit(2m)
  (scenario, board) = (Scenario.good_boy, each(Board.all))
  (opening, coachs) = (coach.opening_plan(scenario), coach.answer(scenario))
  (label, offered) = each(("Start over", opening), ("Use the coach’s play", coachs))
  had = match board {
    :opening => opening
    :coachs => coachs
    :own => own_plan
    :from_elsewhere => coach.answer(:warm_up)
  }

  tab = showing(scenario, had)
  expect tab.is_disabled(label) == (had == offered)
  if had == offered { return }

  tab.click(label)
  is_own = board is :own | :from_elsewhere
  expect tab.count(role(:dialog)) == if is_own { 1 } else { 0 }
  answer = if is_own { each(Answer.all) } else { Answer.accept }
  match answer {
    :accept => if is_own { tab.click("Replace it") }
    :decline => tab.click("Keep mine")
    :escape => tab.press("escape")
  }

  expect tab.is_enabled("Undo") == (answer == :accept)
  expect tab.is_visible("Undo brings back the play that you had.") == (answer == :accept)
  if answer == :accept {
    expect plan_shown(tab) == offered
    tab.click("Undo")
  }

  tab.reload()
  expect plan_shown(tab) == had
}

test "the page's keys do nothing behind the question" {
  tab = open_tab("/")
  tab.type("Holds it first", "10")
  tab.click("Start over")
  for key in ["ctrl+z", "r", "escape"] { tab.press(key) }
  expect tab.value("Holds it first") == "10" and tab.is_focused("Start over")
}

test "the coach's play with only a box changed is your own, so Start over asks first" {
  tab = with_coachs_play("The wall")
  tab.click(sooner_box)
  tab.click("Start over")
  expect tab.count(role(:dialog)) == 1
  tab.click("Keep mine")
  expect tab.is_checked(sooner_box)
  tab.click("Use the coach’s play")
  tab.click("Replace it")
  expect not tab.is_checked(sooner_box)
}

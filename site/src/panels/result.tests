import test_tabs { css }
import ../steps { opened_at, orders_shown, outcome, pick_tab, time_shown, with_coachs_play }

with test_tabs

test "a pass that's cut out says so, and Try again goes back to the orders that were showing" {
  tab = with_coachs_play("Shadows")
  pick_tab(tab, "Dev")
  tab.type("Holds it first", "1")
  expect outcome(tab) == "Cut out" and time_shown(tab) == "2.75 s"
  expect tab.is_visible("It looked open to Dev, but Ivy was quicker than expected.")
  tab.click("Try again")
  expect orders_shown(tab) == ["Dev"] and time_shown(tab) == "0.00 s"
}

test "a goal in the last of the six has no Next" {
  tab = with_coachs_play("Parked bus")
  expect outcome(tab) == "Goal!" and time_shown(tab) == "4.40 s"
  expect tab.is_visible("Cleo scores, with 5.60 s to spare.")
  expect tab.count(css(".result button")) == 0
}

test "a pass that runs through him between two ticks is his" {
  tab = opened_at("Good boy")
  tab.drag(css(".pass .name", text: "Pass to Ben"), css(".pass .name", text: "Pass to Dev"))
  pick_tab(tab, "Ben")
  tab.type("Holds it first", "5")
  expect outcome(tab) == "Biscuit has it!" and tab.value("Replay time") == "43"
  expect tab.is_visible("Ben checked every defender, and never thought of the dog.")
  expect tab.count(css(".won")) == 0
}

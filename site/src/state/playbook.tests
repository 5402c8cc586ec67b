import test_tabs { css, open_tab }
import ../steps { outcome, pick_tab }

with test_tabs

test "Undo takes back a whole slide at once, and Redo brings it back" {
  tab = open_tab("/")
  tab.click("Remove Pass to Ben")
  for tenths in ["4", "5", "6"] { tab.type("Holds it first", tenths) }
  tab.click("Undo")
  expect tab.value("Holds it first") == "3" and tab.count(css(".pass")) == 1
  tab.click("Undo")
  expect tab.count(css(".pass")) == 2 and tab.is_disabled("Undo")
  tab.click("Redo")
  tab.click("Redo")
  expect tab.value("Holds it first") == "6" and tab.is_disabled("Redo")
}

test "each situation keeps its own plan after a reload, and Undo doesn't cross between them" {
  tab = open_tab("/")
  tab.type("Holds it first", "7")
  pick_tab(tab, "Shadows")
  expect tab.value("Holds it first") == "3" and tab.is_disabled("Undo")
  tab.type("Holds it first", "9")
  tab.reload()
  pick_tab(tab, "Warm-up")
  expect tab.value("Holds it first") == "7"
  pick_tab(tab, "Shadows")
  expect tab.value("Holds it first") == "9"
}

test "two tabs keep each other's changes, and neither can undo the other's" {
  (one, other) = (open_tab("/"), open_tab("/"))
  one.type("Holds it first", "7")
  other.click("Remove Pass to Ben")
  expect one.count(css(".pass")) == 1 and one.is_disabled("Undo")
  expect other.value("Holds it first") == "7"
}

test "saved text that can't be read gives the opening plan" {
  tab = open_tab("/")
  tab.store(:local, "plans", `[["warm_up",{"ana":{"hold":-4}}]]`)
  tab.reload()
  expect tab.count(css(".pass")) == 2
}

test "a play that the coach's replaced can be brought back after going on to the next situation" {
  tab = open_tab("/")
  tab.type("Holds it first", "7")
  tab.click("Use the coach’s play")
  expect outcome(tab) == "Goal!"
  tab.click("Next: Good boy")
  pick_tab(tab, "Warm-up")
  expect tab.is_enabled("Undo")
  tab.click("Undo")
  expect tab.value("Holds it first") == "7"
}

test "another tab's work on another situation leaves Undo alone" {
  (one, other) = (open_tab("/"), open_tab("/"))
  one.type("Holds it first", "7")
  one.click("Start over")
  pick_tab(other, "Shadows")
  other.type("Holds it first", "9")
  expect one.is_enabled("Undo")
  one.click("Undo")
  expect one.value("Holds it first") == "7" and other.value("Holds it first") == "9"
}

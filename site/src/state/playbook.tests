import test_tabs { open_tab }
import ../steps { pick_tab }

with test_tabs

test "each situation keeps its own plan after a reload, and Undo doesn't cross between them" {
  tab = open_tab("/")
  tab.type("Holds it first", "7")
  pick_tab(tab, "Shadows")
  expect tab.value("Holds it first") == "3" and tab.is_disabled("Undo")
  tab.type("Holds it first", "9")
  tab.reload()
  pick_tab(tab, "Warm-up")
  expect tab.value("Holds it first") == "7"
  pick_tab(tab, "Shadows")
  expect tab.value("Holds it first") == "9"
}

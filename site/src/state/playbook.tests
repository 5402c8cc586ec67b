import test_tabs { css, open_tab }
import ../steps { pick_tab }

with test_tabs

test "each situation keeps its own plan after a reload, and Undo doesn't cross between them" {
  tab = open_tab("/")
  tab.type("Holds it first", "7")
  pick_tab(tab, "Shadows")
  expect tab.value("Holds it first") == "3" and tab.is_disabled("Undo")
  tab.type("Holds it first", "9")
  tab.reload()
  pick_tab(tab, "Warm-up")
  expect tab.value("Holds it first") == "7"
  pick_tab(tab, "Shadows")
  expect tab.value("Holds it first") == "9"
}

test "saved text that can't be read gives the opening plan" {
  tab = open_tab("/")
  tab.store(:local, "plans", `[["warm_up",{"ana":{"hold":-4}}]]`)
  tab.reload()
  expect tab.count(css(".pass")) == 2
}

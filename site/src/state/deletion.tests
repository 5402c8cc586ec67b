// A tab is told when another deletes the situation that it has open.
import test_tabs { BrowserTab, css, open_tab, wait }
import ../steps { delete_open, open_title, pick_tab, with_copy_of }

with test_tabs

fn times_told(tab: BrowserTab, name: Str = "My situation 1") -> Int {
  tab.count(css(".toast", showing: "“{name}” was deleted in another tab."))
}

test "only the tab that had it open is told, and the message is still there a day later" {
  (first, second, third) = (with_copy_of("Warm-up"), open_tab("/"), open_tab("/"))
  pick_tab(second, "My situation 1")
  pick_tab(third, "Shadows")
  delete_open(first)
  expect [first, second, third].map(tab => times_told(tab)) == [0, 1, 0]
  wait(24h)
  expect open_title(second) == "Warm-up" and times_told(second) == 1
}

import test_tabs { BrowserTab, css, open_tab }
import ../steps { outcome, pick_tab, starred, stars_listed }

with test_tabs

test "stars come at the end of the replay, and last through a later miss and a reload" {
  tab = open_tab("/")
  pick_tab(tab, "Shadows")
  tab.click("Use the coach’s play")
  tab.click("Run the play")
  expect stars_listed(tab) == []
  tab.click("Edit the play")
  expect outcome(tab) == "Goal!" and tab.count(css(".result .won")) == 3

  tab.click("Edit the play")
  tab.click("Start over")
  expect outcome(tab) == "Tackled" and tab.is_visible("Ana has no passes listed")
  tab.reload()
  expect stars_listed(tab).size == 3
  expect starred(tab) == ["Shadows"]
}

test "a goal earns just its own stars, and leads on to the next situation" {
  tab = open_tab("/")
  pick_tab(tab, "Good boy")
  tab.click("Remove Pass to Dev")
  expect outcome(tab) == "Goal!"
  expect stars_listed(tab) == ["Score", "Score, and leave Biscuit sniffing for a decoy"]
  tab.click("Next: The corner")
  expect stars_listed(tab) == [] and tab.is_visible("Run the play")
}

test "a later goal with fewer stars takes none away" {
  tab = open_tab("/")
  pick_tab(tab, "Good boy")
  tab.click("Use the coach’s play")
  expect outcome(tab) == "Goal!"

  tab.click("Edit the play")
  tab.click("Start over")
  tab.click("Remove Pass to Dev")
  expect outcome(tab) == "Goal!" and tab.count(css(".result .won")) == 2
  expect stars_listed(tab).size == 3
}

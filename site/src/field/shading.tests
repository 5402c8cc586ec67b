import test_tabs { css, open_tab }
import ../rules/coach
import ../rules/game
import ../rules/play { Play }
import ../rules/scenarios { Scenario }

// The figures were worked out apart from this code, from the lineup and everyone's speed.
test "the shading and its key show who'd get where first" with test_tabs {
  tab = open_tab("/")
  tab.click("Run the play")
  tab.type("Replay time", "0")
  at_first = tab.texts(css(".share"))
  expect at_first == ["Your team 52%", "Defense 34%", "Biscuit 14%"]
  expect (tab.attribute(css(".shading .dog"), "d") else "").ends_with("M0,29h16v1H0z")
  expect (tab.attribute(css(".shading .team"), "d") else "").ends_with("M16,29h28v1H16z")

  tab.type("Replay time", "30")
  expect tab.texts(css(".share")) != at_first
  tab.click("Shade who gets there first")
  expect tab.count(css(".shading")) == 0
}

test "the shading is of the very tick that's shown" with test_tabs {
  frames =
    game.play_out(Play { lineup: Scenario.warm_up.lineup(), plan: coach.opening_plan(:warm_up) })
  tab = open_tab("/")
  tab.click("Run the play")
  for tick in [30, 31, 66, 1] {
    tab.type("Replay time", "{tick}")
    patches = territory.survey(frames[tick])
    for side in Side.all {
      expect tab.attribute(css(".shading .{side.name}"), "d")
        == patches.strips(side).map(outline).join("")
    }
  }
}

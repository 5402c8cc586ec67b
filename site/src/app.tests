import test_tabs { css, open_tab }
import ./steps { outcome, pick_tab }

with test_tabs

test "the first screen has everyone in place, and the opening play's runs" {
  tab = open_tab("/")
  expect tab.texts(css(".person")) == ["Gus", "Hal", "Ivy", "Ana", "Ben", "Cleo", "Dev"]
  expect tab.attribute(css(".person[data-name=Cleo]"), "transform") == "translate(35,22)"
  expect tab.attribute(css("[data-name=Cleo] .route"), "d") == "M35,22 30,10"
  expect tab.attribute(css(".marking"), "d") == "M12,15 10,17"

  // Cleo sprints 13 m, so she's halfway after one second and there after two.
  expect tab.texts(css("[data-name=Cleo] .second")) == ["1", "2"]
  expect tab.attribute(css("[data-name=Cleo] .second", text: "1"), "transform")
    == "translate(32.5,16)"
}

test "each situation has its own defense" {
  tab = open_tab("/")
  pick_tab(tab, "The wall")
  expect tab.count(css(".zone")) == 4 and tab.count(css(".marking")) == 0
}

test "the page fits a phone" {
  tab = open_tab("/")
  tab.resize(360, 740)
  expect not tab.overflows_horizontally(css("html"))
  _ = outcome(tab)
  expect not tab.overflows_horizontally(css("html"))
}

test "clicking about at random breaks nothing" {
  set_time_limit(2m)
  tab = open_tab("/")
  tab.set_frame_rate(10)
  tab.run_random_steps(80)
}

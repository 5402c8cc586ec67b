import test_tabs { css, open_tab, role }

with test_tabs

test "the first screen has everyone in place, and the opening play's runs" {
  tab = open_tab("/")
  expect tab.texts(css(".person")) == ["Gus", "Hal", "Ivy", "Ana", "Ben", "Cleo", "Dev"]
  expect tab.attribute(css(".person[data-name=Cleo]"), "transform") == "translate(35,22)"
  expect tab.attribute(css("[data-name=Cleo] .route"), "d") == "M35,22 30,11"
  expect tab.attribute(css(".marking"), "d") == "M12,15 10,17"

  // Cleo sprints 12.08 m, and has done 6.5 of them after one second.
  expect tab.texts(css("[data-name=Cleo] .second")) == ["1"]
  expect tab.attribute(css("[data-name=Cleo] .second", text: "1"), "transform")
    == "translate(32.31,16.08)"
}

test "each situation has its own defense" {
  tab = open_tab("/")
  tab.click(css("[role=tab]", showing: "The wall"))
  expect tab.count(css(".zone")) == 4 and tab.count(css(".marking")) == 0
}

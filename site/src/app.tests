import test_tabs { css, open_tab, role }

with test_tabs

test "the first screen has everyone in place, and the opening play's runs" {
  tab = open_tab("/")
  expect tab.texts(css(".person")) == ["Gus", "Hal", "Ivy", "Ana", "Ben", "Cleo", "Dev"]
  expect tab.attribute(css(".person[data-name=Cleo]"), "transform") == "translate(35,22)"
  expect tab.attribute(css("[data-name=Cleo] .route"), "d") == "M35,22 30,10"
  expect tab.attribute(css(".marking"), "d") == "M12,15 10,17"

  // Cleo sprints 13 m, so she's halfway after one second and there after two.
  expect tab.texts(css("[data-name=Cleo] .second")) == ["1", "2"]
  expect tab.attribute(css("[data-name=Cleo] .second", text: "1"), "transform")
    == "translate(32.5,16)"
}

test "each situation has its own defense" {
  tab = open_tab("/")
  tab.click(css("[role=tab]", showing: "The wall"))
  expect tab.count(css(".zone")) == 4 and tab.count(css(".marking")) == 0
}

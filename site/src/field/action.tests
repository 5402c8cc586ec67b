import test_tabs { css, open_tab }

test "one ball is drawn, with whoever holds it" with test_tabs {
  tab = open_tab("/")
  tab.click("Run the play")
  tab.type("Replay time", "60")
  expect tab.texts(css(".person:has(.ring)")) == ["Dev"]
  expect tab.attribute(css(".ball"), "transform") == "translate(19,18.6)"

  tab.type("Replay time", "66")
  expect tab.count(css(".ring")) == 0
  expect tab.count(css(".ball")) == 1 and tab.count(css(".lap .ball")) == 1
}

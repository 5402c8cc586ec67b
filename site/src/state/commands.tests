import test_tabs { css, open_tab }
import ../steps { route }

with test_tabs

test "keys select, run and undo, but can't change the plan behind a replay" {
  tab = open_tab("/")
  tab.press("n")
  expect tab.texts(css(".person:has(.ring)")) == ["Ben"]
  tab.click("Remove leg 1")
  for key in ["r", "ctrl+z", "p"] { tab.press(key) }
  expect tab.is_visible("Play")
  tab.press("r")
  expect route(tab, "Ben") is none
  tab.press("ctrl+z")
  expect route(tab, "Ben") == "M10,17 5,11"
}

test "Escape drops a stroke" {
  tab = open_tab("/")
  tab.point_at("The field", 35.0, 22.0)
  tab.pointer_down()
  tab.point_at("The field", 40.0, 5.0)
  expect route(tab, "Cleo") == "M35,22 40,5"
  tab.press("escape")
  tab.pointer_up()
  expect route(tab, "Cleo") == "M35,22 30,10"
}

test "the help opens and closes, and keeps its keys from the page" {
  tab = open_tab("/")
  tab.click("How to play")
  expect tab.is_visible("Mind the dog")
  tab.press("r")
  tab.click("Got it")
  expect not tab.is_visible("Mind the dog") and tab.is_visible("Run the play")
}

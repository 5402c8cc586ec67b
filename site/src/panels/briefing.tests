import test_tabs { open_tab, role }

with test_tabs

test "Start over and the coach's play ask before they replace a play of your own" {
  tab = open_tab("/")
  tab.type("Holds it first", "10")
  tab.click("Start over")
  expect tab.count(role(:dialog)) == 1
  tab.click("Keep mine")
  tab.reload()
  expect tab.value("Holds it first") == "10"

  tab.click("Use the coach’s play")
  tab.click("Replace it")
  expect tab.value("Holds it first") == "0"
  tab.click("Undo")
  expect tab.value("Holds it first") == "10"

  tab.click("Redo")
  tab.click("Start over")
  expect tab.count(role(:dialog)) == 0 and tab.value("Holds it first") == "3"
}

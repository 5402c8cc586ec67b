import test_tabs { open_tab, role }
import ../steps { sooner_box }

with test_tabs

test "How to play explains the box" {
  tab = open_tab("/")
  tab.click("How to play")
  expect tab.has_text(role(:dialog), sooner_box)
}

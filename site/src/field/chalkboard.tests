import test_tabs { css, open_tab }
import ../steps { pick_tab }

test "a rehearsal moves the runners, and the selected player's passes with them" with test_tabs {
  tab = open_tab("/")
  pick_tab(tab, "Cleo")
  expect tab.count(css(".rehearsing")) == 0 and tab.texts(css(".lane")) == ["1", "2"]

  tab.type("Rehearsal time", "20")
  expect tab.texts(css(".rehearsing")) == ["Ben", "Cleo"]
  expect tab.attribute(css(".rehearsing[data-name=Cleo]"), "transform") == "translate(32.5,16)"
  expect tab.count(css(".flight[d^='M32.5,16 ']")) == 2

  // The defense doesn't come to rehearsals.
  expect tab.attribute(css("[data-name=Hal]"), "transform") == "translate(12,15)"
  tab.click("Run the play")
  expect tab.texts(css(".clock")) == ["0.00 s"]
}

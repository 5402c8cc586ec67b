import test_tabs { BrowserTab, css }
import ../steps { outcome, pick_tab, picked, place_of, places, put, setting_up, with_copy_of }

with test_tabs

fn typed(tab: BrowserTab) -> (Text, Text) {
  (tab.value("From the left touchline"), tab.value("From the goal line"))
}

test "exactly the least gap is taken, and less is refused by name and adds nothing to Undo" {
  tab = setting_up("Good boy")
  good_boy = places(tab)
  expect typed(tab) == ("24.0", "27.0")
  put(tab, "Ana", "22.0", "20.9")
  expect tab.is_visible("Ana and Biscuit have to start at least 5.0 m apart.")
  expect places(tab) == good_boy and typed(tab) == ("24.0", "27.0") and tab.is_disabled("Undo")

  put(tab, "Biscuit", "21.0", "23.0")
  put(tab, "Biscuit", "21.1", "23.0")
  put(tab, "Hal", "8.2", "26.6")
  put(tab, "Hal", "8.2", "26.5")
  expect tab.is_visible("Ben and Hal have to start at least 2.0 m apart.")
  expect place_of(tab, "Biscuit") == "21,23" and place_of(tab, "Hal") == "8.2,26.6"

  for _ in 0..2 { tab.click("Undo") }
  expect places(tab) == good_boy and typed(tab) == ("34.0", "17.5") and tab.is_disabled("Undo")
  for name in ["Jo", "Kit", "Lou"] { tab.click("Add {name}") }
  expect places(tab)[3..6] == ["Jo 17,5", "Kit 27,5", "Lou 7,5"]
  expect tab.is_visible("All six are playing.") and tab.count(css("button", showing: "Add ")) == 0
}

test "a typed place can be on the lines, but not beyond them or finer than a tenth" {
  tab = setting_up("Good boy")
  for (x, y) in [
    ("44.1", "5"), ("5", "30.1"), ("-0.1", "5"), ("5.25", "5"), ("", "5"), ("x", "5"),
  ] {
    put(tab, "Ben", x, y)
    expect place_of(tab, "Ben") == "7,25" and tab.is_disabled("Undo")
  }

  put(tab, "Ben", "44", "0")
  put(tab, "Biscuit", "0", "30")
  tab.reload()
  expect place_of(tab, "Ben") == "44,0" and place_of(tab, "Biscuit") == "0,30"
}

test "a defender can be given a job, removed and brought back, and Gus only keeps goal" {
  tab = setting_up("Good boy")
  tab.click("Ivy")
  tab.type("Job", "Marks Cleo")
  expect tab.count(css(".marking")) == 2 and tab.count(css(".zone")) == 0
  tab.click("Remove Ivy")
  expect picked(tab) == ["Ana"]
  tab.click("Add Ivy")
  expect tab.value("Job") == "" and tab.attribute(css(".zone"), "cx") == "17"
  tab.click("Hal")
  tab.type("Job", "Minds this space")
  expect tab.count(css(".marking")) == 0 and tab.count(css(".zone")) == 2
  tab.click("Gus")
  expect tab.is_visible("Gus only keeps goal.") and not tab.is_visible("Job")
}

test "the lineup and the play share one Undo" {
  tab = with_copy_of("Good boy")
  tab.type("Holds it first", "7")
  tab.click("Set up")
  put(tab, "Ben", "5", "5")
  tab.click("Done")
  tab.type("Holds it first", "9")
  for (hold, place) in [("9", "5,5"), ("8", "5,5"), ("8", "7,25")] {
    expect tab.value("Holds it first") == hold and place_of(tab, "Ben") == place
    tab.click("Undo")
  }

  pick_tab(tab, "Ana")
  expect tab.value("Holds it first") == "3" and tab.is_disabled("Undo")
}

test "setting up ends when the play is run or another situation is opened, and the six have none" {
  tab = setting_up("Good boy")
  _ = outcome(tab)
  tab.click("Set up")
  expect tab.is_visible("Run the play") and tab.is_visible("Move")
  pick_tab(tab, "Good boy")
  expect not tab.is_visible("Set up") and not tab.is_visible("Move")
}

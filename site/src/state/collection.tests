import test_tabs { css, open_tab, role }
import ../steps {
  delete_open, open_title, outcome, own_names, pick_tab, picked, place_of, route, with_copy_of,
}

with test_tabs

const no_room = "You can have 12 situations of your own. Delete one to make room."

test "a copy opens with the same lineup and play, and ends the same way" {
  tab = with_copy_of("Good boy")
  expect own_names(tab) == ["My situation 1"] and open_title(tab) == "My situation 1"
  expect tab.is_disabled("Undo") and not tab.is_visible("Use the coach’s play")
  expect outcome(tab) == "Biscuit has it!" and tab.texts(css(".clock")) == ["0.85 s"]
}

test "a copy and its original each keep their own play and Undo, and it's still open after a reload" {
  tab = open_tab("/")
  tab.type("Holds it first", "7")
  tab.click("Copy this situation")
  expect tab.value("Holds it first") == "7" and tab.is_disabled("Undo")
  tab.type("Holds it first", "9")
  pick_tab(tab, "Warm-up")
  expect tab.value("Holds it first") == "7"
  tab.click("Undo")
  pick_tab(tab, "My situation 1")
  tab.reload()
  expect open_title(tab) == "My situation 1" and tab.value("Holds it first") == "9"
  pick_tab(tab, "Warm-up")
  expect open_title(tab) == "Warm-up" and tab.value("Holds it first") == "3"
}

test "there can be 12, oldest first, and one more is refused" {
  tab = open_tab("/")
  for _ in 0..12 { tab.click("Copy this situation") }
  expect not tab.is_visible(no_room)
  tab.click("Copy this situation")
  expect tab.is_visible(no_room) and open_title(tab) == "My situation 12"
  tab.reload()
  expect own_names(tab) == List.filled_by(12, i => "My situation {i + 1}")
}

test "Start over asks even about a play that was only copied, and then empties it" {
  tab = with_copy_of("Warm-up")
  tab.click("Start over")
  expect tab.count(role(:dialog)) == 1
  tab.click("Keep mine")
  expect route(tab, "Cleo") == "M35,22 30,10"
  tab.click("Start over")
  tab.click("Replace it")
  expect tab.count(css(".route")) == 0 and tab.count(css(".pass")) == 0
  expect tab.is_disabled("Start over")
  tab.click("Undo")
  expect route(tab, "Cleo") == "M35,22 30,10"
}

test "the Tab key can get to both rows of situations, whichever is open" {
  tab = with_copy_of("Shadows")
  expect tab.count(css(`.situations [role=tab][tabindex="0"]`)) == 2
  pick_tab(tab, "Shadows")
  expect tab.count(css(`.situations [role=tab][tabindex="0"]`)) == 2
}

test "a name is trimmed, has 1 to 30 characters, and may repeat" {
  tab = with_copy_of("Good boy")
  tab.click("Copy this situation")
  for name in ["é".repeat(30), "My situation 1", "x"] {
    steps.rename(tab, " {name}\u{a0}")
    expect own_names(tab) == ["My situation 1", name] and tab.value("Name") == name
  }

  for name in ["   ", "", "x".repeat(31)] {
    steps.rename(tab, name)
    expect tab.is_visible("A name has to have 1 to 30 characters.") and tab.value("Name") == "x"
  }

  tab.reload()
  expect own_names(tab) == ["My situation 1", "x"]
}

test "a name that's still being typed goes to its own situation when another is opened" {
  tab = with_copy_of("Good boy")
  tab.click("Copy this situation")
  tab.type("Name", "Sunday")
  pick_tab(tab, "My situation 1")
  expect own_names(tab) == ["My situation 1", "Sunday"] and tab.value("Name") == "My situation 1"
}

test "Delete asks first and opens Warm-up, and the next copy takes the free number but goes last" {
  tab = with_copy_of("Shadows")
  tab.click("Copy this situation")
  pick_tab(tab, "My situation 1")
  tab.click("Delete")
  tab.press("escape")
  expect open_title(tab) == "My situation 1"
  delete_open(tab)
  expect open_title(tab) == "Warm-up" and own_names(tab) == ["My situation 2"]
  expect tab.is_disabled("Undo") and not tab.is_visible("Delete") and not tab.is_visible("Name")
  tab.click("Copy this situation")
  tab.reload()
  expect own_names(tab) == ["My situation 2", "My situation 1"]
}

test "a copy that there's no room for still takes a typed place, and setting up goes on" {
  set_time_limit(2m)
  tab = open_tab("/")
  for _ in 0..12 { tab.click("Copy this situation") }
  tab.click("Set up")
  tab.type("From the left touchline", "30")
  tab.click("Copy this situation")
  expect tab.is_visible(no_room) and own_names(tab).size == 12
  expect open_title(tab) == "My situation 12" and picked(tab) == ["Ana"]
  expect place_of(tab, "Ana") == "30,26"
  tab.click("Undo")
  expect place_of(tab, "Ana") == "22,26" and tab.is_disabled("Undo")
}

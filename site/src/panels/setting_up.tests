import test_tabs { BrowserTab, css, open_tab, wait }
import ../rules/coach
import ../rules/link { SharedPlay }
import ../steps {
  delete_open, draw, miss, open_title, outcome, pick_tab, picked, place_of, places, put, setting_up,
  stars_listed, storage_of, type_place, with_copy_of,
}

with test_tabs

const across = "From the left touchline"
const along = "From the goal line"

const too_near_dev = "Ana and Dev have to start at least 2.0 m apart."
const too_wide = "The pitch is 0 to 44 m across."
const not_tenths = "Type a place in meters to a tenth, such as 22.5."

fn typed(tab: BrowserTab) -> (Text, Text) { (tab.value(across), tab.value(along)) }

test "a defender can be given a job, removed and brought back, and Gus only keeps goal" {
  tab = setting_up("Good boy")
  tab.click("Ivy")
  tab.type("Job", "Marks Cleo")
  expect tab.count(css(".marking")) == 2 and tab.count(css(".zone")) == 0
  tab.click("Remove Ivy")
  expect picked(tab) == ["Ana"]
  tab.click("Add Ivy")
  expect tab.value("Job") == "" and tab.attribute(css(".zone"), "cx") == "17"
  tab.click("Hal")
  tab.type("Job", "Minds this space")
  expect tab.count(css(".marking")) == 0 and tab.count(css(".zone")) == 2
  tab.click("Gus")
  expect tab.is_visible("Gus only keeps goal.") and not tab.is_visible("Job")
}

test "the lineup and the play share one Undo" {
  tab = with_copy_of("Good boy")
  tab.type("Holds it first", "7")
  tab.click("Set up")
  put(tab, "Ben", "5", "5")
  tab.click("Done")
  tab.type("Holds it first", "9")
  for (hold, place) in [("9", "5,5"), ("8", "5,5"), ("8", "7,25")] {
    expect tab.value("Holds it first") == hold and place_of(tab, "Ben") == place
    tab.click("Undo")
  }

  pick_tab(tab, "Ana")
  expect tab.value("Holds it first") == "3" and tab.is_disabled("Undo")
}

test "setting up ends when the play is run or another situation is opened, and the six have none" {
  tab = setting_up("Good boy")
  _ = outcome(tab)
  tab.click("Set up")
  expect tab.is_visible("Run the play") and tab.is_visible("Move")
  pick_tab(tab, "Good boy")
  expect not tab.is_visible("Set up") and not tab.is_visible("Move")
}

test "exactly the least gap is taken, and less is refused by name and adds nothing to Undo" {
  tab = setting_up("Good boy")
  good_boy = places(tab)
  expect typed(tab) == ("24.0", "27.0")
  put(tab, "Ana", "22.0", "20.9")
  expect tab.is_visible("Ana and Biscuit have to start at least 5.0 m apart.")
  expect places(tab) == good_boy and typed(tab) == ("24.0", "27.0") and tab.is_disabled("Undo")

  put(tab, "Biscuit", "21.0", "23.0")
  put(tab, "Biscuit", "21.1", "23.0")
  put(tab, "Hal", "8.2", "26.6")
  put(tab, "Hal", "8.2", "26.5")
  expect tab.is_visible("Ben and Hal have to start at least 2.0 m apart.")
  expect place_of(tab, "Biscuit") == "21,23" and place_of(tab, "Hal") == "8.2,26.6"

  for _ in 0..2 { tab.click("Undo") }
  expect places(tab) == good_boy and typed(tab) == ("34.0", "17.5") and tab.is_disabled("Undo")
  for name in ["Jo", "Kit", "Lou"] { tab.click("Add {name}") }
  expect places(tab)[3..6] == ["Jo 17,5", "Kit 27,5", "Lou 7,5"]
  expect tab.is_visible("All six are playing.") and tab.count(css("button", showing: "Add ")) == 0
}

test "a typed place can be on the lines, but not beyond them or finer than a tenth" {
  tab = setting_up("Good boy")
  for (x, y) in [
    ("44.1", "5"), ("5", "30.1"), ("-0.1", "5"), ("5.25", "5"), ("", "5"), ("x", "5"),
  ] {
    put(tab, "Ben", x, y)
    expect place_of(tab, "Ben") == "7,25" and tab.is_disabled("Undo")
  }

  put(tab, "Ben", "44", "0")
  put(tab, "Biscuit", "0", "30")
  tab.reload()
  expect place_of(tab, "Ben") == "44,0" and place_of(tab, "Biscuit") == "0,30"
}

test "Done and Run the play take a typed place, and one that's unchanged costs no stars" {
  set_time_limit(2m)
  tab = open_tab("/")
  for button in ["Use the coach’s play", "Copy this situation"] { tab.click(button) }
  expect outcome(tab) == "Goal!"
  won = stars_listed(tab).size
  for button in ["Set up", "Done", "Set up"] { tab.click(button) }
  type_place(tab, "22", "26.0")
  tab.click("Done")
  expect won > 0 and stars_listed(tab).size == won and tab.is_disabled("Undo")

  tab.click("Set up")
  tab.type(across, "30")
  tab.click("Done")
  expect place_of(tab, "Ana") == "30,26"
    and stars_listed(tab).size == 0
    and tab.is_visible("Set up")
  tab.click("Undo")
  expect place_of(tab, "Ana") == "22,26"
    and stars_listed(tab).size == won
    and tab.is_disabled("Undo")

  tab.click("Set up")
  tab.type(across, "30")
  tab.click("Run the play")
  tab.type("Replay time", "0")
  expect place_of(tab, "Ana") == "30,26"
}

test "going between the two numbers takes nothing, and picking another figure takes both" {
  tab = setting_up("Warm-up")
  type_place(tab, "5", "5")
  tab.focus(across)
  expect place_of(tab, "Ana") == "22,26" and not tab.has_text(css("body"), "apart")
  tab.click("Ben")
  expect place_of(tab, "Ana") == "5,5" and picked(tab) == ["Ben"] and tab.value(across) == "10.0"
  tab.click("Undo")
  expect place_of(tab, "Ana") == "22,26" and tab.is_disabled("Undo")
}

test "a place that can't be taken gets its reason, and setting up goes on with that figure" {
  (tab, is_by_move) = (setting_up("Warm-up"), each(false, true))
  for (x, y, button, reason) in [
    ("19", "21", "Done", too_near_dev),
    ("45", "26", "Run the play", too_wide),
    ("30.25", "26", "Ben", not_tenths),
  ] {
    type_place(tab, x, y)
    tab.click(if is_by_move { "Move" } else { button })
    expect tab.is_visible(reason) and picked(tab) == ["Ana"] and place_of(tab, "Ana") == "22,26"
    expect tab.is_visible("Done") and tab.is_visible("Run the play") and tab.is_disabled("Undo")
  }
}

// Everything that takes Ana's two fields off the screen.
type Way = done | run | run_key | list | next_key | field | add | duplicate | other_tab | link

fn leave(tab: BrowserTab, way: Way) {
  match way {
    :done => tab.click("Done")
    :run => tab.click("Run the play")
    :run_key => tab.press_in("The field", "r")
    :list => tab.click("Biscuit")
    :next_key => tab.press_in("The field", "n")
    :field => draw(tab, [(32.0, 8.0)])
    :add => tab.click("Add Jo")
    :duplicate => tab.click("Copy this situation")
    :other_tab => pick_tab(tab, "Shadows")
    :link => {
      shared = SharedPlay { scenario: :shadows, plan: coach.opening_plan(:shadows) }
      tab.visit("/#play={link.encode_play(shared)}")
    }
  }
}

test "however you leave a figure, their typed place is taken, and in their own situation" {
  set_time_limit(2m)
  (tab, way) = (setting_up("Warm-up"), each(Way.all))
  tab.type(across, "30")
  leave(tab, way)
  expect picked(tab) != ["Ana"]
  if way == :duplicate { expect place_of(tab, "Ana") == "30,26" }

  for (title, place) in [("Warm-up", "22,26"), ("My situation 1", "30,26")] {
    pick_tab(tab, title)
    expect place_of(tab, "Ana") == place
  }
}

test "however you leave a figure, you're told why their place can't be taken, and nothing is saved" {
  set_time_limit(2m)
  (tab, way) = (setting_up("Warm-up"), each(Way.all))
  before = storage_of(tab)
  (x, y, reason) = each(("19", "21", too_near_dev), ("", "26", not_tenths))
  type_place(tab, x, y)
  leave(tab, way)
  expect tab.count(css(".toast", showing: reason)) == 1 and storage_of(tab) == before
  if way is :other_tab | :link {
    expect open_title(tab) != "My situation 1" and picked(tab) == []
  } else {
    expect open_title(tab) == "My situation 1" and picked(tab) == ["Ana"]
  }
}

test "what was typed for a figure gives way to a later drag, and Undo doesn't bring it back" {
  set_time_limit(2m)
  tab = setting_up("Warm-up")
  tab.type(across, each("30", "x"))
  draw(tab, [(22.0, 26.0), (25.0, 28.0)])
  expect tab.value(across) == "25.0"
  for button in ["Undo", "Done"] { tab.click(button) }
  expect place_of(tab, "Ana") == "22,26" and tab.is_visible("Set up")
}

test "a tab that missed another's change takes the place into the newest lineup" {
  set_time_limit(2m)
  tab = setting_up("Warm-up")
  tab.type(across, "30")
  miss(tab, other => {
    other.click("Set up")
    put(other, "Ben", "5", "5")
  })

  tab.click("Done")
  expect place_of(tab, "Ana") == "30,26" and place_of(tab, "Ben") == "5,5"
}

test "a tab that missed a deletion says so, and does nothing to Warm-up in its place" {
  set_time_limit(2m)
  tab = setting_up("Warm-up")
  tab.type(across, "30")
  miss(tab, delete_open)
  before = storage_of(tab)
  leave(tab, each(Way.done, Way.run, Way.list, Way.add, Way.duplicate))
  expect tab.is_visible("“My situation 1” was deleted in another tab.")
    and storage_of(tab) == before
  expect open_title(tab) == "Warm-up" and tab.is_visible("Run the play") and picked(tab) == []
}

test "a place can be typed with the reader's decimal comma, or in their digits" {
  (language, typed) = each(("de", "30,5"), ("de", " 30.5 "), ("ar", "٣٠٫٥"), ("ja", "３０．５"))
  tab = test_tabs.open_blank_tab()
  tab.set_language(language)
  tab.visit("/")
  for button in ["Copy this situation", "Set up"] { tab.click(button) }
  put(tab, "Ana", typed, "26")
  expect place_of(tab, "Ana") == "30.5,26"
}

test "a number that won't do is marked as it's typed, and deleting the situation doesn't complain" {
  tab = setting_up("Warm-up")
  tab.type(along, "31")
  expect tab.count(css(".place [aria-invalid=true]")) == 1
  expect tab.attribute(along, "aria-invalid") == "true"
  delete_open(tab)
  expect open_title(tab) == "Warm-up" and not tab.has_text(css("body"), "The pitch is")
}

fn marked(tab: BrowserTab) -> List<Bool> {
  [across, along].map(field => tab.attribute(field, "aria-invalid") == "true")
}

test "each number is marked by itself, and both wait through the open tab and a declined Delete" {
  tab = setting_up("Warm-up")
  for (field, text, wanted) in [
    (across, "45", [true, false]),
    (along, "x", [true, true]),
    (across, "30", [false, true]),
    (along, "26", [false, false]),
  ] {
    tab.type(field, text)
    expect marked(tab) == wanted
  }

  // The message about the copy goes first.
  wait(5s)
  pick_tab(tab, "My situation 1")
  for button in ["Delete", "Keep it"] { tab.click(button) }
  expect tab.value(across) == "30" and tab.value(along) == "26"
  expect place_of(tab, "Ana") == "22,26" and tab.count(css(".toast")) == 0
  tab.click("Done")
  expect place_of(tab, "Ana") == "30,26"
}

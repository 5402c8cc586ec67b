// A place that has been typed is taken, or the page says why not.
import test_tabs { BrowserTab, css, open_tab }
import ./steps { outcome, place_of, with_copy_of }

with test_tabs

const across = "From the left touchline"
const along = "From the goal line"

const too_near_dev = "Ana and Dev have to start at least 2.0 m apart."
const too_wide = "The pitch is 0 to 44 m across."
const not_tenths = "Type a place in meters to a tenth, such as 22.5."

fn setting_up() -> BrowserTab {
  tab = with_copy_of("Warm-up")
  tab.click("Set up")
  tab
}

fn type_place(tab: BrowserTab, x: Str, y: Str) {
  tab.type(across, x)
  tab.type(along, y)
}

fn picked(tab: BrowserTab) -> List<Text> { tab.texts(css(".choices [aria-pressed=true]")) }

fn stars(tab: BrowserTab) -> Int { tab.count(css(".briefing .won")) }

test "Done and Run the play take a typed place, and one that's unchanged costs no stars" {
  set_time_limit(2m)
  tab = open_tab("/")
  for button in ["Use the coach’s play", "Copy this situation"] { tab.click(button) }
  expect outcome(tab) == "Goal!"
  won = stars(tab)
  for button in ["Set up", "Done", "Set up"] { tab.click(button) }
  type_place(tab, "22", "26.0")
  tab.click("Done")
  expect won > 0 and stars(tab) == won and tab.is_disabled("Undo")

  tab.click("Set up")
  tab.type(across, "30")
  tab.click("Done")
  expect place_of(tab, "Ana") == "30,26" and stars(tab) == 0 and tab.is_visible("Set up")
  tab.click("Undo")
  expect place_of(tab, "Ana") == "22,26" and stars(tab) == won and tab.is_disabled("Undo")

  tab.click("Set up")
  tab.type(across, "30")
  tab.click("Run the play")
  tab.type("Replay time", "0")
  expect place_of(tab, "Ana") == "30,26"
}

test "going between the two numbers takes nothing, and picking another figure takes both" {
  tab = setting_up()
  type_place(tab, "5", "5")
  tab.focus(across)
  expect place_of(tab, "Ana") == "22,26" and not tab.has_text(css("body"), "apart")
  tab.click("Ben")
  expect place_of(tab, "Ana") == "5,5" and picked(tab) == ["Ben"] and tab.value(across) == "10.0"
  tab.click("Undo")
  expect place_of(tab, "Ana") == "22,26" and tab.is_disabled("Undo")
}

test "a place that can't be taken gets its reason, and setting up goes on with that figure" {
  (tab, is_by_move) = (setting_up(), each(false, true))
  for (x, y, button, reason) in [
    ("19", "21", "Done", too_near_dev),
    ("45", "26", "Run the play", too_wide),
    ("30.25", "26", "Ben", not_tenths),
  ] {
    type_place(tab, x, y)
    tab.click(if is_by_move { "Move" } else { button })
    expect tab.is_visible(reason) and picked(tab) == ["Ana"] and place_of(tab, "Ana") == "22,26"
    expect tab.is_visible("Done") and tab.is_visible("Run the play") and tab.is_disabled("Undo")
  }
}

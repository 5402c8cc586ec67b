import test_tabs { BrowserTab, css, open_blank_tab, open_tab }
import ../steps {
  delete_open, draw, orders_shown, pick_tab, picked, place_of, places, put, route, setting_up,
  storage_of, with_copy_of,
}

with test_tabs

test "a teammate who's dragged keeps her passes and the end of her run, and it's one step" {
  tab = with_copy_of("Warm-up")
  pick_tab(tab, "Cleo")
  passes = tab.texts(css(".pass"))
  expect tab.is_visible("13 m, there at 2.0 s")
  tab.click("Set up")
  draw(tab, [(35.0, 22.0), (33.0, 25.0), (30.0, 29.5)])
  expect tab.value("From the left touchline") == "30.0"
    and tab.value("From the goal line") == "29.5"
  tab.click("Done")
  expect route(tab, "Cleo") == "M30,29.5 30,10" and tab.texts(css(".pass")) == passes
  expect tab.texts(css(".summary"))[0].ends_with("there at 3.0 s")
  tab.click("Undo")
  expect route(tab, "Cleo") == "M35,22 30,10" and tab.is_disabled("Undo")

  tab.click("Redo")
  lineup = places(tab)
  tab.click("Start over")
  tab.click("Replace it")
  expect places(tab) == lineup and tab.count(css(".route")) == 0
  for name in ["Ana", "Ben", "Cleo", "Dev"] {
    pick_tab(tab, name)
    expect tab.count(css(".pass")) == 0
  }
}

test "a drag may cross others and stops at the lines, but can't end too close to anyone" {
  tab = setting_up("Warm-up")
  draw(tab, [(4.0, 27.0), (10.0, 17.0), (18.0, 26.0)])
  expect tab.is_visible("Ana and Biscuit have to start at least 5.0 m apart.")
  expect place_of(tab, "Biscuit") == "4,27" and tab.is_disabled("Undo")
  draw(tab, [(4.0, 27.0), (22.0, 26.0), (45.0, -2.0)])
  expect place_of(tab, "Biscuit") == "44,0" and tab.count(css(".dog .ring")) == 1
}

test "a tap only selects, even if it slips, and nothing draws a run" {
  tab = setting_up("Warm-up")
  before = storage_of(tab)
  draw(tab, [(33.0, 8.5), (33.3, 8.8)])
  draw(tab, [(40.0, 14.0), (42.0, 20.0)])
  tab.press_in("The field", "enter")
  expect tab.texts(css(".person:has(.ring)")) == ["Ivy"] and storage_of(tab) == before
}

test "of two who stand 2 m apart, a press picks the nearer, to move or to draw from" {
  tab = setting_up("Warm-up")
  put(tab, "Dev", "24", "26")
  draw(tab, [(24.0, 26.0), (24.0, 20.0)])
  expect place_of(tab, "Dev") == "24,20" and place_of(tab, "Ana") == "22,26"
  tab.click("Undo")
  tab.click("Done")
  draw(tab, [(24.0, 26.0), (24.0, 10.0)])
  expect route(tab, "Dev") == "M24,26 24,10" and route(tab, "Ana") is none
}

test "the keys pick a figure and move it a meter or a tenth, as one step, and only while it's fair" {
  tab = setting_up("Warm-up")
  for _ in 0..5 { tab.press("n") }
  for key in ["up", "shift+up", "down", "shift+left", "left", "down"] {
    tab.press_in("The field", key)
  }

  expect place_of(tab, "Hal") == "10.9,14.9"
  expect tab.is_visible("Ben and Hal have to start at least 2.0 m apart.")
  tab.press("n")
  tab.press("right")
  expect place_of(tab, "Ivy") == "33,8"
  for _ in 0..2 { tab.press("ctrl+z") }
  expect place_of(tab, "Hal") == "12,15" and tab.is_disabled("Undo")
}

test "a finger drags, a second is ignored, and a touch that's canceled moves nobody" {
  tab = open_blank_tab()
  tab.add_touch_screen()
  tab.visit("/")
  for button in ["Copy this situation", "Set up"] { tab.click(button) }
  tab.finger_down("The field", 32.0, 8.0)
  tab.finger_move("The field", 38.0, 4.0)
  tab.finger_down("The field", 35.0, 22.0, finger: 2)
  tab.finger_up(finger: 2)
  expect place_of(tab, "Ivy") == "38,4" and tab.is_disabled("Undo")
  is_canceled = each(true, false)
  if is_canceled { tab.cancel_touch() } else { tab.finger_up() }
  expect place_of(tab, "Ivy") == if is_canceled { "32,8" } else { "38,4" }
}

type Interruption = escape | run | deletion

test "a drag that's over an unfair spot comes to nothing if it's interrupted" {
  set_time_limit(2m)
  tab = setting_up("Warm-up")
  before = places(tab)
  tab.point_at("The field", 4.0, 27.0)
  tab.pointer_down()
  tab.point_at("The field", 21.0, 26.0)
  expect place_of(tab, "Biscuit") == "21,26"
  match each(Interruption.all) {
    :escape => tab.press("escape")
    :run => tab.press("r")
    :deletion => {
      other = open_tab("/")
      pick_tab(other, "My situation 1")
      delete_open(other)
    }
  }

  saved = storage_of(tab)
  expect places(tab) == before
  tab.point_at("The field", 30.0, 28.0)
  tab.pointer_up()
  expect places(tab) == before and storage_of(tab) == saved
}

test "the pick begins on the teammate whose orders were showing, and follows Undo, Redo and N" {
  tab = with_copy_of("Warm-up")
  pick_tab(tab, "Cleo")
  tab.click("Set up")
  expect picked(tab) == ["Cleo"]
  tab.click("Add Jo")
  expect picked(tab) == ["Jo"] and place_of(tab, "Jo") == "17,5"
  for (button, name) in [("Undo", "Cleo"), ("Redo", "Jo")] {
    tab.click(button)
    expect picked(tab) == [name]
  }

  for name in ["Biscuit", "Ana", "Ben"] {
    tab.press("n")
    expect picked(tab) == [name]
  }

  tab.click("Done")
  expect orders_shown(tab) == ["Ben"]
}

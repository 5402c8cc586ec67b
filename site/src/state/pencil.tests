import random
import test_tabs { css, open_blank_tab, open_tab }
import ../steps { draw, outcome, pick_tab, route }

with test_tabs

test "drawing the run that the warm-up asks for scores" {
  tab = open_tab("/")
  draw(tab, [(19.5, 20.5), (20.0, 15.0), (21.0, 10.0)])
  expect route(tab, "Dev") == "M19,20 21,10"
  expect outcome(tab) == "Goal!"
}

test "a tap on a teammate selects them and leaves their run, even if it slips" {
  tab = open_tab("/")
  draw(tab, [(36.0, 22.0), (37.0, 22.5)])
  expect tab.texts(css(".person:has(.ring)")) == ["Cleo"] and route(tab, "Cleo") == "M35,22 30,10"
}

test "taps on the grass add legs, until there are three" {
  tab = open_tab("/")
  for x in [5.0, 10.0, 15.0, 20.0] { draw(tab, [(x, 5.0)]) }
  expect tab.count(css("[data-name=Ana] .route")) == 3
  expect tab.is_visible("A run has 3 legs at most. Drag from Ana to redraw it.")
}

test "a second finger is ignored, and a touch that's canceled draws nothing" {
  tab = open_blank_tab()
  tab.add_touch_screen()
  tab.visit("/")
  tab.finger_down("The field", 19.0, 20.0)
  tab.finger_move("The field", 22.0, 8.0)
  tab.finger_down("The field", 35.0, 22.0, finger: 2)
  tab.finger_up(finger: 2)
  expect route(tab, "Dev") is not none and tab.texts(css(".person:has(.ring)")) == ["Dev"]
  tab.cancel_touch()
  expect route(tab, "Dev") is none
}

test "a stroke is dropped if the play is run, or another situation is opened, halfway through it" {
  tab = open_tab("/")
  tab.point_at("The field", 22.0, 26.0)
  tab.pointer_down()
  tab.point_at("The field", 30.0, 15.0)
  if each(true, false) {
    tab.press_in("Run the play", "enter")
    tab.press_in("Edit the play", "enter")
  } else {
    tab.press_in(css("[role=tab]", showing: "Warm-up"), "right")
  }

  tab.pointer_up()
  expect route(tab, "Ana") is none
}

test "the field can't be drawn on during a replay" {
  tab = open_tab("/")
  tab.click("Run the play")
  draw(tab, [(19.0, 20.0), (21.0, 10.0)])
  expect tab.is_visible("This is the replay. Press “Edit the play” to draw.")
  tab.press_in("The field", "up")
  tab.click("Edit the play")
  expect route(tab, "Dev") is none and route(tab, "Ana") is none
}

test "the arrow keys draw a run" {
  tab = open_tab("/")
  for key in ["up", "up", "left"] { tab.press_in("The field", key) }
  expect route(tab, "Ana") == "M22,26 21,24"
}

test "the keys can turn a corner, and add legs until there are three" {
  tab = open_tab("/")
  for key in ["up", "up", "shift+left", "left"] { tab.press_in("The field", key) }
  expect route(tab, "Ana") == "M22,26 22,24 20,24"

  for key in ["enter", "up", "enter", "up", "enter"] { tab.press_in("The field", key) }
  expect tab.count(css(".leg")) == 3
  expect tab.is_visible("A run has 3 legs at most. Drag from Ana to redraw it.")
}

test "the keys draw the same run as the pointer, whatever its legs and corners" {
  set_time_limit(2m)
  var rng = random.new(each(0..4))
  (by_pointer, by_keys) = (open_tab("/"), open_tab("/", browser: "keyboard"))

  // There's no teammate ahead of Ana here, for the pointer to pick up.
  for tab in [by_pointer, by_keys] { pick_tab(tab, "The wall") }
  var x = 22.0, y = 24.0
  for _ in 0..1 + rng.below(max_legs) {
    by_keys.press_in("The field", "enter")

    // The run climbs in stairs, and each leg's first stair takes it clear of Ana.
    var corners = List<(F64, F64)>()
    for corner in 0..1 + rng.below(3) {
      side = if rng.below(2) == 0 { "left" } else { "right" }
      way = if corner % 2 == 0 { "up" } else { side }
      meters = if corner == 0 { 3 } else { 1 + rng.below(2) }
      for meter in 0..meters {
        by_keys.press(if corner > 0 and meter == 0 { "shift+{way}" } else { way })
      }

      if way == "up" {
        y -= F64(meters)
      } else {
        x += F64(if way == "left" { -meters } else { meters })
      }

      corners.push((x, y))
    }

    draw(by_pointer, corners)
    saved = by_keys.stored(:local, "play/the_wall")
    expect saved is not none and saved == by_pointer.stored(:local, "play/the_wall")
  }
}

test "no key draws with Alt, Ctrl or Command, as in Alt and Left, which is the browser's Back" {
  tab = open_tab("/")
  held = each("alt", "ctrl", "meta")
  for key in ["left", "right", "up", "down", "shift+up", "enter"] {
    tab.press_in("The field", "{held}+{key}")
    expect route(tab, "Ana") is none
  }
}

test "a stroke goes on whatever another pointer does, such as a palm that's canceled" {
  tab = open_blank_tab()
  tab.add_touch_screen()
  tab.visit("/")
  tab.finger_down("The field", 19.0, 20.0)
  tab.finger_move("The field", 22.0, 8.0)
  tab.fire_event("The field", each("pointerdown", "pointermove", "pointerup", "pointercancel"))
  tab.finger_up()
  expect route(tab, "Dev") == "M19,20 22,8"
}

// A finger on the field draws, so the field has to leave some of the screen to scroll by.
import test_tabs { BoundingBox, BrowserTab, css, open_blank_tab }
import ../steps { route, storage_of }

with test_tabs

fn touch_screen(width: Int, height: Int) -> BrowserTab {
  tab = open_blank_tab()
  tab.add_touch_screen()
  tab.resize(width, height)
  tab.visit("/")
  tab
}

// Swipes straight up or down. The places are pixels on the screen.
fn swipe(tab: BrowserTab, x: F64, from: F64, to: F64) {
  page = css("html")
  top = tab.bounding_box(page).y
  tab.finger_down(page, x, from - top)
  tab.finger_move(page, x, to - top)
  tab.finger_up()
}

fn is_in_view(tab: BrowserTab, target: Str, screen_height: Int) -> Bool {
  box = tab.bounding_box(target)
  box.y >= 0.0 and box.y + box.height <= F64(screen_height)
}

test "on a phone held sideways the field fits, a swipe beside it scrolls, and a drag on it draws" {
  set_time_limit(2m)
  (width, height) = each((568, 320), (667, 375), (740, 360), (844, 390))
  tab = touch_screen(width, height)
  tab.scroll_by(css("h1"), 0.0, tab.bounding_box("The field").y.floor())
  expect is_in_view(tab, "The field", height) and not is_in_view(tab, "Run the play", height)

  (field, before) = (tab.bounding_box("The field"), storage_of(tab))
  swipe(tab, field.x - 22.0, 250.0, 100.0)
  expect is_in_view(tab, "Run the play", height)
  expect storage_of(tab) == before and tab.is_disabled("Undo")

  tab.finger_down("The field", 19.0, 20.0)
  tab.finger_move("The field", 19.0, 28.0)
  tab.finger_up()
  expect route(tab, "Dev") == "M19,20 19,28"
}

test "upright and on a laptop, the field takes all the room that there is" {
  (width, height, wanted) = each((390, 664, 370.0), (1280, 800, 807.0))
  expect touch_screen(width, height).bounding_box("The field").width.is_near(wanted, 0.1)
}

// The widest strip of the screen that's off the field, with the page scrolled to the worst place.
fn room_to_scroll(field: BoundingBox, width: Int, height: Int) -> F64 {
  beside = max(field.x, F64(width) - field.x - field.width)
  max(beside, (F64(height) - field.height) / 2.0)
}

test "on a screen of any shape, the whole field fits and leaves 44 px to scroll by" {
  set_time_limit(2m)
  tab = touch_screen(320, 240)
  if each(false, true) { tab.click("Copy this situation") }
  for width in [320, 360, 420, 480, 568, 601, 667, 740, 844, 900, 901, 956, 1180] {
    for height in [240, 280, 320, 375, 430, 500, 560, 800] {
      tab.resize(width, height)
      field = tab.bounding_box("The field")
      expect field.height <= F64(height) and room_to_scroll(field, width, height) >= 44.0

      // A press is placed by the field's box, so the picture has to fill that.
      expect field.width.is_near(field.height * 47.2 / 34.8, 0.1)
    }
  }
}

import test_tabs { BrowserTab, css, open_tab }
import ./steps { draw, outcome, pick_tab, rename, stars_listed, with_copy_of }

with test_tabs

test "the first screen has everyone in place, and the opening play's runs" {
  tab = open_tab("/")
  expect tab.texts(css(".person")) == ["Gus", "Hal", "Ivy", "Ana", "Ben", "Cleo", "Dev"]
  expect tab.attribute(css(".person[data-name=Cleo]"), "transform") == "translate(35,22)"
  expect tab.attribute(css("[data-name=Cleo] .route"), "d") == "M35,22 30,10"
  expect tab.attribute(css(".marking"), "d") == "M12,15 10,17"

  // Cleo sprints 13 m, so she's halfway after one second and there after two.
  expect tab.texts(css("[data-name=Cleo] .second")) == ["1", "2"]
  expect tab.attribute(css("[data-name=Cleo] .second", text: "1"), "transform")
    == "translate(32.5,16)"
}

test "the example in README.md goes as it says, even if the drag is a meter out" {
  set_time_limit(2m)
  tab = open_tab("/")
  expect outcome(tab) == "Biscuit has it!" and tab.is_visible("Hal could cut it out after 15 m.")
  tab.click("Try again")
  end = each((19.0, 9.0), (18.0, 8.0), (20.0, 8.0), (18.0, 10.0), (20.0, 10.0))
  draw(tab, [(19.0, 20.0), end])
  expect outcome(tab) == "Goal!" and stars_listed(tab) == ["Score"]
  expect tab.texts(css(".entry .title")) == [
    "Ana goes to a backup",
    "Biscuit bolts for where the ball is going.",
    "Cleo takes the first choice",
    "Dev takes the first choice",
  ]

  if end == (19.0, 9.0) {
    expect tab.texts(css(".entry .time")) == ["0.30 s", "0.55 s", "1.60 s", "2.75 s"]
  }
}

test "each situation has its own defense" {
  tab = open_tab("/")
  pick_tab(tab, "The wall")
  expect tab.count(css(".zone")) == 4 and tab.count(css(".marking")) == 0
}

test "the page fits a phone" {
  tab = open_tab("/")
  tab.resize(360, 740)
  expect not tab.overflows_horizontally(css("html"))
  _ = outcome(tab)
  expect not tab.overflows_horizontally(css("html"))
}

test "on a phone, 12 long names push the field down by one row, and the open one is in sight" {
  set_time_limit(2m)
  tab = open_tab("/")
  tab.resize(360, 740)
  (top, row) = (field_top(tab), tab.bounding_box(css("[role=tab]", showing: "Warm-up")).height)
  for _ in 0..12 {
    tab.click("Copy this situation")
    rename(tab, "W".repeat(30))
  }

  tab.reload()
  open = tab.bounding_box(css(".own [aria-selected=true] .title"))
  expect open.x >= 0.0 and open.x + open.width <= 360.0 and field_top(tab) <= top + row
  tab.click("Set up")
  expect not tab.overflows_horizontally(css("html"))
  pick_tab(tab, "Warm-up")
  expect top < field_top(tab) <= top + row + 1.0
}

fn field_top(tab: BrowserTab) -> F64 {
  tab.bounding_box("The field").y - tab.bounding_box(css("main")).y
}

test "the result's banner is in sight but off the field, and doesn't move the replay's controls" {
  set_time_limit(2m)
  tab = open_tab("/")
  tab.resize(each(360, 800, 1280), 700)
  pick_tab(tab, "Good boy")
  expect outcome(tab) == "Biscuit has it!"
  banner = tab.bounding_box(css(".result"))
  expect not banner.overlaps(tab.bounding_box("The field")) and banner.y + banner.height <= 700.0
  expect not tab.overflows_horizontally(css(".result"))
  slider = tab.bounding_box("Replay time").y - tab.bounding_box("The field").y
  tab.type("Replay time", "5")
  expect tab.bounding_box("Replay time").y - tab.bounding_box("The field").y == slider
}

test "clicking about at random while setting up breaks nothing" {
  set_time_limit(2m)
  tab = with_copy_of("The corner")
  tab.set_frame_rate(10)
  tab.click("Set up")
  tab.run_random_steps(80)
}

test "clicking about at random breaks nothing" {
  set_time_limit(2m)
  tab = open_tab("/")
  tab.set_frame_rate(10)
  tab.run_random_steps(80)
}

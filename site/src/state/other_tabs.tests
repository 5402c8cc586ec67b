import test_tabs { BrowserTab, css, open_tab, wait }
import ../steps {
  delete_open, miss, open_title, opened_at, own_names, pick_tab, put, rename, sooner_box,
  storage_of, time_shown, with_copy_of, with_easy_copy,
}

with test_tabs

test "another tab's change to the play ends Undo there, but its rename or its other work doesn't" {
  (one, other) = (with_copy_of("Warm-up"), open_tab("/"))
  one.type("Holds it first", "7")
  pick_tab(other, "My situation 1")
  rename(other, "Sunday")
  other.click("Copy this situation")
  other.type("Holds it first", "9")
  expect open_title(one) == "Sunday" and one.is_enabled("Undo")
  pick_tab(other, "Sunday")
  other.type("Holds it first", "8")
  expect one.value("Holds it first") == "8" and one.is_disabled("Undo")
}

test "another tab's rename leaves a replay where it was, and its stars show in both" {
  tab = open_tab("/")
  for button in ["Use the coach’s play", "Copy this situation", "Run the play"] {
    tab.click(button)
  }

  tab.type("Replay time", "20")
  other = opened_at("My situation 1")
  rename(other, "Sunday")
  expect open_title(tab) == "Sunday" and tab.value("Replay time") == "20"
  expect time_shown(tab) == "1.00 s"

  tab.type("Replay time", "70")
  expect tab.is_visible("Dev scores, with 6.50 s to spare.") and time_shown(tab) == "3.50 s"
  expect [tab, other].map(it => it.count(css(".own .won"))) == [3, 3]
}

test "a tab that missed a save doesn't save over it, by a change or by a rename" {
  set_time_limit(2m)
  tab = with_copy_of("Warm-up")
  miss(tab, other => other.type("Holds it first", "8"))
  if each(true, false) { tab.click("Remove Pass to Ben") } else { rename(tab, "Sunday") }
  tab.reload()
  expect tab.value("Holds it first") == "8" and tab.count(css(".pass")) == 2
}

type Attempt = slide | key | undo | new_name | start_over

test "a tab that missed a deletion can't bring it back, or change Warm-up in its place" {
  set_time_limit(2m)

  // Its board ends up just like Warm-up's, so only the situation tells them apart.
  tab = with_copy_of("Warm-up")
  for hold in ["7", "3"] { tab.type("Holds it first", hold) }
  miss(tab, delete_open)
  before = storage_of(tab)
  match each(Attempt.all) {
    :slide => tab.type("Holds it first", "9")
    :key => tab.press_in("The field", "up")
    :undo => tab.click("Undo")
    :new_name => rename(tab, "Sunday")
    :start_over => tab.click("Start over")
  }

  expect tab.is_visible("“My situation 1” was deleted in another tab.")
  expect storage_of(tab) == before and open_title(tab) == "Warm-up" and own_names(tab) == []
}

test "a stroke or a question that's under way when it's deleted doesn't land on Warm-up" {
  set_time_limit(2m)
  (tab, other) = (with_copy_of("Warm-up"), open_tab("/"))
  is_drawing = each(true, false)
  if is_drawing {
    tab.point_at("The field", 22.0, 26.0)
    tab.pointer_down()
    tab.point_at("The field", 30.0, 15.0)
  } else {
    tab.click("Start over")
  }

  pick_tab(other, "My situation 1")
  delete_open(other)
  before = storage_of(tab)
  if is_drawing { tab.pointer_up() } else { tab.click("Replace it") }
  expect storage_of(tab) == before and open_title(tab) == "Warm-up"
}

test "a replay wins nothing once another tab has changed its lineup or deleted it" {
  set_time_limit(3m)
  tab = with_easy_copy()
  tab.set_frame_rate(10)
  tab.click("Run the play")
  (deletes, is_heard) = (each(true, false), each(true, false))
  if is_heard {
    other = open_tab("/")
    pick_tab(other, "My situation 1")
    spoil(other, deletes)
  } else {
    miss(tab, other => spoil(other, deletes))
  }

  before = storage_of(tab)
  wait(10s)
  expect tab.count(css(".won")) == 0
    and storage_of(tab) == before
    and tab.is_visible("Run the play")
}

fn spoil(tab: BrowserTab, deletes: Bool) {
  if deletes { return delete_open(tab) }

  tab.click("Set up")
  put(tab, "Ivy", "32.0", "6.0")
}

test "another tab shows the tick, and one that missed a save drops its own" {
  set_time_limit(2m)
  tab = with_copy_of("Warm-up")
  miss(tab, other => other.type("Holds it first", "8"))
  tab.click(sooner_box)
  expect tab.value("Holds it first") == "8" and not tab.is_checked(sooner_box)

  other = open_tab("/")
  pick_tab(other, "My situation 1")
  tab.click(sooner_box)
  expect other.is_checked(sooner_box)
}

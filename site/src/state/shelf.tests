import test_tabs { BrowserTab, css, open_tab }
import ../steps {
  delete_open, miss, open_title, own_names, pick_tab, rename, set_storage, storage_of, with_copy_of,
}

with test_tabs

const one_is_lost = "One of your situations couldn’t be read, so it’s been left out."

// The key and the text of the situation that has this name.
fn saved_as(tab: BrowserTab, name: Str) -> (Text, Text) {
  (key, text) = storage_of(tab).first_where(it => it.1?.contains("\"{name}\"") == true)
    else panic("that isn't stored")
  (key, text else "")
}

test "two tabs that each make one at the same instant keep both" {
  (one, other) = (open_tab("/"), open_tab("/"))
  one.click("Copy this situation")
  written = storage_of(one)
  set_storage(one, [])
  pick_tab(other, "Shadows")
  other.click("Copy this situation")
  for (key, text) in written { one.store(:local, key, text) }
  for tab in [one, other] {
    tab.reload()
    expect own_names(tab) == ["My situation 1", "My situation 1"]
  }

  expect one.count(css(".pass")) == 2 and other.count(css(".pass")) == 0
}

test "another tab's change to the play ends Undo there, but its rename or its other work doesn't" {
  (one, other) = (with_copy_of("Warm-up"), open_tab("/"))
  one.type("Holds it first", "7")
  pick_tab(other, "My situation 1")
  rename(other, "Sunday")
  other.click("Copy this situation")
  other.type("Holds it first", "9")
  expect open_title(one) == "Sunday" and one.is_enabled("Undo")
  pick_tab(other, "Sunday")
  other.type("Holds it first", "8")
  expect one.value("Holds it first") == "8" and one.is_disabled("Undo")
}

test "a tab that missed a save doesn't save over it, by a change or by a rename" {
  set_time_limit(2m)
  tab = with_copy_of("Warm-up")
  miss(tab, other => other.type("Holds it first", "8"))
  if each(true, false) { tab.click("Remove Pass to Ben") } else { rename(tab, "Sunday") }
  tab.reload()
  expect tab.value("Holds it first") == "8" and tab.count(css(".pass")) == 2
}

type Attempt = slide | key | undo | new_name | start_over

test "a tab that missed a deletion can't bring it back, or change Warm-up in its place" {
  set_time_limit(2m)

  // Its board ends up just like Warm-up's, so only the situation tells them apart.
  tab = with_copy_of("Warm-up")
  for hold in ["7", "3"] { tab.type("Holds it first", hold) }
  miss(tab, delete_open)
  before = storage_of(tab)
  match each(Attempt.all) {
    :slide => tab.type("Holds it first", "9")
    :key => tab.press_in("The field", "up")
    :undo => tab.click("Undo")
    :new_name => rename(tab, "Sunday")
    :start_over => tab.click("Start over")
  }

  expect tab.is_visible("“My situation 1” was deleted in another tab.")
  expect storage_of(tab) == before and open_title(tab) == "Warm-up" and own_names(tab) == []
}

test "a stroke or a question that's under way when it's deleted doesn't land on Warm-up" {
  set_time_limit(2m)
  (tab, other) = (with_copy_of("Warm-up"), open_tab("/"))
  is_drawing = each(true, false)
  if is_drawing {
    tab.point_at("The field", 22.0, 26.0)
    tab.pointer_down()
    tab.point_at("The field", 30.0, 15.0)
  } else {
    tab.click("Start over")
  }

  pick_tab(other, "My situation 1")
  delete_open(other)
  before = storage_of(tab)
  if is_drawing { tab.pointer_up() } else { tab.click("Replace it") }
  expect storage_of(tab) == before and open_title(tab) == "Warm-up"
}

test "a save at the same instant as the deletion doesn't bring it back" {
  tab = with_copy_of("Warm-up")
  (key, text) = saved_as(tab, "My situation 1")
  delete_open(tab)
  expect tab.stored(:local, key) is none
  tab.store(:local, key, text)
  tab.reload()
  expect own_names(tab) == [] and tab.count(css("[data-kind=error]")) == 0
}

// Not JSON, a play out of range, a misspelled defender, a blank name, and Biscuit 4.9 m from Ana.
const damages: List<(Text, Text)> = [
  (`"board"`, `board`),
  (`"hold":3`, `"hold":51`),
  (`"hal"`, `"hxl"`),
  (`"My situation 2"`, `" "`),
  (`"dog":{"x":220,"y":160}`, `"dog":{"x":240,"y":221}`),
]

test "one that's damaged or unfair is left out with a message, and its text is kept" {
  set_time_limit(2m)
  tab = with_copy_of("Good boy")
  for _ in 0..2 { tab.click("Copy this situation") }
  pick_tab(tab, "My situation 2")
  ((key, text), (sound, spoiled)) = (saved_as(tab, "My situation 2"), each(damages))
  tab.store(:local, key, text.replace(sound, spoiled), is_heard: false)
  before = storage_of(tab)
  tab.reload()
  expect own_names(tab) == ["My situation 1", "My situation 3"] and open_title(tab) == "Warm-up"
  expect tab.is_visible(one_is_lost) and storage_of(tab) == before

  tab.click("Copy this situation")
  tab.reload()
  expect tab.is_visible(one_is_lost)
  tab.click("Don’t remind me")
  tab.reload()
  expect not tab.is_visible(one_is_lost) and before.all(it => storage_of(tab).has(it))
}

test "a tab that has it open doesn't save over text that has been damaged" {
  tab = with_copy_of("Warm-up")
  (key, _) = saved_as(tab, "My situation 1")
  tab.store(:local, key, "woof", is_heard: false)
  tab.type("Holds it first", "7")
  expect storage_of(tab) == [(key, "woof")] and tab.is_visible(one_is_lost)
}

test "with no room to save, it stays in this tab and says so, and the next save has all of it" {
  tab = open_tab("/")
  tab.set_storage_full(true)
  tab.click("Copy this situation")
  for hold in ["6", "7"] { tab.type("Holds it first", hold) }
  expect tab.count(css(".toast", showing: "Your changes couldn’t be saved on this device.")) == 1
  tab.set_storage_full(false)
  rename(tab, "Sunday")
  tab.reload()

  // There was no room to note which situation was open, either.
  pick_tab(tab, "Sunday")
  expect tab.value("Holds it first") == "7"
}

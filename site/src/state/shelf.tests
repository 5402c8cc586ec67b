import random
import test_tabs { BrowserTab, css, open_tab }
import ../steps {
  delete_open, open_title, own_names, pick_tab, places, put, rename, set_storage, storage_of,
  with_copy_of,
}

with test_tabs

const one_is_lost = "One of your situations couldn’t be read, so it’s been left out."

// The key and the text of the situation that has this name.
fn saved_as(tab: BrowserTab, name: Str) -> (Text, Text) {
  (key, text) = storage_of(tab).first_where(it => it.1?.contains("\"{name}\"") == true)
    else panic("that isn't stored")
  (key, text else "")
}

test "two tabs that each make one at the same instant keep both" {
  (one, other) = (open_tab("/"), open_tab("/"))
  one.click("Copy this situation")
  written = storage_of(one)
  set_storage(one, [])
  pick_tab(other, "Shadows")
  other.click("Copy this situation")
  for (key, text) in written { one.store(:local, key, text) }
  for tab in [one, other] {
    tab.reload()
    expect own_names(tab) == ["My situation 1", "My situation 1"]
  }

  expect one.count(css(".pass")) == 2 and other.count(css(".pass")) == 0
}

test "a save at the same instant as the deletion doesn't bring it back" {
  tab = with_copy_of("Warm-up")
  (key, text) = saved_as(tab, "My situation 1")
  delete_open(tab)
  expect tab.stored(:local, key) is none
  tab.store(:local, key, text)
  tab.reload()
  expect own_names(tab) == [] and tab.count(css("[data-kind=error]")) == 0
}

// Not JSON, a play out of range, a misspelled defender, a blank name, and Biscuit 4.9 m from Ana.
const damages: List<(Text, Text)> = [
  (`"board"`, `board`),
  (`"hold":3`, `"hold":51`),
  (`"hal"`, `"hxl"`),
  (`"My situation 2"`, `" "`),
  (`"dog":{"x":220,"y":160}`, `"dog":{"x":240,"y":221}`),
]

test "one that's damaged or unfair is left out with a message, and its text is kept" {
  set_time_limit(2m)
  tab = with_copy_of("Good boy")
  for _ in 0..2 { tab.click("Copy this situation") }
  pick_tab(tab, "My situation 2")
  ((key, text), (sound, spoiled)) = (saved_as(tab, "My situation 2"), each(damages))
  tab.store(:local, key, text.replace(sound, spoiled), is_heard: false)
  before = storage_of(tab)
  tab.reload()
  expect own_names(tab) == ["My situation 1", "My situation 3"] and open_title(tab) == "Warm-up"
  expect tab.is_visible(one_is_lost) and storage_of(tab) == before

  tab.click("Copy this situation")
  tab.reload()
  expect tab.is_visible(one_is_lost)
  tab.click("Don’t remind me")
  tab.reload()
  expect not tab.is_visible(one_is_lost) and before.all(it => storage_of(tab).has(it))
}

test "a tab that has it open doesn't save over text that has been damaged" {
  tab = with_copy_of("Warm-up")
  (key, _) = saved_as(tab, "My situation 1")
  tab.store(:local, key, "woof", is_heard: false)
  tab.type("Holds it first", "7")
  expect storage_of(tab) == [(key, "woof")] and tab.is_visible(one_is_lost)
}

test "with no room to save, it stays in this tab and says so, and the next save has all of it" {
  tab = open_tab("/")
  tab.set_storage_full(true)
  tab.click("Copy this situation")
  for hold in ["6", "7"] { tab.type("Holds it first", hold) }
  expect tab.count(css(".toast", showing: "Your changes couldn’t be saved on this device.")) == 1
  tab.set_storage_full(false)
  rename(tab, "Sunday")
  tab.reload()

  // There was no room to note which situation was open, either.
  pick_tab(tab, "Sunday")
  expect tab.value("Holds it first") == "7"
}

test "of 12, one that's deleted while another tab is setting it up leaves 11 as they were" {
  set_time_limit(2m)
  one = open_tab("/")
  for _ in 0..12 { one.click("Copy this situation") }
  other = open_tab("/")
  for tab in [one, other] { pick_tab(tab, "My situation 5") }
  other.click("Set up")
  before = storage_of(one)
  one.click("Delete")
  one.click("Keep it")
  expect storage_of(one) == before and open_title(other) == "My situation 5"

  doomed = saved_as(one, "My situation 5").0
  delete_open(one)
  expect not other.is_visible("Move") and open_title(other) == "Warm-up"
  steps.draw(other, [(22.0, 26.0), (22.0, 20.0)])
  for tab in [one, other] {
    tab.reload()
    expect own_names(tab).size == 11 and not own_names(tab).has("My situation 5")
  }

  expect before.all(it => storage_of(one).has(it) == (it.0 != doomed))
}

test "the six keep the plays and stars that the last version saved, whatever befalls your own" {
  set_time_limit(2m)
  tab = test_tabs.open_blank_tab()
  six = ["warm_up", "good_boy", "corner", "shadows", "the_wall", "the_bus"]
  for i, name in six {
    tab.store(:local, "play/{name}", `{"ana":{"hold":1N}}`.replace("N", "{i}"))
  }

  tab.store(
    :local,
    "stars",
    "[" + six.map(name => `["N","goal"]`.replace("N", name)).join(",") + "]",
  )
  tab.store(:session, "situation", `"shadows"`)
  tab.visit("/")
  expect open_title(tab) == "Shadows" and tab.count(css(".toast")) == 0

  for _ in 0..3 { tab.click("Copy this situation") }
  tab.store(:local, saved_as(tab, "My situation 2").0, "woof")
  tab.reload()
  expect tab.count(css("[data-kind=error]")) == 1 and tab.is_visible(one_is_lost)
  expect tab.count(css(".built-in .won")) == 6 and tab.count(css(".own .won")) == 0
  for i, title in tab.texts(css(".built-in [role=tab]")) {
    pick_tab(tab, title)
    expect tab.value("Holds it first") == "1{i}"
  }
}

fn shown_in(tab: BrowserTab, title: Str) -> (List<Text>, Text) {
  pick_tab(tab, title)
  (places(tab), tab.value("Holds it first"))
}

test "whatever two tabs do in one situation, the others stay as they were" {
  set_time_limit(3m)
  var rng = random.new(each(0..2))
  tabs = [with_copy_of("Warm-up"), open_tab("/")]
  tabs[0].click("Copy this situation")
  titles = ["Warm-up", "My situation 1", "My situation 2"]
  var known = titles.map(title => shown_in(tabs[0], title))
  for turn in 0..12 {
    (who, which) = (rng.below(2), rng.below(3))
    tab = tabs[who]
    pick_tab(tab, titles[which])
    match rng.below(4) {
      0 => tab.press_in("The field", "ctrl+z")
      1 | 2 if which > 0 => {
        tab.click("Set up")
        put(tab, "Ivy", "{30 + turn}", "3")
        tab.click("Done")
      }
      else => tab.type("Holds it first", "{10 + turn}")
    }

    known[which] = shown_in(tab, titles[which])
    expect titles.map(title => shown_in(tabs[1 - who], title)) == known
  }
}

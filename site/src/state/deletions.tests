// A tab is told when another deletes the situation that it has open.
import test_tabs { BrowserTab, css, open_tab, wait }
import ../steps {
  delete_open, miss, open_title, pick_tab, rename, set_storage, shared_by, storage_of, with_copy_of,
}

with test_tabs

fn times_told(tab: BrowserTab, name: Str = "My situation 1") -> Int {
  tab.count(css(".toast", showing: "“{name}” was deleted in another tab."))
}

test "only the tab that had it open is told, and the message is still there a day later" {
  (first, second, third) = (with_copy_of("Warm-up"), open_tab("/"), open_tab("/"))
  pick_tab(second, "My situation 1")
  pick_tab(third, "Shadows")
  delete_open(first)
  expect [first, second, third].map(tab => times_told(tab)) == [0, 1, 0]
  wait(24h)
  expect open_title(second) == "Warm-up" and times_told(second) == 1
}

// A browser may freeze a tab that's in the background, or unload it and load it again on return.
type Hearing = live | write_by_write | frozen | unloaded | unloaded_once_told

type Doing = drawing | setting_up | watching

test "whatever it's doing and however it hears, a tab says so once, until that's dismissed" {
  set_time_limit(2m)
  tab = with_copy_of("Warm-up")
  match each(Doing.all) {
    :drawing => tab.type("Holds it first", "7")
    :setting_up => tab.click("Set up")
    :watching => tab.click("Run the play")
  }

  tab.hide()
  hearing = each(Hearing.all)
  match hearing {
    :live | :unloaded_once_told => {
      other = open_tab("/")
      pick_tab(other, "My situation 1")
      delete_open(other)
    }
    :write_by_write => {
      [(key, _)] = storage_of(tab) else panic("only the copy is saved")
      tab.store(:local, key, none)
      tab.store(:local, key.replace("saved", "deleted"), "yes")
    }
    :frozen | :unloaded => miss(tab, delete_open)
  }

  wait(1h)
  if hearing is :unloaded | :unloaded_once_told { tab.reload() }
  tab.show()
  if hearing == :frozen { pick_tab(tab, "Warm-up") }
  wait(1m)
  expect times_told(tab) == 1 and open_title(tab) == "Warm-up"
  expect tab.value("Holds it first") == "3" and tab.is_disabled("Undo")

  tab.click(css(".toast button[aria-label=Dismiss]"))
  tab.reload()
  expect times_told(tab) == 0
}

test "each deletion is told, by the name that the situation last had" {
  (tab, other) = (open_tab("/"), open_tab("/"))
  for name in ["Sunday", "Monday", "Sunday"] {
    tab.click("Copy this situation")
    pick_tab(other, "My situation 1")
    rename(other, name)
    delete_open(other)
  }

  if each(false, true) { tab.reload() }
  expect times_told(tab, "Sunday") == 2 and times_told(tab, "Monday") == 1
}

test "a tab that was unloaded is told even if it comes back by a link to another situation" {
  friend = open_tab("/", browser: "friend")
  pick_tab(friend, "Shadows")
  if each(false, true) { friend.click("Copy this situation") }
  tab = with_copy_of("Warm-up")
  rename(tab, "Sunday")
  [(key, _)] = storage_of(tab) else panic("only the copy is saved")
  set_storage(tab, [(key.replace("saved", "deleted"), "yes")])
  tab.visit("/?from=a-friend" + shared_by(friend)[1..])
  expect times_told(tab, "Sunday") == 1 and open_title(tab) != "Warm-up"
}

test "one that's damaged, or that the browser has lost, isn't called deleted" {
  tab = with_copy_of("Warm-up")
  [(key, _)] = storage_of(tab) else panic("only the copy is saved")
  if each(true, false) {
    tab.store(:local, key, "woof")
  } else {
    tab.store(:local, key, none, is_heard: false)
  }

  expect times_told(tab) == 0
  tab.reload()
  expect times_told(tab) == 0 and open_title(tab) == "Warm-up"
}

test "as a page loads, it tells of deletions before damage, and the newest message is first" {
  tab = with_copy_of("Warm-up")
  [(key, _)] = storage_of(tab) else panic("only the copy is saved")
  set_storage(tab, [(key.replace("saved", "deleted"), "yes"), ("play/corner", "woof")])
  tab.reload()
  [first, second] = tab.texts(css(".toast")) else panic("there should be two messages")
  expect first.starts_with("Your saved play for “The corner”")
  expect second.starts_with("“My situation 1” was deleted")
}

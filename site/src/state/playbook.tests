import random
import test_tabs { BrowserTab, css, open_tab }
import ../steps { outcome, pick_tab, route, with_copy_of }

with test_tabs

test "Undo takes back a whole slide at once, and Redo brings it back" {
  tab = open_tab("/")
  tab.click("Remove Pass to Ben")
  for tenths in ["4", "5", "6"] { tab.type("Holds it first", tenths) }
  tab.click("Undo")
  expect tab.value("Holds it first") == "3" and tab.count(css(".pass")) == 1
  tab.click("Undo")
  expect tab.count(css(".pass")) == 2 and tab.is_disabled("Undo")
  tab.click("Redo")
  tab.click("Redo")
  expect tab.value("Holds it first") == "6" and tab.is_disabled("Redo")
}

test "each situation keeps its own plan after a reload, and Undo doesn't cross between them" {
  tab = open_tab("/")
  tab.type("Holds it first", "7")
  pick_tab(tab, "Shadows")
  expect tab.value("Holds it first") == "3" and tab.is_disabled("Undo")
  tab.type("Holds it first", "9")
  tab.reload()
  pick_tab(tab, "Warm-up")
  expect tab.value("Holds it first") == "7"
  pick_tab(tab, "Shadows")
  expect tab.value("Holds it first") == "9"
}

test "two tabs keep each other's changes, and neither can undo the other's" {
  (one, other) = (open_tab("/"), open_tab("/"))
  one.type("Holds it first", "7")
  other.click("Remove Pass to Ben")
  expect one.count(css(".pass")) == 1 and one.is_disabled("Undo")
  expect other.value("Holds it first") == "7"
}

test "saved text that can't be read gives the opening plan" {
  tab = open_tab("/")
  tab.store(:local, "plans", `[["warm_up",{"ana":{"hold":-4}}]]`)
  tab.reload()
  expect tab.count(css(".pass")) == 2
}

test "a play that the coach's replaced can be brought back after going on to the next situation" {
  tab = open_tab("/")
  tab.type("Holds it first", "7")
  tab.click("Use the coach’s play")
  tab.click("Replace it")
  expect outcome(tab) == "Goal!"
  tab.click("Next: Good boy")
  pick_tab(tab, "Warm-up")
  expect tab.is_enabled("Undo")
  tab.click("Undo")
  expect tab.value("Holds it first") == "7"
}

test "another tab's work on another situation leaves Undo alone" {
  (one, other) = (open_tab("/"), open_tab("/"))
  one.type("Holds it first", "7")
  one.click("Start over")
  one.click("Replace it")
  pick_tab(other, "Shadows")
  other.type("Holds it first", "9")
  expect one.is_enabled("Undo")
  one.click("Undo")
  expect one.value("Holds it first") == "7" and other.value("Holds it first") == "9"
}

// The holds that a tab has given Ana in one situation, oldest first, and which of them is showing.
data Versions { holds: List<Text>, at: Int = 0 }

test "Undo and Redo reach every version of a play, until another tab changes that play" {
  set_time_limit(2m)
  var rng = random.new(each(0..4))
  tabs = [open_tab("/"), open_tab("/")]
  titles = ["Shadows", "The wall"]
  var known = List.filled(2, List.filled(2, Versions { holds: ["3"] }))
  for fresh in 10..40 {
    // One tab does most of the work, so that its history has time to grow.
    (who, which) = (if rng.below(5) == 0 { 1 } else { 0 }, rng.below(2))
    tab = tabs[who]
    pick_tab(tab, titles[1 - which])
    pick_tab(tab, titles[which])

    edit own = known[who][which]
    (has_older, has_newer) = (own.at > 0, own.at < own.holds.size - 1)
    expect tab.is_enabled("Undo") == has_older and tab.is_enabled("Redo") == has_newer
    match rng.below(3) {
      0 if has_older => {
        tab.click("Undo")
        own.at -= 1
      }
      1 if has_newer => {
        tab.click("Redo")
        own.at += 1
      }
      else => {
        tab.type("Holds it first", "{fresh}")
        own.at += 1
        own.holds.truncate(own.at)
        own.holds.push("{fresh}")
      }
    }

    hold = copy own.holds[own.at]
    expect tab.value("Holds it first") == hold
    known[1 - who][which] = Versions { holds: [hold] }
  }
}

test "Undo goes back to the timing that was last run" {
  tab = open_tab("/")
  tab.type("Holds it first", "7")
  _ = outcome(tab)
  tab.click("Edit the play")
  tab.type("Holds it first", "20")
  tab.click("Undo")
  expect tab.value("Holds it first") == "7"
}

// Each of these is a change that's made in small steps.
type Tweak = hold | wait | nudge

fn cleos_orders(tab: BrowserTab) -> (Text, Text, Text?) {
  (tab.value("Holds it first"), tab.value("Waits first"), route(tab, "Cleo"))
}

test "Undo stops at every play that was run, whatever was changed before and after" {
  set_time_limit(2m)
  tab = open_tab("/")
  pick_tab(tab, "Cleo")
  var tried: List<(Text, Text, Text?)> = [cleos_orders(tab)]
  for i, tweak in [each(Tweak.all), each(Tweak.all)] {
    match tweak {
      :hold => tab.type("Holds it first", "{10 + i}")
      :wait => tab.type("Waits first", "{10 + i}")
      :nudge => tab.press_in("The field", "up")
    }

    tried.push(cleos_orders(tab))

    // The keys run it and come back without a click on anything else.
    for _ in 0..2 { tab.press("r") }
  }

  for orders in reverse tried {
    expect cleos_orders(tab) == orders
    tab.press("ctrl+z")
  }
}

type UnderWay = replay | setting_up | question | nothing

// A page that's restored on Back reads the tab's storage again, as it does at a "storage" event.
test "whatever another page in this tab has opened, this one goes on with what it had" {
  set_time_limit(2m)
  tab = with_copy_of("The wall")
  of_another = tab.stored(:session, "own_situation")
  pick_tab(tab, "Good boy")
  under_way = each(UnderWay.all)
  if under_way == :setting_up or each(false, true) { tab.click("Copy this situation") }
  tab.type("Holds it first", "7")
  match under_way {
    :nothing => {}
    :replay => _ = outcome(tab)
    :question => tab.click("Start over")
    :setting_up => tab.click("Set up")
  }

  before = tab.screen()
  tab.store(:session, "situation", `"shadows"`)
  for own in [some(Text(`""`)), of_another, none] {
    tab.store(:session, "own_situation", own)
    tab.fire_event(css(if under_way == :question { "dialog" } else { "body" }), "storage")
    expect tab.screen() == before
  }
}

import random
import test_tabs { BrowserTab, css, open_tab }
import ../steps { outcome, pick_tab, place_of, put, route, sooner_box, starred, with_easy_copy }

with test_tabs

test "Undo takes back a whole slide at once, and Redo brings it back" {
  tab = open_tab("/")
  tab.click("Remove Pass to Ben")
  for tenths in ["4", "5", "6"] { tab.type("Holds it first", tenths) }
  tab.click("Undo")
  expect tab.value("Holds it first") == "3" and tab.count(css(".pass")) == 1
  tab.click("Undo")
  expect tab.count(css(".pass")) == 2 and tab.is_disabled("Undo")
  tab.click("Redo")
  tab.click("Redo")
  expect tab.value("Holds it first") == "6" and tab.is_disabled("Redo")
}

test "two tabs keep each other's changes, and neither can undo the other's" {
  (one, other) = (open_tab("/"), open_tab("/"))
  one.type("Holds it first", "7")
  other.click("Remove Pass to Ben")
  expect one.count(css(".pass")) == 1 and one.is_disabled("Undo")
  expect other.value("Holds it first") == "7"
}

test "Undo brings back the play that the coach's replaced" {
  tab = open_tab("/")
  tab.type("Holds it first", "7")
  tab.click("Use the coach’s play")
  tab.click("Replace it")
  tab.click("Undo")
  expect tab.value("Holds it first") == "7"
}

test "a play that the coach's replaced can be brought back after going on to the next situation" {
  tab = open_tab("/")
  tab.type("Holds it first", "7")
  tab.click("Use the coach’s play")
  tab.click("Replace it")
  expect outcome(tab) == "Goal!"
  tab.click("Next: Good boy")
  pick_tab(tab, "Warm-up")
  expect tab.is_enabled("Undo")
  tab.click("Undo")
  expect tab.value("Holds it first") == "7"
}

test "another tab's work on another situation leaves Undo alone" {
  (one, other) = (open_tab("/"), open_tab("/"))
  one.type("Holds it first", "7")
  one.click("Start over")
  one.click("Replace it")
  pick_tab(other, "Shadows")
  other.type("Holds it first", "9")
  expect one.is_enabled("Undo")
  one.click("Undo")
  expect one.value("Holds it first") == "7" and other.value("Holds it first") == "9"
}

// The holds that a tab has given Ana in one situation, oldest first, and which of them is showing.
data Versions { holds: List<Text>, at: Int = 0 }

test "Undo and Redo reach every version of a play, until another tab changes that play" {
  set_time_limit(2m)
  var rng = random.new(each(0..4))
  tabs = [open_tab("/"), open_tab("/")]
  titles = ["Shadows", "The wall"]
  var known = List.filled(2, List.filled(2, Versions { holds: ["3"] }))
  for fresh in 10..40 {
    // One tab does most of the work, so that its history has time to grow.
    (who, which) = (if rng.below(5) == 0 { 1 } else { 0 }, rng.below(2))
    tab = tabs[who]
    pick_tab(tab, titles[1 - which])
    pick_tab(tab, titles[which])

    edit own = known[who][which]
    (has_older, has_newer) = (own.at > 0, own.at < own.holds.size - 1)
    expect tab.is_enabled("Undo") == has_older and tab.is_enabled("Redo") == has_newer
    match rng.below(3) {
      0 if has_older => {
        tab.click("Undo")
        own.at -= 1
      }
      1 if has_newer => {
        tab.click("Redo")
        own.at += 1
      }
      else => {
        tab.type("Holds it first", "{fresh}")
        own.at += 1
        own.holds.truncate(own.at)
        own.holds.push("{fresh}")
      }
    }

    hold = copy own.holds[own.at]
    expect tab.value("Holds it first") == hold
    known[1 - who][which] = Versions { holds: [hold] }
  }
}

test "Undo goes back to the timing that was last run" {
  tab = open_tab("/")
  tab.type("Holds it first", "7")
  _ = outcome(tab)
  tab.click("Edit the play")
  tab.type("Holds it first", "20")
  tab.click("Undo")
  expect tab.value("Holds it first") == "7"
}

// Each of these is a change that's made in small steps.
type Tweak = hold | wait | nudge

fn cleos_orders(tab: BrowserTab) -> (Text, Text, Text?) {
  (tab.value("Holds it first"), tab.value("Waits first"), route(tab, "Cleo"))
}

test "Undo stops at every play that was run, whatever was changed before and after" {
  set_time_limit(2m)
  tab = open_tab("/")
  pick_tab(tab, "Cleo")
  var tried: List<(Text, Text, Text?)> = [cleos_orders(tab)]
  for i, tweak in [each(Tweak.all), each(Tweak.all)] {
    match tweak {
      :hold => tab.type("Holds it first", "{10 + i}")
      :wait => tab.type("Waits first", "{10 + i}")
      :nudge => tab.press_in("The field", "up")
    }

    tried.push(cleos_orders(tab))

    // The keys run it and come back without a click on anything else.
    for _ in 0..2 { tab.press("r") }
  }

  for orders in reverse tried {
    expect cleos_orders(tab) == orders
    tab.press("ctrl+z")
  }
}

// Ivy's place stands for the lineup. Every one of these plays scores.
test "whatever is changed, run, undone and redone, a star shows just when it should" {
  set_time_limit(3m)
  var rng = random.new(each(0..2))
  tab = with_easy_copy()
  tab.reload()
  var steps_taken: List<Int> = [31], at = 0, winners = Set<Int>(), has_star = false
  for turn in 0..24 {
    match rng.below(7) {
      0 => {
        expect outcome(tab) == "Goal!"
        tab.click("Edit the play")
        winners.add(steps_taken[at])
        has_star = true
      }
      1 | 2 if at > 0 => {
        tab.click("Undo")
        at -= 1
        has_star = winners.has(steps_taken[at])
      }
      3 | 4 if at < steps_taken.size - 1 => {
        tab.click("Redo")
        at += 1
        has_star = winners.has(steps_taken[at])
      }
      else => {
        across = 31 + rng.below(3)
        if across == steps_taken[at] {
          for name in ["Ana", "Cleo"] { pick_tab(tab, name) }
          tab.type("Holds it first", "{10 + turn}")
        } else {
          tab.click("Set up")
          put(tab, "Ivy", "{across}", "6")
          tab.click("Done")
          has_star = false
        }

        at += 1
        steps_taken.truncate(at)
        steps_taken.push(across)
      }
    }

    expect place_of(tab, "Ivy") == "{steps_taken[at]},6" and (starred(tab) != []) == has_star
  }
}

test "Undo of a change of play keeps a later star, and moving back by hand doesn't restore it" {
  tab = with_easy_copy()
  tab.click("Done")
  pick_tab(tab, "Cleo")
  tab.type("Holds it first", "9")
  expect outcome(tab) == "Goal!"
  tab.click("Edit the play")
  tab.click("Undo")
  expect tab.value("Holds it first") == "3" and starred(tab) == ["My situation 1"]

  tab.click("Set up")
  for across in ["32.0", "31.0"] { put(tab, "Ivy", across, "6.0") }
  expect starred(tab) == []
  for _ in 0..2 { tab.click("Undo") }
  expect starred(tab) == ["My situation 1"]
}

test "each change of the box is a step of Undo, and parts the slides on either side of it" {
  tab = open_tab("/")
  tab.type("Holds it first", "10")
  for _ in 0..3 { tab.click(sooner_box) }
  tab.type("Holds it first", "20")
  tab.focus(sooner_box)
  for (hold, is_ticked) in [
    ("10", true), ("10", false), ("10", true), ("10", false), ("3", false),
  ] {
    tab.press("ctrl+z")
    expect tab.value("Holds it first") == hold and tab.is_checked(sooner_box) == is_ticked
  }

  expect tab.is_disabled("Undo")
  for _ in 0..2 { tab.click("Redo") }
  expect tab.is_checked(sooner_box)
}

import test_tabs { BrowserTab, css, open_tab, wait }
import ../steps { orders_shown, outcome, pick_tab, time_shown, with_copy_of }

with test_tabs

fn running() -> BrowserTab {
  tab = open_tab("/")
  tab.set_frame_rate(20)
  tab.click("Run the play")
  tab
}

fn seconds_shown(tab: BrowserTab) -> F64 {
  (number, _) = tab.texts(css(".clock"))[0].cut(' ')
  number.to_float() else panic("the clock has no number")
}

test "the replay waits a second at a kick, and then goes on to the end" {
  tab = running()
  wait(1200ms)
  expect seconds_shown(tab) == 0.3
  wait(6s)
  expect seconds_shown(tab) == 3.3 and tab.is_visible("Play")

  tab.click("Play")
  wait(1s)
  expect seconds_shown(tab) == 0.3
}

test "without the pauses it runs in real time, or slowly, and Pause holds it" {
  tab = running()
  tab.click("Pause at kicks")
  wait(1s)
  expect 0.85 <= seconds_shown(tab) <= 1.0
  tab.click("Slow")
  wait(1s)
  expect 1.2 <= seconds_shown(tab) <= 1.35
  tab.click("Pause")
  paused_at = seconds_shown(tab)
  wait(1s)
  expect seconds_shown(tab) == paused_at
}

test "the slider stops the replay, even in a pause at a kick, and shows that moment" {
  tab = running()
  wait(600ms)
  tab.type("Replay time", "20")
  wait(2s)
  expect seconds_shown(tab) == 1.0
  expect tab.attribute(css(".person[data-name=Cleo]"), "transform") == "translate(32.5,16)"
  expect tab.count(css(".charge")) == 1 and tab.count(css(".ring")) == 0
  tab.type("Replay time", "28")
  expect tab.texts(css(".person:has(.ring)")) == ["Cleo"]
}

test "editing, or opening another situation, ends the replay" {
  tab = running()
  wait(600ms)
  tab.click(each("Edit the play", css("[role=tab]", showing: "Shadows")))
  wait(3s)
  expect tab.is_visible("Run the play") and not tab.is_visible("Replay time")
}

test "a rehearsal outlasts a change of orders and Done, but not Set up or another situation" {
  tab = with_copy_of("Warm-up")
  tab.type("Rehearsal time", "20")
  pick_tab(tab, "Ben")
  tab.type("Holds it first", "7")
  expect time_shown(tab) == "1.00 s"
  tab.click("Set up")
  expect time_shown(tab) == "0.00 s"
  tab.type("Rehearsal time", "20")
  tab.click("Done")
  expect time_shown(tab) == "1.00 s" and orders_shown(tab) == ["Ben"]
  pick_tab(tab, "Shadows")
  expect time_shown(tab) == "0.00 s" and orders_shown(tab) == ["Ana"]
}

const boxes = ["Slow", "Pause at kicks", "Shade who gets there first"]

test "the replay's boxes last until a reload, and the open situation's own tab ends no replay" {
  tab = running()
  for box in boxes { tab.click(box) }
  pick_tab(tab, "Good boy")
  expect outcome(tab) == "Biscuit has it!"
  expect boxes.map(box => tab.is_checked(box)) == [true, false, false]
  pick_tab(tab, "Good boy")
  expect tab.is_visible("Biscuit has it!") and tab.is_visible("Replay time")
  tab.reload()
  tab.click("Run the play")
  expect boxes.map(box => tab.is_checked(box)) == [false, true, true]
}

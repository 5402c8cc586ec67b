// The box "Sooner if closed down", as a part of the play.
import test_tabs { BrowserTab, css, open_tab, role }
import ./steps { miss, outcome, pick_tab, with_copy_of }

with test_tabs

const box = "Sooner if closed down"

fn ticked(tab: BrowserTab) -> List<Text> {
  var names = List<Text>()
  for name in ["Dev", "Cleo", "Ben", "Ana"] {
    pick_tab(tab, name)
    if tab.is_checked(box) { names.push(name) }
  }

  names
}

// Runs the play, goes back to editing it, and returns how and when it ended.
fn ending(tab: BrowserTab) -> Text {
  headline = outcome(tab)
  time = copy tab.texts(css(".clock"))[0]
  tab.click("Edit the play")
  "{headline} {time}"
}

fn the_wall() -> BrowserTab {
  tab = open_tab("/")
  pick_tab(tab, "The wall")
  tab.click("Use the coach’s play")
  tab
}

test "each teammate has a box of their own, which starts unticked" {
  tab = open_tab("/")
  expect ticked(tab) == []
  name = each("Ana", "Ben", "Cleo", "Dev")
  pick_tab(tab, name)
  tab.click(box)
  expect ticked(tab) == [name]
}

test "Ana passes as she's closed down, and the line goes to that moment" {
  tab = the_wall()
  tab.type("Holds it first", "20")
  expect ending(tab) == "Tackled 0.95 s"
  tab.click(box)
  expect outcome(tab) == "Goal!" and tab.texts(css(".clock")) == ["4.45 s"]
  expect tab.count(css(".briefing .won")) == 3
  expect tab.texts(css(".entry button"))[..2]
    == ["0.70 s Ana is closed down by Ivy", "0.70 s Ana takes the first choice"]

  tab.click("0.70 s Ana is closed down by Ivy")
  expect tab.texts(css(".clock")) == ["0.70 s"] and tab.texts(css(".lane.chosen")) == ["1"]
}

test "each change of the box is a step of Undo, and parts the slides on either side of it" {
  tab = open_tab("/")
  tab.type("Holds it first", "10")
  for _ in 0..3 { tab.click(box) }
  tab.type("Holds it first", "20")
  tab.focus(box)
  for (hold, is_ticked) in [
    ("10", true), ("10", false), ("10", true), ("10", false), ("3", false),
  ] {
    tab.press("ctrl+z")
    expect tab.value("Holds it first") == hold and tab.is_checked(box) == is_ticked
  }

  expect tab.is_disabled("Undo")
  for _ in 0..2 { tab.click("Redo") }
  expect tab.is_checked(box)
}

test "the coach's play with only a box changed is your own, so Start over asks first" {
  tab = the_wall()
  tab.click(box)
  tab.click("Start over")
  expect tab.count(role(:dialog)) == 1
  tab.click("Keep mine")
  expect tab.is_checked(box)
  tab.click("Use the coach’s play")
  tab.click("Replace it")
  expect not tab.is_checked(box)
}

test "another tab shows the tick, and one that missed a save drops its own" {
  set_time_limit(2m)
  tab = with_copy_of("Warm-up")
  miss(tab, other => other.type("Holds it first", "8"))
  tab.click(box)
  expect tab.value("Holds it first") == "8" and not tab.is_checked(box)

  other = open_tab("/")
  pick_tab(other, "My situation 1")
  tab.click(box)
  expect other.is_checked(box)
}

test "How to play explains the box" {
  tab = open_tab("/")
  tab.click("How to play")
  expect tab.has_text(role(:dialog), box)
}

// The box "Sooner if closed down", as a part of the play.
import test_tabs { BrowserTab, css, open_blank_tab, open_tab, role }
import ./steps { miss, open_title, outcome, own_names, pick_tab, shared_by, with_copy_of }

with test_tabs

const box = "Sooner if closed down"

fn ticked(tab: BrowserTab) -> List<Text> {
  var names = List<Text>()
  for name in ["Dev", "Cleo", "Ben", "Ana"] {
    pick_tab(tab, name)
    if tab.is_checked(box) { names.push(name) }
  }

  names
}

// Runs the play, goes back to editing it, and returns how and when it ended.
fn ending(tab: BrowserTab) -> Text {
  headline = outcome(tab)
  time = copy tab.texts(css(".clock"))[0]
  tab.click("Edit the play")
  "{headline} {time}"
}

fn the_wall() -> BrowserTab {
  tab = open_tab("/")
  pick_tab(tab, "The wall")
  tab.click("Use the coach’s play")
  tab
}

test "each teammate has a box of their own, which starts unticked" {
  tab = open_tab("/")
  expect ticked(tab) == []
  name = each("Ana", "Ben", "Cleo", "Dev")
  pick_tab(tab, name)
  tab.click(box)
  expect ticked(tab) == [name]
}

test "Ana passes as she's closed down, and the line goes to that moment" {
  tab = the_wall()
  tab.type("Holds it first", "20")
  expect ending(tab) == "Tackled 0.95 s"
  tab.click(box)
  expect outcome(tab) == "Goal!" and tab.texts(css(".clock")) == ["4.45 s"]
  expect tab.count(css(".briefing .won")) == 3
  expect tab.texts(css(".entry button"))[..2]
    == ["0.70 s Ana is closed down by Ivy", "0.70 s Ana takes the first choice"]

  tab.click("0.70 s Ana is closed down by Ivy")
  expect tab.texts(css(".clock")) == ["0.70 s"] and tab.texts(css(".lane.chosen")) == ["1"]
}

test "each change of the box is a step of Undo, and parts the slides on either side of it" {
  tab = open_tab("/")
  tab.type("Holds it first", "10")
  for _ in 0..3 { tab.click(box) }
  tab.type("Holds it first", "20")
  tab.focus(box)
  for (hold, is_ticked) in [
    ("10", true), ("10", false), ("10", true), ("10", false), ("3", false),
  ] {
    tab.press("ctrl+z")
    expect tab.value("Holds it first") == hold and tab.is_checked(box) == is_ticked
  }

  expect tab.is_disabled("Undo")
  for _ in 0..2 { tab.click("Redo") }
  expect tab.is_checked(box)
}

test "the coach's play with only a box changed is your own, so Start over asks first" {
  tab = the_wall()
  tab.click(box)
  tab.click("Start over")
  expect tab.count(role(:dialog)) == 1
  tab.click("Keep mine")
  expect tab.is_checked(box)
  tab.click("Use the coach’s play")
  tab.click("Replace it")
  expect not tab.is_checked(box)
}

test "another tab shows the tick, and one that missed a save drops its own" {
  set_time_limit(2m)
  tab = with_copy_of("Warm-up")
  miss(tab, other => other.type("Holds it first", "8"))
  tab.click(box)
  expect tab.value("Holds it first") == "8" and not tab.is_checked(box)

  other = open_tab("/")
  pick_tab(other, "My situation 1")
  tab.click(box)
  expect other.is_checked(box)
}

test "How to play explains the box" {
  tab = open_tab("/")
  tab.click("How to play")
  expect tab.has_text(role(:dialog), box)
}

test "the tick is copied, saved and shared with the play, and changing it keeps the stars" {
  set_time_limit(2m)
  tab = the_wall()
  tab.type("Holds it first", "20")
  tab.click(box)
  play_link = shared_by(tab)
  tab.click("Copy this situation")
  expect ending(tab) == "Goal! 4.45 s"
  tab.reload()
  expect open_title(tab) == "My situation 1" and ticked(tab) == ["Ana"]

  tab.click(box)
  expect not tab.is_checked(box) and tab.count(css(".briefing .won")) == 3
  pick_tab(tab, "The wall")
  expect tab.is_checked(box)
  pick_tab(tab, "My situation 1")
  tab.click("Undo")
  expect tab.is_checked(box) and tab.count(css(".briefing .won")) == 3

  (copy_link, fresh) = (shared_by(tab), open_blank_tab(browser: "fresh"))
  for (address, title) in [(play_link, "The wall"), (copy copy_link, "My situation 1")] {
    fresh.visit(address)
    expect open_title(fresh) == title and ticked(fresh) == ["Ana"]
    expect ending(fresh) == "Goal! 4.45 s"
  }

  fresh.click(box)
  fresh.visit(copy_link)
  expect own_names(fresh) == ["My situation 1", "My situation 1"] and fresh.is_checked(box)
}

// The page wrote these before it had the box. They're the coach's play for The wall with Ana
// holding 2.0 s, and "Sunday", which is Good boy with Biscuit out of the way and Dev holding 0.4 s.
const old_storage: List<(Text, Text)> = [
  (
    "own/saved/94b28e9e-05d0-425e-b687-b1317acc4af0",
    `{"name":"Sunday","made":"2027-03-01T09:00:00.000252Z","board":{"setup":{"ana":{"x":240,"y":270},"ben":{"x":70,"y":250},"cleo":{"x":360,"y":200},"dev":{"x":210,"y":100},"gus":{"x":220,"y":15},"hal":{"at":{"x":340,"y":175},"marks":"cleo"},"ivy":{"at":{"x":310,"y":60}},"dog":{"x":400,"y":280}},"plan":{"ana":{"legs":[],"passes":[{"ground":"dev"},{"ground":"ben"}],"hold":3},"ben":{"legs":[],"passes":[{"ground":"dev"}],"hold":8},"cleo":{"legs":[],"passes":[],"hold":3},"dev":{"legs":[],"passes":[{"shot":"left"},{"shot":"right"}],"hold":4}}},"prizes":[{"setup":{"ana":{"x":240,"y":270},"ben":{"x":70,"y":250},"cleo":{"x":360,"y":200},"dev":{"x":210,"y":100},"gus":{"x":220,"y":15},"hal":{"at":{"x":340,"y":175},"marks":"cleo"},"ivy":{"at":{"x":310,"y":60}},"dog":{"x":400,"y":280}},"star":"goal"}]}`,
  ),
  (
    "play/the_wall",
    `{"ana":{"legs":[{"route":[{"x":210,"y":140}],"wait":0,"pace":"sprint"}],"passes":[{"ground":"dev"}],"hold":20},"ben":{"legs":[{"route":[{"x":110,"y":90}],"wait":0,"pace":"sprint"}],"passes":[{"ground":"cleo"}],"hold":3},"cleo":{"legs":[{"route":[{"x":280,"y":50}],"wait":15,"pace":"sprint"}],"passes":[{"shot":"right"}],"hold":3},"dev":{"legs":[{"route":[{"x":110,"y":160}],"wait":0,"pace":"sprint"}],"passes":[{"ground":"cleo"},{"ground":"ben"}],"hold":3}}`,
  ),
  ("stars", `[["the_wall","goal"],["the_wall","decoy"],["the_wall","teamwork"]]`),
]

const old_links: List<Text> = [
  "/#play=eyJzY2VuYXJpbyI6InRoZV93YWxsIiwicGxhbiI6eyJhbmEiOnsibGVncyI6W3sicm91dGUiOlt7IngiOjIxMCwieSI6MTQwfV0sIndhaXQiOjAsInBhY2UiOiJzcHJpbnQifV0sInBhc3NlcyI6W3siZ3JvdW5kIjoiZGV2In1dLCJob2xkIjoyMH0sImJlbiI6eyJsZWdzIjpbeyJyb3V0ZSI6W3sieCI6MTEwLCJ5Ijo5MH1dLCJ3YWl0IjowLCJwYWNlIjoic3ByaW50In1dLCJwYXNzZXMiOlt7Imdyb3VuZCI6ImNsZW8ifV0sImhvbGQiOjN9LCJjbGVvIjp7ImxlZ3MiOlt7InJvdXRlIjpbeyJ4IjoyODAsInkiOjUwfV0sIndhaXQiOjE1LCJwYWNlIjoic3ByaW50In1dLCJwYXNzZXMiOlt7InNob3QiOiJyaWdodCJ9XSwiaG9sZCI6M30sImRldiI6eyJsZWdzIjpbeyJyb3V0ZSI6W3sieCI6MTEwLCJ5IjoxNjB9XSwid2FpdCI6MCwicGFjZSI6InNwcmludCJ9XSwicGFzc2VzIjpbeyJncm91bmQiOiJjbGVvIn0seyJncm91bmQiOiJiZW4ifV0sImhvbGQiOjN9fX0",
  "/#situation=eyJuYW1lIjoiU3VuZGF5IiwibGluZXVwIjp7ImFuYSI6eyJ4IjoyNDAsInkiOjI3MH0sImJlbiI6eyJ4Ijo3MCwieSI6MjUwfSwiY2xlbyI6eyJ4IjozNjAsInkiOjIwMH0sImRldiI6eyJ4IjoyMTAsInkiOjEwMH0sImd1cyI6eyJ4IjoyMjAsInkiOjE1fSwiaGFsIjp7ImF0Ijp7IngiOjM0MCwieSI6MTc1fSwibWFya3MiOiJjbGVvIn0sIml2eSI6eyJhdCI6eyJ4IjozMTAsInkiOjYwfX0sImRvZyI6eyJ4Ijo0MDAsInkiOjI4MH19LCJwbGFuIjp7ImFuYSI6eyJsZWdzIjpbXSwicGFzc2VzIjpbeyJncm91bmQiOiJkZXYifSx7Imdyb3VuZCI6ImJlbiJ9XSwiaG9sZCI6M30sImJlbiI6eyJsZWdzIjpbXSwicGFzc2VzIjpbeyJncm91bmQiOiJkZXYifV0sImhvbGQiOjh9LCJjbGVvIjp7ImxlZ3MiOltdLCJwYXNzZXMiOltdLCJob2xkIjozfSwiZGV2Ijp7ImxlZ3MiOltdLCJwYXNzZXMiOlt7InNob3QiOiJsZWZ0In0seyJzaG90IjoicmlnaHQifV0sImhvbGQiOjR9fX0",
]

test "saves and links from before the box open unticked, and play as they did" {
  set_time_limit(2m)
  (tab, is_saved) = (open_blank_tab(), each(true, false))
  if is_saved {
    for (key, text) in old_storage { tab.store(:local, key, text) }
    tab.visit("/")
    expect tab.count(css(".built-in .won")) == 3 and tab.count(css(".own .won")) == 1
  } else {
    for address in old_links { tab.visit(address) }
  }

  expect tab.count(css("[data-kind=error]")) == 0
  for (title, as_it_was) in [("The wall", "Tackled 0.95 s"), ("Sunday", "Goal! 2.35 s")] {
    pick_tab(tab, title)
    expect ticked(tab) == [] and ending(tab) == as_it_was
  }

  // An old link is to the same situation as ever, so it doesn't add another.
  tab.visit(old_links[1])
  expect own_names(tab) == ["Sunday"]
}

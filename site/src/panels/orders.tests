import json
import test_tabs { BrowserTab, css, open_tab, role }
import ../rules/plan { Orders, Plan }
import ../steps { draw, outcome, pick_tab, route, sooner_box, ticked }

with test_tabs

fn listed(tab: BrowserTab) -> List<Text> { tab.texts(css(".pass .name")) }

test "a leg's wait and pace change when it ends, and its dots on the field" {
  tab = open_tab("/")
  pick_tab(tab, "Cleo")
  expect tab.texts(css(".summary")) == ["13 m, there at 2.0 s"]
  tab.type("Waits first", "15")
  tab.click("Jog")
  expect tab.texts(css(".summary")) == ["13 m, there at 5.2 s"]
  expect tab.texts(css(".delay b")) == ["1.5 s", "0.3 s"]
  expect tab.texts(css("[data-name=Cleo] .second")) == ["2", "3", "4", "5"]
  tab.click("Remove leg 1")
  expect route(tab, "Cleo") is none and route(tab, "Ben") is not none
}

test "a second leg has its own timing, and can outlast the first" {
  tab = open_tab("/")
  pick_tab(tab, "Cleo")
  draw(tab, [(17.0, 10.0)])
  tab.type(css("[aria-label='Leg 2'] input"), "5")
  expect tab.texts(css(".summary")) == ["13 m, there at 2.0 s", "13 m, there at 4.5 s"]
  tab.click("Remove leg 1")
  expect route(tab, "Cleo") == "M35,22 17,10"
}

test "passes are added at the bottom, each once, until there are four" {
  tab = open_tab("/")
  tab.click("Add a backup")
  expect tab.texts(role(:menuitem))
    == ["Pass to Dev", "Lob to Ben", "Lob to Cleo", "Lob to Dev", "Shoot left", "Shoot right"]
  tab.click("Shoot left")
  tab.click("Add a backup")
  tab.click("Lob to Dev")
  expect tab.is_disabled("The list is full")
  tab.click("Remove Pass to Cleo")
  expect listed(tab) == ["Pass to Ben", "Shoot left", "Lob to Dev"]
  expect tab.texts(css(".pass .rank")) == ["1", "2", "3"]
}

test "ranking the decoy first, as the second lesson says, beats the dog" {
  tab = open_tab("/")
  pick_tab(tab, "Good boy")
  expect outcome(tab) == "Biscuit has it!"
  tab.click("Edit the play")
  tab.drag(css(".pass .name", text: "Pass to Ben"), css(".pass .name", text: "Pass to Dev"))
  expect listed(tab) == ["Pass to Ben", "Pass to Dev"]
  expect outcome(tab) == "Goal!" and tab.is_visible("Decoy! Biscuit finds only grass.")
}

test "a player holds the ball for as long as they're told" {
  tab = open_tab("/")
  tab.type("Holds it first", "9")
  _ = outcome(tab)
  expect tab.texts(css(".entry .time"))[0] == "0.90 s"
}

test "no fifth pass can be picked, if Undo fills the list while the menu is open" {
  tab = open_tab("/")
  for pass in ["Shoot left", "Shoot right"] {
    tab.click("Add a backup")
    tab.click(pass)
  }

  tab.click("Remove Shoot right")
  tab.click("Add a backup")
  tab.press("ctrl+z")
  expect listed(tab).size == 4 and tab.is_disabled("Lob to Dev")
}

test "an open menu offers just what can be added, however long another tab makes the list" {
  size = each(0..=4)
  passes = plan.passes_for(:ana)
  saved = Plan { ana: Orders { passes: copy passes[..size] } }

  tab = open_tab("/")
  tab.click("Add a backup")
  tab.store(:local, "play/warm_up", json.encode(saved))
  labels = passes.map(it => it.label())
  offered = tab.texts(role(:menuitem)).filter(it => tab.is_enabled(role(:menuitem, it)))
  expect offered == labels[if size < 4 { size } else { labels.size }..]

  tab.click(role(:menuitem, offered.first() else return))
  expect listed(tab) == labels[..size + 1]
}

test "each teammate has a box of their own, which starts unticked" {
  tab = open_tab("/")
  expect ticked(tab) == []
  name = each("Ana", "Ben", "Cleo", "Dev")
  pick_tab(tab, name)
  tab.click(sooner_box)
  expect ticked(tab) == [name]
}

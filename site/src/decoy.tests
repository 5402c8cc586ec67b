// What the page says and draws about Biscuit, when he's fooled and when he isn't.
import test_tabs { BrowserTab, css, open_tab }
import ./steps { opened_at, outcome, pick_tab, route, stars_listed }

with test_tabs

const bolts = "0.55 s Biscuit bolts for where the ball is going."
const took_anas_pass = "Ana checked every defender, and never thought of the dog."

fn dog_lines(tab: BrowserTab) -> List<Text> { tab.texts(css(".about-dog button")) }

test "a pass straight at Biscuit is no decoy" {
  tab = opened_at("Good boy")
  expect outcome(tab) == "Biscuit has it!" and tab.is_visible(took_anas_pass)
  expect dog_lines(tab) == [bolts]
}

test "he waits under a lob, and is never puzzled" {
  tab = opened_at("Good boy")
  tab.click("Add a backup")
  tab.click("Lob to Dev")
  tab.click("Remove Pass to Dev")
  tab.click("Remove Pass to Ben")
  expect outcome(tab) == "Biscuit has it!" and tab.is_visible(took_anas_pass)
  expect dog_lines(tab) == [bolts]

  last_tick = tab.value("Replay time").to_int() else panic("the slider has no time")
  for tick in 0..=last_tick {
    tab.type("Replay time", "{tick}")
    expect tab.count(css(".puzzled")) == 0 and tab.count(css("[data-name=Dev] .ring")) == 0
  }
}

test "he takes a direct pass that he's early for, and no star is won" {
  tab = opened_at("Good boy")
  pick_tab(tab, "Dev")
  for key in ["left", "left", "left", "up", "up", "up"] { tab.press_in("The field", key) }
  expect route(tab, "Dev") == "M21,10 18,7"
  expect outcome(tab) == "Biscuit has it!" and tab.is_visible(took_anas_pass)
  expect dog_lines(tab) == [bolts] and tab.count(css(".won")) == 0
}

test "a long pass that he only just beats is no decoy" {
  tab = opened_at("The corner")
  tab.click("Add a pass or a shot")
  tab.click("Pass to Cleo")
  expect outcome(tab) == "Biscuit has it!" and tab.is_visible(took_anas_pass)
  expect dog_lines(tab) == [bolts]
}

test "a real decoy is told once, puzzles him, and wins its star" {
  tab = opened_at("Good boy")
  tab.drag(css(".pass .name", text: "Pass to Ben"), css(".pass .name", text: "Pass to Dev"))
  expect outcome(tab) == "Goal!" and tab.is_visible("Dev scores, with 5.75 s to spare.")
  expect dog_lines(tab).filter(line => line.contains("Decoy!"))
    == ["3.00 s Decoy! Biscuit finds only grass."]
  expect stars_listed(tab) == ["Score", "Score, and leave Biscuit sniffing for a decoy"]

  tab.type("Replay time", "59")
  expect tab.count(css(".charge")) == 1 and tab.count(css(".puzzled")) == 0
  tab.type("Replay time", "60")
  expect tab.count(css(".charge")) == 0 and tab.texts(css(".puzzled")) == ["?"]
}

test "a pass that runs through him between two ticks is his" {
  tab = opened_at("Good boy")
  tab.drag(css(".pass .name", text: "Pass to Ben"), css(".pass .name", text: "Pass to Dev"))
  pick_tab(tab, "Ben")
  tab.type("Holds it first", "5")
  expect outcome(tab) == "Biscuit has it!" and tab.value("Replay time") == "43"
  expect tab.is_visible("Ben checked every defender, and never thought of the dog.")
  expect tab.count(css(".won")) == 0
}

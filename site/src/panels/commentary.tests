import test_tabs { BrowserTab, css, open_tab }
import ../steps {
  how_it_ends, opened_at, outcome, pick_tab, route, sooner_box, stars_listed, with_coachs_play,
}

with test_tabs

fn warm_up_at(tick: Int) -> BrowserTab {
  tab = open_tab("/")
  tab.click("Run the play")
  tab.type("Replay time", "{tick}")
  tab
}

test "the play-by-play explains a backup pass, and doesn't tell what's to come" {
  tab = warm_up_at(6)
  expect tab.texts(css(".entry button")) == ["0.30 s Ana goes to a backup"]
  expect tab.texts(css(".verdict :not(small)"))
    == ["1", "Pass to Ben", "Refused", "2", "Pass to Cleo", "Chosen"]
  expect tab.has_text(css(".verdict.refused"), "Hal could cut it out")
  expect tab.has_text(css(".verdict.chosen"), "Ivy comes closest")
  expect tab.count(css(".result")) == 0
}

test "the field shows the same choice for as long as the pass is on its way" {
  tab = warm_up_at(each(6, 25))
  expect tab.texts(css(".lane.refused")) == ["1"] and tab.texts(css(".lane.chosen")) == ["2"]
  expect (tab.attribute(css(".chosen .flight"), "d") else "").starts_with("M22,26 ")
  expect tab.count(css(".interception")) == 1
  tab.type("Replay time", "26")
  expect tab.count(css(".lane")) == 0
}

test "the cross is on the refused pass, as far along as the play-by-play says" {
  tab = warm_up_at(6)
  expect tab.is_visible("Hal could cut it out after 15 m.")

  // The pass goes from (22, 26) toward (6.8, 13.2), and 15 m along that is (10.5, 16.3).
  transform = tab.attribute(css(".interception g"), "transform") else ""
  place = transform.replace("translate(", "").replace(")", "")
  (x, y) = place.cut(',')
  expect (x.to_float() else 0.0).is_near(10.5, 0.5) and (y?.to_float() else 0.0).is_near(16.3, 0.5)
}

test "the ending is announced, and a line goes back to its moment" {
  tab = warm_up_at(66)
  expect tab.texts(css(".result h2")) == ["Biscuit has it!"]
  expect tab.is_visible("He took it from Dev’s feet, and he’s not giving it back.")

  tab.click("1.60 s Cleo takes the first choice")
  expect tab.texts(css(".clock")) == ["1.60 s"] and tab.count(css(".result")) == 0
  expect tab.texts(css(".entry[aria-current=true] .title")) == ["Cleo takes the first choice"]
  expect tab.is_visible("Dev sees nothing open, and keeps looking")
}

test "a new run starts with an empty play-by-play" {
  tab = warm_up_at(66)
  tab.click("Edit the play")
  tab.click("Run the play")
  expect tab.count(css(".entry")) == 0
}

const bolts = "0.55 s Biscuit bolts for where the ball is going."
const took_anas_pass = "Ana checked every defender, and never thought of the dog."

fn dog_lines(tab: BrowserTab) -> List<Text> { tab.texts(css(".about-dog button")) }

test "a pass straight at Biscuit is no decoy" {
  tab = opened_at("Good boy")
  expect outcome(tab) == "Biscuit has it!" and tab.is_visible(took_anas_pass)
  expect dog_lines(tab) == [bolts]
}

test "he waits under a lob, and is never puzzled" {
  tab = opened_at("Good boy")
  tab.click("Add a backup")
  tab.click("Lob to Dev")
  tab.click("Remove Pass to Dev")
  tab.click("Remove Pass to Ben")
  expect outcome(tab) == "Biscuit has it!" and tab.is_visible(took_anas_pass)
  expect dog_lines(tab) == [bolts]

  last_tick = tab.value("Replay time").to_int() else panic("the slider has no time")
  for tick in 0..=last_tick {
    tab.type("Replay time", "{tick}")
    expect tab.count(css(".puzzled")) == 0 and tab.count(css("[data-name=Dev] .ring")) == 0
  }
}

test "he takes a direct pass that he's early for, and no star is won" {
  tab = opened_at("Good boy")
  pick_tab(tab, "Dev")
  for key in ["left", "left", "left", "up", "up", "up"] { tab.press_in("The field", key) }
  expect route(tab, "Dev") == "M21,10 18,7"
  expect outcome(tab) == "Biscuit has it!" and tab.is_visible(took_anas_pass)
  expect dog_lines(tab) == [bolts] and tab.count(css(".won")) == 0
}

test "a long pass that he only just beats is no decoy" {
  tab = opened_at("The corner")
  tab.click("Add a pass or a shot")
  tab.click("Pass to Cleo")
  expect outcome(tab) == "Biscuit has it!" and tab.is_visible(took_anas_pass)
  expect dog_lines(tab) == [bolts]
}

test "a real decoy is told once, puzzles him, and wins its star" {
  tab = opened_at("Good boy")
  tab.drag(css(".pass .name", text: "Pass to Ben"), css(".pass .name", text: "Pass to Dev"))
  expect outcome(tab) == "Goal!" and tab.is_visible("Dev scores, with 5.75 s to spare.")
  expect dog_lines(tab).filter(line => line.contains("Decoy!"))
    == ["3.00 s Decoy! Biscuit finds only grass."]
  expect stars_listed(tab) == ["Score", "Score, and leave Biscuit sniffing for a decoy"]

  tab.type("Replay time", "59")
  expect tab.count(css(".charge")) == 1 and tab.count(css(".puzzled")) == 0
  tab.type("Replay time", "60")
  expect tab.count(css(".charge")) == 0 and tab.texts(css(".puzzled")) == ["?"]
}

test "Ana passes as she's closed down, and the line goes to that moment" {
  tab = with_coachs_play("The wall")
  tab.type("Holds it first", "20")
  expect how_it_ends(tab) == "Tackled 0.95 s"
  tab.click(sooner_box)
  expect outcome(tab) == "Goal!" and tab.texts(css(".clock")) == ["4.45 s"]
  expect tab.count(css(".briefing .won")) == 3
  expect tab.texts(css(".entry button"))[..2]
    == ["0.70 s Ana is closed down by Ivy", "0.70 s Ana takes the first choice"]

  tab.click("0.70 s Ana is closed down by Ivy")
  expect tab.texts(css(".clock")) == ["0.70 s"] and tab.texts(css(".lane.chosen")) == ["1"]
}

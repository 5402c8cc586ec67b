import test_tabs { BrowserTab, css, open_tab }

with test_tabs

fn warm_up_at(tick: Int) -> BrowserTab {
  tab = open_tab("/")
  tab.click("Run the play")
  tab.type("Replay time", "{tick}")
  tab
}

test "the play-by-play explains a backup pass, and doesn't tell what's to come" {
  tab = warm_up_at(6)
  expect tab.texts(css(".entry button")) == ["0.30 s Ana goes to a backup"]
  expect tab.texts(css(".verdict :not(small)"))
    == ["1", "Pass to Ben", "Refused", "2", "Pass to Cleo", "Chosen"]
  expect tab.has_text(css(".verdict.refused"), "Hal could cut it out")
  expect tab.has_text(css(".verdict.chosen"), "Ivy comes closest")
  expect tab.count(css(".result")) == 0
}

test "the field shows the same choice for as long as the pass is on its way" {
  tab = warm_up_at(each(6, 25))
  expect tab.texts(css(".lane.refused")) == ["1"] and tab.texts(css(".lane.chosen")) == ["2"]
  expect (tab.attribute(css(".chosen .flight"), "d") else "").starts_with("M22,26 ")
  expect tab.count(css(".interception")) == 1
  tab.type("Replay time", "26")
  expect tab.count(css(".lane")) == 0
}

test "the cross is on the refused pass, as far along as the play-by-play says" {
  tab = warm_up_at(6)
  expect tab.is_visible("Hal could cut it out after 15 m.")

  // The pass goes from (22, 26) toward (6.8, 13.2), and 15 m along that is (10.5, 16.3).
  transform = tab.attribute(css(".interception g"), "transform") else ""
  place = transform.replace("translate(", "").replace(")", "")
  (x, y) = place.cut(',')
  expect (x.to_float() else 0.0).is_near(10.5, 0.5) and (y?.to_float() else 0.0).is_near(16.3, 0.5)
}

test "the ending is announced, and a line goes back to its moment" {
  tab = warm_up_at(66)
  expect tab.texts(css(".result h2")) == ["Biscuit has it!"]
  expect tab.is_visible("He took it from Dev’s feet, and he’s not giving it back.")

  tab.click("1.60 s Cleo takes the first choice")
  expect tab.texts(css(".clock")) == ["1.60 s"] and tab.count(css(".result")) == 0
  expect tab.texts(css(".entry[aria-current=true] .title")) == ["Cleo takes the first choice"]
  expect tab.is_visible("Dev sees nothing open, and keeps looking")
}

test "a new run starts with an empty play-by-play" {
  tab = warm_up_at(66)
  tab.click("Edit the play")
  tab.click("Run the play")
  expect tab.count(css(".entry")) == 0
}

import test_tabs { css, open_tab }
import ../steps { pick_tab }

test "one ball is drawn, with whoever holds it" with test_tabs {
  tab = open_tab("/")
  tab.click("Run the play")
  tab.type("Replay time", "60")
  expect tab.texts(css(".person:has(.ring)")) == ["Dev"]
  expect tab.attribute(css(".ball"), "transform") == "translate(19,18.6)"

  tab.type("Replay time", "66")
  expect tab.count(css(".ring")) == 0
  expect tab.count(css(".ball")) == 1 and tab.count(css(".lap .ball")) == 1
}

test "at every tick there's one ball, and a ring only around a teammate who holds it"
    with test_tabs {
  tab = open_tab("/")
  tab.click("Run the play")
  for tick in 0..=66 {
    tab.type("Replay time", "{tick}")
    holders: List<Text> = match tick {
      0..=5 => ["Ana"]
      26..=31 => ["Cleo"]
      51..=65 => ["Dev"]  // Cleo's pass of 14.2 m takes 19 ticks.
      else => []
    }

    expect tab.texts(css(".person:has(.ring)")) == holders and tab.count(css(".ball")) == 1
  }
}

test "the dog's line ends where the decoy would have stopped" with test_tabs {
  tab = open_tab("/")
  pick_tab(tab, "Good boy")
  tab.click("Remove Pass to Dev")
  tab.click("Run the play")
  tab.type("Replay time", "15")

  // The pass goes from (24, 27) to Ben at (7, 25), and would roll 5 m more.
  target = ["cx", "cy"].map(name => tab.attribute(css(".charge circle"), name)?.to_float() else 0.0)
  expect target.map(it => it.round_to(1)) == [2.0, 24.4]
}

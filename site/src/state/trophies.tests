import test_tabs { BrowserTab, css, open_tab }
import ../steps {
  open_title, outcome, pick_tab, place_of, put, rename, starred, stars_listed, time_shown,
  with_copy_of, with_easy_copy,
}

with test_tabs

test "stars come at the end of the replay, and last through a later miss and a reload" {
  tab = open_tab("/")
  pick_tab(tab, "Shadows")
  tab.click("Use the coach’s play")
  tab.click("Run the play")
  expect stars_listed(tab) == []
  tab.click("Edit the play")
  expect outcome(tab) == "Goal!" and tab.count(css(".result .won")) == 3

  tab.click("Edit the play")
  tab.click("Start over")
  expect outcome(tab) == "Tackled" and tab.is_visible("Ana has no passes listed")
  tab.reload()
  expect stars_listed(tab).size == 3
  expect starred(tab) == ["Shadows"]
}

test "a goal earns just its own stars, and leads on to the next situation" {
  tab = open_tab("/")
  pick_tab(tab, "Good boy")
  tab.click("Remove Pass to Dev")
  expect outcome(tab) == "Goal!"
  expect stars_listed(tab) == ["Score", "Score, and leave Biscuit sniffing for a decoy"]
  tab.click("Next: The corner")
  expect stars_listed(tab) == [] and tab.is_visible("Run the play")
}

test "a later goal with fewer stars takes none away" {
  tab = open_tab("/")
  pick_tab(tab, "Good boy")
  tab.click("Use the coach’s play")
  expect outcome(tab) == "Goal!"

  tab.click("Edit the play")
  tab.click("Start over")
  tab.click("Remove Pass to Dev")
  expect outcome(tab) == "Goal!" and tab.count(css(".result .won")) == 2
  expect stars_listed(tab).size == 3
}

// The rest are about situations of your own, whose stars belong to the lineup that won them.

fn told(tab: BrowserTab) -> List<Text> { tab.texts(css(".entry:not(.about-dog)")) }

test "moving Biscuit changes no reason, wins the copy a star, and leaves Good boy alone" {
  set_time_limit(2m)
  tab = with_copy_of("Good boy")
  expect outcome(tab) == "Biscuit has it!" and starred(tab) == []
  anas_look = told(tab)[0]
  expect anas_look.starts_with("0.30 s Ana takes the first choice 1 Pass to Dev Chosen")

  tab.click("Set up")
  put(tab, "Biscuit", "40.0", "28.0")
  expect outcome(tab) == "Goal!" and time_shown(tab) == "2.25 s" and told(tab)[0] == anas_look
  expect told(tab)[1].starts_with("1.70 s Dev goes to a backup 1 Shoot left Refused Gus could")
  expect told(tab)[1].contains("2 Shoot right Chosen")
  expect stars_listed(tab) == ["Score"] and starred(tab) == ["My situation 1"]
  expect tab.count(css(".result button")) == 0

  pick_tab(tab, "Good boy")
  expect place_of(tab, "Biscuit") == "22,16" and outcome(tab) == "Biscuit has it!"
  expect stars_listed(tab) == []
}

test "a star outlasts a rename and a change of play, goes with its lineup, and isn't copied" {
  set_time_limit(2m)
  tab = with_easy_copy()
  expect outcome(tab) == "Goal!"
  rename(tab, " Sunday ")
  tab.reload()
  expect starred(tab) == ["Sunday"]

  tab.click("Set up")
  put(tab, "Ivy", "32.0", "6.0")
  for (button, wanted) in [("Undo", 0), ("Redo", 1), ("Undo", 0), ("Done", 1)] {
    expect stars_listed(tab).size == wanted
    tab.click(button)
  }

  pick_tab(tab, "Ben")
  tab.type("Holds it first", "5")
  tab.click("Copy this situation")
  expect open_title(tab) == "My situation 1" and starred(tab) == ["Sunday"]
}

test "a defender's place and job change the move, and with none Dev shoots left" {
  set_time_limit(2m)
  tab = with_easy_copy()
  put(tab, "Hal", "23.0", "14.0")
  expect tab.value("Job") == "cleo" and outcome(tab) == "Goal!" and time_shown(tab) == "4.25 s"
  expect told(tab)[0].contains("1 Pass to Dev Refused Hal could")
  expect told(tab)[0].contains("2 Pass to Ben Chosen")
  expect told(tab)[1].starts_with("2.20 s Ben takes the first choice") and starred(tab) != []

  tab.click("Set up")
  tab.click("Hal")
  tab.type("Job", "Marks Dev")
  expect starred(tab) == [] and outcome(tab) == "Biscuit has it!" and time_shown(tab) == "4.30 s"
  expect told(tab)[1].contains("Ben sees nothing open")

  tab.click("Set up")
  for name in ["Gus", "Hal", "Ivy"] {
    tab.click(name)
    tab.click("Remove {name}")
  }

  expect outcome(tab) == "Goal!" and time_shown(tab) == "2.20 s"
  expect told(tab)[1].contains("1 Shoot left Chosen Nobody is defending.")
}

import test_tabs { open_tab }
import ../steps { outcome, pick_tab }

with test_tabs

fn link_from_a_friend() -> Text {
  friend = open_tab("/", browser: "friend")
  pick_tab(friend, "The wall")
  friend.click("Use the coach’s play")
  friend.click("Share")
  (_, query) = (friend.copied() else "").cut('?')
  "/?{query else ""}"
}

test "a friend's play comes out the same, and can then be changed for good" {
  tab = open_tab(link_from_a_friend())
  expect outcome(tab) == "Goal!" and tab.is_visible("Next: Parked bus")
  tab.click("Edit the play")
  tab.type("Holds it first", "7")
  tab.reload()
  expect tab.value("Holds it first") == "7" and tab.address() == "/"
}

test "a link asks before it replaces someone's own play" {
  address = link_from_a_friend()
  tab = open_tab("/")
  pick_tab(tab, "The wall")
  tab.type("Holds it first", "7")
  tab.visit(address)
  tab.click("Keep mine")
  expect tab.value("Holds it first") == "7"
  tab.visit(address)
  tab.click("Open it")
  expect tab.value("Holds it first") == "3"
}

test "a damaged link says so" {
  tab = open_tab("/?play=woof")
  expect tab.is_visible("That link’s play couldn’t be read.")
}

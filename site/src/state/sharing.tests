import json
import test_tabs { BrowserTab, css, open_blank_tab, open_tab }
import ../rules/plan { Leg, Orders, Plan, Spot }
import ../rules/samples { any_play }
import ../rules/scenarios { Scenario }
import ../steps { outcome, pick_tab, plan_shown }
import ../rules/cast { Mate }

with test_tabs

// The link that Share copies, without the site's name.
fn shared_by(tab: BrowserTab) -> Text {
  tab.click("Share")
  tab.copied()?.strip_prefix("https://page.test") else panic("that's no link to this site")
}

fn link_from_a_friend() -> Text {
  friend = open_tab("/", browser: "friend")
  pick_tab(friend, "The wall")
  friend.click("Use the coach’s play")
  shared_by(friend)
}

test "a friend's play comes out the same, and can then be changed for good" {
  tab = open_tab(link_from_a_friend())
  expect outcome(tab) == "Goal!" and tab.is_visible("Next: Parked bus")
  tab.click("Edit the play")
  tab.type("Holds it first", "7")
  tab.reload()
  expect tab.value("Holds it first") == "7" and tab.address() == "/"
}

test "a link asks before it replaces someone's own play" {
  address = link_from_a_friend()
  tab = open_tab("/")
  pick_tab(tab, "The wall")
  tab.type("Holds it first", "7")
  tab.visit(address)
  tab.click("Keep mine")
  expect tab.value("Holds it first") == "7"
  tab.visit(address)
  tab.click("Open it")
  expect tab.value("Holds it first") == "3"
}

test "a damaged link says so" {
  tab = open_tab("/?play=woof")
  expect tab.is_visible("That link’s play couldn’t be read.")
}

fn largest_plan() -> Plan {
  route = List.filled_by(40, i => Spot { x: 100 + 8 * i, y: 100 + 150 * (i % 2) })
  legs = List.filled(3, Leg { route, wait: 50 })
  var largest = Plan {}
  for mate in Mate.all {
    passes = copy plan.passes_for(mate)[..4]
    largest = largest.with_orders(mate, Orders { legs, passes, hold: 50 })
  }

  largest
}

fn link_to(shared: Plan) -> Text {
  friend = open_blank_tab(browser: "friend")
  friend.store(:local, "play/warm_up", json.encode(shared))
  friend.visit("/")
  shared_by(friend)
}

test "the largest play's link sends none of it to the host, and opens that play" {
  address = link_to(largest_plan())
  (sent, _) = address.cut('#')
  expect sent.size == 1 and sent == "/" and address.size > 12_000
  tab = open_tab(address)
  expect tab.address() == "/" and plan_shown(tab) == largest_plan()
}

test "whatever the play, and however it came, the host gets only the page's own address" {
  set_time_limit(2m)
  scenario = each(Scenario.all)
  shared = SharedPlay { scenario, plan: any_play(u32(Int(scenario))).plan }
  tab = open_tab("/?from=a-friend&play={link.encode(shared)}")
  address = shared_by(tab)
  expect address.cut('#').0 == "/"

  fresh = open_tab(address, browser: "fresh")
  expect fresh.has_text(css(".situations [aria-selected=true]"), scenario.title)
  expect plan_shown(fresh) == shared.plan
}

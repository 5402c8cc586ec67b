import codec
import json
import test_tabs { BrowserTab, css, open_blank_tab, open_tab, role }
import ../rules/plan { Leg, Orders, Plan, Spot }
import ../rules/samples { any_play }
import ../rules/scenarios { Scenario }
import ../steps {
  delete_open, how_it_ends, open_title, outcome, own_names, pick_tab, plan_shown, put, rename,
  shared_by, sooner_box, storage_of, ticked, with_coachs_play, with_easy_copy,
}
import ../rules/cast { Mate }

with test_tabs

fn link_from_a_friend() -> Text {
  friend = open_tab("/", browser: "friend")
  pick_tab(friend, "The wall")
  friend.click("Use the coach’s play")
  shared_by(friend)
}

test "a friend's play comes out the same, and can then be changed for good" {
  tab = open_tab(link_from_a_friend())
  expect outcome(tab) == "Goal!" and tab.is_visible("Next: Parked bus")
  tab.click("Edit the play")
  tab.type("Holds it first", "7")
  tab.reload()
  expect tab.value("Holds it first") == "7" and tab.address() == "/"
}

test "a link asks before it replaces someone's own play" {
  address = link_from_a_friend()
  tab = open_tab("/")
  pick_tab(tab, "The wall")
  tab.type("Holds it first", "7")
  tab.visit(address)
  tab.click("Keep mine")
  expect tab.value("Holds it first") == "7"
  tab.visit(address)
  tab.click("Open it")
  expect tab.value("Holds it first") == "3"
}

test "a damaged link says so" {
  tab = open_tab("/?play=woof")
  expect tab.is_visible("That link’s play couldn’t be read.")
}

fn largest_plan() -> Plan {
  route = List.filled_by(40, i => Spot { x: 100 + 8 * i, y: 100 + 150 * (i % 2) })
  legs = List.filled(3, Leg { route, wait: 50 })
  var largest = Plan {}
  for mate in Mate.all {
    passes = copy plan.passes_for(mate)[..4]
    largest = largest.with_orders(mate, Orders { legs, passes, hold: 50 })
  }

  largest
}

fn link_to(shared: Plan) -> Text {
  friend = open_blank_tab(browser: "friend")
  friend.store(:local, "play/warm_up", json.encode(shared))
  friend.visit("/")
  shared_by(friend)
}

test "the largest play's link sends none of it to the host, and opens that play" {
  address = link_to(largest_plan())
  (sent, _) = address.cut('#')
  expect sent.size == 1 and sent == "/" and address.size > 12_000
  tab = open_tab(address)
  expect tab.address() == "/" and plan_shown(tab) == largest_plan()
}

test "whatever the play, and however it came, the host gets only the page's own address" {
  set_time_limit(2m)
  scenario = each(Scenario.all)
  shared = SharedPlay { scenario, plan: any_play(u32(Int(scenario))).plan }
  tab = open_tab("/?from=a-friend&play={link.encode_play(shared)}")
  address = shared_by(tab)
  expect address.cut('#').0 == "/"

  fresh = open_tab(address, browser: "fresh")
  expect fresh.has_text(css(".situations [aria-selected=true]"), scenario.title)
  expect plan_shown(fresh) == shared.plan
}

fn with_own_play() -> BrowserTab {
  tab = open_tab("/")
  tab.type("Holds it first", "7")
  tab
}

test "a link that's pasted into an open tab asks first, each time, and leaves the address clean" {
  (address, tab) = (link_to(largest_plan()), with_own_play())
  tab.visit(address)
  expect tab.is_visible("Open this shared play?") and tab.address() == "/"
  tab.click("Keep mine")

  // Undo doesn't outlast a load, so this is still the same page.
  expect tab.value("Holds it first") == "7" and tab.is_enabled("Undo")
  tab.visit(address)
  tab.press("escape")
  tab.reload()
  expect tab.value("Holds it first") == "7" and tab.count(role(:dialog)) == 0

  tab.visit(address)
  tab.click("Open it")
  expect plan_shown(tab) == largest_plan()
  tab.click("Undo")
  tab.back()
  expect tab.value("Holds it first") == "7" and tab.count(role(:dialog)) == 0
}

test "a link that's pasted over a question takes its place, and the old one changes nothing" {
  (first, second, tab) = (link_to(largest_plan()), link_from_a_friend(), with_own_play())
  if each(true, false) { tab.visit(first) } else { tab.click("Start over") }
  expect tab.count(role(:dialog)) == 1
  tab.visit(second)
  expect tab.count(role(:dialog)) == 0 and plan_shown(tab) == coach.answer(:the_wall)
  pick_tab(tab, "Warm-up")
  expect tab.value("Holds it first") == "7"
}

test "a link that's cut in half says so, and changes nothing" {
  (address, tab) = (link_from_a_friend(), with_own_play())
  saved = tab.stored_keys(:local)
  for reader in [tab, open_blank_tab()] {
    reader.visit(address[..address.size / 2])
    expect reader.is_visible("That link’s play couldn’t be read.") and reader.address() == "/"
    expect reader.value("Holds it first") == "7" and reader.stored_keys(:local) == saved
  }
}

// Share made this before plays went after the "#". It's Shadows, with Ana's hold at 0.7 s.
const old_link = "/?play=eyJzY2VuYXJpbyI6InNoYWRvd3MiLCJwbGFuIjp7ImFuYSI6eyJsZWdzIjpbXSwicGFzc2VzIjpbXSwiaG9sZCI6N30sImJlbiI6eyJsZWdzIjpbXSwicGFzc2VzIjpbXSwiaG9sZCI6M30sImNsZW8iOnsibGVncyI6W10sInBhc3NlcyI6W10sImhvbGQiOjN9LCJkZXYiOnsibGVncyI6W10sInBhc3NlcyI6W10sImhvbGQiOjN9fX0"

test "a link with its play in the query still opens" {
  tab = open_tab(old_link)
  expect tab.has_text(css(".situations [aria-selected=true]"), "Shadows") and tab.address() == "/"
  expect plan_shown(tab) == Plan { ana: Orders { hold: 7 } }
}

test "a link that's pasted over a question about the same play asks its own" {
  (address, tab) = (link_to(largest_plan()), with_own_play())
  tab.click("Start over")
  tab.visit(address)
  tab.click("Open it")
  expect tab.count(role(:dialog)) == 0 and plan_shown(tab) == largest_plan()
}

// The copy of "Good boy" that scores, with a change to its play.
fn sunday() -> BrowserTab {
  tab = with_easy_copy()
  rename(tab, "Sunday")
  tab.click("Done")
  pick_tab(tab, "Ben")
  tab.type("Holds it first", "5")
  tab
}

test "a situation's link adds it without its stars, once, and never replaces anything" {
  set_time_limit(2m)
  friend = sunday()
  expect outcome(friend) == "Goal!" and friend.count(css(".own .won")) == 1
  address = shared_by(friend)
  tab = open_tab(address, browser: "fresh")
  expect address.cut('#').0 == "/" and tab.address() == "/"
  expect open_title(tab) == "Sunday" and tab.count(css(".won")) == 0
  expect outcome(tab) == "Goal!" and tab.texts(css(".clock")) == ["2.25 s"]

  pick_tab(tab, "Shadows")
  tab.visit(address)
  expect own_names(tab) == ["Sunday"] and open_title(tab) == "Sunday"
  tab.type("Holds it first", "7")
  tab.visit(address)
  expect own_names(tab) == ["Sunday", "Sunday"] and tab.value("Holds it first") == "3"
  tab.click(css(".own [role=tab]:first-child"))
  expect tab.value("Holds it first") == "7"
}

test "a link with another name or another lineup is another situation" {
  tab = sunday()
  address = shared_by(tab)
  if each(true, false) {
    rename(tab, "sunday")
  } else {
    tab.click("Set up")
    put(tab, "Ivy", "31.1", "6")
  }

  tab.visit(address)
  expect own_names(tab).size == 2
}

test "a link that's unfair or has Hal twice says so, and changes nothing" {
  tab = sunday()
  (_, code) = shared_by(tab).cut('=')
  text = codec.from_base64(code else "")?.utf8_lossy() else panic("that's no link")
  (part, spoiled, message) = each(
    (
      `"dog":{"x":400,"y":280}`,
      `"dog":{"x":240,"y":221}`,
      "That link’s start isn’t fair. Ana and Biscuit have to start at least 5.0 m apart.",
    ),
    (`"ivy"`, `"hal"`, "That link’s situation couldn’t be read."),
  )
  before = storage_of(tab)
  tab.visit("/#situation={codec.base64_url(text.replace(part, spoiled))}")
  expect tab.is_visible(message) and tab.address() == "/"
  expect storage_of(tab) == before and open_title(tab) == "Sunday"
}

test "with 12, a link to a new situation is refused, but one that you have or a play still opens" {
  set_time_limit(2m)
  tab = sunday()
  stranger = shared_by(tab)
  delete_open(tab)
  pick_tab(tab, "Good boy")
  play = shared_by(tab)
  for _ in 0..12 { tab.click("Copy this situation") }
  (known, before) = (shared_by(tab), storage_of(tab))
  pick_tab(tab, "Shadows")
  tab.visit(stranger)
  expect tab.is_visible("You can have 12 situations of your own. Delete one to make room.")
  expect open_title(tab) == "Shadows"
  tab.visit(known)
  expect open_title(tab) == "My situation 12" and storage_of(tab) == before
  tab.visit(play)
  expect open_title(tab) == "Good boy" and plan_shown(tab) == coach.opening_plan(:good_boy)
}

test "a situation's link that's pasted over a question declines it" {
  (address, tab) = (shared_by(sunday()), open_tab("/", browser: "asked"))
  tab.click("Copy this situation")
  match each(0..3) {
    0 => tab.click("Delete")
    1 => tab.click("Start over")
    else => {
      pick_tab(tab, "Shadows")
      tab.type("Holds it first", "9")
      tab.visit(old_link)
    }
  }

  before = storage_of(tab)
  expect tab.count(role(:dialog)) == 1
  tab.visit(address)
  expect tab.count(role(:dialog)) == 0 and open_title(tab) == "Sunday"
  expect before.all(it => storage_of(tab).has(it))
}

test "12 of the largest situations open from links, can be changed, and are there after a reload" {
  set_time_limit(3m)
  tab = open_tab("/")
  (lineup, plan) = (Scenario.the_bus.setup(), largest_plan())
  for i in 10..22 {
    shared = SharedSituation { name: "🐕".repeat(28) + "{i}", lineup, plan }
    tab.visit("/#situation={link.encode_situation(shared)}")
  }

  tab.type("Holds it first", "7")
  tab.reload()
  (_, code) = shared_by(tab).cut('=')
  expect own_names(tab).size == 12
    and link.decode_situation(code else "")?.plan
      == Plan { ..plan, ana: Orders { ..plan.ana, hold: 7 } }
}

test "the tick is copied, saved and shared with the play, and changing it keeps the stars" {
  set_time_limit(2m)
  tab = with_coachs_play("The wall")
  tab.type("Holds it first", "20")
  tab.click(sooner_box)
  play_link = shared_by(tab)
  tab.click("Copy this situation")
  expect how_it_ends(tab) == "Goal! 4.45 s"
  tab.reload()
  expect open_title(tab) == "My situation 1" and ticked(tab) == ["Ana"]

  tab.click(sooner_box)
  expect not tab.is_checked(sooner_box) and tab.count(css(".briefing .won")) == 3
  pick_tab(tab, "The wall")
  expect tab.is_checked(sooner_box)
  pick_tab(tab, "My situation 1")
  tab.click("Undo")
  expect tab.is_checked(sooner_box) and tab.count(css(".briefing .won")) == 3

  (copy_link, fresh) = (shared_by(tab), open_blank_tab(browser: "fresh"))
  for (address, title) in [(play_link, "The wall"), (copy copy_link, "My situation 1")] {
    fresh.visit(address)
    expect open_title(fresh) == title and ticked(fresh) == ["Ana"]
    expect how_it_ends(fresh) == "Goal! 4.45 s"
  }

  fresh.click(sooner_box)
  fresh.visit(copy_link)
  expect own_names(fresh) == ["My situation 1", "My situation 1"] and fresh.is_checked(sooner_box)
}

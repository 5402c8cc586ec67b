// Steps that the page tests share.
import test_tabs { BrowserTab, css, open_blank_tab, open_tab }
import ./rules/link
import ./rules/plan { Plan }

// Presses at the first place, and lets go at the last. They're in meters.
pub fn draw(tab: BrowserTab, places: [(F64, F64)]) {
  for i, (x, y) in places {
    tab.point_at("The field", x, y)
    if i == 0 { tab.pointer_down() }
  }

  tab.pointer_up()
}

// The line that's drawn for a run of one leg.
pub fn route(tab: BrowserTab, name: Str) -> Text? {
  target = css("[data-name={name}] .route")
  if tab.count(target) == 0 { none } else { tab.attribute(target, "d") }
}

pub fn pick_tab(tab: BrowserTab, title: Str) { tab.click(css("[role=tab]", showing: title)) }

// Runs the play, skips to its end, and returns the headline.
pub fn outcome(tab: BrowserTab) -> Text {
  tab.click("Run the play")
  tab.type("Replay time", tab.attribute("Replay time", "max") else "")
  tab.texts(css(".result h2"))[0]
}

// Runs the play, goes back to editing it, and returns how and when it ended.
pub fn how_it_ends(tab: BrowserTab) -> Text {
  headline = outcome(tab)
  time = time_shown(tab)
  tab.click("Edit the play")
  "{headline} {time}"
}

// The whole play that's on the board, as Share gives it.
pub fn plan_shown(tab: BrowserTab) -> Plan {
  tab.click("Share")
  (_, code) = (tab.copied() else "").cut('=')
  link.decode_play(code else "")?.plan else panic("Share gave no play")
}

// The link that Share copies, without the site's name.
pub fn shared_by(tab: BrowserTab) -> Text {
  tab.click("Share")
  tab.copied()?.strip_prefix("https://page.test") else panic("that's no link to this site")
}

// A new tab that has this situation open.
pub fn opened_at(title: Str) -> BrowserTab {
  tab = open_tab("/")
  pick_tab(tab, title)
  tab
}

pub fn with_coachs_play(title: Str) -> BrowserTab {
  tab = opened_at(title)
  tab.click("Use the coach’s play")
  tab
}

// A tab that has made a copy of one of the six, and has it open.
pub fn with_copy_of(title: Str) -> BrowserTab {
  tab = opened_at(title)
  tab.click("Copy this situation")
  tab
}

// A tab that's setting up a copy of one of the six.
pub fn setting_up(title: Str) -> BrowserTab {
  tab = with_copy_of(title)
  tab.click("Set up")
  tab
}

pub fn time_shown(tab: BrowserTab) -> Text { tab.texts(css(".clock"))[0] }

// The stars that the open situation's briefing has as won.
pub fn stars_listed(tab: BrowserTab) -> List<Text> { tab.texts(css(".briefing li:has(.won)")) }

// The situations whose tabs show a star.
pub fn starred(tab: BrowserTab) -> List<Text> { tab.texts(css("[role=tab]:has(.won)")) }

pub fn own_names(tab: BrowserTab) -> List<Text> { tab.texts(css(".own [role=tab]")) }

pub fn open_title(tab: BrowserTab) -> Text {
  tab.texts(css(".situations [aria-selected=true]")).join(" and ")
}

pub fn rename(tab: BrowserTab, name: Str) {
  tab.type("Name", name)
  tab.press("enter")
}

pub fn delete_open(tab: BrowserTab) {
  tab.click("Delete")
  tab.click("Delete it")
}

// All that the browser has saved.
pub fn storage_of(tab: BrowserTab) -> List<(Text, Text?)> {
  tab.stored_keys(:local).map(key => (key, tab.stored(:local, key)))
}

// The teammate whose orders are showing, or nobody if the tab isn't drawing.
pub fn orders_shown(tab: BrowserTab) -> List<Text> { tab.texts(css(".team [aria-selected=true]")) }

pub const sooner_box = "Sooner if closed down"

// The teammates whose box is ticked. It leaves Ana's orders showing.
pub fn ticked(tab: BrowserTab) -> List<Text> {
  var names = List<Text>()
  for name in ["Dev", "Cleo", "Ben", "Ana"] {
    pick_tab(tab, name)
    if tab.is_checked(sooner_box) { names.push(name) }
  }

  names
}

// The figure who's picked, or nobody if the tab isn't setting up.
pub fn picked(tab: BrowserTab) -> List<Text> { tab.texts(css(".choices [aria-pressed=true]")) }

// Fills in the picked figure's two fields, and goes no further.
pub fn type_place(tab: BrowserTab, across: Str, along: Str) {
  tab.type("From the left touchline", across)
  tab.type("From the goal line", along)
}

// While setting up, moves a figure by typing their place.
pub fn put(tab: BrowserTab, name: Str, across: Str, along: Str) {
  tab.click(css(".choices button", text: name))
  type_place(tab, across, along)
  tab.press("enter")
}

// Where each figure is drawn, with the dog last.
pub fn places(tab: BrowserTab) -> List<Text> {
  people = tab.texts(css(".person")).map(name => "{name} {place_of(tab, name)}")
  people + ["Biscuit {place_of(tab, "Biscuit")}"]
}

// As in "8.2,26.6".
pub fn place_of(tab: BrowserTab, name: Str) -> Text {
  target = if name == "Biscuit" { css("g.dog") } else { css(".person[data-name={name}]") }
  (tab.attribute(target, "transform") else "").replace("translate(", "").cut(')').0
}

// Replaces all that the browser has saved, without the page hearing.
pub fn set_storage(tab: BrowserTab, wanted: [(Text, Text?)]) {
  for key in tab.stored_keys(:local) { tab.store(:local, key, none, is_heard: false) }
  for (key, text) in wanted { tab.store(:local, key, text, is_heard: false) }
}

// Takes `steps` in "My situation 1" as another tab would, while this one is frozen and misses them.
pub fn miss(tab: BrowserTab, steps: fn(BrowserTab)) {
  other = open_blank_tab(browser: "elsewhere")
  set_storage(other, storage_of(tab))
  other.visit("/")
  pick_tab(other, "My situation 1")
  steps(other)
  set_storage(tab, storage_of(other))
}

// The copy of "Good boy" with Biscuit out of the way, where its opening play scores.
pub fn with_easy_copy() -> BrowserTab {
  tab = setting_up("Good boy")
  put(tab, "Biscuit", "40.0", "28.0")
  tab
}

// The tabs of the six situations, and a row under them for those of your own.
import widgets/tabs
import ../rules/scenarios { Scenario }
import ../rules/situations { Situation }
import ../state/boards
import ../state/collection
import ../state/current
import ../state/shelf
import ../state/trophies
import ./briefing { StarRow }

// The row that has the open situation's tab.
pub live open_row: HtmlName = if current.situation is :own(_) { "own" } else { "built-in" }

pub view SituationTabs() {
  task show_open_tab {
    restart on current.situation

    await next_draw()
    if current.situation is :own(_) { Window.scroll_into_view("open-title") }
  }

  <div class="situations">
    <Row id="built-in" label="Situations" items={Scenario.all.map(it => Situation.built_in(it))}/>
    if not shelf.ids.is_empty() {
      <Row id="own" label="Your situations" items={shelf.ids.map(id => Situation.own(id))}/>
    }
  </div>
}

view Row(id: HtmlName, label: Str, items: [Situation]) {
  <tabs.Tabs
    id={id}
    class={id}
    aria-label={label}
    items={items}
    selected={current.situation}
    on.select={collection.open(value)}
  >
    view label(situation) {
      <span class="title" id={if situation == current.situation { "open-title" } else { none }}>
        <span class="name">{boards.title_of(situation)}</span>
        <StarRow won={trophies.won_in(situation)}/>
      </span>
    }
  </tabs.Tabs>
}

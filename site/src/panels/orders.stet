// The selected player's orders: the timing of their run, and their ranked passes.
import icons { Icon }
import extra/sortable { Sortable }
import widgets/menus
import widgets/tabs
import ../rules/cast { Mate }
import ../rules/plan { Leg, Pace, Pass, Tenths }
import ../rules/runs { Stretch }
import ../state/activity
import ../state/playbook

pub view OrdersPanel() {
  <section class="panel">
    <tabs.Tabs
      id="team"
      class="team"
      aria-label="Teammates"
      items={Mate.all}
      selected={activity.selected}
      on.select={activity.select(value)}
    >
      view label(mate) { {mate.label} }
    </tabs.Tabs>
    <tabs.Panel id="team" class="orders">
      <RunOrders key={activity.selected}/>
      <PassOrders key={activity.selected}/>
    </tabs.Panel>
  </section>
}

view RunOrders() {
  live legs = playbook.orders.legs

  <h3>"Run"</h3>
  for i, stretch in runs.timetable(playbook.start, @legs) key i {
    <LegRow index={i} leg={@legs[i]} stretch={stretch}/>
  }
  if @legs.is_empty() {
    <p class="muted">
      "Stands still. Drag from {activity.selected.label} on the field to draw a run."
    </p>
  } else if @legs.size < plan.max_legs {
    <p class="muted">"Tap or drag on the grass to add a leg."</p>
  }
}

view LegRow(index: Int, leg: Leg, stretch: Stretch) {
  <div class="leg" role="group" aria-label="Leg {index + 1}">
    <span class="summary">
      "{stretch.meters.to_fixed(0)} m, there at {stretch.arrives.to_fixed(1)} s"
    </span>
    <div class="segmented">
      for pace in Pace.all {
        <button
          class="small"
          aria-pressed={leg.pace == pace}
          on.click={playbook.change_orders(it => it.legs[index].pace = pace)}
        >
          {pace.label}
        </button>
      }
    </div>
    <button
      class="ghost icon small"
      aria-label="Remove leg {index + 1}"
      on.click={playbook.change_orders(it => _ = it.legs.remove(index))}
    >
      <Icon name={icons.x}/>
    </button>
    <Delay
      label="Waits first"
      tenths={leg.wait}
      on.slide={playbook.change_orders(it => it.legs[index].wait = value, adjustment: :wait(index))}
    />
  </div>
}

view PassOrders() {
  live passes = playbook.orders.passes
  live unlisted = plan.passes_for(activity.selected).filter(it => not @passes.has(it))
  live is_full = @passes.size == plan.max_passes

  <h3>"Passes " <small class="muted">"The first that looks open is played."</small></h3>
  if @passes.is_empty() {
    <p class="muted">"None yet, so {activity.selected.label} will keep the ball."</p>
  }
  <Sortable
    class="passes"
    items={@passes}
    id={pass => pass.label()}
    name={pass => pass.label()}
    label="Ranked passes"
    on.move={playbook.change_orders(it => value.apply(edit it.passes, pass => pass.label()))}
  >
    view row(pass) { <PassRow pass={pass} rank={@passes.find(pass) else 0}/> }
  </Sortable>
  <menus.Menu class="add" disabled={@is_full}>
    view label() { <Icon name={icons.plus}/> {add_label(@passes.size)} }
    for pass in @unlisted key pass.label() {
      // Undo or another tab can fill the list while the menu is open.
      <menus.MenuItem
        disabled={@is_full}
        on.click={playbook.change_orders(it => it.passes.push(pass))}
      >
        {pass.label()}
      </menus.MenuItem>
    }
  </menus.Menu>
  <Delay
    label="Holds it first"
    tenths={playbook.orders.hold}
    on.slide={playbook.change_orders(it => it.hold = value, adjustment: :hold)}
  />
  <label>
    <input
      type="checkbox"
      checked={playbook.orders.sooner_if_closed_down}
      on.change={playbook.change_orders(it => it.sooner_if_closed_down = checked)}
    />
    "Sooner if closed down"
  </label>
}

fn add_label(listed: Int) -> Str {
  if listed == 0 {
    "Add a pass or a shot"
  } else if listed < plan.max_passes {
    "Add a backup"
  } else {
    "The list is full"
  }
}

view PassRow(pass: Pass, rank: Int) {
  <div class="pass">
    <span class="rank">"{rank + 1}"</span>
    <span class="name">{pass.label()}</span>
    <button
      class="ghost icon small"
      aria-label="Remove {pass.label()}"
      on.click={playbook.change_orders(it => it.passes.retain(other => other != pass))}
    >
      <Icon name={icons.x}/>
    </button>
  </div>
}

view Delay(label: Str, tenths: Tenths, on.slide: Tenths) {
  live time = "{tenths / 10}.{tenths % 10} s"

  <div class="delay">
    <span>{label}</span>
    <input
      type="range"
      aria-label={label}
      aria-valuetext={@time}
      min="0"
      max={plan.max_tenths}
      value={tenths}
      on.input={on.slide(value)}
    />
    <b>{@time}</b>
  </div>
}

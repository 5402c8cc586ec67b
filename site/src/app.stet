import icons { Icon }
import widgets/dialog
import widgets/tabs
import widgets/toasts
import widgets/tooltips
import ./field/field { Field }
import ./panels/briefing { Briefing, StarRow }
import ./panels/commentary { Commentary }
import ./panels/legend { Legend }
import ./panels/orders { OrdersPanel }
import ./panels/result { Result }
import ./panels/transport { Transport }
import ./rules/scenarios { Scenario }
import ./state/playback
import ./state/playbook
import ./state/sharing
import ./state/trophies

view Page() {
  <main>
    <header>
      <h1><Icon name={icons.dog}/>"The Dog on the Field"</h1>
      <p class="muted tagline">"Ten seconds left. One last move. One very good boy."</p>
      <button class="ghost end" aria-label="Share" on.click={sharing.copy_link()}>
        <Icon name={icons.link}/><span class="wide-only">"Share"</span>
      </button>
    </header>
    <tabs.Tabs
      id="situations"
      class="situations"
      aria-label="Situations"
      items={Scenario.all}
      selected={playbook.scenario}
      on.select={playback.go_to(value)}
    >
      view label(scenario) {
        {scenario.title} <StarRow won={trophies.won_in(scenario)}/>
      }
    </tabs.Tabs>
    <tabs.Panel id="situations" class="board">
      <Stage/>
      <aside>
        <Briefing/>
        if playback.watched is none {
          <OrdersPanel/>
        } else {
          <Commentary/>
        }
      </aside>
    </tabs.Panel>
    <dialog.ConfirmDialog/>
    <toasts.ToastList/>
    <tooltips.Tooltips/>
  </main>
}

view Stage() {
  <section class="stage">
    <div class="scene">
      <Field/>
      <div role="status">
        if playback.is_at_end and playback.watched is some(replay) { <Result replay={replay}/> }
      </div>
    </div>
    <Transport/>
    <Legend/>
  </section>
}

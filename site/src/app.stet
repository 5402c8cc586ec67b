import icons { Icon }
import widgets/dialog
import widgets/tabs
import widgets/toasts
import widgets/tooltips
import ./field/field { Field }
import ./panels/briefing { Briefing, Presets }
import ./panels/commentary { Commentary }
import ./panels/help { Help }
import ./panels/legend { Legend }
import ./panels/orders { OrdersPanel }
import ./panels/result { Result }
import ./panels/setting_up { SetupPanel }
import ./panels/situation_tabs { SituationTabs }
import ./panels/transport { Transport }
import ./state/activity
import ./state/commands
import ./state/current
import ./state/playback
import ./state/sharing
import ./state/shelf

// A situation is only ever deleted after a yes.
claim before shelf.delete(_) { dialog.confirm returned true }

view Page() {
  <main class.has-own={not shelf.ids.is_empty()} on.keydown={commands.hear(event)}>
    <Masthead/>
    <SituationTabs/>
    <tabs.Panel id={situation_tabs.open_row} class="board">
      <Stage/>
      <aside class.replaying={activity.is_watching}>
        <Briefing/>
        <div id="outcome" class="outcome" role="status">
          if playback.is_at_end and activity.mode is :watching(trial) {
            <Result replay={trial.replay}/>
          }
        </div>
        match activity.mode {
          // With the key, a slider that's held can't carry on in a situation that opens under it.
          :drawing => <OrdersPanel key={current.situation}/>
          :setting_up(_) => <SetupPanel/>
          :watching(_) => <Commentary/>
        }
        if not activity.is_watching { <Presets/> }
      </aside>
    </tabs.Panel>
    if commands.shows_help { <Help on.close={commands.set_shows_help(false)}/> }
    <dialog.ConfirmDialog/>
    <toasts.ToastList/>
    <tooltips.Tooltips/>
  </main>
}

view Masthead() {
  <header>
    <h1><Icon name={icons.dog}/>"The Dog on the Field"</h1>
    <p class="muted tagline">"Ten seconds left. One last move. One very good boy."</p>
    <button class="ghost end" aria-label="Share" on.click={sharing.copy_link()}>
      <Icon name={icons.link}/><span class="wide-only">"Share"</span>
    </button>
    <button class="ghost" aria-label="How to play" on.click={commands.set_shows_help(true)}>
      <Icon name={icons.circle_question_mark}/><span class="wide-only">"How to play"</span>
    </button>
  </header>
}

view Stage() {
  <section class="stage">
    <Field/>
    <Transport/>
    <Legend/>
  </section>
}

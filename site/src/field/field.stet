import ../state/activity
import ../state/arranging
import ../state/clock
import ../state/pencil
import ../state/playback
import ./action { Action }
import ./chalkboard { Chalkboard }
import ./input
import ./park
import ./shading { Shading }
import ./shapes

pub view Field() {
  <svg
    class="field"
    class.editing={not activity.is_watching}
    class.arranging={activity.is_setting_up}
    viewBox="{shapes.left} {shapes.top} {shapes.width} {shapes.height}"
    role="application"
    aria-label="The field"
    tabindex="0"
    on.pointerdown={input.press(event)}
    on.pointermove={input.move(event)}
    on.pointerup={input.lift(event)}
    on.pointercancel={input.cancel(event)}
    on.keydown={input.press_key(event)}
  >
    <park.Grass/>
    if playback.is_shaded and playback.patches is some(patches) { <Shading patches={patches}/> }
    <park.Markings/>
    match activity.mode {
      :drawing => <Chalkboard
        play={pencil.draft}
        selected={:mate(activity.selected)}
        tick={clock.tick}
      />
      :setting_up(_) => <Chalkboard
        play={arranging.draft}
        selected={arranging.picked}
        tick={clock.tick}
      />
      :watching(trial) => <Action
        game={trial.replay.at(clock.ticks)}
        look={trial.replay.look_at(clock.tick)}
      />
    }
  </svg>
}

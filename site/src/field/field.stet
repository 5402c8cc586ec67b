import ../state/arranging
import ../state/pencil
import ../state/playback
import ../state/playbook
import ./action { Action }
import ./chalkboard { Chalkboard }
import ./input
import ./park
import ./shading { Shading }
import ./shapes

live is_editing = playback.watched is none

pub view Field() {
  <svg
    class="field"
    class.editing={@is_editing}
    class.arranging={arranging.is_on}
    viewBox="{shapes.left} {shapes.top} {shapes.width} {shapes.height}"
    role="application"
    aria-label="The field"
    tabindex="0"
    on.pointerdown={input.press(event)}
    on.pointermove={input.move(event)}
    on.pointerup={input.lift(event)}
    on.pointercancel={input.cancel(event)}
    on.keydown={input.press_key(event)}
  >
    <park.Grass/>
    if playback.is_shaded and playback.patches is some(patches) { <Shading patches={patches}/> }
    <park.Markings/>
    if playback.watched is some(replay) {
      <Action game={replay.at(playback.clock)} look={replay.look_at(playback.tick)}/>
    } else if arranging.is_on {
      <Chalkboard play={arranging.draft} selected={arranging.selected} tick={playback.tick}/>
    } else {
      <Chalkboard play={pencil.draft} selected={:mate(playbook.selected)} tick={playback.tick}/>
    }
  </svg>
}

import ../state/playback
import ../state/playbook
import ./action { Action }
import ./chalkboard { Chalkboard }
import ./park
import ./shading { Shading }
import ./shapes

pub view Field() {
  <svg
    class="field"
    viewBox="{shapes.left} {shapes.top} {shapes.width} {shapes.height}"
    role="img"
    aria-label="The field"
  >
    <park.Grass/>
    if playback.is_shaded and playback.patches is some(patches) { <Shading patches={patches}/> }
    <park.Markings/>
    if playback.watched is some(replay) {
      <Action game={replay.at(playback.clock)} look={replay.look_at(playback.tick)}/>
    } else {
      <Chalkboard play={playbook.play}/>
    }
  </svg>
}

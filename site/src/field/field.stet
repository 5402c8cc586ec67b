import ../state/playbook
import ./chalkboard { Chalkboard }
import ./park
import ./shapes

pub view Field() {
  <svg
    class="field"
    viewBox="{shapes.left} {shapes.top} {shapes.width} {shapes.height}"
    role="img"
    aria-label="The field"
  >
    <park.Grass/>
    <park.Markings/>
    <Chalkboard play={playbook.play}/>
  </svg>
}

import ../rules/pitch
import ../rules/territory { Patches, Side, Strip }

// Colors each patch of grass by who could reach it first.
pub view Shading(patches: Patches) {
  <g class="shading">
    <pattern id="seams" width="1" height="1" patternUnits="userSpaceOnUse">
      <rect class="seam" width="1" height="1"/>
    </pattern>
    for side in Side.all {
      <path class={side.name} d={patches.strips(side).map(outline).join("")}/>
    }
    <rect fill="url(#seams)" width={pitch.width} height={pitch.depth}/>
  </g>
}

fn outline(strip: Strip) -> Text {
  "M{strip.column},{strip.row}h{strip.length}v1H{strip.column}z"
}

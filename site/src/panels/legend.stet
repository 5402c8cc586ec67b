// The key to what's on the field.
import ../rules/territory { Side }
import ../state/playback

pub view Legend() {
  <div class="legend">
    if playback.patches is some(patches) {
      <label>
        <input
          type="checkbox"
          checked={playback.is_shaded}
          on.change={playback.set_shaded(checked)}
        />
        "Shade who gets there first"
      </label>
      for side in Side.all {
        <span class="share"><i class={side.name}></i>"{side.label} {patches.percent(side)}%"</span>
      }
    } else {
      <span><i class="second-key">"1"</i>"Seconds on the clock"</span>
      <span><span class="rank">"1"</span>"Rank of a pass"</span>
      <span><i class="zone-key"></i>"Marked space"</span>
      <span><i class="marking-key"></i>"Marked player"</span>
    }
  </div>
}

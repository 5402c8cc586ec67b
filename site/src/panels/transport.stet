// The controls under the field.
import icons { Icon }
import ../rules/pitch { seconds_at }
import ../state/activity
import ../state/clock
import ../state/playback
import ../state/playbook

pub view Transport() {
  <div class="transport">
    // One button does both jobs, so that it keeps the focus.
    <button class="primary go" on.click={playback.run_or_edit()}>
      if activity.is_watching {
        <Icon name={icons.pencil}/>"Edit the play"
      } else {
        <Icon name={icons.play}/>"Run the play"
      }
    </button>
    if activity.mode is :watching(trial) {
      <ReplayControls last_tick={trial.replay.last_tick()}/>
    } else {
      <Timeline label="Rehearsal time" last_tick={pitch.last_tick}/>
      <UndoButtons/>
    }
  </div>
}

view UndoButtons() {
  <button
    class="icon"
    aria-label="Undo"
    data-tip="Undo"
    disabled={not playbook.can_undo}
    on.click={playbook.undo_change()}
  >
    <Icon name={icons.undo_2}/>
  </button>
  <button
    class="icon"
    aria-label="Redo"
    data-tip="Redo"
    disabled={not playbook.can_redo}
    on.click={playbook.redo_change()}
  >
    <Icon name={icons.redo_2}/>
  </button>
}

view ReplayControls(last_tick: Int) {
  <button
    class="icon"
    aria-label={if clock.is_running { "Pause" } else { "Play" }}
    on.click={playback.play_or_pause()}
  >
    <Icon
      name={
        if clock.is_running {
          icons.pause
        } else if playback.is_at_end {
          icons.rotate_ccw
        } else {
          icons.play
        }
      }
    />
  </button>
  <Timeline label="Replay time" last_tick={last_tick}/>
  <label>
    <input type="checkbox" checked={playback.is_slow} on.change={playback.set_slow(checked)}/>
    "Slow"
  </label>
  <label>
    <input
      type="checkbox"
      checked={playback.pauses_at_kicks}
      on.change={playback.set_pauses_at_kicks(checked)}
    />
    "Pause at kicks"
  </label>
}

view Timeline(label: Str, last_tick: Int) {
  live time = "{seconds_at(clock.tick).to_fixed(2)} s"

  <div class="timeline">
    if not activity.is_watching { <span class="muted">"Rehearse"</span> }
    <input
      type="range"
      aria-label={label}
      aria-valuetext={@time}
      min="0"
      max={last_tick}
      value={clock.tick}
      on.input={playback.seek(value)}
    />
    <span class="clock">{@time}</span>
  </div>
}

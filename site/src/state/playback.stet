// Running the play, and watching its replay.
import ../rules/pitch
import ../rules/replay { Replay }
import ../rules/stars
import ../rules/story
import ../rules/territory
import ./activity { Trial }
import ./arranging
import ./clock
import ./current
import ./trophies

const pause_at_a_kick = 1s

live trial: read Trial? = if activity.mode is :watching(it) { it } else { none }

pub var is_slow = false
pub var pauses_at_kicks = true
pub var is_shaded = true

pub live is_at_end = @trial?.replay.last_tick() == clock.tick
pub live entries = @trial.map(it => story.entries(it.replay.frames)) else []

// Who could reach each patch of grass first, at this tick.
pub live patches = @trial.map(it => territory.survey(it.replay.frames[clock.tick]))

pub fn run_or_edit() {
  if activity.is_watching { activity.rewind() } else { run_play() }
}

fn run_play() {
  if not arranging.try_to_finish() { return }

  (situation, setup) = (copy current.situation, copy current.board.setup)
  activity.enter(:watching(Trial { replay: Replay(current.play), situation, setup }))
  clock.reset()
  clock.set_running(true)
}

pub fn play_or_pause() {
  if @is_at_end { clock.move_to(0.0) }
  clock.set_running(not clock.is_running)
}

pub fn seek(to_tick: Int) {
  clock.set_running(false)
  move_clock(F64(to_tick))
}

pub fn set_slow(is_on: Bool) { @is_slow = is_on }
pub fn set_pauses_at_kicks(is_on: Bool) { @pauses_at_kicks = is_on }
pub fn set_shaded(is_on: Bool) { @is_shaded = is_on }

fn move_clock(to: F64) {
  clock.move_to(to)
  if @is_at_end and @trial is some(it) {
    clock.set_running(false)
    trophies.award(it.situation, it.setup, stars.earned_by(it.replay.frames))
  }
}

task roll {
  run while clock.is_running

  loop {
    await roll_until(@trial?.replay.next_stop(clock.tick) else return)
    if @pauses_at_kicks { await sleep(pause_at_a_kick) }
  }
}

fn roll_until(stop: Int) {
  var last_frame = await Window.next_frame()
  while clock.tick < stop {
    now = await Window.next_frame()

    // A hidden tab gets no frames, so a long gap counts as a short one.
    seconds = min(now - last_frame, 100.0) / 1000.0 * (if @is_slow { 0.35 } else { 1.0 })
    move_clock(min(clock.ticks + seconds / pitch.tick_seconds, F64(stop)))
    last_frame = now
  }
}

// Running the play, and watching its replay.
import ../rules/pitch
import ../rules/replay { Replay }
import ../rules/situations { Situation }
import ../rules/stars
import ../rules/story
import ../rules/territory
import ./activity { Trial }
import ./arranging
import ./clock
import ./playbook
import ./trophies

const pause_at_a_kick = 1s

live trial: read Trial? = if activity.mode is :watching(it) { it } else { none }

// A replay and its result are only ever shown with the situation and the lineup that they're of.
tested claim if @trial is some(it) {
  it.situation == playbook.situation and it.setup == playbook.board.setup
}

pub var is_slow = false
pub var pauses_at_kicks = true
pub var is_shaded = true

pub live is_at_end = @trial?.replay.last_tick() == clock.tick
pub live entries = @trial.map(it => story.entries(it.replay.frames)) else []

// Who could reach each patch of grass first, at this tick.
pub live patches = @trial.map(it => territory.survey(it.replay.frames[clock.tick]))

pub fn run_or_edit() {
  if activity.is_watching { activity.rewind() } else { run_play() }
}

fn run_play() {
  if not arranging.try_to_finish() { return }

  replay = Replay(playbook.play)
  activity.enter(:watching(Trial {
    replay,
    situation: playbook.situation,
    setup: playbook.board.setup,
  }))

  clock.reset()
  clock.set_running(true)
}

pub fn go_to(situation: Situation) {
  // A typed place that can't be taken gets its reason, and the other situation still opens.
  if situation != playbook.situation { arranging.take_typed() }
  activity.rewind()
  playbook.open(situation)
}

pub fn play_or_pause() {
  if @is_at_end { clock.move_to(0.0) }
  clock.set_running(not clock.is_running)
}

pub fn seek(to_tick: Int) {
  clock.set_running(false)
  move_clock(F64(to_tick))
}

pub fn set_slow(is_on: Bool) { @is_slow = is_on }
pub fn set_pauses_at_kicks(is_on: Bool) { @pauses_at_kicks = is_on }
pub fn set_shaded(is_on: Bool) { @is_shaded = is_on }

fn move_clock(to: F64) {
  clock.move_to(to)
  if @is_at_end and @trial is some(it) {
    clock.set_running(false)
    trophies.award(it.situation, it.setup, stars.earned_by(it.replay.frames))
  }
}

task roll {
  run while clock.is_running

  loop {
    await roll_until(@trial?.replay.next_stop(clock.tick) else return)
    if @pauses_at_kicks { await sleep(pause_at_a_kick) }
  }
}

fn roll_until(stop: Int) {
  var last_frame = await Window.next_frame()
  while clock.tick < stop {
    now = await Window.next_frame()

    // A hidden tab gets no frames, so a long gap counts as a short one.
    seconds = min(now - last_frame, 100.0) / 1000.0 * (if @is_slow { 0.35 } else { 1.0 })
    move_clock(min(clock.ticks + seconds / pitch.tick_seconds, F64(stop)))
    last_frame = now
  }
}

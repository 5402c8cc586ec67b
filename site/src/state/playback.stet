// The replay that's being watched, and its clock.
import ../rules/pitch
import ../rules/replay { Replay }
import ../rules/setup { Setup }
import ../rules/situations { Situation }
import ../rules/stars
import ../rules/story
import ../rules/territory
import ./arranging
import ./playbook
import ./trophies

const pause_at_a_kick = 1s

// This is none while the play is being drawn.
pub var watched: Replay? = none

// Where the replay was run, and from which lineup. That's where its stars go.
var origin: (Situation, Setup)? = none

// A replay and its result are only ever shown with the situation and the lineup that they're of.
tested claim if @watched is not none { @origin == (playbook.situation, playbook.board.setup) }

// The time in ticks, of the replay or else of a rehearsal of the runs.
pub var clock = 0.0
pub var farthest_tick = 0

pub var is_playing = false
pub var is_slow = false
pub var pauses_at_kicks = true
pub var is_shaded = true

pub live tick = @clock.floor().to_int_clamped()
pub live is_at_end = @watched?.last_tick() == @tick
pub live entries = @watched.map(replay => story.entries(replay.frames)) else []

// Who could reach each patch of grass first, at this tick.
pub live patches = @watched.map(replay => territory.survey(replay.frames[@tick]))

pub fn run_or_edit() {
  if @watched is none { run_play() } else { leave() }
}

fn run_play() {
  if not arranging.finish() { return }

  @watched = Replay(playbook.play)
  @origin = (playbook.situation, playbook.board.setup)
  @clock = 0.0
  @farthest_tick = 0
  @is_playing = true
}

pub fn leave() {
  @watched = none
  @clock = 0.0
  @is_playing = false
}

pub fn go_to(situation: Situation) {
  // A typed place that can't be taken gets its reason, and the other situation still opens.
  if situation != playbook.situation { arranging.take_typed() }
  leave()
  playbook.open(situation)
}

pub fn play_or_pause() {
  if @is_at_end { @clock = 0.0 }
  @is_playing = not @is_playing
}

pub fn seek(to_tick: Int) {
  @is_playing = false
  move_clock(F64(to_tick))
}

pub fn set_slow(is_on: Bool) { @is_slow = is_on }
pub fn set_pauses_at_kicks(is_on: Bool) { @pauses_at_kicks = is_on }
pub fn set_shaded(is_on: Bool) { @is_shaded = is_on }

fn move_clock(to: F64) {
  @clock = to
  @farthest_tick = max(@farthest_tick, @tick)
  if @is_at_end and @watched is some(replay) and @origin is some((situation, played)) {
    @is_playing = false
    trophies.award(situation, played, stars.earned_by(replay.frames))
  }
}

task roll {
  run while @is_playing

  loop {
    await roll_until(@watched?.next_stop(@tick) else return)
    if @pauses_at_kicks { await sleep(pause_at_a_kick) }
  }
}

fn roll_until(stop: Int) {
  var last_frame = await Window.next_frame()
  while @tick < stop {
    now = await Window.next_frame()

    // A hidden tab gets no frames, so a long gap counts as a short one.
    seconds = min(now - last_frame, 100.0) / 1000.0 * (if @is_slow { 0.35 } else { 1.0 })
    move_clock(min(@clock + seconds / pitch.tick_seconds, F64(stop)))
    last_frame = now
  }
}

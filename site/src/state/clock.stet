// The time that the field shows: a replay's, or else that of a rehearsal of the runs.

// A replay that's running is usually between two ticks.
pub var ticks = 0.0
pub var farthest_tick = 0
pub var is_running = false

pub live tick = @ticks.floor().to_int_clamped()

pub fn move_to(ticks: F64) {
  @ticks = ticks
  @farthest_tick = max(@farthest_tick, @tick)
}

pub fn set_running(is_on: Bool) { @is_running = is_on }

pub fn reset() {
  @ticks = 0.0
  @farthest_tick = 0
  @is_running = false
}

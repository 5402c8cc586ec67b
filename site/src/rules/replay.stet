// A move that has been played out, to be watched at any speed.
import ./game { Game, Look }
import ./play { Play }

pub type Replay { pub readonly frames: List<Game> } where frames.size >= 1

pub fn Replay.new(play: Play) -> Replay {
  // The laws are about play_out, so this is what makes them true of the move that's watched.
  claim identical(result.frames, game.play_out(play))

  Replay { frames: game.play_out(play) }
}

pub fn Replay.last_tick(self) -> Int { @frames.size - 1 }

// The game at a time between two ticks, with everyone part of the way to their next place.
pub fn Replay.at(self, ticks: F64) -> Game {
  // Between two ticks, the ball is still with whoever had it at the first.
  spec earlier = @frames[ticks.floor().to_int_clamped(0, @frames.size - 1)]
  claim identical(result.possession, earlier.possession)

  tick = ticks.floor().to_int_clamped(0, @last_tick())
  var game = @frames[tick]
  next = @frames.get(tick + 1) else return game
  part = ticks - F64(tick)

  for i, mate in next.team { game.team[i].at = game.team[i].at.mix(mate.at, part) }
  for i, rival in next.defenders {
    edit runner = game.defenders[i].runner
    runner.at = runner.at.mix(rival.runner.at, part)
  }

  game.dog.runner.at = game.dog.runner.at.mix(next.dog.runner.at, part)
  game.ball.at = game.ball.at.mix(next.ball.at, part)
  game.ball.height += (next.ball.height - game.ball.height) * part
  game
}

// The look that's being taken at this tick, or that sent the ball on its way.
pub fn Replay.look_at(self, tick: Int) -> Look? {
  game = @frames[tick]
  @frames[if game.possession is :in_flight(_) { game.since } else { tick }].look
}

// The first tick after this one at which the ball is kicked, or else the last tick.
pub fn Replay.next_stop(self, after: Int) -> Int {
  @frames.find_where(game => game.tick > after and game.is_kick()) else @last_tick()
}

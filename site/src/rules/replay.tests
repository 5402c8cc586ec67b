import ./pitch { Point, distance }
import ./samples { any_play }

fn places(game: Game) -> List<Point> {
  game.team.map(it => it.at)
    + game.defenders.map(it => it.runner.at)
    + [game.dog.runner.at, game.ball.at]
}

test "a quarter of the way through a tick, everything has made a quarter of its move" (seed: u32) {
  replay = Replay(any_play(seed))
  tick = replay.last_tick() - 1
  (before, after) = (places(replay.frames[tick]), places(replay.frames[tick + 1]))
  for i, place in places(replay.at(F64(tick) + 0.25)) {
    expect distance(place, before[i] * 0.75 + after[i] * 0.25) < 1e-9
  }
}

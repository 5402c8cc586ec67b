import ./pitch { Point, distance }
import ./samples { any_play }

fn places(game: Game) -> List<Point> {
  game.team.map(it => it.at)
    + game.defenders.map(it => it.runner.at)
    + [game.dog.runner.at, game.ball.at]
}

test "a quarter of the way through a tick, everything has made a quarter of its move" (seed: u32) {
  replay = Replay(any_play(seed))
  tick = replay.last_tick() - 1
  (before, after) = (places(replay.frames[tick]), places(replay.frames[tick + 1]))
  for i, place in places(replay.at(F64(tick) + 0.25)) {
    expect distance(place, before[i] * 0.75 + after[i] * 0.25) < 1e-9
  }

  height = replay.frames[tick].ball.height * 0.75 + replay.frames[tick + 1].ball.height * 0.25
  expect (replay.at(F64(tick) + 0.25).ball.height - height).abs() < 1e-9
}

test "the field shows the latest look for as long as its kick is on its way" (seed: u32) {
  replay = Replay(any_play(seed))
  var last_kick: Look? = none
  for tick, frame in replay.frames {
    if frame.look?.decision.chosen() is not none { last_kick = frame.look }
    expect replay.look_at(tick)
      == if frame.possession is :in_flight(_) { last_kick } else { frame.look }
  }
}

test "a replay stops at each kick, and then at its end" (seed: u32) {
  replay = Replay(any_play(seed))
  var at = 0
  for frame in replay.frames[1..] {
    if frame.look?.decision.chosen() is none and not frame.is_over() { continue }
    at = replay.next_stop(at)
    expect at == frame.tick
  }
}

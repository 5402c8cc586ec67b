import ./samples { any_play }

test "a goal wins the teamwork star just when Ben, Cleo and Dev have each been passed to" (
  seed: u32,
) {
  frames = game.play_out(any_play(seed))
  receivers = frames.filter_map(it => if it.possession is :in_flight(option) {
    option.pass.receiver()
  } else {
    none
  })

  is_goal = frames.last()?.possession == :in_net
  expect earned_by(frames).has(:teamwork)
    == (is_goal and [Mate.ben, :cleo, :dev].all(mate => receivers.has(mate)))
}

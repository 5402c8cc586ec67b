import icons { Icon }
import ../rules/pitch
import ../rules/replay { Replay }
import ../rules/story { Winner }

table emblem(winner: Winner) -> icons.Drawing {
  :team    => icons.party_popper
  :defense => icons.shield
  :dog     => icons.dog
}

// The banner at the end of a replay. It goes at the end of the field that the ball isn't at.
pub view Result(replay: Replay) {
  live ending = story.ending(replay.frames)
  live is_at_top = replay.frames[replay.last_tick()].ball.at.y > pitch.depth / 2.0

  <div class="result won-by-{@ending.winner.name}" class.at-top={@is_at_top}>
    <Icon name={emblem(@ending.winner)}/>
    <h2>{@ending.headline}</h2>
    <p>{@ending.detail}</p>
  </div>
}

import icons { Icon }
import ../rules/pitch
import ../rules/replay { Replay }
import ../rules/scenarios { Scenario }
import ../rules/stars
import ../rules/story { Winner }
import ../state/playback
import ../state/playbook
import ./briefing { StarRow }

table emblem(winner: Winner) -> icons.Drawing {
  :team    => icons.party_popper
  :defense => icons.shield
  :dog     => icons.dog
}

// The banner at the end of a replay. It goes at the end of the field that the ball isn't at.
pub view Result(replay: Replay) {
  live ending = story.ending(replay.frames)
  live is_at_top = replay.frames[replay.last_tick()].ball.at.y > pitch.depth / 2.0

  <div class="result won-by-{@ending.winner.name}" class.at-top={@is_at_top}>
    <Icon name={emblem(@ending.winner)}/>
    <h2>
      {@ending.headline}
      if @ending.winner == :team { <StarRow won={stars.earned_by(replay.frames)}/> }
    </h2>
    <p>{@ending.detail}</p>
    if @ending.winner != :team {
      <button on.click={playback.leave()}>"Try again"</button>
    } else if playbook.situation is :built_in(scenario) and Scenario.all.get(Int(scenario) + 1) is some(next) {
      <button on.click={playback.go_to(:built_in(next))}>"Next: {next.title}"</button>
    }
  </div>
}

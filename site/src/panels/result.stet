import icons { Icon }
import page
import ../rules/replay { Replay }
import ../rules/scenarios { Scenario }
import ../rules/stars
import ../rules/story { Winner }
import ../state/activity
import ../state/collection
import ../state/current
import ./briefing { StarRow }

table emblem(winner: Winner) -> icons.Drawing {
  :team    => icons.party_popper
  :defense => icons.shield
  :dog     => icons.dog
}

// The banner at the end of a replay. It's off the field, where any spot may have someone on it.
pub view Result(replay: Replay) {
  live ending = story.ending(replay.frames)

  // On a phone it's under the controls, which may be the last thing on the screen.
  task come_into_view {
    await next_draw()
    (_, height) = Window.size()
    if page.rect("#outcome") is some(box) and box.y + box.height > F64(height) {
      Window.scroll_into_view("outcome")
    }
  }

  <div class="result won-by-{@ending.winner.name}">
    <Icon name={emblem(@ending.winner)}/>
    <h2>
      {@ending.headline}
      if @ending.winner == :team { <StarRow won={stars.earned_by(replay.frames)}/> }
    </h2>
    <p>{@ending.detail}</p>
    if @ending.winner != :team {
      <button on.click={activity.rewind()}>"Try again"</button>
    } else if current.situation is :built_in(scenario)
        and Scenario.all.get(Int(scenario) + 1) is some(next) {
      <button on.click={collection.open(:built_in(next))}>"Next: {next.title}"</button>
    }
  </div>
}

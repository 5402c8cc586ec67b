// What the situation is, the stars that it offers, and the plans that come with it.
import icons { Icon }
import widgets/toasts
import ../rules/coach
import ../rules/plan { Plan }
import ../rules/scenarios
import ../rules/stars { Star }
import ../state/playbook
import ../state/trophies

pub view Briefing() {
  live won = trophies.won_in(playbook.scenario)

  <section class="panel briefing">
    <p>{scenarios.briefing(playbook.scenario)}</p>
    <ul>
      for star in Star.all { <li><StarIcon is_won={@won.has(star)}/>{star.label}</li> }
    </ul>
  </section>
}

pub view Presets() {
  <div class="row">
    <LoadButton label="Start over" plan={coach.opening_plan(playbook.scenario)}/>
    <LoadButton label="Use the coach’s play" plan={coach.answer(playbook.scenario)}/>
  </div>
}

view LoadButton(label: Str, plan: Plan) {
  action load() {
    skip if running

    presets = [coach.opening_plan(playbook.scenario), coach.answer(playbook.scenario)]
    if await playbook.replace_plan(plan, presets, "{label}?", "Replace it") {
      toasts.show("Undo brings back the play that you had.", duration: 3s)
    }
  }

  <button class="small" disabled={plan == playbook.play.plan} on.click={load()}>{label}</button>
}

pub view StarRow(won: [Star]) {
  <span class="stars" role="img" aria-label="{won.size} of {Star.all.size} stars">
    for star in Star.all { <StarIcon is_won={won.has(star)}/> }
  </span>
}

view StarIcon(is_won: Bool) {
  <span
    class="star"
    class.won={is_won}
    role="img"
    aria-label={if is_won { "Won" } else { "Not won" }}
  >
    <Icon name={icons.star}/>
  </span>
}

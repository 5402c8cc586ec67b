// What the situation is, the stars that it offers, and the plans that come with it.
import icons { Icon }
import widgets/toasts
import ../rules/coach
import ../rules/plan { Plan }
import ../rules/scenarios
import ../rules/stars { Star }
import ../state/activity
import ../state/arranging
import ../state/boards
import ../state/collection
import ../state/current
import ../state/playbook
import ../state/trophies

pub view Briefing() {
  live won = trophies.won_in(current.situation)

  <section class="panel briefing">
    match current.situation {
      :built_in(scenario) => <p>{scenarios.briefing(scenario)}</p>
      :own(id) => <OwnControls key={id} id={id}/>
    }
    <ul>
      for star in Star.all { <li><StarIcon is_won={@won.has(star)}/>{star.label}</li> }
    </ul>
  </section>
}

view OwnControls(id: Str) {
  <div class="controls">
    <input
      aria-label="Name"
      data-tip="Rename"
      value={boards.title_of(:own(id))}
      on.change={collection.rename(id, value)}
    />
    // One button does both jobs, so that it keeps the focus.
    <button
      class="set-up"
      on.click={if activity.is_setting_up { arranging.try_to_finish() } else { arranging.begin() }}
    >
      if activity.is_setting_up {
        <Icon name={icons.check}/>"Done"
      } else {
        <Icon name={icons.move}/>"Set up"
      }
    </button>
    <button
      class="ghost icon"
      aria-label="Delete"
      data-tip="Delete"
      on.click={collection.delete(id)}
    >
      <Icon name={icons.trash}/>
    </button>
  </div>
}

pub view Presets() {
  <div class="row">
    if current.situation is :built_in(scenario) {
      (opening, answer) = (coach.opening_plan(scenario), coach.answer(scenario))
      <LoadButton label="Start over" plan={opening} expendable={[opening, answer]}/>
      <LoadButton label="Use the coach’s play" plan={answer} expendable={[opening, answer]}/>
    } else {
      <LoadButton label="Start over" plan={Plan {}} expendable={[]}/>
    }
    <button class="small" on.click={collection.copy_open()}>"Copy this situation"</button>
  </div>
}

view LoadButton(label: Str, plan: Plan, expendable: [Plan]) {
  action load() {
    skip if running

    if await playbook.replace_plan(plan, expendable, "{label}?", "Replace it") {
      toasts.show("Undo brings back the play that you had.", duration: 3s)
    }
  }

  <button class="small" disabled={plan == current.play.plan} on.click={load()}>{label}</button>
}

pub view StarRow(won: [Star]) {
  <span class="stars" role="img" aria-label="{won.size} of {Star.all.size} stars">
    for star in Star.all { <StarIcon is_won={won.has(star)}/> }
  </span>
}

view StarIcon(is_won: Bool) {
  <span
    class="star"
    class.won={is_won}
    role="img"
    aria-label={if is_won { "Won" } else { "Not won" }}
  >
    <Icon name={icons.star}/>
  </span>
}

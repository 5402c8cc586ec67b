// The panel for setting up: who's playing, and the selected figure's place and job.
import icons { Icon }
import ../rules/cast { Mate, Rival }
import ../rules/meters { TypedPlace }
import ../state/activity
import ../state/arranging
import ../state/current

pub view SetupPanel() {
  live benched = Rival.all.filter(it => current.board.setup.post(it) is none)

  <section class="panel setup" tabindex="-1">
    <p class="muted">"Drag anyone on the field, or pick them here and type their place."</p>
    <div class="choices" role="group" aria-label="Figures">
      for figure in arranging.figures key figure.label() {
        <button
          class="small"
          aria-pressed={figure == arranging.picked}
          on.click={arranging.try_to_pick(figure)}
        >
          {figure.label()}
        </button>
      }
    </div>
    <h3>"{arranging.picked.label()}’s place " <small class="muted">"in meters"</small></h3>
    <PlaceForm key={arranging.picked} typed={arranging.fields}/>
    if arranging.picked is :rival(rival) { <Duties key={rival} rival={rival}/> }
    <h3>"More defenders"</h3>
    <div class="choices">
      for rival in @benched {
        <button class="small" on.click={arranging.add(rival)}>
          <Icon name={icons.plus}/>"Add {rival.label}"
        </button>
      }
      if @benched.is_empty() { <p class="muted">"All six are playing."</p> }
    </div>
  </section>
}

view PlaceForm(typed: TypedPlace) {
  <form class="place" on.submit={arranging.take_typed()}>
    <label>
      <span>"From the left touchline"</span>
      <input
        inputmode="decimal"
        aria-invalid={not typed.fits_across()}
        value={typed.across}
        on.input={activity.set_typed(TypedPlace { ..arranging.fields, across: value })}
      />
    </label>
    <label>
      <span>"From the goal line"</span>
      <input
        inputmode="decimal"
        aria-invalid={not typed.fits_along()}
        value={typed.along}
        on.input={activity.set_typed(TypedPlace { ..arranging.fields, along: value })}
      />
    </label>
    <button>"Move"</button>
  </form>
}

view Duties(rival: Rival) {
  live marks = current.board.setup.post(rival)?.marks

  <div class="duties">
    if rival == :gus {
      <p>"Gus only keeps goal."</p>
    } else {
      <select aria-label="Job" value={@marks} on.change={arranging.set_job(rival, value)}>
        <option value="">"Minds this space"</option>
        for mate in Mate.all { <option value={mate.name}>"Marks {mate.label}"</option> }
      </select>
    }
    <button on.click={arranging.remove(rival)}>"Remove {rival.label}"</button>
  </div>
}

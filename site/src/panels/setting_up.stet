// The panel for setting up: who's playing, and the selected figure's place and job.
import icons { Icon }
import ../rules/cast { Mate, Rival }
import ../rules/plan { Spot }
import ../state/arranging
import ../state/playbook

type Meters = Decimal(1)
type Across = Meters where 0.0 <= it <= 44.0, "The pitch is 0 to 44 m across."
type Along = Meters where 0.0 <= it <= 30.0, "The pitch is 0 to 30 m long."

pub view SetupPanel() {
  live benched = Rival.all.filter(it => playbook.board.setup.post(it) is none)

  <section class="panel setup" tabindex="-1">
    <p class="muted">"Drag anyone on the field, or pick them here and type their place."</p>
    <div class="choices" role="group" aria-label="Figures">
      for figure in arranging.figures key figure.label() {
        <button
          class="small"
          aria-pressed={figure == arranging.selected}
          on.click={arranging.select(figure)}
        >
          {figure.label()}
        </button>
      }
    </div>
    <h3>"{arranging.selected.label()}’s place " <small class="muted">"in meters"</small></h3>
    <PlaceForm key={arranging.selected} place={arranging.place}/>
    if arranging.selected is :rival(rival) { <Duties key={rival} rival={rival}/> }
    <h3>"More defenders"</h3>
    <div class="choices">
      for rival in @benched {
        <button class="small" on.click={arranging.add(rival)}>
          <Icon name={icons.plus}/>"Add {rival.label}"
        </button>
      }
      if @benched.is_empty() { <p class="muted">"All six are playing."</p> }
    </div>
  </section>
}

// The two numbers are taken together, since the place halfway between might not be fair.
view PlaceForm(place: Spot) {
  var across: Across? = none
  var along: Along? = none

  fn show(at: Spot) {
    @across = Meters.units(at.x)
    @along = Meters.units(at.y)
  }

  task follow {
    restart on place

    show(place)
  }

  fn submit() {
    (some(x), some(y)) = (@across, @along) else return
    arranging.move(arranging.selected, Spot { x: x.units, y: y.units })
    show(arranging.place)
  }

  <form class="place" on.submit={submit()}>
    <label>
      <span>"From the left touchline"</span> <input
        inputmode="decimal"
        required
        value={edit @across}
      />
    </label>
    <label>
      <span>"From the goal line"</span> <input inputmode="decimal" required value={edit @along}/>
    </label>
    <button>"Move"</button>
  </form>
}

view Duties(rival: Rival) {
  live marks = playbook.board.setup.post(rival)?.marks

  <div class="duties">
    if rival == :gus {
      <p>"Gus only keeps goal."</p>
    } else {
      <select aria-label="Job" value={@marks} on.change={arranging.set_job(rival, value)}>
        <option value="">"Minds this space"</option>
        for mate in Mate.all { <option value={mate.name}>"Marks {mate.label}"</option> }
      </select>
    }
    <button on.click={arranging.remove(rival)}>"Remove {rival.label}"</button>
  </div>
}
